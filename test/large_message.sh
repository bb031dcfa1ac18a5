#!/bin/sh
# One large message mustn't hold up the morning's sheet. Each of these takes about a second.
set -eu
export TZ=UTC

printf 'Tomato soup\nSalad\n' > menu

repeat() {
  awk -v times="$1" -v text="$2" 'BEGIN { for (i = 0; i < times; i++) printf text, i }'
}

envelope() {
  printf 'From x Wed Jan  6 08:00:00 2027\nReceived: by kitchen; 6 Jan 2027 09:00 +0000\n'
}

# Each header is a function that prints some fields, and each body one that prints the rest.
long_name() { printf 'From: '; repeat 100000 'A '; printf '<a@x>\n'; }

many_lines() { echo; repeat 100000 'Pizza\n'; }

for header in long_name; do
  for body in many_lines; do
    { envelope; $header; $body; echo; envelope; printf 'From: b@x\n\nSalad\n'; } > orders
    if ! timeout 20 "$PROGRAM" orders menu --cutoff 10:30 --date 2027-01-06 > sheet; then
      echo "no sheet within 20 seconds for $header with $body" >&2
      exit 1
    fi

    grep -qx '    1  Salad' sheet
  done
done
