#!/bin/sh
# One large message mustn't hold up the morning's sheet. Each of these takes under a second.
set -eu
export TZ=UTC

printf 'Tomato soup = soup\nSalad\n' > menu

repeat() {
  awk -v times="$1" -v text="$2" 'BEGIN { for (i = 0; i < times; i++) printf text, i }'
}

envelope() {
  printf 'From x Wed Jan  6 08:00:00 2027\nReceived: by kitchen; 6 Jan 2027 09:00 +0000\n'
}

# Each header is a function that prints some fields, and each body one that prints the rest.
long_name() { printf 'From: '; repeat 100000 'A '; printf '<a@x>\n'; }
long_word() { printf 'From: '; repeat 500000 'A'; printf ' <a@x>\n'; }
long_subject() { printf 'From: a@x\nSubject: '; repeat 300000 'a '; printf ': Re: x\n'; }
many_tags() { printf 'From: a@x\nSubject: '; repeat 50000 '[EXT] *EXT* EXT: '; echo Pizza; }
many_answered() { printf 'From: a@x\nSubject: Re: x\nIn-Reply-To:'; repeat 80000 ' <%d>'; echo; }

many_lines() { echo; repeat 100000 'Pizza\n'; }
many_headers() { echo; repeat 30000 'To: a@x\nb@x\nFrom: a\n'; }
wide_row() { echo; printf '| Tomato soup '; repeat 200000 '| [ - '; echo '|'; }
many_rows() { printf 'Content-Type: text/html\n\n'; repeat 30000 '<tr><td><td>Tomato soup'; }
many_blanks() { echo; repeat 40000 '__Tomato soup__, ___1 ....x {}x '; echo; }
many_headings() { echo; repeat 30000 'Soup\n[ ] Tomato soup\n'; }
many_controls() {
  printf 'Content-Type: text/html\n\n<table><tr>'
  repeat 20000 '<td>Soup <input> <textarea></textarea><select><option selected>No</select>'
}

many_columns() {
  printf 'Content-Type: text/html\n\n<table><tr>'
  repeat 20000 '<th colspan=1000>Yes<th>No'
  repeat 20000 '<tr><td colspan=1000>Soup<td><font face=Wingdings>x</font>'
}

long_answer() {
  printf 'Content-Type: text/html\n\n<table><tr><th>Yes<th>No<tr><td>'
  repeat 100000 'word, '
  repeat 50000 '<input>'
  repeat 20000 '<select><option selected>No</select>'
}

deep_html() {
  printf 'Content-Type: text/html\n\n'
  repeat 30000 '<style>.a%d { display: none }</style><blockquote class=a>x'
}

parts() {
  printf 'Content-Type: multipart/%s; boundary=b\n\n' "$1"
  repeat 4000 "--b\\n$2\\n"
  echo '--b--'
}

many_versions() { parts alternative '\nPizza %d'; }
many_messages() { parts mixed 'Content-Type: message/rfc822\n\nMessage-ID: <m%d>\n\nPizza'; }

bodies='many_lines many_headers wide_row many_rows many_blanks many_headings many_controls
  many_columns long_answer deep_html many_versions many_messages'
for header in long_name long_word long_subject many_tags many_answered; do
  for body in $bodies; do
    { envelope; $header; $body; echo; envelope; printf 'From: b@x\n\nSalad\n'; } > orders
    if ! timeout 20 "$PROGRAM" orders menu --cutoff 10:30 --date 2027-01-06 > sheet; then
      echo "no sheet within 20 seconds for $header with $body" >&2
      exit 1
    fi

    grep -qx '    1  Salad' sheet
  done
done
