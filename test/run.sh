#!/bin/sh
# Runs the built program, $PROGRAM, on a morning far larger than any kitchen's.
set -eu
export TZ=UTC

printf 'Tomato soup\nSalad\n' > menu

# Each of 30,000 people orders soup, corrects it to salad and pizza, and goes back to soup too late.
awk 'function mail(who, at, text) {
  printf "From x Wed Jan  6 08:00:00 2027\nReceived: by kitchen; 6 Jan 2027 %s +0000\n", at
  printf "Date: 6 Jan 2027 08:00 +0000\nFrom: person%d@example.com\n\n%s\n\n", who, text
}
BEGIN {
  for (who = 0; who < 30000; who++) {
    mail(who, "09:00", "Tomato soup")
    mail(who, "10:29:59", "Salad\nPizza")
    mail(who, "10:30", "Tomato soup")
  }
}' > orders

"$PROGRAM" orders menu --cutoff 10:30 --date 2027-01-06 > sheet
grep -qx '    0  Tomato soup' sheet
grep -qx '  30000  Salad' sheet
[ "$(grep -cx '      > Pizza' sheet)" = 30000 ]

# A message that's nested too deeply to parse is listed, and the others are still counted.
awk 'BEGIN {
  printf "From x Wed Jan  6 08:00:00 2027\nReceived: by kitchen; 6 Jan 2027 09:00 +0000\n"
  printf "From: deep@example.com\n"
  for (level = 0; level < 5000; level++) printf "Content-Type: message/rfc822\n\n"
  printf "\nSalad\n"
}' >> orders

"$PROGRAM" orders menu --cutoff 10:30 --date 2027-01-06 > sheet
grep -qx '  30000  Salad' sheet
grep -q "deep@example.com, #90001 at 09:00:00: it's damaged" sheet

code=0
"$PROGRAM" missing menu --cutoff 10:30 > sheet 2> errors || code=$?
[ "$code" = 2 ]
[ ! -s sheet ]
grep -q 'no such file' errors

# A sheet that can't be written is never reported as printed.
if [ -w /dev/full ]; then
  code=0
  "$PROGRAM" orders menu --cutoff 10:30 --date 2027-01-06 > /dev/full 2> errors || code=$?
  [ "$code" = 3 ]
  grep -q 'output was lost' errors
fi
