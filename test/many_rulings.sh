#!/bin/sh
# Runs the built program, $PROGRAM, with far more rulings than any cook would write.
set -eu
export TZ=UTC

printf 'Tomato soup\nSalad\n' > menu

tally() {
  timeout 60 "$PROGRAM" orders menu --cutoff 10:30 --date 2027-01-06 --rulings rulings > sheet
}

# Each of 30,000 people orders unclearly, asks a question and orders again too late.
awk 'function mail(who, at, text, ruling) {
  printf "From x Wed Jan  6 08:00:00 2027\nReceived: by kitchen; 6 Jan 2027 %s +0000\n", at
  printf "From: person%d@example.com\n\n%s\n\n", who, text
  printf "#%d at %s is %s\n", ++number, at, ruling > "rulings"
}
BEGIN {
  for (who = 0; who < 30000; who++) {
    mail(who, "09:00:00", "Lots of soup", "99 x Tomato soup")
    mail(who, "10:29:59", "When is pickup?", "not an order")
    mail(who, "10:30:00", "Greens", "Salad")
  }
}' > orders

tally
grep -qx '  30000  Tomato soup (2970000 portions)' sheet
grep -qx '    0  Salad' sheet
[ "$(grep -c '(ruled); read as: no dish$' sheet)" = 90000 ]

# Expects no sheet, and an error that has these words.
refused() {
  code=0
  tally 2> errors || code=$?
  [ "$code" = 2 ]
  [ ! -s sheet ]
  grep -q "$1" errors
}

echo '#1 at 09:00:00 is nothing' >> rulings
refused 'line 90001 of the rulings'

awk 'BEGIN { printf "#1 at 09:00:00 is Salad"; for (i = 0; i < 500000; i++) printf " + Salad" }' > rulings
refused 'line 1 of the rulings has Salad twice'

printf '#1 at 09:00:00 is Sal\344d\n' > rulings
refused 'UTF-8'
