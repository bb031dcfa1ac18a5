#!/bin/sh
# Runs the built program, $PROGRAM, with far more short names than any menu has.
set -eu
export TZ=UTC

tally() {
  timeout 60 "$PROGRAM" orders menu --cutoff 10:30 --date 2027-01-06 "$@" > sheet
}

# Each of 100 dishes has 10 short names.
awk 'BEGIN {
  for (dish = 0; dish < 100; dish++) {
    printf "Dish number %d = special %d", dish, dish
    for (name = 1; name < 10; name++) printf ", special %d style %d", dish, name
    print ""
  }
}' > menu

# Each of 30,000 people names one dish in two ways, and the cook doubles every order.
awk 'BEGIN {
  for (who = 0; who < 30000; who++) {
    printf "From x Wed Jan  6 08:00:00 2027\nReceived: by kitchen; 6 Jan 2027 09:00 +0000\n"
    printf "From: person%d@example.com\n\n", who
    printf "Special %d style %d\nspecial %d\n\n", who % 100, 1 + who % 9, who % 100
    printf "#%d at 09:00:00 is 2 x special %d\n", who + 1, who % 100 > "rulings"
  }
}' > orders

tally
[ "$(grep -cx '  300  Dish number [0-9]*' sheet)" = 100 ]
[ "$(grep -cx '      > special [0-9]*' sheet)" = 30000 ]

tally --rulings rulings
[ "$(grep -cx '  300  Dish number [0-9]* (600 portions)' sheet)" = 100 ]

# The last of half a million short names on one line repeats the first.
awk 'BEGIN { printf "Soup = "; for (i = 0; i < 500000; i++) printf "soup%d, ", i; print "soup0" }' >> menu
code=0
tally 2> errors || code=$?
[ "$code" = 2 ]
[ ! -s sheet ]
grep -q 'line 101 of the menu repeats the name soup0' errors
