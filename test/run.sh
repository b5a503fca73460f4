#!/bin/sh
# Plays whole games through the built program, $PROGRAM. It runs in an empty folder.
set -eu

# Plays a watched game, checks that every cell is accounted for, and prints Red's lead.
lead() {
  "$PROGRAM" --seed "$1" --watch "$2" --level "$3" < /dev/null > game
  awk '
    /still attached\.$/ {
      counted = $(NF - 7) + $(NF - 5) + $(NF - 4) + $(NF - 2)
      if (cells == "") cells = counted
      if (counted != cells) { print "cells were lost: " $0 > "/dev/stderr"; exit 1 }
      lead = $(NF - 7) - $(NF - 5)
    }
    END { print lead }' game
}

# Each level takes more cells than the one below it, over $LEAVES leaves from both sides.
expect_stronger() {
  total=0
  for seed in $(seq "${LEAVES:-3}"); do
    as_red=$(lead $seed "$1" "$2")
    as_black=$(lead $seed "$2" "$1")
    total=$((total + as_red - as_black))
  done
  echo "$1 leads $2 by $total"
  [ $total -gt 0 ]
}

expect_stronger easy hasty
expect_stronger normal easy
expect_stronger hard normal

# A player who rests all day, after a line of ten million bytes.
{ head -c 10000000 /dev/zero | tr '\0' p; echo; yes rest | head -n 30; } > moves
"$PROGRAM" --seed -9223372036854775808 < moves > game
grep -q 'Begin with an ant' game
grep -q 'Black wins by' game
