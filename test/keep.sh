#!/bin/sh
# Keeps games on a real disk with the built program, $PROGRAM. It runs in an empty folder.
set -eu

"$PROGRAM" --seed 7 --level hard --watch normal --save whole < /dev/null > watched
"$PROGRAM" --replay whole | cmp - watched

# A link is never a free name, whether or not it leads anywhere.
echo eggs > list
ln -s list to-list
ln -s nothing to-nothing
printf 'save to-list\nsave to-nothing\nsave %s/new\n' "$PWD" | "$PROGRAM" > game
[ "$(grep -c 'is already there' game)" = 2 ]
[ "$(cat list)" = eggs ]
[ ! -e nothing ]
[ -s new ]

# A game that's resumed through a link is kept where the link leads.
head -n 20 whole > part
ln -s part to-part
"$PROGRAM" --resume to-part --watch normal < /dev/null > game
cmp part whole
[ -L to-part ]

# A record from a named pipe can't be kept there, and the game goes on.
mkfifo pipe
timeout 20 sh -c 'cat new > pipe' &
timeout 20 "$PROGRAM" --resume pipe < /dev/null > game
wait
grep -q "Couldn't save to pipe." game
[ -p pipe ]

# Waits for a game's first prompt, runs a command, and then types a line, or else a rest.
type_after() {
  timeout 20 sh -c 'until grep -qs "Your move" prompted; do sleep 0.05; done'
  sh -c "$1"
  echo "${2:-rest}"
}

# A folder or a pipe in place of the kept file is a change like any other.
for make in mkdir mkfifo; do
  rm -f prompted
  type_after "rm $make && $make $make" | timeout 20 "$PROGRAM" --save $make > prompted
  [ "$(grep -c "^$make was changed by something else" prompted)" = 1 ]
done
[ -d mkdir ]
[ -p mkfifo ]

# A kept file that has gone missing behind a link is made again.
ln -s new to-new
rm prompted
type_after 'rm new' | "$PROGRAM" --resume to-new > prompted
grep -q '^rest$' new

# So it is by a save to that link, which stays a link.
cp new before
rm prompted
type_after 'rm new' 'save to-new' | "$PROGRAM" --resume to-new > prompted
grep -q '^Saved to to-new\.$' prompted
cmp new before
[ -L to-new ]

# Ten million blank lines are counted, and then a move after the game's end is refused.
{ cat whole; head -c 10000000 /dev/zero | tr '\0' '\n'; echo rest; } > long
status=0
"$PROGRAM" --replay long > game 2> complaint || status=$?
[ $status = 1 ]
[ ! -s game ]
grep -q 'long: line 10000064: The game is over.' complaint
