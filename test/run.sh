#!/bin/sh
# Plays the built program, $PROGRAM. It runs in an empty folder.
set -eu

expect_text() {
  grep -qF -- "$2" "$1" || { echo "expected '$2' in $1, but got: $(tail "$1")"; exit 1; }
}

# The same town and the same orders give the same game.
{ echo 'hole J4 J5'; echo 'seal F3'; yes next | head -12; } > orders
"$PROGRAM" --town 1 < orders > first
"$PROGRAM" --town 1 < orders > second
diff first second
expect_text first 'The council meets'

# Each answer arrives before the next line is read, even through pipes.
mkfifo to_game from_game
timeout 60 "$PROGRAM" --town 1 < to_game > from_game &
exec 3> to_game 4< from_game
wait_for() {
  while read -r line <&4; do
    case $line in *"$1"*) return ;; esac
  done
  echo "the game never said '$1'"
  exit 1
}
wait_for 'Your orders?'
echo 'hole J5' >&3
wait_for 'River gravel!'
echo quit >&3
wait_for 'boots'
wait $!

# A huge line, and bytes that aren't text, are only mistakes.
{ head -c 10000000 /dev/zero | tr '\0' x; printf '\n\377\033[2J\nquit\n'; } > junk
"$PROGRAM" --town 4294967295 < junk > out
[ "$(grep -c "That isn't a command" out)" = 2 ]

# A household that's named a million times on one line is repaid once.
{ printf 'next\nrepay'; yes ' F6' | head -1000000 | tr -d '\n'; printf '\nvoters\n'; } > repayments
"$PROGRAM" --town 6 < repayments > out
[ "$(grep -c 'You repay' out)" = 1 ]
expect_text out 'Poll: 1 for you, 15 against, 21 staying home.'

# A lot that's named 100,000 times on one line gets the same canvass each time, for nothing.
{ printf 'hole E2\ncanvass'; yes ' E2' | head -100000 | tr -d '\n'; printf '\nvoters\n'; } > asks
"$PROGRAM" --town 6 < asks > out
[ "$(grep -c '^E2: Opening it would leave 0 for you, 5 against, 32 staying home' out)" = 100000 ]
[ "$(grep -c 'fears being next' out)" = 400000 ]
[ "$(grep -cF '$58,000 to spend' out)" = 3 ]
expect_text out 'Poll: 0 for you, 0 against, 37 staying home.'
