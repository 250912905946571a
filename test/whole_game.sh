#!/bin/sh
# Plays the built program, $PROGRAM, to the end of a game at each level.
set -eu

# Each pass over the tray names at least one legal slide, and a game has at most 30 turns.
for turn in $(seq 30); do
  for column in a b c d e; do printf "$column%s\n" 1 2 3 4 5; done
done > moves

for level in easy normal hard; do
  "$PROGRAM" --seed 1 --level $level < moves > game

  # The lines that are left after the verdict only repeat its prompt.
  uniq game | tail -n 2 > ending
  head -n 1 ending | grep -q '^The computer wins\.'
  tail -n 1 ending | grep -qx 'The game is over\. Type review, back or quit\.'

  # The same seed and the same slides give the same game.
  "$PROGRAM" --seed 1 --level $level < moves | cmp - game
done

# Input that can't be read, here a folder, ends the game with 1.
code=0
"$PROGRAM" < . > game 2> errors || code=$?
test $code -eq 1
grep -q '^one-gap: ' errors
