#!/bin/sh
# Runs the built program, $PROGRAM, on the largest board, the longest line and a very wide tree.
set -eu
examples=$(dirname "$0")/../examples

"$PROGRAM" "$examples/large.txt" > out
grep -q '^X to play and win in ' out
grep -q 'Examined [0-9]*,[0-9]*,[0-9]* moves' out

# Nine in a row, with a fork that reaches the last square.
{
  echo 'length: 9'
  for _ in $(seq 25); do echo '..........................'; done
  echo '..................XXX*XXX.'
} > longest
"$PROGRAM" longest > out
grep -q '^1\. X r26, and wins at q26 or z26$' out

# A double three wins in 3 moves, and each of O's 8 counter-threats delays that by one. They can come
# in any order and on either square, which is only manageable if branches share their stages.
{
  printf '%s\n' '...#...' '...#...' '.X*....' '####X##' '####X##' '####.##' '####.##'
  for _ in $(seq 8); do printf '%s\n' '#######' '#OOO..#'; done
} > wide
"$PROGRAM" wide > out
grep -q '^X to play and win in 11 moves' out
grep -q '^No chain of threats is shorter' out

# That solution is more than a pipe holds, so a reader who stops early never gets all of it.
{ "$PROGRAM" wide 2> err || echo "$?" > code; } | head -n 1 > out
if [ "$(cat code)" != 4 ] || [ -s err ]; then
  echo "expected a quiet exit with 4 after a closed pipe, but got $(cat code err)"
  exit 1
fi

"$PROGRAM" wide --key > out
grep -qx 'X wins in 11 moves, starting at e3 only.' out
"$PROGRAM" wide --mark e3 > out
grep -qx '1\. X e3 wins in 11 moves.' out

# Three defenses to the first move share a line, with all 8 counter-threats still to come after it.
# Comparing what follows them is only manageable if no pair of stages is compared twice.
{
  printf '%s\n' '*.....X' '.......' '..O.X..' '.X.....' '...*..X' '....X..' '.......'
  for _ in $(seq 8); do printf '%s\n' '#######' '#OOO..#'; done
} > alike
"$PROGRAM" alike > out
grep -q '^  O b3, a2 or f7: 2\. X e4, threatening a fork at e5' out

# Each label is cited, and they count from 1. With a line for each defense, there were 244,975.
grep -v 'as in' out | grep -o '\[[0-9]*' | tr -d '[' > labels
grep -o 'as in \[[0-9]*' out | tr -dc '0-9\n' | sort -nu | diff labels -
seq "$(wc -l < labels)" | diff labels -
[ "$(wc -l < out)" -eq 96261 ]

# The longest line to mark. X puts off making a line until the largest board is almost full, and
# the stones go in pairs so that they make no other.
{
  echo 'length: 9'
  for _ in $(seq 25); do echo '..........................'; done
  echo '.XXXXXXXX.................'
} > patient
moves=$(awk 'BEGIN {
  for (row = 1; row <= 26; row++) for (column = row < 26 ? 0 : 10; column < 26; column++) {
    player = (int(column / 2) + row + 1) % 2
    squares[player, count[player]++] = sprintf("%c%d", 97 + column, row)
  }
  for (turn = 0; turn < 332; turn++) printf "%s,%s,", squares[1, turn], squares[0, turn]
}')
"$PROGRAM" patient --mark "${moves}j26" > out
tail -n 3 out > last
printf '%s\n' '332. X z26 wins in 333 moves.' '  Better is a26, which wins in 332 moves.' \
  '333. X j26 makes a line.' | diff - last
