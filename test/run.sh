#!/bin/sh
# Tests the output and exit codes of the built program, $PROGRAM. It runs in an empty folder.
set -eu
examples=$(dirname "$0")/../examples

# Runs a command, saves what it prints in the files out and err, and checks its exit code.
expect_exit() {
  expected_code=$1
  shift
  code=0
  "$@" > out 2> err || code=$?
  if [ "$code" != "$expected_code" ]; then
    echo "$*: expected exit code $expected_code, but got $code: $(cat err)"
    exit 1
  fi
}

expect_text() {
  grep -qF -- "$2" "$1" || { echo "expected '$2' in $1, but got: $(cat "$1")"; exit 1; }
}

# Checks that the file has these lines and no others.
expect_lines() {
  file=$1
  shift
  for line in "$@"; do printf '%s\n' "$line"; done | diff - "$file"
}

# Descriptor 4 is a pipe whose reader has already gone.
mkfifo pipe
exec 3<> pipe 4> pipe 3<&-

printf '.XX*..\n' > in
expect_exit 0 "$PROGRAM" in
expect_text out '1. X e1, and wins at a1 or f1'

printf '#XX*..\n' > in
expect_exit 1 "$PROGRAM" < in
expect_text out 'No forcing win found'

expect_exit 2 "$PROGRAM" missing
expect_text err 'no such file or folder'

expect_exit 4 sh -c '"$PROGRAM" in > /dev/full'
expect_text err 'the output is incomplete'

# The default budget runs out on this board, which has a win in 9.
warning='forcewin: the budget ran out, so there may be a shorter chain. To search further, raise --budget.'
expect_exit 0 "$PROGRAM" "$examples/scattered.txt" --hide-solution
expect_lines out 'X to play and win in 18 moves. A line of 6 wins.' \
  'Every move before the last must leave a threat: to make a line, or to play a fork.' \
  'A fork is a move that leaves two squares to make a line on.' '' \
  '   a b c d e f g h i j k l m n o p q r s t u v w x y z' \
  "$(tail -n 26 "$examples/scattered.txt" | nl -w 2 -s ' ')"
expect_lines err "$warning"

# The warning follows the handout.
cp "$examples/first.txt" first
hurried='"$PROGRAM" first --budget 100 --hide-solution'
expect_exit 0 sh -c "$hurried"
mv out handout
expect_exit 0 sh -c "$hurried 2>&1"
expect_lines out "$(cat handout)" "$warning"

# Losing the warning doesn't spoil the handout.
for lost in '2> /dev/full' '2>&4' '2>&-'; do
  expect_exit 0 sh -c "$hurried $lost"
  diff handout out
done

# A handout that's lost gets no warning.
expect_exit 4 sh -c "$hurried >&4"
expect_lines err
expect_exit 4 sh -c "$hurried > /dev/full"
expect_lines err 'forcewin: the output is incomplete: "standard output": the disk is full'

expect_exit 0 "$PROGRAM" --help
expect_text out usage

# Help that can't be written is reported as any other output is.
for option in --help -h; do
  for lost in '> /dev/full' '>&-'; do
    expect_exit 4 sh -c "\"\$PROGRAM\" $option $lost"
    expect_text err 'the output is incomplete'
  done

  expect_exit 4 sh -c "\"\$PROGRAM\" $option >&4"
  expect_lines err
done

# So is a key or a mark, whatever the exit code would have been.
for options in --key '--key --within 4' '--mark d4' '--mark a1' '--mark d4 --budget 1'; do
  expect_exit 4 sh -c "\"\$PROGRAM\" first $options > /dev/full"
  expect_text err 'the output is incomplete'
  expect_exit 4 sh -c "\"\$PROGRAM\" first $options >&4"
  expect_lines err
done

# This board was built so that two sets of six defenses had the same hash, when hashes were fixed.
cat > built <<'END'
length: 7
################
.######.##.#####
#X######XX##.###
##X#####XX#X####
###.###X##.#####
####X#.##X#X.###
####..##.###.##.
###..X.XX..#..X#
###.X#X.####XX.#
####X.######.###
####.######.X###
####X#####X#X###
###..XX.X..#.###
####.###.#######
END
expect_exit 0 "$PROGRAM" built --key
expect_lines out 'X wins in 10 moves, starting at k5 only.'
expect_exit 0 "$PROGRAM" built --mark k5
expect_lines out '1. X k5 wins in 10 moves.'
expect_exit 0 "$PROGRAM" built --hide-solution
expect_text out 'X to play and win in 10 moves.'
expect_exit 0 "$PROGRAM" built
expect_text out '1. X k5, threatening'
expect_text out 'No chain of threats is shorter.'
