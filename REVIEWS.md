# Reviews

## 2027-01-07, at 964b2d0: no bug found

### What was tried
- **A second solver and marker,** written from README.md and NOTES.md, on about 36,000 random positions:
  every length, either player, many holes and neutral stones, strips, and the corners of a 26 by 26 board.
  Verdicts, lengths, keys and marks all agreed, with and without `--within`. The wins took up to 12 moves.
  A smaller budget never changed a key or a mark. The second solver gave up on another 300 positions.
- **About 23,000 printed solutions,** played against every legal defense, through shared lines and `as in`.
  All won in the stated moves. Labels were in order and cited, and no lines that should be shared were apart.
- **Larger boards:** 21,000 scattered positions of up to 26 by 26, and 900 from bench/make_load.py. None
  panicked, or took over 10 seconds or 500 MB. A move from the key was never marked any differently, though
  twice its mark ran out of budget and said so.
- **Extremes:** empty boards, boards full of useless threats, a win in 69, and 10 to 13 counter-threats.
- **Input:** odd, repeated and huge options, a BOM, CR LF, bad UTF-8, a link, a pipe, a folder, closed
  descriptors, a file cut short, the same file twice, and the program's own output.
- Not tried: building a hash collision.

### For the owner to decide
README.md or NOTES.md allows each of these, but each could hurt a user. A slash separates rows.

1. **A pupil who finds a quicker win is marked wrong, if it begins with no threat.** Take `length: 4` and
   `....../....../....../.....X/..O.../X.X...`. The handout says "X to play and win in 6 moves", and doesn't
   mention threats. The key says "starting at f3 only". But d5 wins in 5: after each of O's replies,
   `--within 4` finds a win. `--mark d5` exits with 1, and says that it "breaks the chain: it leaves no
   threat" and "Better is f3, which wins in 6 moves". Should the handout and the key say that every move has
   to threaten?
2. **Several exercises in one file are solved as one board,** if they're equally wide and no setting is
   repeated. With `length: 3`, neither `X.O/X#.` nor `.O#/#.X` has a win. Put both in one file, with a blank
   line and `// Exercise 2` between them, and `--key` prints "X wins in 1 move, starting at a3 only." A file
   that's cut off after a row is likewise solved as a smaller board. Keys, marks and reports of no win don't
   show the board, so nothing gives this away. Should a blank line inside a board be refused?
3. **A pupil who follows the printed solution can be told of a better move.** With `length: 4` and
   `X.XOX/...../..X../...O./...#O`, the solution has "O a3: 2. X e3". `--mark d3,a3,e3` answers "Better is e2,
   which wins in 4 moves". Should side branches be shortened too?
4. **Defenses with the same reply keep separate lines if later moves differ,** though the ticket asks for
   one line. That's the open question in NOTES.md, and it's still open.
5. **A handout, a key or a mark can need as much memory as a huge solution.** On test/large.sh's `wide` board
   with 12 counter-threats, each takes 2.2 GB and 7 to 14 seconds within the default budget, though it prints
   under 1 KB. Only a contrived board did this.

### What's called proved
In a scratch copy, each of these slips left all the claims of the changed function proved. The committed
program has none of them, and README.md now calls these things only tested.
- `--hide-solution` prints the full solution.
- The defender's moves aren't counted against the budget.
- `--mark` uses half of `--budget`, or looks only 3 moves ahead whatever `--within` is.

## 2027-01-07, at 45a019b: no bug found, though a board can be built to panic

This review looked where the one above didn't. That one's five points are still open.

### What was tried
- **A hash collision,** built on purpose. See point 1.
- **40,000 sparse positions** like those of a club's games, from 8 by 8 to 19 by 19, with a key for each of
  the 19,700 wins. Then 67,000 first moves were marked, more than half of them wrong ones. Nothing panicked or
  took over 3 seconds, and no finished mark disagreed with its key. See point 2.
- **The ticket's promises,** against a build of c47f39a on 300 positions from bench/make_load.py, 58 of them
  wins. The task, board, first move, last line and exit code were the same, no solution had more lines, and
  the total time was within 1%.
- **Odd characters:** each control, space and invisible character up to U+3000, in nine places in a file.
  Also UTF-16, odd file names, control characters in `--mark`, 200 MB of comments and a row of 300 MB.
- **Input and output:** a limit on file size, non-blocking pipes with a slow other end, typing at a terminal,
  a terminal or a socket that hangs up, a read-only descriptor, and signals while reading, searching and
  writing. Lost output gave exit code 4, unless a signal ended the program.
- **Checking that the budget doesn't count:** a key of six moves, each with 10 counter-threats, took 3 seconds.
- Not tried: a collision that hides a win without a panic, or one in the cached lists of moves.

### For the owner to decide
1. **A hash collision can end in a panic.** README.md names this gap, though rule 5 in NOTES.md makes no
   exception for it. On this board X wins in 10 moves, starting at k5 only. The program says so if the board
   is mirrored, or moved down or right by a row or column of holes, with the square renamed to match.

       length: 7
       ################
       .######.##.#####
       #X######XX##.###
       ##X#####XX#X####
       ###.###X##.#####
       ####X#.##X#X.###
       ####..##.###.##.
       ###..X.XX..#..X#
       ###.X#X.####XX.#
       ####X.######.###
       ####.######.X###
       ####X#####X#X###
       ###..XX.X..#.###
       ####.###.#######

   As it stands, it exits with 101 and `Panic at src/tree.stet:44 "a won position has a winning move"`. So do
   `--hide-solution`, `--key` and `--mark k5`, and a larger budget doesn't help. No false win is printed.
   It took minutes of searching the program's own hashes to build this board, and no other kind of board
   panicked, so it isn't counted as a bug. Should such a board be solved, or should rule 5 name the exception?
2. **A wrong move in an easy exercise can be too dear to mark.** Take `length: 5` and an empty 15 by 15 board,
   with X at h6, i6, i7, j7, f8, h9 and h10, O at j4, i5, j6, e7, f7, j8, j9, f10 and g10, and holes at f9
   and i9. The key is "X wins in 3 moves, starting at h7 only", at once. `--mark h11` prints only that the
   budget ran out, and exits with 3. With `--within 3` it's marked at once, and h7 is offered. A budget of
   300,000,000 also does it, in 4 seconds, but a like case took 21 seconds and 1.3 GB. The budget ran out on
   12 of 47,700 moves picked at random beside X's or neutral stones. Should the notice suggest `--within` too?
