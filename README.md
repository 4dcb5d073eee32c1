# forcewin
Finds forcing wins in invented games of making lines, and prints each as an exercise with every
defense answered. A board can have holes, and neutral stones that count for both players.

    stet build -o forcewin
    ./forcewin examples/first.txt

That file is

    // X wins in five moves, through O's counter-threats.
    length: 5
    turn: X

    . . O . . . .
    X . . . . X .
    . . . X X O O
    * O . . X X .
    . O . . . O X
    . X . . . O .
    . O . X . . #

`.` is an empty square, `*` a neutral stone and `#` a hole. `length` is how many in a line win, from 3
to 9, and a board is at most 26 by 26. Both settings may be left out, and then are as above. It prints

    X to play and win in 5 moves. A line of 5 wins.

       a b c d e f g
     1 . . O . . . .
     2 X . . . . X .
     3 . . . X X O O
     4 * O . . X X .
     5 . O . . . O X
     6 . X . . . O .
     7 . O . X . . #

    Solution
    1. X d4, threatening c5
      O c5: 2. X c4, threatening g4
        O g4: 3. X e6, threatening a fork at d5
          O d5, threatening e5: 4. X e5, and wins at e2 or e7
          O d6: 4. X e5, and wins at e2 or e7
          O b3: 4. X e5, and wins at e2 or e7
          O e5, threatening d5: 4. X d5, and wins at d6 or b3
          O elsewhere: 4. X d5, and wins at d6 or b3
        O elsewhere: 3. X g4 wins
      O elsewhere: 2. X c5 wins

    No chain of threats is shorter. Examined 387 moves.

Each of the attacker's moves leaves a threat: to make a line, or to play a *fork*, which leaves two
squares to make one on. Each indented line is a defense and its answer. Where branches reach the same
position, it's written out once with a label such as `[1]`, and the others say `as in [1]`.

| Option | What it does |
|-|-|
| `--within N` | Only looks for wins in at most N of the attacker's moves |
| `--budget N` | Examines at most N moves, 10,000,000 by default. What's left after a win goes to finding a shorter one |
| `--hide-solution` | Prints just the task and the board, to hand out |

If the budget runs out before every shorter chain is ruled out, a win may take fewer moves than it says.
The full report then ends by saying so. With `--hide-solution`, the handout stays as it is, the exit code
is still 0, and this line follows on standard error:

    forcewin: the budget ran out, so there may be a shorter chain. To search further, raise --budget.

With no file, it reads standard input. It exits with 0 for a win or for `--help`, 1 if no chain of threats
wins, 2 for bad input, 3 if the budget ran out first, and 4 if the output couldn't be written. A panic
exits with 101, and running out of memory with 102.

It examines about four million moves a second. The default budget takes about 2.5 seconds and 90 MB on
examples/large.txt, and memory grows with the budget. A solution triples in size with each separate
counter-threat that the defender can throw in: 8 of them make 3 MB of text, and 12 make 400 MB and need
2.5 GB of memory. To time it on a collection of 300 positions, run

    python3 bench/make_load.py tmp/load
    python3 bench/time_load.py tmp/load ./forcewin

## What's proved
- **Lines.** A move makes a line exactly when it fills `length` squares of the board in a straight line
  with its player's own and neutral stones. So no line crosses a hole or an edge, on any board that was
  read or that legal moves lead to. This is the rule that wins are checked by. The search's packed
  lines are only tested. A board that already has a line is refused.
- **Wins.** Every winning tree is checked as it's found, and the program panics rather than print one
  that fails, or that's longer than the search said or than `--within`. That check is proved: if a tree
  passes, its own moves are legal, and they win within the stated number against every legal defense,
  counter-threats included.
- **The printed solution.** It has every answer of the tree and nothing else, with the right squares,
  move numbers and indents. Each `as in [1]` cites the position that has that label, and a defense is
  marked as threatening exactly when it threatens a line.
- **The command.** The position that was read is the one that's searched, with the `--budget` and
  `--within` that were given. Only `--hide-solution` leaves a solution out. If a search ends in exit
  code 0, 1 or 3, all of its report or exercise was printed. A report of no win begins "No forcing win
  found".
- **Lost output.** Short of a panic or running out of memory, the exit code is 4 exactly when a write to
  standard output failed, whether of a report, a handout or the help. The message that goes with it, and
  the help's text, are only tested.
- **The budget.** The verdict is undecided, or a win that may not be the shortest, exactly when the
  budget refused the search a move. All of the budget has then been used, and more never is. "No chain",
  exit code 1 and "no chain is shorter" only follow a search that finished, with a limit that's high
  enough. That such a search missed nothing is only tested.
- **The warning.** A win with exit code 0 says that there may be a shorter chain exactly when the budget
  refused the search a move: in the full report, or else once on standard error, after the handout.
  Nothing else goes to standard error with exit code 0, 1 or 3. That a lost handout gets no warning, and
  that a lost warning does no harm, are only tested.
- **Costs.** The search's estimates stay in their ranges, and no win that it finds is longer than the
  moves that are left. Adding up the costs of a position's moves, however large they are, only decides
  it if one move succeeds or all of them fail. Costs that are put at a place in the table read back from
  there unchanged, and a move is only given a guess or what's stored under its own position's hash.
  Finding a group of places, moving it as the table grows, and that the search puts each move's costs
  under the right hash, are only tested.
- **Taking back.** Whenever the search, or the reading of its tree, takes back a move, the packed board
  and the threat counts are exactly as they were, whatever was played in between. The table of lines
  may have grown, but none of the readings that it had has changed.

## What's only tested
- That no chain is missed, and that none is shorter when it says so.
  - test/referee.stet is a second solver, which has no pattern table, hash or proof number. The two
    agree on thousands of positions, for every length and on boards of up to 26 by 26. Those searches
    take at most 600 moves and look for wins of at most 8. Both also meet brute force on small boards.
  - Positions with known verdicts make a search fill a group of the table, list hundreds of moves,
    store costs that are too large for an entry, and reach the limit of a sum. Others are won in 9
    moves, at every length.
  - The search tells positions apart by 48 bits of hash within a small group, and finds cached lists of
    moves by 64 bits. So a collision could hide a win or fail the check, though that's very unlikely.
- That tuning changed no answer. The untuned solver is kept in src/plain/, and on real, generated and
  contrived positions the two give the same tree and examine the same number of moves.
- That the lookup tables, the threat counts and the lists of moves are right, by comparing them with
  plain versions.
- How the input's characters and settings are read, and how the task and the board are printed.
- The rest of the words of each verdict, which never call finding no win a loss.

## How it works
| File in src/ | What it has |
|-|-|
| position.stet, puzzle.stet | The plain rules, and the input format |
| grid.stet | The rule of a line in rows and columns, for proofs |
| patterns.stet | The table that classifies a square of a packed line |
| lines.stet | The table that classifies a whole packed line, filled in as lines come up |
| board.stet | The packed lines, of which a move updates four |
| threats.stet, memo.stet | The attacks and defenses that are worth trying, and a cache of those lists |
| search.stet, choices.stet | Depth-first proof-number search, and its choice among a position's moves |
| transpositions.stet, groups.stet | The search's table, which finds all of a position's moves in one lookup |
| tree.stet, solver.stet | Reading out the winning tree, and shortening the win |
| solution.stet, crowding.stet, game.stet | The check of a tree, and the meaning of a forced win that it's proved against |
| report.stet, transcript.stet | The output, and what it means for that to tell a whole tree |
| main.stet | The command line |
