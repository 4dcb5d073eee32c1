# forcewin
Finds forcing wins in invented games of making lines, and prints each as an exercise with every
defense answered. It also gives an answer key, and marks a pupil's moves. A board can have holes, and
neutral stones that count for both players.

    stet build -o forcewin
    ./forcewin examples/first.txt

That file is

    // X wins in five moves, through O's counter-threats.
    length: 5
    turn: X

    . . O . . . .
    X . . . . X .
    . . . X X O O
    * O . . X X .
    . O . . . O X
    . X . . . O .
    . O . X . . #

`.` is an empty square, `*` a neutral stone and `#` a hole. `length` is how many in a line win, from 3
to 9, and a board is at most 26 by 26. Both settings may be left out, and then are as above. It prints

    X to play and win in 5 moves. A line of 5 wins.

       a b c d e f g
     1 . . O . . . .
     2 X . . . . X .
     3 . . . X X O O
     4 * O . . X X .
     5 . O . . . O X
     6 . X . . . O .
     7 . O . X . . #

    Solution
    1. X d4, threatening c5
      O c5: 2. X c4, threatening g4
        O g4: 3. X e6, threatening a fork at d5
          O d5, threatening e5: 4. X e5, and wins at e2 or e7
          O d6 or b3: 4. X e5, and wins at e2 or e7
          O e5, threatening d5: 4. X d5, and wins at d6 or b3
          O elsewhere: 4. X d5, and wins at d6 or b3
        O elsewhere: 3. X g4 wins
      O elsewhere: 2. X c5 wins

    No chain of threats is shorter. Examined 387 moves.

Each of the attacker's moves leaves a threat: to make a line, or to play a *fork*, which leaves two
squares to make one on. Each indented line is a defense and its answer.

Defenses to one move share a line if they get the same reply and the same moves after it, as in
`O d6 or b3` or `O c4, c3 or b3`. If the moves after the reply differ, each keeps its own line. So does
a defense that's marked `threatening`, and so does `elsewhere`.

Where branches reach the same position, it's written out once with a label such as `[1]`, and the others
say `as in [1]`. A shared line is written out or cites a label as its first defense would, and a label on
it or below it holds for each of its defenses.

| Option | What it does |
|-|-|
| `--within N` | Only looks for wins in at most N of the attacker's moves |
| `--budget N` | Examines at most N moves, 10,000,000 by default. What's left after a win goes to finding a shorter one |
| `--hide-solution` | Prints just the task and the board, to hand out |
| `--key` | Lists every first move that wins in the fewest moves |
| `--mark d4,c5,c4` | Marks each of the attacker's moves in a pupil's line |

Only one of the last three can be given.

If the budget runs out before every shorter chain is ruled out, a win may take fewer moves than it says.
The full report then ends by saying so. With `--hide-solution`, the handout stays as it is, the exit code
is still 0, and this line follows on standard error:

    forcewin: the budget ran out, so there may be a shorter chain. To search further, raise --budget.

With no file, it reads standard input. It exits with 0 for a win or for `--help`, 1 if no chain of threats
wins, 2 for bad input, 3 if the budget ran out first, and 4 if the output couldn't be written. A panic
exits with 101, and running out of memory with 102.

It examines about four million moves a second. The default budget takes about 2.5 seconds and 90 MB on
examples/large.txt, and memory grows with the budget. A solution triples in size with each separate
counter-threat that the defender can throw in: 8 of them make 3 MB of text, and 12 make 380 MB and need
2.6 GB of memory. To time it on a collection of 300 positions, run

    python3 bench/make_load.py tmp/load
    python3 bench/time_load.py tmp/load ./forcewin

## Keys and marks
Here X is the player to move, and "first" means by row and then by column. A move wins in N if that's the
length of the shortest chain of threats that goes on with it, counted from the exercise's first move. With
`--within N`, only chains that end by X's Nth move count.

    $ ./forcewin examples/first.txt --key
    X wins in 5 moves, starting at e2, a3, c4, d4, d5 or e6.

If no chain wins, `--key` gives the usual report and exits with 1.

`--mark` takes X's move, O's reply and so on, in either letter case, and the line may stop anywhere.

    $ ./forcewin examples/first.txt --mark d4,c5,c4,g4,e6,d5,d6,e5
    1. X d4 wins in 5 moves.
    2. X c4 wins in 5 moves.
    3. X e6 wins in 5 moves.
    4. X d6 breaks the chain: it lets O make a line at e5.
      Better is e5, which wins in 5 moves.

Each of X's moves gets the first of these endings that applies.

| Ending | When |
|-|-|
| `makes a line.` | |
| `breaks the chain: it lets O make a line at e5.` | It names the first such square |
| `breaks the chain: it leaves no threat.` | A threat that was already there counts |
| `is too slow to win within 4 moves.` | With `--within`, X's quickest threat is too late even if it's unanswered |
| `breaks the chain: after O d5, no chain of threats wins.` | It names the first such reply, and any `--within` |
| `wins in 5 moves.` | That's against O's best defense, whatever the pupil replied |

If another move wins sooner, or wins where this one doesn't, `Better is` names the first of the quickest.
Marking stops with exit code 1 at a move that breaks the chain or is too slow, and otherwise exits with 0.
The whole list is checked first. If it's empty, or an item isn't a square, isn't empty when it's played or
follows a line, the message names the first such item and the exit code is 2.

One `--budget` covers the whole run. If it runs out, the lines that are certain are followed by this one,
and the exit code is 3:

    The budget ran out, so this answer is unfinished. To search further, raise --budget.

A key or a mark has to rule out every quicker win, so it can need more budget than a solution does.

## What's proved
- **Lines.** A move makes a line exactly when it fills `length` squares of the board in a straight line
  with its player's own and neutral stones. So no line crosses a hole or an edge, on any board that was
  read or that legal moves lead to. This is the rule that wins are checked by. The search's packed
  lines are only tested. A board that already has a line is refused.
- **Wins.** Every winning tree is checked as it's found, and the program panics rather than print one
  that fails, or that's longer than the search said or than `--within`. That check is proved: if a tree
  passes, its own moves are legal, and they win within the stated number against every legal defense,
  counter-threats included.
- **The printed solution.** It has every answer of the tree and nothing else, with the right squares,
  move numbers and indents. A defense joins an earlier one's line exactly when neither threatens a line,
  and the tree gives both the same reply and the same moves and counter-threats after it, all the way
  down. Labels count from 1. Each `as in [1]` cites the position that has that label, or one that goes on
  in just the same way. A defense is marked as threatening exactly when it threatens a line.
- **Keys and marks.** A move that's listed, marked as winning or offered as better wins within the stated
  number against every legal defense, and within any `--within`. That's because its own tree is checked
  on every call, as above. A marked line is legal, and each mark is about the position that it has
  reached. "Makes a line" and "lets O make a line" are only said when true, the latter of the first
  square. A better move has a lower number than a winning move that it's offered for. Marking stops at
  the first move that breaks the chain or is too slow, and otherwise goes on to the end or until the
  budget runs out. Putting all this into words is only tested.
- **Unfinished keys and marks.** Unless output is lost, the exit code is 3 exactly when the budget refused
  a search a move. No key, mark or better move comes from such a search. An empty square is only left out
  of a key, and a reply is only said to break a chain, after a search that finished and found no win.
- **The command.** The position that was read is the one that's searched, with the `--budget` and
  `--within` that were given, and it gets the kind of answer that was asked for. Without `--key` or
  `--mark`, only `--hide-solution` leaves a solution out. With exit code 0, 1 or 3, all of the answer was
  printed. A report of no win begins "No forcing win found". A list that's refused prints no marks.
- **Lost output.** Short of a panic or running out of memory, the exit code is 4 exactly when a write to
  standard output failed, whether of a report, a handout, a key, marks or the help. The message that goes
  with it, and the help's text, are only tested.
- **The budget.** The verdict is undecided, or a win that may not be the shortest, exactly when the
  budget refused the search a move. All of the budget has then been used, and more never is. A report of
  "no chain", its exit code 1 and "no chain is shorter" only follow a search that finished, with a limit
  that's high enough. That such a search missed nothing is only tested.
- **The warning.** A win with exit code 0 says that there may be a shorter chain exactly when the budget
  refused the search a move: in the full report, or else once on standard error, after the handout.
  Nothing else goes to standard error with exit code 0, 1 or 3. That a lost handout gets no warning, and
  that a lost warning does no harm, are only tested.
- **Costs.** The search's estimates stay in their ranges, and no win that it finds is longer than the
  moves that are left. Adding up the costs of a position's moves, however large they are, only decides
  it if one move succeeds or all of them fail. Costs that are put at a place in the table read back from
  there unchanged, and a move is only given a guess or what's stored under its own position's hash.
  Finding a group of places, moving it as the table grows, and that the search puts each move's costs
  under the right hash, are only tested.
- **Taking back.** Whenever the search, or the reading of its tree, takes back a move, the packed board
  and the threat counts are exactly as they were, whatever was played in between. The table of lines
  may have grown, but none of the readings that it had has changed.

## What's only tested
- That no chain is missed, and that none is shorter when it says so.
  - test/referee.stet is a second solver, which has no pattern table, hash or proof number. The two
    agree on thousands of positions, for every length and on boards of up to 26 by 26. Those searches
    take at most 600 moves and look for wins of at most 8. Both also meet brute force on small boards.
  - Positions with known verdicts make a search fill a group of the table, list hundreds of moves,
    store costs that are too large for an entry, and reach the limit of a sum. Others are won in 9
    moves, at every length.
  - The search tells positions apart by 48 bits of hash within a small group, and finds cached lists of
    moves by 64 bits. So a collision could hide a win or fail the check, though that's very unlikely.
- That a key has all the quickest moves in order, that a mark's number is the least, that the first reply
  or better move is named and none is missed, and when a move leaves no threat or is too slow.
  test/marking.stet compares hundreds of answers, word for word, with a slow marker that asks the referee,
  on boards of up to 9 by 8. It also checks that a key agrees with marking each move alone, and that a
  smaller budget gives the opening lines of the full answer.
- Which lines get a label, that each label is cited, and that sharing lines never makes a solution longer.
  Hundreds of printed solutions are compared with a slow model, and played against every legal defense.
- That the searches for a key or a marking share one budget, how a list's squares are read, and which
  lists are refused.
- That tuning changed no answer. The untuned solver is kept in src/plain/, and on real, generated and
  contrived positions the two give the same tree and examine the same number of moves.
- That the lookup tables, the threat counts and the lists of moves are right, by comparing them with
  plain versions.
- How the input's characters and settings are read, and how the task and the board are printed.
- The rest of the words of each verdict, which never call finding no win a loss.

## How it works
| File in src/ | What it has |
|-|-|
| position.stet, puzzle.stet | The plain rules, and the input format |
| grid.stet | The rule of a line in rows and columns, for proofs |
| patterns.stet | The table that classifies a square of a packed line |
| lines.stet | The table that classifies a whole packed line, filled in as lines come up |
| board.stet | The packed lines, of which a move updates four |
| threats.stet, memo.stet | The attacks and defenses that are worth trying, and a cache of those lists |
| search.stet, choices.stet | Depth-first proof-number search, and its choice among a position's moves |
| transpositions.stet, groups.stet | The search's table, which finds all of a position's moves in one lookup |
| tree.stet, solver.stet | Reading out the winning tree, and shortening the win |
| solution.stet, crowding.stet, game.stet | The check of a tree, and the meaning of a forced win that it's proved against |
| report.stet, transcript.stet | The output, and what it means for that to tell a whole tree |
| sharing.stet, labels.stet | Which defenses share a line, and which lines need a label |
| key.stet, marks.stet | The quickest first moves, and the mark for each of a pupil's moves |
| attempt.stet, marksheet.stet | Reading a pupil's line, and the words of a key or a mark |
| main.stet | The command line |
