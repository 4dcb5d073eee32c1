# forcewin
forcewin makes exercises for a club's own game, in which two players take turns to place stones and the
first to make a line wins. A board can have holes, and neutral stones that count for both players. Given a
position, the program finds a forcing win and prints it with every defense answered. It can also print a
handout, give an answer key and mark a pupil's moves.

The player to move is the attacker, and a forcing win is an unbroken chain of their threats. A move leaves
a **threat** if the attacker, given another move, could make a line or play a fork. A **fork** is a move that
leaves two squares to make a line on. The defender has to stop each threat, or put it off with a
**counter-threat** to make a line of their own. Slower threats aren't followed, so finding no forcing win
says nothing about who wins the game.

## Solve a position
Build the program, and give it a file that has a position.

    stet build -o forcewin
    ./forcewin examples/first.txt

This is examples/first.txt:

    // X wins in five moves, through O's counter-threats.
    length: 5
    turn: X

    . . O . . . .
    X . . . . X .
    . . . X X O O
    * O . . X X .
    . O . . . O X
    . X . . . O .
    . O . X . . #

`.` is an empty square, `*` is a neutral stone and `#` is a hole. `length` is how many stones make a
line, and `turn` is the player to move. The program prints the task, the board and the solution.

    X to play and win in 5 moves. A line of 5 wins.
    Every move before the last must leave a threat: to make a line, or to play a fork.
    A fork is a move that leaves two squares to make a line on.

       a b c d e f g
     1 . . O . . . .
     2 X . . . . X .
     3 . . . X X O O
     4 * O . . X X .
     5 . O . . . O X
     6 . X . . . O .
     7 . O . X . . #

    Solution
    1. X d4, threatening c5
      O c5: 2. X c4, threatening g4
        O g4: 3. X e6, threatening a fork at d5
          O d5, threatening e5: 4. X e5, and wins at e2 or e7
          O d6 or b3: 4. X e5, and wins at e2 or e7
          O e5, threatening d5: 4. X d5, and wins at d6 or b3
          O elsewhere: 4. X d5, and wins at d6 or b3
        O elsewhere: 3. X g4 wins
      O elsewhere: 2. X c5 wins

    No chain of threats is shorter. Examined 387 moves.

Each indented line is a defense and its answer, and `elsewhere` stands for every defense that isn't listed.

## Hand it out
This prints just the task and the board, without the solution.

    ./forcewin examples/first.txt --hide-solution

Every task gives the rule about threats, even for a win in 1, since keys and marks only count chains of
threats.

## Print the key
The key lists every first move that wins in the fewest moves.

    $ ./forcewin examples/first.txt --key
    X wins in 5 moves, starting at e2, a3, c4, d4, d5 or e6.

If no chain wins, `--key` gives the usual report and exits with 1.

## Mark a pupil's line
Give `--mark` the pupil's first move, the reply to it and so on, in either letter case. The line may stop
anywhere.

    $ ./forcewin examples/first.txt --mark d4,c5,c4,g4,e6,d5,d6,e5
    1. X d4 wins in 5 moves.
    2. X c4 wins in 5 moves.
    3. X e6 wins in 5 moves.
    4. X d6 breaks the chain: it lets O make a line at e5.
      Better is e5, which wins in 5 moves.

## Options and exit codes
| Option | What it does |
|-|-|
| `--within N` | Only looks for wins in at most N of the attacker's moves |
| `--budget N` | Examines at most N moves, 10,000,000 by default. What's left after a win goes to finding a shorter one |
| `--hide-solution` | Prints just the task and the board, to hand out |
| `--key` | Lists every first move that wins in the fewest moves |
| `--mark d4,c5,c4` | Marks each of the attacker's moves in a pupil's line |

Only one of the last three can be given. With no file, the program reads standard input.

| Exit code | What it means |
|-|-|
| 0 | A win was found, the pupil kept the chain, or the help was printed |
| 1 | No chain of threats wins, or the pupil's move broke the chain or was too slow |
| 2 | The input or an option was refused |
| 3 | The budget ran out before there was an answer |
| 4 | The output couldn't be written |
| 101 | The program panicked |
| 102 | It ran out of memory |

## Writing a position
The length is from 3 to 9, and a board is at most 26 by 26. Both settings may be left out, and then the
length is 5 and it's X's turn.

A file has one board, whose rows are on consecutive lines. Blank lines, settings and comments, which begin
with `//`, can come before and after it, and a row can end with a comment. If one comes between two rows,
the file is refused:

    forcewin: line 6: this row is apart from the rows above it, so give one board, with no gaps

Boards with nothing between them are read as one, and a file that's cut off after a row is read as a
smaller board.

## Reading a solution
Defenses to one move share a line if they get the same reply and the same moves after it, as in
`O d6 or b3` or `O c4, c3 or b3`. Defenses with the same reply but different later moves keep their own
lines. So does a defense that's marked `threatening`, and so does `elsewhere`.

Where branches reach the same position, it's written out once with a label such as `[1]`, and the others
say `as in [1]`. A shared line is written out or cites a label as its first defense would, and a label on
it or below it holds for each of its defenses.

Only the whole win is shortened. Side branches aren't, so marking one may name a better move.

## Reading keys and marks
Here X is the player to move, and "first" means by row and then by column. A move wins in N if that's the
length of the shortest chain of threats that goes on with it, counted from the exercise's first move. With
`--within N`, only chains that end by X's Nth move count.

Each of X's moves gets the first of these endings that applies.

| Ending | When |
|-|-|
| `makes a line.` | |
| `breaks the chain: it lets O make a line at e5.` | It names the first such square |
| `breaks the chain: it leaves no threat.` | A threat that was already there counts |
| `is too slow to win within 4 moves.` | With `--within`, X's quickest threat is too late even if it's unanswered |
| `breaks the chain: after O d5, no chain of threats wins.` | It names the first such reply, and any `--within` |
| `wins in 5 moves.` | That's against O's best defense, whatever the pupil replied |

If another move wins sooner, or wins where this one doesn't, `Better is` names the first of the quickest.
Marking stops with exit code 1 at a move that breaks the chain or is too slow, and otherwise exits with 0.
The whole list is checked first. If it's empty, or an item isn't a square, isn't empty when it's played or
follows a line, the message names the first such item and the exit code is 2.

## When the budget runs out
If a solution or a handout runs out of budget before any win is found, the report suggests raising
`--budget`, and the exit code is 3.

If the budget runs out before every shorter chain is ruled out, a win may take fewer moves than it says.
The full report then ends by saying so. With `--hide-solution`, the handout stays as it is, the exit code
is still 0, and this line follows on standard error:

    forcewin: the budget ran out, so there may be a shorter chain. To search further, raise --budget.

For a key or a marking, one `--budget` covers the whole run. If it runs out, the lines that are certain are
followed by this one, and the exit code is 3:

    The budget ran out, so this answer is unfinished. Raise --budget, or look fewer moves ahead with --within.

A key or a mark has to rule out every quicker win, so it can need more budget than a solution does.

## Time, memory and a rare way to miss a win
The search examines about four million moves a second. The default budget takes about 2.5 seconds and 90 MB
on examples/large.txt, and memory grows with the budget. A solution triples in size with each separate
counter-threat that the defender can throw in: 8 of them make 3 MB of text, and 12 make 380 MB and need
2.6 GB of memory. A handout, a key or a mark may need as much memory as the solution would, since its win
is checked in the same way. To time it on a collection of 300 positions, run

    python3 bench/make_load.py tmp/load
    python3 bench/time_load.py tmp/load ./forcewin

The search tells positions apart by hashes, so **any position could have its win missed** if two of them
collide by chance. That run could also miss a shorter chain or a move of the key, mark a winning move as
wrong, or panic. It never prints a false win. Each search draws its hashes at random, so a board can't be
built to collide, and a second run is an independent check. A collision is very unlikely: with them made
4,096 times as likely, 160 runs of examples/large.txt and examples/scattered.txt all gave their usual answers.

## What's proved
In short, a win that's printed is a real win. That the search misses no chain of threats is only tested,
as is all else in the next section. These rules don't cover a run that panics or runs out of memory.

- **Lines.** A move makes a line exactly when it completes `length` squares in a straight line, all with
  the player's own or neutral stones. No line crosses a hole or an edge. A board that already has a line
  is refused.
- **One board.** A file is only accepted if its rows are on consecutive lines, and the board has as many
  rows as the file. Splitting the file at its line endings is only tested.
- **Wins.** A solution's moves are legal, and win within the stated number of moves and any `--within`.
  They beat every legal defense, counter-threats included. A move that's listed in a key, marked as winning
  or offered as better wins in the same way. This is checked on every run, by a check that's proved right,
  and the program panics rather than print a win that fails it.
- **The printed solution.** It has every answer that was checked and no others, with the right squares,
  move numbers and indents.
  - A listed defense is marked `threatening` exactly when it threatens to make a line.
  - Two defenses to a move share a line exactly when neither is `threatening`, they get the same reply,
    and all that follows is the same.
  - Labels count from 1. After `as in [1]`, play goes on just as it does at `[1]`.
- **Keys.** An empty square is only left out after a search finished and found no win as quick from there.
- **Marks.** A pupil's moves are only marked if they're all legal, and each is judged in the position where
  it was played.
  - "Makes a line" and "lets O make a line" are only said when true. The second names the first such square.
  - A better move that's offered for a winning one has a lower number of moves.
  - Marking stops at the first move that's marked as breaking the chain or as too slow. Otherwise it goes
    on to the pupil's last move, or until the budget runs out.
- **Running out of budget.** A search is cut short when the budget refuses it a move.
  - A report of no win begins "No forcing win found". It only exits with 1 after a search finished, and
    that search allowed as many moves as `--within`, or any number without it.
  - "No chain of threats is shorter" only follows a finished search for a shorter one.
  - A win with exit code 0 says that there may be a shorter chain exactly when the search was cut short.
    It says so in the report, or once on standard error after a handout.
  - A key or a marking exits with 3 exactly when a search was cut short, unless output is lost. An
    unfinished key lists no moves.
  - When a position is solved, the count of moves examined never passes `--budget`, and the search is
    only cut short once the count has reached it.
  - The searches for a key or a marking together count no more moves than `--budget`, and the answer is
    only unfinished once they've counted all of it.
- **The command.** The position that was read is the one that's solved, given a key or marked, whichever
  was asked for. A win's solution is only left out with `--hide-solution`, `--key` or `--mark`. A list of
  moves that's refused gets no marks.
- **Output.** The exit code is 4 exactly when a write to standard output failed, even a write of the help.
  With exit code 0, 1 or 3, the whole answer was printed, and standard error has at most the handout's
  warning.
- **Taking back.** When the search takes back a move, its board and threat counts are exactly as they were
  before that move.
- **The search's estimates.** They stay in range, and one that's stored reads back unchanged from the same
  place. No sum of them, however large, passes for a win or for a finished search.

## What's only tested
- That no chain is missed, and that none is shorter when it says so.
  - test/referee.stet is a second solver, which has no pattern table, hash or proof number. The two
    agree on thousands of positions, for every length and on boards of up to 26 by 26. Those searches
    take at most 600 moves and look for wins of at most 8. Both also meet brute force on small boards.
  - Positions with known verdicts make a search fill a group of the table, list hundreds of moves,
    store costs that are too large for an entry, and reach the limit of a sum. Others are won in 9
    moves, at every length.
  - The search tells positions apart by 48 bits of hash within a small group, and finds what a line offers
    and cached lists of moves by 64 bits. Positions that are built to collide in one search are told apart
    in the next, and the 64-bit hashes change too. Nothing rules out a collision by chance.
- That a key has all the quickest moves in order, that a mark's number is the least, and that the first
  reply or better move is named and none is missed. Also that a move which is marked as leaving no threat,
  as too slow or as failing to a reply really is so, and that the budget never changes a mark.
  test/marking.stet compares hundreds of answers, word for word, with a slow marker that asks the referee,
  on boards of up to 9 by 8. It also checks that a key agrees with marking each move alone, and that a
  smaller budget gives the opening lines of the full answer.
- That `--hide-solution` keeps the solution out of a handout.
- Which lines get a label, that each label is cited, and that sharing lines never makes a solution longer.
  Hundreds of printed solutions are compared with a slow model, and played against every legal defense.
- That each move which a search examines is counted against the budget, and that a marking looks as far
  ahead as `--within` allows.
- That tuning changed no answer. The untuned solver is kept in src/plain/, and on real, generated and
  contrived positions the two give the same tree and examine the same number of moves.
- That the packed lines, the lookup tables, the threat counts and the lists of moves are right, by
  comparing them with plain versions. That the search files each estimate under the right position, and
  finds it again as its table grows.
- How a position and a pupil's line are read, and that good ones aren't refused and cause no panic.
- The words of the task, the board, keys, marks, the help and error messages. The rest of the words of each
  verdict, which never call finding no win a loss.
- That a lost handout gets no warning, and that a lost warning does no harm.

## How it works
| File in src/ | What it has |
|-|-|
| position.stet, puzzle.stet | The plain rules, and the input format |
| grid.stet | The rule of a line in rows and columns, for proofs |
| patterns.stet | The table that classifies a square of a packed line |
| lines.stet | The table that classifies a whole packed line, filled in as lines come up |
| board.stet | The packed lines, of which a move updates four |
| threats.stet, memo.stet | The attacks and defenses that are worth trying, and a cache of those lists |
| search.stet, choices.stet | Depth-first proof-number search, and its choice among a position's moves |
| transpositions.stet, groups.stet | The search's table, which finds all of a position's moves in one lookup |
| tree.stet, solver.stet | Reading out the winning tree, and shortening the win |
| solution.stet, crowding.stet, game.stet | The check of a tree, and the meaning of a forced win that it's proved against |
| report.stet, words.stet | The words of a task and of each verdict, and the phrases that all answers share |
| writer.stet, transcript.stet | The printed solution, and what it means for that to tell a whole tree |
| sharing.stet, labels.stet | Which defenses share a line, and which lines need a label |
| key.stet, marks.stet | The quickest first moves, and the mark for each of a pupil's moves |
| attempt.stet, marksheet.stet | Reading a pupil's line, and the words of a key or a mark |
| main.stet, limits.stet | The command line, and the limits that it puts on a run |

A module's tests are beside it, in a .tests file. The tests of the whole command are in src/main.tests and
src/command/, and the scripts in test/ run the built program or compare the solver with slower versions.
These two commands prove the claims and run all the tests.

    stet prove --thorough
    stet test --thorough --scripts
