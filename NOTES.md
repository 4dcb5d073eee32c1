# Notes

## Rules that must always hold
1. A claimed win answers every legal defense, including a defender's own counter-threat, and takes
   no more moves than it says. That goes for each move that's listed in a key, marked as winning or
   offered as better, whatever reply the pupil gave.
2. Finding no forcing win is never reported as a loss, and a search that was cut short is never
   reported as having found that there's no chain of threats.
3. The threat counts after taking back a move equal those before it.
4. A neutral stone counts for both players, and no line crosses a hole or the edge of the board.
5. If there's a winning chain of threats, a search with enough budget finds it, unless two of its
   hashes collide by chance. So any position could still have its win missed, but none can be built to
   collide, since each search draws new hashes. Such a run could also panic, or break rule 8 or 9.
6. Whenever a win is printed with exit code 0, the user is told that a shorter chain may exist exactly
   when the budget cut the search short, with or without `--hide-solution`, so long as standard error
   can be written.
7. Whatever was asked for, even the help, if it couldn't all be written to standard output, the exit
   code is 4.
8. The budget never changes a mark or a key. One budget covers the whole run, and an answer is only
   unfinished once all of it is spent. The opening lines of the full answer are then followed by a
   notice, with exit code 3.
9. Given enough budget, the key lists a move exactly when marking it alone exits with 0 and names
   nothing better.
10. Sharing lines never gives a solution more lines than it would have with one for each defense.
11. Labels count from 1 in the order they're printed, and each is cited further down.
12. Every task, in a handout or a report of a win, gives the rule that pupils are marked by.
13. Rows with a gap between them are never solved as one board.

## Other rules
- A line that's too long wins.
- A line of only neutral stones is a winning line too, so a position that has one is refused.
- Players can't pass, and a full board is a win for nobody. The numbers of X's and O's needn't match.
- An attacker who has to block a counter-threat keeps the chain only if a threat of their own is on
  the board after the block.
- A win's length counts the attacker's moves against the longest defense, including forced blocks and
  the move that makes the line.
- Neither the input nor a solution has a limit on its size.
- Two defenses don't share a line if they differ even in which later defenses are marked `threatening`.
- In a row, spaces and tabs are ignored, and x and o may be in lower case. A line ends with LF, CR LF
  or CR, so rows that end in CR CR LF have gaps between them.
- Only the first line that has a mistake is named. A gap comes before any other complaint about the row
  after it, but a bad or repeated setting in the gap is on an earlier line, so that's named instead.
- A handout's warning is given even if its number of moves happens to be the least. It's left out if
  the handout couldn't be written. If only the warning can't be written, the exit code is still 0.
- If the output's reader stops early, as `head` does, the exit code is 4 and there's no message. Any other
  failure to write it says "the output is incomplete" on standard error.
- A square in `--mark` is written as the program prints it, apart from its case. So `d04`, a space beside
  a comma and a comma at the end are refused. The message gives the item as it was typed, and its number.
- A reply of the pupil's may be any legal move, even one that ignores a threat or makes a line.
- A mark is printed once it's certain, even if the budget then runs out in the search for a better move.
  The exit code is then 3, even if that move broke the chain.
- The budget counts the moves that a search chooses. It doesn't count the move that's being marked or
  tried for the key, or the reply to a marked move that a search starts from.
