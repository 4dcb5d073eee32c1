# Notes

## Rules that must always hold
1. A claimed win answers every legal defense, including a defender's own counter-threat, and takes
   no more moves than it says.
2. Finding no forcing win is never reported as a loss, and a search that was cut short is never
   reported as having found that there's no chain of threats.
3. The threat counts after taking back a move equal those before it.
4. A neutral stone counts for both players, and no line crosses a hole or the edge of the board.
5. If there's a winning chain of threats, a search with enough budget finds it, unless two of its
   hashes collide by chance. So any position could still have its win missed, but none can be built to
   collide, since each search draws new hashes. Such a run could also panic, or break rule 9 or 10.
6. Whenever a win is printed with exit code 0, the user is told that a shorter chain may exist exactly
   when the budget cut the search short, with or without `--hide-solution`, so long as standard error
   can be written.
7. Whatever was asked for, even the help, if it couldn't all be written to standard output, the exit
   code is 4.
8. A move is listed in a key, marked as winning or offered as better only if it wins in the stated
   moves against every legal defense, whatever reply the pupil gave.
9. The budget never changes a mark or a key. One budget covers the whole run, and if it's too small,
   the opening lines of the full answer are followed by a notice, with exit code 3.
10. Given enough budget, the key lists a move exactly when marking it alone exits with 0 and names
    nothing better.
11. Sharing lines never gives a solution more lines than it would have with one for each defense.
12. Labels count from 1 in the order they're printed, and each is cited further down.
13. Every task, in a handout or a report of a win, gives the rule that pupils are marked by.
14. Rows with a gap between them are never solved as one board.
15. A key or a marking is only unfinished once the whole budget is spent.

## Other rules
- A threat is a move after which the attacker could make a line at once, or play a fork, which is a
  move that leaves two squares to make a line on. Slower threats aren't followed.
- A line that's too long wins.
- A board is at most 26 by 26, and the length is from 3 to 9.
- A solution's size has no limit, since every defense has to be answered.
- The input's size has no limit.
- A position that already has a winning line, even one of only neutral stones, is refused.
- Players can't pass, and a full board is a win for nobody. The numbers of X's and O's needn't match.
- An attacker who has to block a counter-threat keeps the chain only if a threat of their own is on
  the board after the block.
- A win's length counts the attacker's moves against the longest defense, including forced blocks and
  the move that makes the line.
- Defenses to one move share a line if they get the same reply and all that follows it is the same,
  down to which later defenses are marked `threatening`. One that's marked itself never shares a line.
- A shared line is written out, or says `as in`, as its first defense's line would. A label on it or
  below it stands for the position after any of its defenses.
- In a row, spaces and tabs are ignored, and x and o may be in lower case. A line ends with LF, CR LF
  or CR.
- Only the first line that has a mistake is named. A gap comes before any other complaint about the row
  after it, but a bad or repeated setting in the gap is on an earlier line, so that's named instead.
- A handout's warning is given even if its number of moves happens to be the least. It's left out if
  the handout couldn't be written. If only the warning can't be written, the exit code is still 0.
- If the output's reader stops early, as `head` does, the exit code is 4 and there's no message. Any other
  failure to write it says "the output is incomplete" on standard error.
- A square in `--mark` is written as the program prints it, in either case. So `d04`, a space beside a
  comma and a comma at the end are refused. The message gives the item as it was typed, and its number.
- A reply of the pupil's may be any legal move, even one that ignores a threat or makes a line.
- A mark is printed once it's certain, even if the budget then runs out in the search for a better move.
  The exit code is then 3, even if that move broke the chain.
- The budget counts the moves that a search chooses. It doesn't count the move that's being marked or
  tried for the key, or the reply to a marked move that a search starts from.
