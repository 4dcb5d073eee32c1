// X wins in five moves, through O's counter-threats.
length: 5
turn: X

. . O . . . .
X . . . . X .
. . . X X O O
* O . . X X .
. O . . . O X
. X . . . O .
. O . X . . #
