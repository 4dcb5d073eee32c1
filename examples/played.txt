// From the middle of a played game, with a solution of some 500 lines.
length: 5
turn: X
. . . . . . . . . . . . . . .
. . . . . . . . . . . . . . .
. . . . . . . . . . . . . . .
. . . . . . . . . . . . . . .
. . . . . . . . . . . . . . .
. . . . . X . . . . . . . . .
. . # . . . O . . . X . . . .
. . X . . X . O . . O . . . .
. . . O . . X . O X . . . . .
. O X O O . X O X X X O . . .
. . O X X O O X O . O O . . .
. X . O O X * X O O O X . . .
. * . . X O X X X . O . . . .
. . . . . . . O . . . X . . .
. . . . * . . . X . . * . . .
