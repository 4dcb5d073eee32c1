// The largest board. X has a win, and the search for a shorter one takes millions of moves.
length: 6
O . X . . X . . X . . . . . . . X . X . . . . . . .
O . O . X . O . . . . . O . . . . . . . . . . . . .
O . O . . . O . . . . . . . . . O . . . . X # . X O
. O . O . . . . . . . . . . . . O . . X . . . . . *
. # X . . . . . X . . . . . . . . . . . # . O . . .
. . X . . . O . . . . . . O . . O . X . X # O . . .
. . . . . . . X X . . . . X . . . . X . . O . . O .
O . O O . X . X . . O . . . . . . . . O . . * . . O
. . . X X . . . . . X . O . . X . . X . . . . . . .
. O . . . . . . * . . . . . . . O . . . . . # . . .
. . . . . . . . . X . X X . . . . . . . . O O X . O
. . # . . . . . O . . . . . . O X . . . . . X O # .
. . . . . . . . . . . . . . . . X X . X . . . . . .
. O . . . X . . # . . . . . . . . . . . . . . . O .
. . . . X # . . . . . . . . . . . . X # O . . . X X
. . . X . . O . . . . X . O . . . . . O X . . * . .
. . O * . . . . . . . . . . . . . O . . . . . . . .
. . O . . . O . X . X X . . X . # . * . . . . . . .
. . O . . # . . . . . . . . . . . X . . . . . X . .
X . . . * . . . . . . . . . . . . . . . . . O . . .
. . . . . . . X . . . O . . . . # . . . . . . . . .
. O O O X . O . . X O . . . # X . . X . . . . . . .
. . . X . . . . . . . . O . . . . . . . . . . . X .
. . . . . O X . . . . . . . . . . . O . O . . . . .
. . . . . . . . . . . . . . . . . . . . . . X . . .
. X . O . . . . O . . . . . . # . . . . . . . . . O
