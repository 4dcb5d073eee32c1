// Which defenses share a line of a printed solution.
import server/scenarios { CommandResult, run_command }
import /src/main { solution_of, with_tool }
import ./expected { threat_rule }

test "defenses with the same reply share a line, but a counter-threat and `elsewhere` don't"
    with scenarios {
  with_tool(() => {
    expect run_command("first.txt") == CommandResult {
      stdout: """
        X to play and win in 5 moves. A line of 5 wins.
        {threat_rule}

           a b c d e f g
         1 . . O . . . .
         2 X . . . . X .
         3 . . . X X O O
         4 * O . . X X .
         5 . O . . . O X
         6 . X . . . O .
         7 . O . X . . #

        Solution
        1. X d4, threatening c5
          O c5: 2. X c4, threatening g4
            O g4: 3. X e6, threatening a fork at d5
              O d5, threatening e5: 4. X e5, and wins at e2 or e7
              O d6 or b3: 4. X e5, and wins at e2 or e7
              O e5, threatening d5: 4. X d5, and wins at d6 or b3
              O elsewhere: 4. X d5, and wins at d6 or b3
            O elsewhere: 3. X g4 wins
          O elsewhere: 2. X c5 wins

        No chain of threats is shorter. Examined 387 moves.

        """,
    }
  })
}

test "what follows a shared line is printed once" with scenarios {
  with_tool(() => {
    input = "length: 5\nturn: X\nXO.O.X\nX#....\n.XX...\n...X.*\n.X#.O*\n..*X..\n"
    expect solution_of(input, "X to play and win in 4 moves. A line of 5 wins.") == """
      1. X d3, threatening a fork at f3
        O f3 or e3: 2. X c4, threatening e2
          O e2: 3. X d5, and wins at d2 or e6
          O elsewhere: 3. X e2 wins
        O f2: 2. X e3, and wins at a3 or f3
        O elsewhere: 2. X f3, and wins at e3 or f2

      No chain of threats is shorter. Examined 70 moves.

      """
  })
}

test "three defenses are listed with a comma, for either player" with scenarios {
  with_tool(() => {
    input = "length: 4\nturn: O\n.#....\n....*O\n......\n....O.\n....#.\n...O..\n"
    expect solution_of(input, "O to play and win in 3 moves. A line of 4 wins.") == """
      1. O d3, threatening a fork at c4
        X c4, f1 or b5: 2. O c2, and wins at d2 or f5
        X elsewhere: 2. O c4, and wins at f1 or b5

      No chain of threats is shorter. Examined 1 move.

      """
  })
}

test "a shared line goes where its first defense would" with scenarios {
  with_tool(() => {
    input = "length: 4\nturn: O\n*.....\n.O..O.\n......\n.....X\n....O.\n.*#..O\n"
    expect solution_of(input, "O to play and win in 3 moves. A line of 4 wins.") == """
      1. O c5, threatening a fork at d4
        X d4 or e3: 2. O d5, and wins at b5 or f5
        X c3: 2. O e3, and wins at e4 or d4
        X elsewhere: 2. O d4, and wins at c3 or e3

      No chain of threats is shorter. Examined 1 move.

      """
  })
}

test "lines are shared at every depth" with scenarios {
  with_tool(() => {
    input = "length: 4\nturn: X\nO....O\nX.....\n......\n....##\nO..X..\n...X..\n"
    expect solution_of(input, "X to play and win in 4 moves. A line of 4 wins.") == """
      1. X c6, threatening a fork at e6
        O e6 or b6: 2. X c5, threatening a fork at c4
          O c4, c3 or b3: 3. X e5, and wins at b5 or f5
          O elsewhere: 3. X c4, and wins at c3 or b3
        O f6: 2. X b6, and wins at a6 or e6
        O elsewhere: 2. X e6, and wins at b6 or f6

      No chain of threats is shorter. Examined 28 moves.

      """
  })
}

test "defenses with different replies keep their own lines" with scenarios {
  with_tool(() => {
    input = "length: 4\nturn: O\n......\n.....X\n...XO#\n...O..\n.X....\n......\n"
    expect solution_of(input, "O to play and win in 4 moves. A line of 4 wins.") == """
      1. O c4, threatening a fork at e4
        X e4: 2. O c5, threatening b6
          X b6: 3. O c3, and wins at c2 or c6
          X elsewhere: 3. O b6 wins
        X b4: 2. O e4, threatening f4
          X f4: 3. O e5, and wins at e2 or e6
          X elsewhere: 3. O f4 wins
        X f4: 2. O b4, and wins at a4 or e4
        X elsewhere: 2. O e4, and wins at b4 or f4

      No chain of threats is shorter. Examined 40 moves.

      """
  })
}

test "defenses with the same reply keep their own lines if it wins on different squares"
    with scenarios {
  with_tool(() => {
    input = "length: 4\nturn: O\n......\n..O...\nO.X...\n...O..\n....O.\n....O.\n"
    expect solution_of(input, "O to play and win in 3 moves. A line of 4 wins.") == """
      1. O c5, threatening a fork at e3
        X e3: 2. O d5, and wins at b5 or f5
        X e4: 2. O e3, and wins at f2 or b6
        X f2: 2. O e3, and wins at e4 or b6
        X elsewhere: 2. O e3, and wins at e4 or f2

      No chain of threats is shorter. Examined 1 move.

      """
  })
}

test "the labels of a solution with shared lines count from 1" with scenarios {
  with_tool(() => {
    input = "length: 4\nturn: O\n..#*...\n.......\n.......\n....O..\n...#...\n..X..*.\n.....X.\n"
    expect solution_of(input, "O to play and win in 5 moves. A line of 4 wins.") == """
      1. O e5, threatening a fork at d4
        X d4, c3 or g7: 2. O e6, and wins at e3 or e7
        X d6, threatening e6: 2. O e6, and wins at e3 or e7
        X e6, threatening d6: 2. O d6, threatening a fork at f4
          X f4, threatening f5: 3. O f5, threatening a fork at d3 [1]
            X d3, c2 or g6: 4. O d4, and wins at c3 or g7
            X elsewhere: 4. O d3, and wins at c2 or g6
          X g3 or c7: 3. O d4, and wins at c3 or g7
          X f5, threatening f4: 3. O f4, and wins at g3 or c7
          X elsewhere: 3. O f4, and wins at g3 or c7
        X f4, threatening f5: 2. O f5, threatening a fork at d3
          X d3, c2 or g6: 3. O d4, and wins at c3 or g7
          X d6, threatening e6: 3. O e6, and wins at e3 or e7
          X e6, threatening d6: 3. O d6, as in [1]
          X elsewhere: 3. O d3, and wins at c2 or g6
        X f5, threatening f4: 2. O f4, threatening a fork at d6
          X d6, threatening e6: 3. O e6, and wins at e3 or e7
          X g3 or c7: 3. O d4, and wins at c4 or g4
          X e6, threatening d6: 3. O d6, and wins at g3 or c7
          X elsewhere: 3. O d6, and wins at g3 or c7
        X elsewhere: 2. O d4, and wins at c3 or g7

      No chain of threats is shorter. Examined 137 moves.

      """
  })
}
