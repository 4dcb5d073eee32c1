import ./command/expected { threat_rule }
import ./puzzle as puzzles
import ./samples { delayed_double_three }

pub fn report_on(drawing: Str, budget: Int = 1000) -> Text {
  given = puzzles.parse(drawing)
  describe(given, Limits { budget }, solver.solve(given, Limits { budget }))
}

test "an exercise shows its board, and its solution answers blocks and counter-threats" {
  expect report_on(delayed_double_three()).starts_with("""
    X to play and win in 4 moves. A line of 5 wins.
    {threat_rule}

       a b c d e f g
     1 . . . # . . .
     2 . . . # . . .
     3 . X * . . . .
     4 # # # # X # #
     5 # # # # X # #
     6 # # # # . # #
     7 # # # # . # #
     8 # # # # # # #
     9 # O O O . . #

    Solution
    1. X e3, threatening a fork at e6
      O e6 or e2: 2. X d3, and wins at a3 or f3
      O e7: 2. X e2, and wins at e1 or e6
      O e9, threatening f9: 2. X f9, threatening a fork at e6
        O e6 or e2: 3. X d3, and wins at a3 or f3
    """)
}

// O wins the second of these, whatever X does.
test "no win is never called a loss, even if it is one" {
  expect report_on(each("XX...", ".OOOO.")) == """
    No forcing win found: X has no chain of threats that wins.
    This says nothing about who wins, since only threats were searched. Examined 0 moves.

    """
}

test "a search that was cut short says so" {
  expect report_on(delayed_double_three(), budget: 1) == """
    No forcing win found: the search stopped at its budget of 1 move.
    X may still have one. To search further, raise --budget.

    """
}

const first_example: [u8] = embed "../examples/first.txt"

test "a win that there wasn't the budget to shorten isn't called the shortest" {
  hurried = report_on(first_example.utf8_lossy(), budget: 100)
  expect hurried.starts_with("X to play and win in 6 moves.")
  expect hurried.ends_with(
    "\n\nThe budget ran out, so there may be a shorter chain. Examined 100 moves.\n"
  )

  expect report_on(first_example.utf8_lossy()).starts_with("X to play and win in 5 moves.")
}
