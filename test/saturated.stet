// Runs searches in which a sum of costs reaches its limit, where it's nearest to passing for a
// finished search. They take too many moves for a test that isn't optimized.
import error
import /src/limits { Limits }
import /src/puzzle { Puzzle }
import /src/search { Search }
import /src/solver { Verdict }
import /src/transpositions { max_cost }

// It's from a played game, and is won in 16 moves or fewer.
const won = """
  length: 5
  turn: O
  . . . . . . . . . . . . . . . . . . .
  . . . . . . . . . . . . . . . . . # .
  . . . . . . . . . . . . . . . . . . .
  . . . . . . . . . . . . . . . . . . .
  . . . . . . . . . . . . . . . . . . .
  . . . . . . . . . . . . . . . . . . .
  . . . . . . . . . . . . . . . . . . *
  . . . . . . . . . . . . . . . . . . .
  . . . . . . . . . . . . . . # . . . #
  . . . . . . . . . . O . . . . . . . .
  . . . . . . . . . O X X . O . . . . .
  . . . . . . . . X X O O X . O . . . .
  . . . . . . . . O O X X X X O . . . .
  . . . . . . . . . . . . . . O . . . .
  . . . . . . . . . . . . . . X X . . .
  . . . . . . . . . . . . . . . . . . .
  # . . . . . . . . . . . . . . . . . .
  . . . . . . . . . . . . . . . . . . .
  . . . . . . . * . . * . . . . . . . .
  """

// X's two threes come to nothing, whenever O throws in each of nine fours.
const not_won = "..XX..\n######\n..XX.." + "\n######\nOOO..#".repeat(9)

const budget = 800_000

fn verdict_after_saturating(given: Puzzle) -> Verdict {
  var search = Search.new(given.position, given.attacker, budget)
  _ = search.run(99)
  if not search.table.spilled.any(
    (_, costs) => max(costs.to_succeed, costs.to_refute) == max_cost
  ) {
    fail error.other("no sum reached its limit, so this needs a harder position")
  }

  solver.solve(given, Limits { budget }).verdict
}

fn main() {
  if verdict_after_saturating(puzzle.parse(won)) is not :win(_) {
    fail error.other("the win was missed")
  }

  if verdict_after_saturating(puzzle.parse(not_won)) is not :no_chain {
    fail error.other("the search didn't rule out every chain")
  }
}
