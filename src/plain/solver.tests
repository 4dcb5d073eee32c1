// This folder keeps the solver as it was before it was tuned. The real one has to examine the same
// moves in the same order, and so give the same tree and the same count at every budget.
import /src/limits { Limits }
import /src/position { square_count }
import /src/puzzle { Puzzle }
import /src/solver { Outcome, Verdict, Win }
import ./search { Search }
import ./tree

pub fn solve(puzzle: Puzzle, limits: Limits) -> Outcome {
  var search = Search.new(puzzle.position, puzzle.attacker, limits.budget)
  verdict: Verdict = match search.run(limits.within else square_count) {
    :proved(moves) => {
      is_shortest = shorten(edit search, moves)
      solution = tree.read_solution(search.table, puzzle.position, puzzle.attacker)
      :win(Win { solution, is_shortest })
    }
    :disproved => :no_chain
    :out_of_budget => :undecided
  }

  Outcome { verdict, examined: search.examined }
}

fn shorten(edit search: Search, first_length: Int) -> Bool {
  var length = first_length
  while length > 1 {
    match search.run(length - 1) {
      :proved(shorter) => length = shorter
      :disproved => break
      :out_of_budget => return false
    }
  }

  true
}
