// Runs the search, and lets no win out until its tree has been checked.
import ./position { square_count }
import ./puzzle { Puzzle }
import ./search { Search }
import ./solution { Solution }
import ./tree

// There's no case for a loss. A search that only follows threats can't show one.
pub type Verdict =
  | win(Solution)
  | no_chain   // Every chain of threats was tried.
  | undecided  // The budget ran out first.

pub data Outcome { verdict: Verdict, examined: Int }

// The search may play `budget` moves.
pub fn solve(puzzle: Puzzle, budget: Int) -> Outcome {
  var search = Search.new(puzzle.position, puzzle.attacker, budget)
  verdict: Verdict = match search.run(square_count) {
    :proved(_) => :win(checked_solution(search, puzzle))
    :disproved => :no_chain
    :out_of_budget => :undecided
  }

  Outcome { verdict, examined: search.examined }
}

fn checked_solution(search: Search, puzzle: Puzzle) -> Solution {
  found = tree.read_solution(search.table, puzzle.position, puzzle.attacker)
  if not found.is_win(puzzle.position, puzzle.attacker) {
    panic("the search's winning tree leaves a defense unanswered")
  }

  found
}
