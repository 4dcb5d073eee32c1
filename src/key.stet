// Finds the first moves that win in the fewest moves.
import ./position { Square }
import ./puzzle { Puzzle }
import ./search { Search }
import ./solver { Limits, Outcome }

// The moves are in reading order, and there's at least one.
pub data Quickest { length: Int, moves: List<Square> }

pub type Key =
  | wins(Quickest)
  | no_chain(Outcome)  // It has the solver's own outcome, for the usual report.
  | unfinished

// How many of the quickest moves to list.
pub type Wanted = all | first

// Takes the moves that it examines out of the budget.
pub fn find(puzzle: Puzzle, within: Int?, wanted: Wanted, edit budget: Int) -> Key {
  outcome = solver.solve(puzzle, Limits { budget, within })
  budget -= outcome.examined
  length = match outcome.verdict {
    :win(win) if win.is_shortest => win.solution.moves()
    :win(_) | :undecided => return :unfinished
    :no_chain => return :no_chain(outcome)
  }

  // This takes a new search, since the solver's ended by ruling out wins of one move fewer.
  var search = Search.new(puzzle.position, puzzle.attacker, budget)
  found = list_wins(edit search, puzzle, length, wanted)
  budget -= search.examined
  moves = found else return :unfinished
  if moves.is_empty() { panic("the solver's win has a first move") }
  :wins(Quickest { length, moves })
}

// Returns the moves that win within the length, or none if the budget ran out.
fn list_wins(edit search: Search, puzzle: Puzzle, length: Int, wanted: Wanted) -> List<Square>? {
  var moves = List<Square>()
  for move in puzzle.position.empty_squares() {
    if not puzzle.position.makes_line(puzzle.attacker, move) {
      match search.run(length, :attack(move)) {
        :proved(_) => solver.check_move(search, puzzle, move, length)
        :disproved => continue
        :out_of_budget => return none
      }
    }

    moves.push(move)
    if wanted is :first { break }
  }

  moves
}
