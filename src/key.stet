// Finds the first moves that win in the fewest moves.
import ./game { is_winning_move }
import ./limits { Limits }
import ./position { Square }
import ./puzzle { Puzzle }
import ./search { Search, was_cut_short }
import ./solver { Outcome, was_ruled_out }

// The moves are in reading order, and there's at least one.
pub data Quickest { length: Int, moves: List<Square> }

pub type Key =
  | wins(Quickest)
  | no_chain(Outcome)  // It has the solver's own outcome, for the usual report.
  | unfinished

// How many of the quickest moves to list.
pub type Wanted = all | first

// Takes the moves that it examines out of the budget.
pub fn find(puzzle: Puzzle, edit limits: Limits, wanted: Wanted) -> Key {
  claim if result is :wins(quickest) {
    all_win(puzzle, quickest.moves, quickest.length)
      and quickest.moves.size > 0
      and quickest.length <= limits.max_moves()
  }

  // Only a search that finished leaves a move out, or says that nothing wins or wins sooner.
  claim if result is :wins(quickest) {
    was_ruled_out(quickest.length - 1, :free)
      and (wanted is :first
        or every move: Square { was_tried(puzzle, quickest.moves, quickest.length, move) })
  }

  claim if result is :no_chain(outcome) {
    outcome.verdict is :no_chain and was_ruled_out(limits.max_moves(), :free)
  }

  claim before Search.new(start, attacker, _) {
    start == puzzle.position and attacker == puzzle.attacker
  }

  claim (result is :unfinished) == was_cut_short()
  claim if succeeds { limits.is_left_of(old limits) }

  outcome = solver.solve(puzzle, limits)
  limits.spend(outcome.examined)
  length = match outcome.verdict {
    :win(win) if win.is_shortest => win.solution.moves()
    :win(_) | :undecided => return :unfinished
    :no_chain => return :no_chain(outcome)
  }

  // This takes a new search, since the solver's ended by ruling out wins of one move fewer.
  var search = Search.new(puzzle.position, puzzle.attacker, limits.budget)
  found = list_wins(edit search, puzzle, length, wanted)
  limits.spend(search.examined)
  moves = found else return :unfinished
  if moves.is_empty() { panic("the solver's win has a first move") }
  :wins(Quickest { length, moves })
}

// Returns the moves that win within the length, or none if the budget ran out.
fn list_wins(edit search: Search, puzzle: Puzzle, length: Int, wanted: Wanted) -> List<Square>? {
  proved require length >= 1
  claim if result is some(moves) { all_win(puzzle, moves, length) }
  claim if result is some(moves) and wanted is :all {
    every move: Square { was_tried(puzzle, moves, length, move) }
  }

  claim (result is none) == was_cut_short()
  claim if succeeds { search.is_restored(old search) }

  var moves = List<Square>()
  candidates = puzzle.position.empty_squares()
  for index, move in candidates {
    invariant every tried in candidates[..index] { was_tried(puzzle, moves, length, tried) }

    if not puzzle.position.makes_line(puzzle.attacker, move) {
      match search.run(length, :attack(move)) {
        :proved(_) => solver.check_move(search, puzzle, move, length)
        :disproved => continue
        :out_of_budget => return none
      }
    }

    moves.push(move)
    if wanted is :first { break }
  }

  moves
}

pub spec fn all_win(puzzle: Puzzle, moves: [Square], length: Int) -> Bool {
  every move in moves {
    is_winning_move(puzzle.position, puzzle.attacker, move, length)
  }
}

// If the move is legal, it's listed, or else a search found no win of this length after it.
spec fn was_tried(puzzle: Puzzle, listed: [Square], length: Int, move: Square) -> Bool {
  not puzzle.position.is_empty(move) or listed.has(move) or was_ruled_out(length, :attack(move))
}
