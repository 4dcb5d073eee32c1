// Runs the search, and lets no win out until its tree has been checked.
import ./game { is_winning_move }
import ./limits { Limits }
import ./position { Square }
import ./puzzle { Puzzle }
import ./search { Opening, Search, had_whole_budget, moves_examined, was_cut_short }
import ./solution { Solution }

// There's no case for a loss. A search that only follows threats can't show one.
pub type Verdict =
  | win(Win)
  | no_chain   // Every chain of threats was tried.
  | undecided  // The budget ran out first.

// `is_shortest` is false if the budget ran out before every shorter chain had been ruled out.
pub data Win { solution: Solution, is_shortest: Bool }

pub data Outcome { verdict: Verdict, examined: Int }

pub fn solve(puzzle: Puzzle, limits: Limits) -> Outcome {
  claim if result.verdict is :win(win) {
    is_winning_move(puzzle.position, puzzle.attacker, win.solution.first_move, win.solution.moves())
      and every stage in win.solution.stages { stage.is_won(puzzle.attacker) }
      and win.solution.can_be_followed(puzzle.position, puzzle.attacker)
  }

  // The verdict says that the search is unfinished exactly when the budget refused it a move.
  claim was_cut_short() == match result.verdict {
    :win(win) => not win.is_shortest
    :no_chain => false
    :undecided => true
  }

  // No check follows a failure, so it matters that the only search is of this puzzle.
  claim before Search.new(start, attacker, _) {
    start == puzzle.position and attacker == puzzle.attacker
  }

  claim if result.verdict is :no_chain { was_ruled_out(limits.max_moves(), :free) }
  claim if result.verdict is :win(win) {
    win.solution.moves() <= limits.max_moves()
      and (not win.is_shortest or was_ruled_out(win.solution.moves() - 1, :free))
  }

  claim result.examined == moves_examined() and had_whole_budget(limits.budget)

  var search = Search.new(puzzle.position, puzzle.attacker, limits.budget)
  match search.run(limits.max_moves()) {
    :proved(moves) => {
      (length, is_shortest) = shorten(edit search, moves, :free)
      examined = search.examined
      solution = checked_solution(take search, puzzle, length)
      Outcome { verdict: :win(Win { solution, is_shortest }), examined }
    }
    :disproved => Outcome { verdict: :no_chain, examined: search.examined }
    :out_of_budget => Outcome { verdict: :undecided, examined: search.examined }
  }
}

// A search for wins with this opening, of this many moves or of more, finished and found none.
pub spec fn was_ruled_out(moves: Int, opening: Opening) -> Bool {
  moves < 1
    or any Search.run(_, max_moves, tried) returned finding {
      finding is :disproved and max_moves >= moves and tried == opening
    }
}

// The first win that's found tends to wander, which makes a poor exercise. This looks for shorter
// ones, and returns the length that it got to and whether that's the shortest.
pub fn shorten(edit search: Search, first_length: Int, opening: Opening) -> (Int, Bool) {
  claim result.0 <= first_length and result.1 == not was_cut_short()
  claim if result.1 { was_ruled_out(result.0 - 1, opening) }
  claim if succeeds { search.is_restored(old search) }

  var length = first_length
  while length > 1 {
    match search.run(length - 1, opening) {
      :proved(shorter) => length = shorter
      :disproved => break
      :out_of_budget => return (length, false)
    }
  }

  (length, true)
}

fn checked_solution(take search: Search, puzzle: Puzzle, length: Int) -> Solution {
  claim result.is_win(puzzle.position, puzzle.attacker) and result.moves() <= length

  found = search.into_solution(puzzle.position, puzzle.attacker)
  check(found, puzzle, length)
  found
}

// Panics unless the search's tree shows that this move wins within the length.
pub fn check_move(search: Search, puzzle: Puzzle, move: Square, length: Int) {
  claim is_winning_move(puzzle.position, puzzle.attacker, move, length)

  found = search.solution_after(puzzle.position, puzzle.attacker, move)
  check(found, puzzle, length)
  proof if not puzzle.position.makes_line(puzzle.attacker, move) {
    game.more_moves_help(
      puzzle.position.after(puzzle.attacker, move),
      puzzle.attacker,
      found.moves() - 1,
      length - 1,
    )
  }
}

fn check(found: Solution, puzzle: Puzzle, length: Int) {
  claim found.is_win(puzzle.position, puzzle.attacker) and found.moves() <= length

  if not found.is_win(puzzle.position, puzzle.attacker) {
    panic("the search's winning tree leaves a defense unanswered")
  }

  if found.moves() > length { panic("the winning tree is longer than the search said") }
}
