// Marks each of the attacker's moves in a pupil's line.
import ./key
import ./position { Square, square_count }
import ./puzzle { Puzzle }
import ./search { Search }
import ./solver { Limits }

// A move gets the first of these that applies. Lengths count from the exercise's first move.
pub type Ending =
  | makes_line
  | allows_line(Square)  // The defender can make a line here.
  | no_threat
  | too_slow
  | refuted(Square)  // No chain of threats wins after this defense.
  | wins(Int)

// The first of the quickest moves, where that wins sooner than the pupil's or only that wins.
pub data Better { move: Square, length: Int }

pub data Mark { move: Square, ending: Ending, better: Better? = none }

// If the budget ran out, the last mark may still lack its better move.
pub type Status = unbroken | broken | unfinished

pub data Marking { marks: List<Mark>, status: Status }

// The position before one of the attacker's moves. They've made `played`, and may make
// `moves_left`.
data Turn { puzzle: Puzzle, played: Size, moves_left: Int }

// The line has both players' moves, as `attempt.parse` returns them.
pub fn mark_line(puzzle: Puzzle, line: [Square], limits: Limits) -> Marking {
  var turn = Turn { puzzle, played: 0, moves_left: limits.within else square_count }
  var marks = List<Mark>(), budget = limits.budget
  while 2 * turn.played < line.size {
    move = line[2 * turn.played]
    ending = turn.judge(move, edit budget) else return Marking { marks, status: :unfinished }
    marks.push(Mark { move, ending })
    if ending is :makes_line { break }

    to_beat = if ending is :wins(length) { length - turn.played - 1 } else { turn.moves_left }
    match key.find(turn.puzzle, to_beat, :first, edit budget) {
      :wins(quickest) => marks[turn.played].better = Better {
        move: quickest.moves[0],
        length: turn.played + quickest.length,
      }
      :no_chain(_) => {}
      :unfinished => return Marking { marks, status: :unfinished }
    }

    if ending is not :wins(_) { return Marking { marks, status: :broken } }
    reply = line.get(2 * turn.played + 1) else break
    turn = turn.after(move, reply)
  }

  Marking { marks, status: :unbroken }
}

fn Turn.after(self, move: Square, reply: Square) -> Turn {
  attacker = @puzzle.attacker
  position = @puzzle.position.after(attacker, move).after(attacker.opponent(), reply)
  Turn { puzzle: Puzzle { position, attacker }, played: @played + 1, moves_left: @moves_left - 1 }
}

// Returns none if the budget ran out.
fn Turn.judge(self, move: Square, edit budget: Int) -> Ending? {
  if @puzzle.position.makes_line(@puzzle.attacker, move) { return :makes_line }
  attacked = @puzzle.position.after(@puzzle.attacker, move)
  defenses = attacked.empty_squares()
  for defense in defenses {
    if attacked.makes_line(@puzzle.attacker.opponent(), defense) { return :allows_line(defense) }
  }

  var search = Search.new(@puzzle.position, @puzzle.attacker, budget)
  threat = search.threat_after(move) else return :no_threat
  if 1 + threat.moves() > @moves_left { return :too_slow }

  ending = @try_defenses(edit search, move, defenses)
  budget -= search.examined
  ending
}

// The search would go to the most promising defense, so they're put to it one by one to find the
// first that holds. A win has to be proved against all of them anyway.
fn Turn.try_defenses(self, edit search: Search, move: Square, defenses: [Square]) -> Ending? {
  var longest = 1
  for defense in defenses {
    match search.run(@moves_left, :exchange(move, defense)) {
      :proved(moves) => longest = max(longest, moves)
      :disproved => return :refuted(defense)
      :out_of_budget => return none
    }
  }

  (length, true) = solver.shorten(edit search, longest, :attack(move)) else return none
  solver.check_move(search, @puzzle, move, length)
  :wins(@played + length)
}
