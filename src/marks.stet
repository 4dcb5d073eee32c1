// Marks each of the attacker's moves in a pupil's line.
import ./attempt
import ./game { has_no_line_square, is_winning_move, wins_at }
import ./key
import ./limits { Limits }
import ./position { Player, Position, Square }
import ./puzzle { Puzzle }
import ./search { Search, had_whole_budget, moves_examined, was_cut_short }
import ./solver { was_ruled_out }

// A move gets the first of these that applies. Lengths count from the exercise's first move.
pub type Ending =
  | makes_line
  | allows_line(Square)  // The defender can make a line here.
  | no_threat
  | too_slow
  | refuted(Square)  // No chain of threats wins after this defense.
  | wins(Int)

// The first of the quickest moves, where that wins sooner than the pupil's or only that wins.
pub data Better { move: Square, length: Int }

pub data Mark { move: Square, ending: Ending, better: Better? = none }

// If the budget ran out, the last mark may still lack its better move.
pub type Status = unbroken | broken | unfinished

pub data Marking { marks: List<Mark>, status: Status }

// The position before one of the attacker's moves, when they've made `played`.
data Turn { puzzle: Puzzle, played: Size }

// The line has both players' moves, as `attempt.parse` returns them.
pub fn mark_line(puzzle: Puzzle, line: [Square], limits: Limits) -> Marking {
  proved require attempt.is_legal(puzzle, line)
  claim every played, mark in result.marks {
    2 * played < line.size
      and mark.move == line[2 * played]
      and mark.is_true(
        attempt.position_after(puzzle, line, 2 * played),
        puzzle.attacker,
        played,
        limits.max_moves(),
      )
  }

  claim (result.status is :unfinished) == was_cut_short()
  claim if succeeds { had_whole_budget(limits.budget) }

  // Marking stops at the first move that breaks the chain, and otherwise at the end of the line.
  claim every played, mark in result.marks {
    played == result.marks.size - 1 or mark.ending is :wins(_)
  }

  claim match result.status {
    :unbroken => 2 * result.marks.size >= line.size
      and every mark in result.marks { mark.ending is :makes_line | :wins(_) }
    :broken => result.marks.last() is some(mark) and mark.ending is not :makes_line | :wins(_)
    :unfinished => true
  }

  var turn = Turn { puzzle, played: 0 }, marks = List<Mark>(), left = limits
  while 2 * turn.played < line.size {
    invariant marks.size == turn.played and turn.puzzle.attacker == puzzle.attacker
    invariant turn.puzzle.position == attempt.position_after(puzzle, line, 2 * turn.played)
    invariant left.budget == limits.budget - moves_examined()

    move = line[2 * turn.played]
    left.within = limits.max_moves() - turn.played
    ending = turn.judge(move, edit left) else return Marking { marks, status: :unfinished }
    marks.push(Mark { move, ending })
    if ending is :makes_line { break }

    // If this move wins, a better one has to win sooner.
    if ending is :wins(length) { left.within = length - turn.played - 1 }
    match key.find(turn.puzzle, edit left, :first) {
      :wins(quickest) => marks[turn.played].better = Better {
        move: quickest.moves[0],
        length: turn.played + quickest.length,
      }
      :no_chain(_) => {}
      :unfinished => return Marking { marks, status: :unfinished }
    }

    if ending is not :wins(_) { return Marking { marks, status: :broken } }
    reply = line.get(2 * turn.played + 1) else break
    turn = turn.after(move, reply)
  }

  Marking { marks, status: :unbroken }
}

// What a mark says of a move, in a position that the attacker has taken `played` moves to reach.
spec fn Mark.is_true(self, board: Position, attacker: Player, played: Int, within: Int) -> Bool {
  @ending.is_true(board, attacker, @move, played, within)
    and if @better is some(better) {
      is_winning_move(board, attacker, better.move, better.length - played)
        and better.length <= if @ending is :wins(length) { length - 1 } else { within }
    }
}

spec fn Ending.is_true(
  self,
  board: Position,
  attacker: Player,
  move: Square,
  played: Int,
  within: Int,
) -> Bool {
  attacked = board.after(attacker, move)
  (self is :makes_line) == wins_at(board, attacker, move) and match self {
    :makes_line => true
    :allows_line(first) => wins_at(attacked, attacker.opponent(), first)
      and every earlier in 0..first { not wins_at(attacked, attacker.opponent(), earlier) }
    :no_threat | :too_slow | :refuted(_) => has_no_line_square(attacked, attacker.opponent())
    :wins(length) => is_winning_move(board, attacker, move, length - played) and length <= within
  }
}

fn Turn.after(self, move: Square, reply: Square) -> Turn {
  attacker = @puzzle.attacker
  position = @puzzle.position.after(attacker, move).after(attacker.opponent(), reply)
  Turn { puzzle: Puzzle { position, attacker }, played: @played + 1 }
}

// The limits are what's left at this turn. It takes the moves that it examines out of the budget,
// and returns none if that ran out.
fn Turn.judge(self, move: Square, edit limits: Limits) -> Ending? {
  proved require @puzzle.position.is_empty(move)
  claim if result is some(ending) {
    ending.is_true(@puzzle.position, @puzzle.attacker, move, @played, @played + limits.max_moves())
      and @was_searched(move, ending, limits.max_moves())
  }

  claim before Search.new(start, attacker, _) {
    start == @puzzle.position and attacker == @puzzle.attacker
  }

  claim (result is none) == was_cut_short()
  claim if succeeds { limits.is_left_of(old limits) }

  if @puzzle.position.makes_line(@puzzle.attacker, move) { return :makes_line }
  attacked = @puzzle.position.after(@puzzle.attacker, move)
  defenses = attacked.empty_squares()
  for defense in defenses {
    if attacked.makes_line(@puzzle.attacker.opponent(), defense) { return :allows_line(defense) }
  }

  var search = Search.new(@puzzle.position, @puzzle.attacker, limits.budget)
  threat = search.threat_after(move) else return :no_threat
  if 1 + threat.moves() > limits.max_moves() { return :too_slow }

  ending = @try_defenses(edit search, move, defenses, limits.max_moves())
  limits.spend(search.examined)
  ending
}

// The search would go to the most promising defense, so they're put to it one by one to find the
// first that holds. A win has to be proved against all of them anyway.
fn Turn.try_defenses(
  self,
  edit search: Search,
  move: Square,
  defenses: [Square],
  moves_left: Int,
) -> Ending? {
  proved require moves_left >= 1
  claim if result is some(ending) {
    @was_searched(move, ending, moves_left)
      and (ending is :refuted(_)
        or (ending is :wins(length)
          and is_winning_move(@puzzle.position, @puzzle.attacker, move, length - @played)
          and length - @played <= moves_left))
  }

  claim (result is none) == was_cut_short()
  claim if succeeds { search.is_restored(old search) }

  var longest = 1
  for defense in defenses {
    match search.run(moves_left, :exchange(move, defense)) {
      :proved(moves) => longest = max(longest, moves)
      :disproved => return :refuted(defense)
      :out_of_budget => return none
    }
  }

  (length, true) = solver.shorten(edit search, longest, :attack(move)) else return none
  solver.check_move(search, @puzzle, move, length)
  :wins(@played + length)
}

// Only a search that finished says that a defense holds, or that a move wins no sooner.
spec fn Turn.was_searched(self, move: Square, ending: Ending, moves_left: Int) -> Bool {
  match ending {
    :refuted(defense) => was_ruled_out(moves_left, :exchange(move, defense))
    :wins(length) => was_ruled_out(length - @played - 1, :attack(move))
    :makes_line | :allows_line(_) | :no_threat | :too_slow => true
  }
}
