// A winning tree, and the check that it answers every legal defense. The check uses only the plain
// rules in position.stet and the sums in crowding.stet, and nothing of the search's.
import ./crowding {
  Crowding, crowding, highest, is_crowding, line_squares_are_crowded, threats_are_crowded,
}
import ./game {
  can_force_win, has_no_defense, has_no_line_square, is_fork, is_winning_move, wins_at,
}
import ./position { Direction, Player, Position, Square, square_count }

// What the attacker does about any defense that has no answer of its own.
pub type Threat =
  | line(Square)                  // makes a line here
  | two_lines(Square, Square)     // makes a line on whichever of these is left
  | fork(Square, Square, Square)  // plays on the first, and then makes a line on one of the others

// The reply to a defense, and the index of the stage that the two moves lead to.
pub data Answer { defense: Square, reply: Square, next: Size }

// A position with the defender to move, from which the attacker needs at most `moves` more.
pub data Stage { position: Position, threat: Threat, answers: List<Answer>, moves: Size }

// Each stage leads only to earlier ones, and the first move leads to the last. There are none if
// the first move makes a line. Branches that reach the same position share its stage.
pub data Solution { first_move: Square, stages: List<Stage> }

// Returns the most moves that the attacker can need, counting the one that makes the line.
pub fn Solution.moves(self) -> Int {
  if @stages.last() is some(root) { root.moves + 1 } else { 1 }
}

pub fn Threat.moves(self) -> Size {
  if self is :fork(_, _, _) { 2 } else { 1 }
}

pub fn Solution.is_win(self, start: Position, attacker: Player) -> Bool {
  claim if result { is_winning_move(start, attacker, @first_move, @moves()) }
  claim if result {
    every stage in @stages { stage.is_won(attacker) }
  }

  claim if result { @can_be_followed(start, attacker) }

  if not start.is_empty(@first_move) { return false }
  root = @stages.last() else return start.makes_line(attacker, @first_move)
  for index, stage in @stages {
    // This is the induction: a stage is won because its answers lead to stages that are.
    invariant every earlier in @stages[..index] { earlier.is_won(attacker) }
    invariant every done in 0..index { @stages[done].can_be_followed(attacker, @stages[..done]) }

    if not stage.holds(attacker, @stages[..index]) { return false }
  }

  root.position == start.after(attacker, @first_move)
}

pub spec fn Stage.is_won(self, attacker: Player) -> Bool {
  has_no_defense(@position, attacker, @moves)
}

// It isn't just that the positions are won. The tree's own moves are legal, and they win.
pub spec fn Solution.can_be_followed(self, start: Position, attacker: Player) -> Bool {
  root = @stages.last() else return wins_at(start, attacker, @first_move)
  start.is_empty(@first_move)
    and root.position == start.after(attacker, @first_move)
    and every index, stage in @stages { stage.can_be_followed(attacker, @stages[..index]) }
}

// No defense makes a line. Each has an answer that leads to a shorter win, or loses to the threat.
pub spec fn Stage.can_be_followed(self, attacker: Player, earlier: [Stage]) -> Bool {
  has_no_line_square(@position, attacker.opponent())
    and @threat.moves() <= @moves
    and every answer in @answers { @leads_on(answer, attacker, earlier) }
    and every defense: Square {
      if @position.is_empty(defense)
          and (@threat is :two_lines(_, _)
            or not any answer in @answers { answer.defense == defense }) {
        @threat.wins(@position.after(attacker.opponent(), defense), attacker)
      }
    }
}

spec fn Stage.leads_on(self, answer: Answer, attacker: Player, earlier: [Stage]) -> Bool {
  next = earlier.get(answer.next) else return false
  defended = @position.after(attacker.opponent(), answer.defense)
  @position.is_empty(answer.defense)
    and defended.is_empty(answer.reply)
    and next.position == defended.after(attacker, answer.reply)
    and next.moves < @moves
}

// It's the attacker's turn.
spec fn Threat.wins(self, board: Position, attacker: Player) -> Bool {
  match self {
    :line(square) => wins_at(board, attacker, square)
    :two_lines(a, b) => wins_at(board, attacker, a) or wins_at(board, attacker, b)
    :fork(square, a, b) => is_fork(board, attacker, square, a, b)
  }
}

fn Stage.holds(self, attacker: Player, earlier: [Stage]) -> Bool {
  proved require every stage in earlier { stage.is_won(attacker) }
  claim if result { @is_won(attacker) and @can_be_followed(attacker, earlier) }

  if @moves < @threat.moves() or not @threat.is_real(@position, attacker) { return false }

  // The defender mustn't be able to make a line at once.
  crowded = crowding(@position, attacker.opponent())
  if highest(crowded) >= @position.length - 1 { return false }
  prove every square: Square { not wins_at(@position, attacker.opponent(), square) } by {
    if wins_at(@position, attacker.opponent(), square) {
      line_squares_are_crowded(crowded, @position, attacker.opponent(), square)
    }
  }

  for answer in @answers {
    if not @is_sound(answer, attacker, earlier) { return false }
  }

  if not @answers_each_defense(crowded) { return false }
  prove every defense: Square {
    if @position.is_empty(defense) { loses(@position, attacker, defense, @moves) }
  } by {
    if @position.is_empty(defense) and not @answers_to(defense) {
      threat_survives(@threat, @position, attacker, defense, crowded)
      game.more_moves_win(
        @position.after(attacker.opponent(), defense),
        attacker,
        @threat.moves(),
        @moves,
      )
    }
  }

  prove every defense: Square {
    if @position.is_empty(defense) and not @threat.is_hindered(@position, defense, crowded) {
      @threat.wins(@position.after(attacker.opponent(), defense), attacker)
    }
  } by {
    threat_survives(@threat, @position, attacker, defense, crowded)
  }

  true
}

// Returns whether there's an answer to each move that could stop the threat.
fn Stage.answers_each_defense(self, crowded: Crowding) -> Bool {
  claim if result {
    every defense: Square {
      if @threat.is_hindered(@position, defense, crowded) { @answers_to(defense) }
    }
  }

  match @threat {
    :line(square) => @answers_to(square)
    :two_lines(_, _) => true
    :fork(square, a, b) => {
      for defense in 0..square_count {
        if crowded[defense] >= @position.length - 2 and not @answers_to(defense) { return false }
      }

      @answers_to(square) and @answers_to(a) and @answers_to(b)
    }
  }
}

fn Stage.answers_to(self, defense: Square) -> Bool {
  @answers.any(answer => answer.defense == defense)
}

// A fork is too slow if the defender can make a line next. `crowded` is the defender's.
spec fn Threat.is_hindered(self, board: Position, defense: Square, crowded: Crowding) -> Bool {
  match self {
    :line(square) => defense == square
    :two_lines(_, _) => false
    :fork(square, a, b) =>
      defense == square or defense == a or defense == b or crowded[defense] >= board.length - 2
  }
}

proof fn threat_survives(
  threat: Threat,
  board: Position,
  attacker: Player,
  defense: Square,
  crowded: Crowding,
) {
  require threat.is_real(board, attacker), board.is_empty(defense)
  require is_crowding(crowded, board, attacker.opponent()),
    has_no_line_square(board, attacker.opponent())
  require not threat.is_hindered(board, defense, crowded)
  claim loses(board, attacker, defense, threat.moves())
  claim threat.wins(board.after(attacker.opponent(), defense), attacker)

  defender = attacker.opponent()
  match threat {
    :line(square) => game.unblocked_line_wins(board, attacker, square, defense)
    :two_lines(a, b) =>
      game.unblocked_line_wins(board, attacker, if defense == a { b } else { a }, defense)
    :fork(square, a, b) => {
      prove every finish: Square {
        not wins_at(board.after(defender, defense), defender, finish)
      } by {
        if wins_at(board.after(defender, defense), defender, finish) {
          threats_are_crowded(crowded, board, defender, defense, finish)
        }
      }

      game.unblocked_fork_wins(board, attacker, square, a, b, defense)
    }
  }
}

fn Stage.is_sound(self, answer: Answer, attacker: Player, earlier: [Stage]) -> Bool {
  proved require every stage in earlier { stage.is_won(attacker) }
  claim if result {
    loses(@position, attacker, answer.defense, @moves) and @leads_on(answer, attacker, earlier)
  }

  next = earlier.get(answer.next) else return false
  defended = @position.after(attacker.opponent(), answer.defense)
  if not @position.is_empty(answer.defense) or not defended.is_empty(answer.reply) { return false }
  if next.position != defended.after(attacker, answer.reply) or next.moves >= @moves {
    return false
  }

  proof game.more_moves_help(next.position, attacker, next.moves, @moves - 1)
  true
}

spec fn loses(board: Position, attacker: Player, defense: Square, moves: Int) -> Bool {
  can_force_win(board.after(attacker.opponent(), defense), attacker, moves)
}

// Returns whether the threat would work if the defender didn't move.
fn Threat.is_real(self, board: Position, attacker: Player) -> Bool {
  match self {
    :line(square) => can_finish(board, attacker, square)
    :two_lines(a, b) => can_finish_twice(board, attacker, a, b)
    :fork(square, a, b) =>
      board.is_empty(square) and can_finish_twice(board.after(attacker, square), attacker, a, b)
  }
}

// Returns a square where the defender could make a line after this defense. It only looks at the
// squares that could share a line with the defense.
pub fn counter_threat(board: Position, defender: Player, defense: Square) -> Square? {
  claim if result is some(square) { wins_at(board.after(defender, defense), defender, square) }
  claim if result is none and has_no_line_square(board, defender) {
    has_no_line_square(board.after(defender, defense), defender)
  }

  defended = board.after(defender, defense)
  for direction in Direction.all {
    for distance in 1 - board.length..board.length {
      square = Square.of(defense + distance * direction.step) else continue
      if can_finish(defended, defender, square) { return square }
    }
  }

  prove every square: Square {
    if not wins_at(board, defender, square) { not wins_at(defended, defender, square) }
  } by {
    if wins_at(defended, defender, square) {
      game.new_lines_are_near(board, defender, defense, square)
    }
  }

  none
}

fn can_finish(board: Position, player: Player, square: Square) -> Bool {
  board.is_empty(square) and board.makes_line(player, square)
}

fn can_finish_twice(board: Position, player: Player, a: Square, b: Square) -> Bool {
  a != b and can_finish(board, player, a) and can_finish(board, player, b)
}
