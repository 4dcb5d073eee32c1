// What it means to force a win, with no mention of threats. This is only used in proofs.
import ./position {
  Direction, Player, Position, Square, is_friend, is_full, is_line, is_line_along,
}

// It's the attacker's turn, and they make a line within `moves`, whatever the defender does.
pub spec fn can_force_win(board: Position, attacker: Player, moves: Int) -> Bool {
  moves >= 1 and any move: Square { is_winning_move(board, attacker, move, moves) }
}

pub spec fn is_winning_move(board: Position, attacker: Player, move: Square, moves: Int) -> Bool {
  moves >= 1
    and board.is_empty(move)
    and (is_line(board, attacker, move)
      or has_no_defense(board.after(attacker, move), attacker, moves - 1))
}

// It's the defender's turn. The board isn't full, and no legal move makes a line or holds off a
// win.
pub spec fn has_no_defense(board: Position, attacker: Player, moves: Int) -> Bool {
  any square: Square { board.is_empty(square) } and every defense: Square {
    if board.is_empty(defense) {
      not is_line(board, attacker.opponent(), defense)
        and can_force_win(board.after(attacker.opponent(), defense), attacker, moves)
    }
  }
}

// A stone on an empty square changes nothing about where the other player can make a line.
pub proof fn opponent_is_unaffected(board: Position, mover: Player, move: Square, square: Square) {
  require board.is_empty(move)
  claim is_line(board.after(mover, move), mover.opponent(), square)
    == is_line(board, mover.opponent(), square)
}

// A stone only gives its player new squares to make a line on in its own four lines.
pub proof fn new_lines_are_near(board: Position, mover: Player, move: Square, square: Square) {
  require is_line(board.after(mover, move), mover, square), not is_line(board, mover, square)
  claim any direction in Direction.all {
    any distance in 1 - board.length..board.length { square == move + distance * direction.step }
  }
}

pub proof fn more_moves_help(board: Position, attacker: Player, fewer: Int, more: Int) {
  require has_no_defense(board, attacker, fewer), fewer <= more
  claim has_no_defense(board, attacker, more)

  prove every defense: Square {
    if board.is_empty(defense) {
      can_force_win(board.after(attacker.opponent(), defense), attacker, more)
    }
  } by {
    if board.is_empty(defense) {
      more_moves_win(board.after(attacker.opponent(), defense), attacker, fewer, more)
    }
  }
}

pub proof fn more_moves_win(board: Position, attacker: Player, fewer: Int, more: Int) {
  require can_force_win(board, attacker, fewer), fewer <= more
  claim can_force_win(board, attacker, more)

  prove every move: Square {
    if is_winning_move(board, attacker, move, fewer) {
      is_winning_move(board, attacker, move, more)
    }
  } by {
    if is_winning_move(board, attacker, move, fewer) and not is_line(board, attacker, move) {
      more_moves_help(board.after(attacker, move), attacker, fewer - 1, more - 1)
    }
  }
}

pub spec fn wins_at(board: Position, player: Player, square: Square) -> Bool {
  board.is_empty(square) and is_line(board, player, square)
}

pub spec fn has_no_line_square(board: Position, player: Player) -> Bool {
  every square: Square { not wins_at(board, player, square) }
}

// After a move on `fork`, the attacker can make a line on either square, and the defender on none.
pub spec fn is_fork(board: Position, attacker: Player, fork: Square, a: Square, b: Square) -> Bool {
  forked = board.after(attacker, fork)
  board.is_empty(fork)
    and a != b
    and wins_at(forked, attacker, a)
    and wins_at(forked, attacker, b)
    and has_no_line_square(forked, attacker.opponent())
}

// A threat that the defender doesn't block is carried out.
pub proof fn unblocked_line_wins(
  board: Position,
  attacker: Player,
  square: Square,
  defense: Square,
) {
  require wins_at(board, attacker, square), board.is_empty(defense), defense != square
  claim wins_at(board.after(attacker.opponent(), defense), attacker, square)
  claim can_force_win(board.after(attacker.opponent(), defense), attacker, 1)

  opponent_is_unaffected(board, attacker.opponent(), defense, square)
}

pub proof fn two_lines_win(board: Position, attacker: Player, a: Square, b: Square) {
  require a != b, wins_at(board, attacker, a), wins_at(board, attacker, b)
  require has_no_line_square(board, attacker.opponent())
  claim has_no_defense(board, attacker, 1)

  prove every defense: Square {
    if board.is_empty(defense) {
      can_force_win(board.after(attacker.opponent(), defense), attacker, 1)
    }
  } by {
    if board.is_empty(defense) {
      unblocked_line_wins(board, attacker, if defense == a { b } else { a }, defense)
    }
  }
}

// A fork wins if the defender neither takes one of its squares nor makes a threat.
pub proof fn unblocked_fork_wins(
  board: Position,
  attacker: Player,
  fork: Square,
  a: Square,
  b: Square,
  defense: Square,
) {
  require board.is_empty(fork), board.is_empty(defense), a != b
  require defense != fork, defense != a, defense != b
  require wins_at(board.after(attacker, fork), attacker, a),
    wins_at(board.after(attacker, fork), attacker, b)
  require has_no_line_square(board.after(attacker.opponent(), defense), attacker.opponent())
  claim can_force_win(board.after(attacker.opponent(), defense), attacker, 2)
  claim is_fork(board.after(attacker.opponent(), defense), attacker, fork, a, b)

  defender = attacker.opponent()
  defended = board.after(defender, defense)
  forked = defended.after(attacker, fork)
  prove forked == board.after(attacker, fork).after(defender, defense)
  opponent_is_unaffected(board.after(attacker, fork), defender, defense, a)
  opponent_is_unaffected(board.after(attacker, fork), defender, defense, b)

  two_lines_win(forked, attacker, a, b)
  prove is_winning_move(defended, attacker, fork, 2)
}
