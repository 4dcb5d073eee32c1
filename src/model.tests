// The slow and obvious meaning of a threat, which tries every square and uses no tables.
import ./position { Player, Position, Square }
import ./samples { empty_squares }

pub fn line_squares(board: Position, player: Player) -> List<Square> {
  empty_squares(board).filter(square => board.makes_line(player, square))
}

pub fn has_fork(board: Position, player: Player) -> Bool {
  empty_squares(board).any(square => line_squares(board.after(player, square), player).size >= 2)
}

pub fn has_threat(board: Position, player: Player) -> Bool {
  line_squares(board, player).size > 0 or has_fork(board, player)
}
