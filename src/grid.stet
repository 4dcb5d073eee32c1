// The rule of a line in rows and columns, as a player sees the board. The code numbers its squares
// in one sequence, and this shows that no line gains by that. It's only used in proofs.
import ./position {
  Direction, Player, Position, Square, is_friend, is_full, is_line, is_line_along, stride,
}

pub spec fn is_on_board(board: Position, row: Int, column: Int) -> Bool {
  0 <= row < board.height and 0 <= column < board.width
}

// Every square beyond the last row or the last column is a hole.
pub spec fn is_framed(board: Position) -> Bool {
  every square: Square {
    is_on_board(board, square / stride, square % stride) or board.squares[square] is :hole
  }
}

// Some `length` squares of the board, side by side in a straight line, include this one, and each
// of the others has the player's own stone or a neutral one.
pub spec fn is_straight_line(board: Position, player: Player, row: Int, column: Int) -> Bool {
  any direction in Direction.all {
    any first in 1 - board.length..=0 {
      is_straight_run(board, player, row, column, direction, first)
    }
  }
}

spec fn is_straight_run(
  board: Position,
  player: Player,
  row: Int,
  column: Int,
  direction: Direction,
  first: Int,
) -> Bool {
  every distance in first..first + board.length {
    distance == 0 or has_stone(board, player, row, column, direction, distance)
  }
}

spec fn has_stone(
  board: Position,
  player: Player,
  from_row: Int,
  from_column: Int,
  direction: Direction,
  distance: Int,
) -> Bool {
  row = if direction is :row { from_row } else { from_row + distance }
  column = match direction {
    :column => from_column
    :row | :diagonal => from_column + distance
    :antidiagonal => from_column - distance
  }

  is_on_board(board, row, column) and match board.squares[stride * row + column] {
    :x => player is :x
    :o => player is :o
    :neutral => true
    :empty | :hole => false
  }
}

// So every position of a game that starts from a framed board is framed.
pub proof fn moves_keep_the_frame(board: Position, player: Player, square: Square) {
  require is_framed(board), board.is_empty(square)
  claim is_framed(board.after(player, square))
}

// No line crosses a hole or an edge, and none that's on the board is missed.
pub proof fn lines_are_straight(board: Position, player: Player, square: Square) {
  require is_framed(board), board.squares[square] is not :hole
  claim is_line(board, player, square)
    == is_straight_line(board, player, square / stride, square % stride)

  prove every direction in Direction.all {
    every first in 1 - board.length..=0 {
      is_full(board, player, square, direction.step, first)
        == is_straight_run(board, player, square / stride, square % stride, direction, first)
    }
  } by {
    runs_are_straight(board, player, square, direction, first)
  }
}

proof fn runs_are_straight(
  board: Position,
  player: Player,
  square: Square,
  direction: Direction,
  first: Int,
) {
  require is_framed(board), board.squares[square] is not :hole, 1 - board.length <= first <= 0
  claim is_full(board, player, square, direction.step, first)
    == is_straight_run(board, player, square / stride, square % stride, direction, first)

  (row, column) = (square / stride, square % stride)

  // A row is padded with six holes, so a square that's nearer than that can't be in another row.
  prove every distance in -6..=6 {
    is_friend(board, player, square, direction.step, distance)
      == has_stone(board, player, row, column, direction, distance)
  }
}
