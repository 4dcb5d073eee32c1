// Where each generated position starts. It isn't in samples.tests, which scripts can't import.
import /src/position { Content, Length, Position, Side, square_at, square_count }

pub fn empty_board(length: Length, width: Side, height: Side) -> Position {
  var board = Position { length, width, height, squares: [Content.hole; square_count] }
  for row in 0..height {
    for column in 0..width { board.squares[square_at(row, column)] = :empty }
  }

  board
}
