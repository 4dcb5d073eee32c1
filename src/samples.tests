// Positions for the tests of other modules.
import random
import ./position { Content, Length, Position, Side, Square, square_at, square_count }

pub fn empty_squares(board: Position) -> List<Square> {
  var squares = List<Square>()
  for row in 0..board.height {
    for square in square_at(row, 0)..=square_at(row, board.width - 1) {
      if board.is_empty(square) { squares.push(square) }
    }
  }

  squares
}

// Scatters up to `count` stones, neutral stones and holes, leaving out any that would end the game.
pub fn scattered(edit rng: random.Rng, length: Length, side: Side, count: Int) -> Position {
  var board = Position { length, width: side, height: side, squares: [Content.hole; square_count] }
  for row in 0..side {
    for column in 0..side { board.squares[square_at(row, column)] = :empty }
  }

  kinds = [Content.x, :x, :x, :x, :o, :o, :o, :o, :neutral, :hole]
  for _ in 0..count {
    square = square_at(rng.below(side), rng.below(side))
    if not board.makes_line(:x, square) and not board.makes_line(:o, square) {
      board.squares[square] = kinds[rng.below(kinds.size)]
    }
  }

  board
}

// Returns the square that has a name such as c12.
pub fn named(name: Str) -> Square {
  row = name[1..].to_int() else panic("{name} isn't a square")
  square_at(row - 1, name[0] - 'a')
}
