import random
import ./position { Length, Side }
import ./samples
import ./solution { counter_threat }

test "it finds just the squares where the plain rules give a line or a threat" (
  seed: u32,
  length: Length,
  side: Side,
) {
  var rng = random.new(seed)
  board = samples.scattered(edit rng, length, side, rng.below(side * side))
  crowded = crowding(board, :o)
  has_line_square = samples.empty_squares(board).any(square => board.makes_line(:o, square))
  expect (highest(crowded) >= length - 1) == has_line_square
  for square, stones in crowded {
    if not board.is_empty(square) {
      expect stones == 0
      continue
    }

    expect (stones >= length - 1) == board.makes_line(:o, square)
    if not has_line_square {
      expect (stones >= length - 2) == (counter_threat(board, :o, square) is not none)
    }
  }
}
