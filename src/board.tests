import random
import ./position { Length, Side, square_name }
import ./puzzle
import ./samples { empty_squares, scattered }

fn squares_making(board: Board, player: Player, shape: Shape) -> List<Square> {
  var squares = List<Square>()
  board.each_square(player, shape, (square, _) => squares.push_unique(square))
  squares.sorted()
}

test "a neutral stone adds to both players' counts, and a move to one's and against the other's" {
  var board = Board.new(puzzle.parse("length: 4\n..**..").position)
  expect board.counts(:x) == [0, 4, 2, 0] and board.counts(:o) == [0, 4, 2, 0]
  _ = board.play(:x, 1)
  expect squares_making(board, :x, :line).map(square => square_name(square)) == ["a1", "e1"]
  expect board.counts(:o) == [0, 2, 0, 0]
}

test "two diagonals that share a word don't make a line together" {
  var start = puzzle.parse("length: 3\n{"{".".repeat(26)}\n".repeat(26)}").position
  for square in [position.square_at(3, 24), position.square_at(4, 25), position.square_at(11, 0)] {
    start.squares[square] = :x
  }

  expect squares_making(Board.new(start), :x, :line) == [position.square_at(2, 23)]
}

type ShortLength = Length where it <= 7

test "after each move of a game, the board is the same as one built afresh" (
  seed: u32,
  length: ShortLength,
  side: Side,
) {
  var rng = random.new(seed)
  var plain = scattered(edit rng, length, side, rng.below(side * side))
  var board = Board.new(plain)
  for _ in 0..8 {
    square = rng.choice(empty_squares(plain)) else break
    player = Player.all[rng.below(2)]
    _ = board.play(player, square)
    plain = plain.after(player, square)
    for viewer in Player.all {
      expect board.views[Int(viewer)] == View.new(board.patterns, plain, viewer)
      expect squares_making(board, viewer, :line)
        == empty_squares(plain).filter(each => plain.makes_line(viewer, each))
    }
  }
}

test "the threat counts after taking back each move of a game equal those before it" (
  seed: u32,
  length: ShortLength,
  side: Side,
) {
  var rng = random.new(seed)
  start = scattered(edit rng, length, side, side)
  var board = Board.new(start), squares = empty_squares(start)
  var history = List<(Undo, Counts, Counts)>()
  rng.shuffle(edit squares)
  for turn, square in squares {
    (x_counts, o_counts) = (board.counts(:x), board.counts(:o))
    history.push((board.play(Player.all[turn % 2], square), x_counts, o_counts))
  }

  for (undo, x_counts, o_counts) in reverse history {
    board.take_back(undo)
    expect board.counts(:x) == x_counts and board.counts(:o) == o_counts
  }

  expect board.views == Board.new(start).views
}
