// The game in its plainest form: a grid of squares, and what it takes to make a line.

pub const max_side = 26

// Rows are this far apart. The spare squares at the end of each row are holes, so no line can run
// on into the next row.
pub const stride = 32
pub const square_count = max_side * stride

pub type Side = Int where 1 <= it <= max_side

// The number of stones in a winning line.
pub type Length = Int where 3 <= it <= 9

// The square at a given row and column, counted from 0 at the top left, is stride * row + column.
pub type Square = Int where 0 <= it < square_count

pub table Player | symbol: Str {
  x              | "X"
  o              | "O"
}

pub table Content | symbol: Str {
  empty           | "."
  x               | "X"
  o               | "O"
  neutral         | "*"
  hole            | "#"
}

// A step is the distance from one square of a line to the next.
pub table Direction | step: Int {
  row               | 1
  column            | stride
  diagonal          | stride + 1
  antidiagonal      | stride - 1
}

pub data Position { length: Length, width: Side, height: Side, squares: [Content; square_count] }

pub fn Player.opponent(self) -> Player {
  claim result != self

  if self is :x { :o } else { :x }
}

pub fn Player.stone(self) -> Content {
  if self is :x { :x } else { :o }
}

pub fn Content.counts_for(self, player: Player) -> Bool {
  self == player.stone() or self is :neutral
}

pub fn square_at(row: Int, column: Int) -> Square { stride * row + column }

// Returns a name such as c12, for the third column of the twelfth row.
pub fn square_name(square: Square) -> Text {
  claim if square % stride < max_side {
    result.bytes
      == ["abcdefghijklmnopqrstuvwxyz"[square % stride]] + signed_decimal(square / stride + 1)
  }

  "{Char('a' + u8(square % stride))}{square / stride + 1}"
}

// Everything beyond the board is a hole.
pub fn Position.at(self, index: Int) -> Content {
  if 0 <= index < square_count { @squares[index] } else { :hole }
}

pub fn Position.is_empty(self, index: Int) -> Bool {
  claim result == (0 <= index < square_count and @squares[index] is :empty)

  @at(index) is :empty
}

// They're in reading order, which is by row and then by column.
pub fn Position.empty_squares(self) -> List<Square> {
  claim every square: Square { result.has(square) == @is_empty(square) }
  claim result.is_sorted()

  var squares = List<Square>()
  for square in 0..square_count {
    invariant squares.is_sorted() and every earlier in squares { earlier < square }

    if @is_empty(square) { squares.push(square) }
  }

  squares
}

pub fn Position.after(self, player: Player, square: Square) -> Position {
  claim result.squares[square] == if player is :x { Content.x } else { Content.o }
  claim every other: Square { other == square or result.squares[other] == @squares[other] }
  claim result.length == @length and result.width == @width and result.height == @height

  var next = self
  next.squares[square] = player.stone()
  next
}

// Returns whether a stone of the player's on this square is part of a winning line.
pub fn Position.makes_line(self, player: Player, square: Square) -> Bool {
  claim result == is_line(self, player, square)

  Direction.all.any(direction => @makes_line_along(player, square, direction.step))
}

fn Position.makes_line_along(self, player: Player, square: Square, step: Int) -> Bool {
  claim result == is_line_along(self, player, square, step)

  ahead = @run(player, square, step)
  behind = @run(player, square, -step)
  prove if behind + 1 + ahead >= @length {
    is_full(self, player, square, step, max(-behind, 1 - @length))
  }

  behind + 1 + ahead >= @length
}

// Counts the player's stones that follow a square without a gap.
fn Position.run(self, player: Player, square: Square, step: Int) -> Int {
  claim result >= 0 and not is_friend(self, player, square, step, result + 1)
  claim every distance in 1..=result { is_friend(self, player, square, step, distance) }

  var count = 0
  while @at(square + (count + 1) * step).counts_for(player) { count += 1 }
  count
}

// Returns a square of a line that's already on the board, if there is one.
pub fn Position.finished_line(self) -> Square? {
  claim if result is some(square) { is_in_line(self, square) } else { is_unfinished(self) }

  for square in 0..square_count {
    for player in Player.all {
      if @squares[square].counts_for(player) and @makes_line(player, square) { return square }
    }
  }

  none
}

pub spec fn is_unfinished(board: Position) -> Bool {
  every square: Square { not is_in_line(board, square) }
}

// The stone on this square is part of a winning line.
pub spec fn is_in_line(board: Position, square: Square) -> Bool {
  any player in Player.all {
    is_friend(board, player, square, 0, 0) and is_line(board, player, square)
  }
}

// The rule of the game: some `length` squares in a row include this one, and each of the others has
// the player's own stone or a neutral one.
pub spec fn is_line(board: Position, player: Player, square: Int) -> Bool {
  any direction in Direction.all { is_line_along(board, player, square, direction.step) }
}

pub spec fn is_line_along(board: Position, player: Player, square: Int, step: Int) -> Bool {
  any first in 1 - board.length..=0 { is_full(board, player, square, step, first) }
}

pub spec fn is_full(board: Position, player: Player, square: Int, step: Int, first: Int) -> Bool {
  every distance in first..first + board.length {
    distance == 0 or is_friend(board, player, square, step, distance)
  }
}

pub spec fn is_friend(
  board: Position,
  player: Player,
  from: Int,
  step: Int,
  distance: Int,
) -> Bool {
  index = from + distance * step
  0 <= index < square_count and match board.squares[index] {
    :x => player is :x
    :o => player is :o
    :neutral => true
    :empty | :hole => false
  }
}
