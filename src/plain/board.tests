// The board that's searched. Each row, column and diagonal is packed into words, beside the squares
// on it where a stone would make each shape. A move only updates the four lines that it touches.
import /src/patterns { Nearby, Pattern, Patterns, Place, Shape, max_reach }
import /src/position { Direction, Player, Position, Square, square_count, stride }

const shape_count = 4

// Each direction has `stride` lines. A diagonal that leaves by one side carries on from the other,
// after the holes that pad each row, so two short diagonals share a word.
const line_count = 4 * stride
type LineIndex = Int where 0 <= it < line_count

// One line, as one player sees it. Bit p of `makes[Int(shape)]` is set if place p is empty, and the
// player's stone there would make that shape.
data Line { friends: u64, blocked: u64, makes: [u32; shape_count] }

// For each shape, the number of ways that a player can make it. A square counts once for each
// direction.
pub type Counts = [i32; shape_count]

// `lines_with` has a bit for each line where the shape can be made.
data Summary { counts: Counts, lines_with: [[u64; 2]; shape_count] }

// All of the lines, as one player sees them.
data View { lines: [Line; line_count], summary: Summary }

pub type Board { patterns: Patterns, views: [View; 2] }

// What a move overwrote.
pub type Undo { square: Square, views: [SavedView; 2] }
data SavedView { lines: [Line; 4], summary: Summary }

const no_squares = Line { friends: 0, blocked: u64.max_value(), makes: [0; shape_count] }

pub fn Board.new(start: Position) -> Board {
  patterns = Patterns.new(start.length)
  Board { views: [View.new(patterns, start, :x), View.new(patterns, start, :o)], patterns }
}

fn View.new(patterns: Patterns, start: Position, player: Player) -> View {
  var view = View {
    lines: [no_squares; line_count],
    summary: Summary { counts: [0; shape_count], lines_with: [[0; 2]; shape_count] },
  }

  for square, content in start.squares {
    for direction in Direction.all {
      edit line = view.lines[line_through(square, direction)]
      bit = packed_bit(place_of(square, direction))
      if content.counts_for(player) { line.friends |= bit }
      if content.counts_for(player) or content is :empty { line.blocked &= ~bit }
    }
  }

  for index in 0..line_count { view.classify(patterns, index, u32.max_value()) }
  view
}

// The square has to be empty.
pub fn Board.play(edit self, player: Player, square: Square) -> Undo {
  undo = Undo { square, views: [@views[0].save(square), @views[1].save(square)] }
  @views[Int(player)].add_friend(@patterns, square)
  @views[Int(player.opponent())].add_block(@patterns, square)
  undo
}

// Moves have to be taken back in the reverse of the order that they were played in.
pub fn Board.take_back(edit self, undo: Undo) {
  @views[0].restore(undo.square, undo.views[0])
  @views[1].restore(undo.square, undo.views[1])
}

pub inline fn Board.counts(self, player: Player) -> Counts { @views[Int(player)].summary.counts }

pub inline fn Board.count(self, player: Player, shape: Shape) -> Int {
  @views[Int(player)].summary.counts[Int(shape)]
}

// Returns whether the player's stone on this square would make the shape in this direction.
pub inline fn Board.makes(
  self,
  player: Player,
  shape: Shape,
  square: Square,
  direction: Direction,
) -> Bool {
  places = @views[Int(player)].lines[line_through(square, direction)].makes[Int(shape)]
  (places >> place_of(square, direction)) & 1 == 1
}

pub inline fn Board.pattern(self, player: Player, square: Square, direction: Direction) -> Pattern {
  line = @views[Int(player)].lines[line_through(square, direction)]
  @patterns.look_up(line.friends, line.blocked, place_of(square, direction))
}

// Visits each square where the player can make the shape, once for each direction that it has.
pub inline fn Board.each_square(self, player: Player, shape: Shape, visit: fn(Square, Direction)) {
  view = @views[Int(player)]
  for half in 0..2 {
    each_bit(view.summary.lines_with[Int(shape)][half], bit => {
      index = 64 * half + bit
      each_bit(view.lines[index].makes[Int(shape)], place => {
        visit(square_on(index, place), Direction.all[index / stride])
      })
    })
  }
}

// Visits the squares of a set that came from looking up `center` in this direction.
pub inline fn each_nearby(center: Square, direction: Direction, set: Nearby, visit: fn(Square)) {
  each_bit(set, bit => visit(center + (bit - max_reach) * direction.step))
}

inline fn View.save(self, square: Square) -> SavedView {
  SavedView {
    lines: [
      @lines[line_through(square, :row)],
      @lines[line_through(square, :column)],
      @lines[line_through(square, :diagonal)],
      @lines[line_through(square, :antidiagonal)],
    ],
    summary: @summary,
  }
}

inline fn View.restore(edit self, square: Square, saved: SavedView) {
  @lines[line_through(square, :row)] = saved.lines[0]
  @lines[line_through(square, :column)] = saved.lines[1]
  @lines[line_through(square, :diagonal)] = saved.lines[2]
  @lines[line_through(square, :antidiagonal)] = saved.lines[3]
  @summary = saved.summary
}

inline fn View.add_friend(edit self, patterns: Patterns, square: Square) {
  for direction in Direction.all {
    index = line_through(square, direction)
    place = place_of(square, direction)
    @lines[index].friends |= packed_bit(place)
    @classify(patterns, index, within_reach(patterns, place))
  }
}

inline fn View.add_block(edit self, patterns: Patterns, square: Square) {
  for direction in Direction.all {
    index = line_through(square, direction)
    place = place_of(square, direction)
    edit line = @lines[index]
    line.blocked |= packed_bit(place)

    // A block can only spoil shapes, so places that had none needn't be looked up.
    var had_shape: u32 = 0
    for places in line.makes { had_shape |= places }
    stale = had_shape & within_reach(patterns, place)
    if stale != 0 { @classify(patterns, index, stale) }
  }
}

// Looks up some places of a line again, and brings the summary up to date.
inline fn View.classify(edit self, patterns: Patterns, index: LineIndex, stale: u32) {
  line = @lines[index]
  var makes = copy line.makes
  for edit places in makes { places &= ~stale }
  each_bit(stale & ~u32.wrap((line.friends | line.blocked) >> max_reach), place => {
    shapes = u32(patterns.look_up(line.friends, line.blocked, place).shapes)
    for shape in 0..shape_count { makes[shape] |= ((shapes >> shape) & 1) << place }
  })

  for shape in 0..shape_count {
    had = line.makes[shape]
    if makes[shape] == had { continue }
    @summary.counts[shape] += i32(makes[shape].count_ones() - had.count_ones())
    is_flipped = (makes[shape] == 0) != (had == 0)
    @summary.lines_with[shape][index / 64] ^= u64(is_flipped) << (index % 64)
  }

  @lines[index].makes = makes
}

inline fn line_through(square: Square, direction: Direction) -> LineIndex {
  row = square / stride
  column = square % stride
  match direction {
    :row => row
    :column => stride + column
    :diagonal => 2 * stride + (column + stride - row) % stride
    :antidiagonal => 3 * stride + (column + row) % stride
  }
}

inline fn place_of(square: Square, direction: Direction) -> Place {
  if direction is :row { square % stride } else { square / stride }
}

inline fn square_on(index: LineIndex, place: Int) -> Square { squares_by_line[index][place] }

const squares_by_line = invert_lines()

fn invert_lines() -> [[u16; stride]; line_count] {
  var squares = [[u16(0); stride]; line_count]
  for square in 0..square_count {
    for direction in Direction.all {
      squares[line_through(square, direction)][place_of(square, direction)] = u16(square)
    }
  }

  squares
}

inline fn packed_bit(place: Place) -> u64 { 1 << (place + max_reach) }

inline fn each_bit(bits: u64, visit: fn(Int)) {
  var remaining = bits
  while remaining != 0 {
    visit(remaining.trailing_zeros())
    remaining &= remaining - 1
  }
}

// Returns the places whose patterns can depend on this one.
fn within_reach(patterns: Patterns, place: Place) -> u32 {
  u32.wrap((((u64(2) << (2 * patterns.reach)) - 1) << place) >> patterns.reach)
}
