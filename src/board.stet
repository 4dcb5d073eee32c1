// The board that's searched. Each row, column and diagonal is packed into a word, and a move only
// looks up the four that it touches.
import ./lines {
  Catalog, Chance, LineIndex, Packed, Part, Reading, ReadingId, Role, Tally, each_bit, line_count,
  line_through, packed_stone, place_of, square_on, tally_size,
}
import ./patterns { max_reach }
import ./position { Direction, Player, Position, Square }

pub type Board { pub readonly catalog: Catalog, pub readonly state: State }

// All that a move changes.
pub data State { lines: [Packed; line_count], readings: [ReadingId; line_count], tally: Tally }

// What a move overwrote.
pub type Undo { role: Role, square: Square, readings: [ReadingId; 4], tally: Tally }

// A set of squares on the four lines through a center, with 16 bits for each direction.
pub type Star = u64

// The seed decides its fingerprints.
pub fn Board.new(start: Position, attacker: Player, seed: u64) -> Board {
  var catalog = Catalog.new(start, attacker, seed)
  var state = State { lines: [0; line_count], readings: [0; line_count], tally: [0; tally_size] }

  // A fingerprint can't start at 0, since that marks an unused slot in a Memo.
  for part in Part.all { state.tally[Int(part)] = u64(part is not :counts) }
  for index in 0..line_count {
    state.lines[index] = lines.packed_start(index)
    state.readings[index] = catalog.look_up(state.lines[index])
    for k, word in catalog.tallies[state.readings[index]] {
      state.tally[k] = state.tally[k] +% word
    }
  }

  Board { catalog, state }
}

// The square has to be empty. The four directions are written out, here and below, because the
// compiler would leave them as a loop.
pub inline fn Board.play(edit self, role: Role, square: Square) -> Undo {
  claim @state.before(result) == old @state
  claim @catalog.extends(old @catalog)

  undo = Undo {
    role,
    square,
    readings: [
      @add_stone(role, square, :row),
      @add_stone(role, square, :column),
      @add_stone(role, square, :diagonal),
      @add_stone(role, square, :antidiagonal),
    ],
    tally: @state.tally,
  }

  var tally = @state.tally
  @retally(edit tally, square, :row, undo)
  @retally(edit tally, square, :column, undo)
  @retally(edit tally, square, :diagonal, undo)
  @retally(edit tally, square, :antidiagonal, undo)
  @state.tally = tally
  undo
}

// Returns the reading that the line had.
inline fn Board.add_stone(
  edit self,
  role: Role,
  square: Square,
  direction: Direction,
) -> ReadingId {
  claim @state.without(role, square, direction, result) == old @state
  claim @catalog.extends(old @catalog)

  index = line_through(square, direction)
  @state.lines[index] ^= packed_stone(role, place_of(square, direction))
  replace(edit @state.readings[index], @catalog.look_up(@state.lines[index]))
}

inline fn Board.retally(self, edit tally: Tally, square: Square, direction: Direction, undo: Undo) {
  before = @catalog.tallies[undo.readings[Int(direction)]]
  after = @catalog.tallies[@state.readings[line_through(square, direction)]]
  for k in 0..tally_size { tally[k] = tally[k] -% before[k] +% after[k] }
}

// Moves have to be taken back in the reverse of the order that they were played in.
pub inline fn Board.take_back(edit self, undo: Undo) {
  claim @state == (old @state).before(undo) and identical(@catalog, old @catalog)

  @state.tally = undo.tally
  @state.remove_stone(undo, :antidiagonal)
  @state.remove_stone(undo, :diagonal)
  @state.remove_stone(undo, :column)
  @state.remove_stone(undo, :row)
}

inline fn State.remove_stone(edit self, undo: Undo, direction: Direction) {
  claim self == (old self).without(undo.role, undo.square, direction, undo.readings[Int(direction)])

  index = line_through(undo.square, direction)
  @lines[index] ^= packed_stone(undo.role, place_of(undo.square, direction))
  @readings[index] = undo.readings[Int(direction)]
}

// The state that taking back a move leads to.
pub spec fn State.before(self, undo: Undo) -> State {
  var state = State { ..self, tally: undo.tally }
  state = state.without(undo.role, undo.square, :antidiagonal, undo.readings[3])
  state = state.without(undo.role, undo.square, :diagonal, undo.readings[2])
  state = state.without(undo.role, undo.square, :column, undo.readings[1])
  state.without(undo.role, undo.square, :row, undo.readings[0])
}

spec fn State.without(
  self,
  role: Role,
  square: Square,
  direction: Direction,
  reading: ReadingId,
) -> State {
  var state = self
  state.lines[line_through(square, direction)] ^= packed_stone(role, place_of(square, direction))
  state.readings[line_through(square, direction)] = reading
  state
}

// The catalog may have met more lines since, but the board's own lines read as they did.
pub spec fn Board.is_back_at(self, earlier: Board) -> Bool {
  @state == earlier.state and @catalog.extends(earlier.catalog)
}

pub proof fn counts_are_restored(board: Board, earlier: Board, chance: Chance) {
  require board.is_back_at(earlier)
  claim if earlier.count(chance) returns before and board.count(chance) returns after {
    after == before
  }
}

// Returns the number of ways to make a line or a four. A square counts once for each direction.
pub inline fn Board.count(self, chance: Chance) -> Int { lines.count_in(@state.tally, chance) }

// Returns the square where a line can be made, if the two players have one way to do so in all.
pub inline fn Board.only_finish(self) -> Square { lines.only_finish(@state.tally) }

pub inline fn Board.fingerprint(self, part: Part) -> u64 { @state.tally[Int(part)] }

// Visits each square that has the chance, once for each direction that it has it in.
pub inline fn Board.each_square(self, chance: Chance, visit: fn(Square)) {
  halves = lines.lines_with(@state.tally, chance)
  var low = halves.0, high = halves.1
  while low | high != 0 {
    // One loop over both halves has one exit to mispredict, and not two.
    is_high = u64(low == 0)
    index = low.trailing_zeros() + Int(is_high) * high.trailing_zeros()
    (low, high) = (low & (low -% 1), high & (high -% is_high))
    each_bit(@reading(index).places[Int(chance)], place => visit(square_on(index, place)))
  }
}

// Returns the squares where the attacker could make a line after playing on this one.
pub inline fn Board.finishes_after(self, square: Square) -> Star {
  @star(square, (reading, place) => reading.finishes[place])
}

// Returns the other squares where a second stone of the attacker's would add to those.
pub inline fn Board.helpers_of(self, square: Square) -> Star {
  @star(square, (reading, place) => reading.helpers[place])
}

inline fn Board.star(self, square: Square, arm: fn(Reading, Int) -> u16) -> Star {
  var star: Star = 0
  for direction in Direction.all {
    reading = @reading(line_through(square, direction))
    star |= u64(arm(reading, place_of(square, direction))) << (16 * Int(direction))
  }

  star
}

// Returns the Worth of an attacker's stone on this square.
pub inline fn Board.worth(self, square: Square) -> Int {
  var worth = 0
  for direction in Direction.all {
    worth += @reading(line_through(square, direction)).worths[place_of(square, direction)]
  }

  worth
}

inline fn Board.reading(self, index: LineIndex) -> read Reading {
  @catalog.readings[@state.readings[index]]
}

// Returns the square that one bit of a Star stands for.
pub inline fn star_square(center: Square, bit: Int) -> Square { center + star_offsets[bit] }

const star_offsets = list_star_offsets()

fn list_star_offsets() -> [i16; 64] {
  var offsets = [i16(0); 64]
  for bit in 0..64 {
    distance = bit % 16 - max_reach + Int(bit % 16 >= max_reach)
    offsets[bit] = i16(distance * Direction.all[bit / 16].step)
  }

  offsets
}
