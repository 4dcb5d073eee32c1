// The board that's searched. Each row, column and diagonal is packed into a word, and a move only
// looks up the four that it touches.
import masks
import ./lines {
  Catalog, Chance, Line, LineIndex, Part, Reading, Role, Tally, each_bit, line_count, line_through,
  minus, packed_stone, place_of, plus, square_on,
}
import ./patterns { max_reach }
import ./position { Direction, Player, Position, Square }

pub type Board { catalog: Catalog, pub readonly state: State }

// All that a move changes. `chances` repeats that field of each line, so that vectors can scan it.
pub data State { lines: [Line; line_count], chances: [u8; line_count], tally: Tally }

// What a move overwrote.
pub type Undo { square: Square, lines: [Line; 4], tally: Tally }

// A set of squares on the four lines through a center, with 16 bits for each direction.
pub type Star = u64

// Its fingerprints aren't 0, since that marks an unused slot in a Memo.
const empty_tally: Tally = [0, 1, 1, 1]

pub fn Board.new(start: Position, attacker: Player) -> Board {
  var catalog = Catalog.new(start, attacker)
  var state = State {
    lines: [lines.unused; line_count],
    chances: [0; line_count],
    tally: empty_tally,
  }

  for index in 0..line_count {
    line = catalog.look_up(lines.packed_start(index))
    state.set(index, line)
    state.tally = plus(state.tally, catalog.tallies[line.reading])
  }

  Board { catalog, state }
}

// The square has to be empty.
pub inline fn Board.play(edit self, role: Role, square: Square) -> Undo {
  undo = @state.save(square)
  var tally = @state.tally
  for direction in Direction.all {
    index = line_through(square, direction)
    before = undo.lines[Int(direction)]
    line = @catalog.look_up(before.packed | packed_stone(role, place_of(square, direction)))
    tally = plus(minus(tally, @catalog.tallies[before.reading]), @catalog.tallies[line.reading])
    @state.set(index, line)
  }

  @state.tally = tally
  undo
}

// Moves have to be taken back in the reverse of the order that they were played in.
pub inline fn Board.take_back(edit self, undo: Undo) {
  for direction in Direction.all {
    @state.set(line_through(undo.square, direction), undo.lines[Int(direction)])
  }

  @state.tally = undo.tally
}

inline fn State.save(self, square: Square) -> Undo {
  Undo {
    square,
    lines: [
      @lines[line_through(square, :row)],
      @lines[line_through(square, :column)],
      @lines[line_through(square, :diagonal)],
      @lines[line_through(square, :antidiagonal)],
    ],
    tally: @tally,
  }
}

inline fn State.set(edit self, index: LineIndex, line: Line) {
  @lines[index] = line
  @chances[index] = line.chances
}

// Nothing calls this. It's here for its claim, which is about every board and move.
pub fn take_back_undoes_play(before: Board, role: Role, square: Square) -> Bool {
  claim result

  var board = copy before
  undo = board.play(role, square)
  board.take_back(undo)
  board.state.lines == before.state.lines and board.state.tally == before.state.tally
}

// Returns the number of ways to make a line or a four. A square counts once for each direction.
pub inline fn Board.count(self, chance: Chance) -> Int { lines.count_in(@state.tally, chance) }

// Returns the square where a line can be made, if the two players have one way to do so in all.
pub inline fn Board.only_finish(self) -> Square { lines.only_finish(@state.tally) }

pub inline fn Board.fingerprint(self, part: Part) -> u64 { @state.tally[Int(part)] }

// Visits each square that has the chance, once for each direction that it has it in.
pub inline fn Board.each_square(self, chance: Chance, visit: fn(Square)) {
  var low = @lines_with(chance, 0), high = @lines_with(chance, 64)
  while low | high != 0 {
    // One loop over both halves has one exit to mispredict, and not two.
    is_high = u64(low == 0)
    index = low.trailing_zeros() + Int(is_high) * high.trailing_zeros()
    (low, high) = (low & (low -% 1), high & (high -% is_high))
    each_bit(@reading(index).places[Int(chance)], place => visit(square_on(index, place)))
  }
}

inline fn Board.lines_with(self, chance: Chance, first: LineIndex) -> u64 {
  masks.bitmask_x64(k => @state.chances[first + k] & (1 << Int(chance)) != 0)
}

// Returns the squares where the attacker could make a line after playing on this one.
pub inline fn Board.finishes_after(self, square: Square) -> Star {
  @star(square, (reading, place) => reading.finishes[place])
}

// Returns the other squares where a second stone of the attacker's would add to those.
pub inline fn Board.helpers_of(self, square: Square) -> Star {
  @star(square, (reading, place) => reading.helpers[place])
}

inline fn Board.star(self, square: Square, arm: fn(Reading, Int) -> u16) -> Star {
  var star: Star = 0
  for direction in Direction.all {
    reading = @reading(line_through(square, direction))
    star |= u64(arm(reading, place_of(square, direction))) << (16 * Int(direction))
  }

  star
}

// Returns the Worth of an attacker's stone on this square.
pub inline fn Board.worth(self, square: Square) -> Int {
  var worth = 0
  for direction in Direction.all {
    worth += @reading(line_through(square, direction)).worths[place_of(square, direction)]
  }

  worth
}

inline fn Board.reading(self, index: LineIndex) -> read Reading {
  @catalog.readings[@state.lines[index].reading]
}

// Returns the square that one bit of a Star stands for.
pub inline fn star_square(center: Square, bit: Int) -> Square { center + star_offsets[bit] }

const star_offsets = list_star_offsets()

fn list_star_offsets() -> [i16; 64] {
  var offsets = [i16(0); 64]
  for bit in 0..64 {
    distance = bit % 16 - max_reach + Int(bit % 16 >= max_reach)
    offsets[bit] = i16(distance * Direction.all[bit / 16].step)
  }

  offsets
}
