// Packed rows, columns and diagonals, and the table that classifies a whole one in a single lookup.
//
// A search of millions of moves meets only some thousands of different lines. So each is classified
// square by square the first time that it comes up, and is only looked up after that.
import ./patterns { Nearby, Pattern, Patterns, Place, max_reach }
import ./position { Direction, Player, Position, Square, max_side, square_count, stride }

pub type Role = attacker | defender

pub inline fn Role.opponent(self) -> Role {
  if self is :attacker { :defender } else { :attacker }
}

// What a stone on an empty square would make, and whose stone it is.
pub type Chance =
  | attacker_line
  | attacker_four
  | defender_line
  | defender_four
  | attacker_open_three

// Each direction has `stride` lines. A diagonal that leaves by one side carries on from the other,
// after the holes that pad each row, so two short diagonals share a word.
pub const line_count = 4 * stride
pub type LineIndex = Int where 0 <= it < line_count

// The stones that have been added to a line since the start. From the lowest bit, it has the
// attacker's, the defender's, the line's index and a 1, so it's never 0.
pub type Packed = u64

// An index into the catalog's readings and tallies.
pub type ReadingId = u32

// An attack's merit, which is how many threats it makes or prepares, plus `finish_worth` for each
// of the first two squares that it leaves to make a line on. Its four directions add up to a Worth
// too.
pub type Worth = u8

pub const finish_worth = 16

// What a line offers at each place. Lines that offer the same share a reading.
pub data Reading {
  worths: [Worth; stride] = [0; stride],
  places: [u32; 5] = [0; 5],              // For each chance, a bit for each place that has it.
  finishes: [u16; stride] = [0; stride],  // The attacker's Pattern, less the bit for the center.
  helpers: [u16; stride] = [0; stride],   // Likewise.
}

// A line's share of the board's totals, which are kept by wrapping sums. It has a word for each
// Part, and then the sets of lines that `line_set` names, in two words each.
pub type Tally = [u64; tally_size]

pub const tally_size = 12

// The set that has each line with this chance. Either player's line is rare, so they share one.
table line_set(chance: Chance) -> Int {
  :attacker_line or :defender_line => 4
  :attacker_four                   => 6
  :defender_four                   => 8
  :attacker_open_three             => 10
}

// From the lowest bit, `counts` has the counts of the first four chances, and then the sum of the
// squares where either player can make a line. The others are fingerprints: hashes of all that
// decides the attacker's forks, the defender's counter-threats and the attacker's new threats.
pub type Part = counts | forks | counter_threats | new_threats

const counted_chances = 4
const count_bits = 12  // A square counts once for each direction, and 4 * 26 * 26 fits.

// One player's view of a line, as `Patterns.look_up` takes it.
data View { friends: u64 = 0, blocked: u64 = u64.max_value() }

pub type Catalog {
  patterns: Patterns,
  starts: [[View; 2]; line_count],
  seed: u64,  // For the fingerprints.

  // A hash table with open addressing, of which at least half is unused.
  slots: List<Slot> = List.filled(512, unused),
  shift: Shift = 64 - 9,
  size: Size = 0,

  pub readonly readings: List<Reading> = [Reading {}],
  pub readonly tallies: List<Tally> = [[0; tally_size]],  // One for each reading.
  reading_by_parts: Map<[u64; 4], ReadingId> = Map(),
}

type Shift = Int where 0 < it < 64

data Slot { packed: Packed, reading: ReadingId }

const unused = Slot { packed: 0, reading: 0 }

pub fn Catalog.new(start: Position, attacker: Player, seed: u64) -> Catalog {
  var starts = [[View {}; 2]; line_count]
  for square, content in start.squares {
    if content is :hole { continue }
    for role, player in [attacker, attacker.opponent()] {
      is_friend = content.counts_for(player)
      if not is_friend and content is not :empty { continue }
      for direction in Direction.all {
        edit view = starts[line_through(square, direction)][role]
        bit = u64(1) << (place_of(square, direction) + max_reach)
        view.blocked &= ~bit
        if is_friend { view.friends |= bit }
      }
    }
  }

  Catalog { patterns: Patterns.new(start.length), starts, seed }
}

pub fn packed_start(index: LineIndex) -> Packed { u64(line_count + index) << (2 * max_side) }

pub inline fn packed_stone(role: Role, place: Place) -> Packed {
  u64(1) << (Int(role) * max_side + place)
}

// Every id that the earlier catalog gave out still stands for the same reading and tally.
pub spec fn Catalog.extends(self, earlier: Catalog) -> Bool {
  earlier.readings.is_prefix_of(@readings) and earlier.tallies.is_prefix_of(@tallies)
}

pub inline fn Catalog.look_up(edit self, packed: Packed) -> ReadingId {
  claim @extends(old self)

  slot = @slots[@home_slot(packed)]
  if slot.packed == packed { slot.reading } else { @bring_home(packed) }
}

inline fn Catalog.home_slot(self, packed: Packed) -> Int {
  Int((packed *% 0x9e37_79b9_7f4a_7c15) >> @shift)
}

// Moves a line into the first slot that it's looked for in, and classifies it if it's new. The
// lines that are in use are then nearly always found without a second probe.
fn Catalog.bring_home(edit self, packed: Packed) -> ReadingId {
  claim @extends(old self)

  if @size >= @slots.size / 2 { @grow() }
  slot = @find_slot(packed)
  if @slots[slot].packed != packed {
    reading = @classify(packed)
    @slots[slot] = Slot { packed, reading }
    @size += 1
  }

  @slots.swap(slot, @home_slot(packed))
  @slots[@home_slot(packed)].reading
}

// Returns the slot that holds the line, or else the unused one where it belongs.
fn Catalog.find_slot(self, packed: Packed) -> Int {
  var slot = @home_slot(packed)
  while @slots[slot].packed != packed and @slots[slot] != unused {
    slot = (slot + 1) & (@slots.size - 1)
  }

  slot
}

fn Catalog.grow(edit self) {
  smaller = replace(edit @slots, List.filled(2 * @slots.size, unused))
  @shift -= 1
  for slot in smaller {
    if slot != unused { @slots[@find_slot(slot.packed)] = slot }
  }
}

fn Catalog.classify(edit self, packed: Packed) -> ReadingId {
  claim @extends(old self)

  index = Int(packed >> (2 * max_side)) - line_count
  attacks = (packed & ((1 << max_side) - 1)) << max_reach
  defenses = ((packed >> max_side) & ((1 << max_side) - 1)) << max_reach
  attacker = @starts[index][Int(Role.attacker)].with_stones(attacks, defenses)
  defender = @starts[index][Int(Role.defender)].with_stones(defenses, attacks)

  // An attack counts if it leaves two squares to fill, and a defense if it leaves one.
  if attacker.friends.count_ones() < @patterns.stones_needed(2)
      and defender.friends.count_ones() < @patterns.stones_needed(1) {
    return 0
  }

  var reading = Reading {}, parts = [u64(0); 4]
  each_bit(u32.wrap(~(attacker.friends | attacker.blocked) >> max_reach), place => {
    own = @patterns.look_up(attacker.friends, attacker.blocked, place)
    other = @patterns.look_up(defender.friends, defender.blocked, place)
    if own.shapes != 0 or own.helpers != 0 or other.has(:line) or other.has(:four) {
      reading.add(place, own, other)
      for k, part in reading.parts(index, place, @seed) { parts[k] = parts[k] +% part }
    }
  })

  if parts == [0; 4] { return 0 }
  id = @reading_by_parts.get_or_insert(parts, u32(@readings.size))
  if id == @readings.size {
    var tally: Tally = [0; tally_size]
    tally[..4].copy_from(parts)
    for chance in Chance.all {
      tally[line_set(chance) + index / 64] |= u64(reading.places[Int(chance)] != 0) << (index % 64)
    }

    @tallies.push(tally)
    @readings.push(reading)
  }

  id
}

fn View.with_stones(self, own: u64, other: u64) -> View {
  View { friends: @friends | own, blocked: @blocked | other }
}

// Takes the patterns that the attacker's stone and the defender's would make on a place.
fn Reading.add(edit self, place: Place, own: Pattern, other: Pattern) {
  for chance in Chance.all {
    is_there = match chance {
      :attacker_line => own.has(:line)
      :attacker_four => own.has(:four)
      :defender_line => other.has(:line)
      :defender_four => other.has(:four)
      :attacker_open_three => own.has(:open_three)
    }

    @places[Int(chance)] |= u32(is_there) << place
  }

  merit = u8(own.has(:four)) + u8(own.has(:open_three)) + u8(own.helpers != 0)
  @worths[place] = merit + finish_worth * (u8(own.has(:four)) + u8(own.has(:open_four)))
  @finishes[place] = without_center(own.finishes)
  @helpers[place] = without_center(own.helpers)
}

fn without_center(set: Nearby) -> u16 {
  u16((set & ((1 << max_reach) - 1)) | ((set >> (max_reach + 1)) << max_reach))
}

// Returns one place's share of each Part.
fn Reading.parts(self, index: LineIndex, place: Place, seed: u64) -> [u64; 4] {
  var chances: u64 = 0, counts: u64 = 0
  for chance, places in @places {
    is_there = u64((places >> place) & 1)
    chances |= is_there << chance
    if chance < counted_chances { counts |= is_there << (count_bits * chance) }
  }

  if chances & line_chances != 0 {
    finishes = (chances & line_chances).count_ones() * square_on(index, place)
    counts |= u64(finishes) << (count_bits * counted_chances)
  }

  site = u64(index * stride + place)
  fours = u64(@finishes[place])
  threats = (((fours << 16) | @helpers[place]) << 8) | (chances & ~defender_chances)
  [
    counts,
    fingerprint(seed, site, fours),
    fingerprint(seed, site, chances & defender_chances),
    fingerprint(seed, site, threats),
  ]
}

const line_chances: u64 = (1 << Int(Chance.attacker_line)) | (1 << Int(Chance.defender_line))
const defender_chances: u64 = (1 << Int(Chance.defender_line)) | (1 << Int(Chance.defender_four))

fn fingerprint(seed: u64, site: u64, features: u64) -> u64 {
  if features == 0 { 0 } else { scramble(seed ^ ((features << 12) | site)) }
}

// This is the finisher of SplitMix64.
fn scramble(bits: u64) -> u64 {
  once = (bits ^ (bits >> 30)) *% 0xbf58_476d_1ce4_e5b9
  twice = (once ^ (once >> 27)) *% 0x94d0_49bb_1331_11eb
  twice ^ (twice >> 31)
}

// Returns the low and the high half of a set that has every line with this chance.
pub inline fn lines_with(tally: Tally, chance: Chance) -> (u64, u64) {
  (tally[line_set(chance)], tally[line_set(chance) + 1])
}

pub inline fn count_in(tally: Tally, chance: Chance) -> Int {
  require Int(chance) < counted_chances

  Int((tally[Int(Part.counts)] >> (count_bits * Int(chance))) & ((1 << count_bits) - 1))
}

// Returns the square where a line can be made, if the tally counts just one such chance.
pub inline fn only_finish(tally: Tally) -> Square {
  Int(tally[Int(Part.counts)] >> (count_bits * counted_chances))
}

pub inline fn line_through(square: Square, direction: Direction) -> LineIndex {
  lines_by_square[square][Int(direction)]
}

pub inline fn place_of(square: Square, direction: Direction) -> Place {
  if direction is :row { square % stride } else { square / stride }
}

pub inline fn square_on(index: LineIndex, place: Int) -> Square { squares_by_line[index][place] }

type SmallIndex = u8 where it < line_count
pub type SmallSquare = u16 where it < square_count

const lines_by_square = list_lines()
const squares_by_line = invert_lines()

fn list_lines() -> [[SmallIndex; 4]; square_count] {
  var lines: [[SmallIndex; 4]; square_count] = [[0; 4]; square_count]
  for square in 0..square_count {
    (row, column) = (square / stride, square % stride)
    for direction in Direction.all {
      number = match direction {
        :row => row
        :column => column
        :diagonal => (column + stride - row) % stride
        :antidiagonal => (column + row) % stride
      }

      lines[square][Int(direction)] = u8(Int(direction) * stride + number)
    }
  }

  lines
}

fn invert_lines() -> [[SmallSquare; stride]; line_count] {
  var squares: [[SmallSquare; stride]; line_count] = [[0; stride]; line_count]
  for square in 0..square_count {
    for direction in Direction.all {
      squares[line_through(square, direction)][place_of(square, direction)] = u16(square)
    }
  }

  squares
}

pub inline fn each_bit(bits: u64, visit: fn(Int)) {
  var remaining = bits
  while remaining != 0 {
    visit(remaining.trailing_zeros())
    remaining &= remaining - 1
  }
}
