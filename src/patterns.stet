// The lookup table that says what a stone on an empty square would do to one line.
//
// Shapes are named as in five in a row, whatever the winning length: a four is one stone short of a
// line, and a three is two short.
import ./position { Length }

// What a stone on the square makes.
pub type Shape =
  | line        // a winning line
  | four        // at least one square that would finish a line
  | open_four   // at least two such squares
  | open_three  // a square that would make an open four

// The furthest that a line through a square can reach from it.
pub const max_reach = 8

// A set of squares on a line, in which bit `max_reach` stands for the square that was looked up.
pub type Nearby = u32

pub data Pattern {
  shapes: u8,        // Bit Int(shape) is set for each shape that the stone makes.
  finishes: Nearby,  // The squares that would finish a line through the stone.
  helpers: Nearby,   // The other squares where a second stone would add to `finishes`.
}

pub type Patterns { pub readonly reach: Reach, entries: List<Pattern> }

pub type Reach = Int where 2 <= it <= max_reach

// A place along a line. Its bit in a packed line is `max_reach` higher, to leave room behind it.
pub type Place = Int where 0 <= it < 32

pub fn Pattern.has(self, shape: Shape) -> Bool { (@shapes >> Int(shape)) & 1 == 1 }

pub simd fn Patterns.new(length: Length) -> Patterns {
  Patterns {
    reach: length - 1,
    entries: List.filled_by(1 << (2 * length), key => classify(length, u32(key))),
  }
}

// Returns how many stones a line has, at least, if a stone on it could make one with `to_go` more.
pub inline fn Patterns.stones_needed(self, to_go: Int) -> Int { @reach - to_go }

// `friends` has a player's own and neutral stones, and `blocked` has all else that isn't empty.
//
// Nothing matters beyond the first blocked square on either side. So each half of the key is the
// friends up to there, and then a 1 to mark the end. That takes one bit for each square and not
// two, and the whole table for five in a row stays in the fastest cache.
pub inline fn Patterns.look_up(self, friends: u64, blocked: u64, place: Place) -> Pattern {
  limit = u64(1) << @reach
  after = place + max_reach + 1
  walls_ahead = (blocked >> after) | limit
  end = walls_ahead & (0 -% walls_ahead)
  ahead = ((friends >> after) & (end -% 1)) | end

  before = place + max_reach - @reach
  walls_behind = (((blocked >> before) & (limit - 1)) << 1) | 1
  start = u64(1) << (walls_behind.bit_width() - 1)
  behind = ((((friends >> before) & (limit - 1)) << 1) & (0 -% start)) | start

  @entries[Int((ahead << (@reach + 1)) | behind)]
}

// Works out one entry, from each run of `length` squares that has the stone and isn't blocked.
inline fn classify(length: Length, key: u32) -> Pattern {
  behind = key & ((1 << length) - 1)
  ahead = key >> length

  // A key with an empty half is unused. The others have two end marks beside their friends.
  if behind == 0 or ahead == 0 or key.count_ones() - 2 < length - 3 {
    return Pattern { shapes: 0, finishes: 0, helpers: 0 }
  }

  // Line the halves up as a Nearby, and remove their end marks.
  first = max_reach - length + 1 + behind.trailing_zeros()
  end = max_reach + ahead.bit_width()
  marked = ((behind << max_reach) >> length) | (1 << max_reach) | (ahead << (max_reach + 1))
  friends = marked & ~(1 << end)

  // A gap is the empty squares of one possible line.
  run = (u32(1) << length) - 1
  var is_line = false, finishes: Nearby = 0
  for start in first..end - length + 1 {
    gap = (run << start) & ~friends
    is_line |= gap == 0
    finishes |= if gap.count_ones() == 1 { gap } else { 0 }
  }

  // Runs that have the same gap come one after another.
  var is_open_three = false, helpers: Nearby = 0, last_pair: Nearby = 0
  for start in first..end - length + 1 {
    gap = (run << start) & ~friends
    if gap.count_ones() != 2 or gap & finishes != 0 or gap == last_pair { continue }
    is_open_three |= gap & helpers != 0
    (helpers, last_pair) = (helpers | gap, gap)
  }

  shapes = bit_if(is_line, :line)
    | bit_if(finishes != 0, :four)
    | bit_if(finishes.count_ones() >= 2, :open_four)
    | bit_if(is_open_three, :open_three)
  Pattern { shapes, finishes, helpers }
}

inline fn bit_if(is_made: Bool, shape: Shape) -> u8 { u8(is_made) << Int(shape) }
