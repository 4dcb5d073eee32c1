// How near each square is to being in a line, worked out for the whole board at once. The check of
// a tree uses it to find the squares where the defender could make a line or a threat.
import ./game { wins_at }
import ./position {
  Content, Direction, Length, Player, Position, Square, is_friend, is_full, square_count, stride,
}

// For each empty square, the most stones that a player has in an unblocked run of `length` through
// it. Other squares have 0.
pub type Crowding = [i8; square_count]

// No run reaches further than this from any of its squares.
const margin = 8 * (stride + 1)

// A run has at most 9 squares, so a blocked one adds up to less than 0, and none overflows.
const blocked: i8 = -9

type Weights = [i8; square_count + margin]

pub simd fn crowding(board: Position, player: Player) -> Crowding {
  claim is_crowding(result, board, player)

  var weights: Weights = [blocked; square_count + margin]
  for square in 0..square_count { weights[square] = weight_of(board.squares[square], player) }

  var most: Crowding = [0; square_count]
  for index, direction in Direction.all {
    invariant every done in Direction.all[..index] {
      every square: Square {
        covers(most[square], board, player, square, done.step, board.length)
      }
    }

    sums = run_sums(board, player, weights, direction.step)
    add_runs(edit most, sums, board.length, direction.step)
  }

  for square in 0..square_count {
    most[square] = if weights[square] == 0 { most[square] } else { 0 }
  }

  most
}

pub simd fn highest(crowded: Crowding) -> i8 {
  claim every square: Square { crowded[square] <= result }

  var found: i8 = 0
  for square in 0..square_count { found = max(found, crowded[square]) }
  found
}

inline fn weight_of(content: Content, player: Player) -> i8 {
  is_own = (content == player.stone()) | (content is :neutral)
  if is_own { 1 } else if content is :empty { 0 } else { blocked }
}

// The weight of the run that starts on each square, after a margin.
type Sums = [i8; margin + square_count]

inline fn run_sums(board: Position, player: Player, weights: Weights, step: Int) -> Sums {
  require 1 <= step <= stride + 1
  proved require every index in 0..square_count + margin {
    weights[index] == weight_at(board, player, index)
  }

  claim every start: Square {
    result[margin + start] == run_weight(board, player, start, step, board.length)
  }

  var sums: Sums = [0; margin + square_count]
  for distance in 0..board.length {
    ahead = distance * step
    for start in 0..square_count {
      sums[margin + start] = sums[margin + start] +% weights[start + ahead]
    }
  }

  sums
}

// Raises each square's number to that of each run through it.
inline fn add_runs(edit most: Crowding, sums: Sums, length: Length, step: Int) {
  require 1 <= step <= stride + 1
  claim every square: Square { most[square] >= (old most)[square] }
  claim every square: Square {
    every back in 0..length { most[square] >= sums[margin + square - back * step] }
  }

  for distance in 0..length {
    behind = margin - distance * step
    for square in 0..square_count { most[square] = max(most[square], sums[behind + square]) }
  }
}

spec fn weight_at(board: Position, player: Player, index: Int) -> Int {
  if is_friend(board, player, index, 0, 0) {
    1
  } else if 0 <= index < square_count and board.squares[index] is :empty {
    0
  } else {
    blocked
  }
}

spec fn run_weight(board: Position, player: Player, start: Int, step: Int, length: Int) -> Int {
  claim if length >= 0 { blocked * length <= result <= length }

  if length <= 0 { return 0 }
  run_weight(board, player, start, step, length - 1)
    + weight_at(board, player, start + (length - 1) * step)
}

// Says that no run through the square, in one direction, has more than this many stones.
spec fn covers(
  stones: Int,
  board: Position,
  player: Player,
  square: Int,
  step: Int,
  length: Int,
) -> Bool {
  every back in 0..length {
    if square - back * step >= 0 {
      stones >= run_weight(board, player, square - back * step, step, length)
    }
  }
}

// The check is sound as long as no number is too low, so that's all that this says.
pub spec fn is_crowding(crowded: Crowding, board: Position, player: Player) -> Bool {
  every square: Square {
    if board.is_empty(square) {
      every direction in Direction.all {
        covers(crowded[square], board, player, square, direction.step, board.length)
      }
    }
  }
}

// A run of friends, apart from two squares that may be empty.
proof fn nearly_full(
  board: Position,
  player: Player,
  start: Int,
  step: Int,
  length: Int,
  a: Int,
  b: Int,
) {
  require length >= 0
  require every k in 0..length {
    weight_at(board, player, start + k * step) >= if k == a or k == b { 0 } else { 1 }
  }

  claim run_weight(board, player, start, step, length)
    >= length - Int(0 <= a < length) - Int(0 <= b < length and b != a)

  if length > 0 { nearly_full(board, player, start, step, length - 1, a, b) }
}

pub proof fn line_squares_are_crowded(
  crowded: Crowding,
  board: Position,
  player: Player,
  square: Square,
) {
  require is_crowding(crowded, board, player), wins_at(board, player, square)
  claim crowded[square] >= board.length - 1

  prove every direction in Direction.all {
    every first in 1 - board.length..=0 {
      if is_full(board, player, square, direction.step, first) {
        crowded[square] >= board.length - 1
      }
    }
  } by {
    if is_full(board, player, square, direction.step, first) {
      full_run(board, player, square, direction, first, crowded[square])
    }
  }
}

proof fn full_run(
  board: Position,
  player: Player,
  square: Square,
  direction: Direction,
  first: Int,
  stones: Int,
) {
  require board.is_empty(square), 1 - board.length <= first <= 0
  require is_full(board, player, square, direction.step, first)
  require covers(stones, board, player, square, direction.step, board.length)
  claim stones >= board.length - 1

  start = square + first * direction.step
  nearly_full(board, player, start, direction.step, board.length, -first, -first)
}

// A move that gives its player a new square to make a line on was two stones from one.
pub proof fn threats_are_crowded(
  crowded: Crowding,
  board: Position,
  player: Player,
  move: Square,
  square: Square,
) {
  require is_crowding(crowded, board, player), board.is_empty(move)
  require wins_at(board.after(player, move), player, square), not wins_at(board, player, square)
  claim crowded[move] >= board.length - 2

  prove every direction in Direction.all {
    every first in 1 - board.length..=0 {
      every at in first..first + board.length {
        if is_full(board.after(player, move), player, square, direction.step, first)
            and move == square + at * direction.step {
          crowded[move] >= board.length - 2
        }
      }
    }
  } by {
    if is_full(board.after(player, move), player, square, direction.step, first)
        and move == square + at * direction.step {
      filled_run(board, player, square, direction, first, move, at, crowded[move])
    }
  }
}

proof fn filled_run(
  board: Position,
  player: Player,
  square: Square,
  direction: Direction,
  first: Int,
  move: Square,
  at: Int,
  stones: Int,
) {
  require board.is_empty(square), board.is_empty(move), 1 - board.length <= first <= 0
  require first <= at < first + board.length, move == square + at * direction.step
  require is_full(board.after(player, move), player, square, direction.step, first)
  require covers(stones, board, player, move, direction.step, board.length)
  claim stones >= board.length - 2

  start = square + first * direction.step
  nearly_full(board, player, start, direction.step, board.length, -first, at - first)
}
