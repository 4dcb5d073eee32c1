// How near each square is to being in a line, worked out for the whole board at once. The check of
// a tree uses it to pass over the squares where the defender can make no threat.
import ./position { Content, Direction, Player, Position, Square, square_count, stride }

// For each empty square, the most stones that a player has in an unblocked run of `length` through
// it. Other squares have 0.
pub type Crowding = [i8; square_count]

// No run reaches further than this from any of its squares.
const margin = 8 * (stride + 1)

// A run has at most 9 squares, so a blocked one adds up to less than 0.
const blocked: i8 = -9

pub simd fn crowding(board: Position, player: Player) -> Crowding {
  var weights = [blocked; square_count + margin]
  for square in 0..square_count { weights[square] = weight_of(board.squares[square], player) }

  var most: Crowding = [0; square_count]
  for direction in Direction.all { add_runs(edit most, weights, board.length, direction.step) }
  for square in 0..square_count {
    most[square] = if weights[square] == 0 { most[square] } else { 0 }
  }

  most
}

pub simd fn highest(crowded: Crowding) -> i8 {
  var found: i8 = 0
  for square in 0..square_count { found = max(found, crowded[square]) }
  found
}

inline fn weight_of(content: Content, player: Player) -> i8 {
  if (content == player.stone()) | (content is :neutral) {
    1
  } else if content is :empty {
    0
  } else {
    blocked
  }
}

inline fn add_runs(
  edit most: Crowding,
  weights: [i8; square_count + margin],
  length: Int,
  step: Int,
) {
  require 3 <= length <= 9, 1 <= step <= stride + 1

  var sums = [i8(0); margin + square_count]
  for distance in 0..length {
    ahead = distance * step
    for start in 0..square_count {
      sums[margin + start] = sums[margin + start] +% weights[start + ahead]
    }
  }

  for distance in 0..length {
    behind = margin - distance * step
    for square in 0..square_count { most[square] = max(most[square], sums[behind + square]) }
  }
}
