// The moves of one position and their costs, in rows that vectors can search.
import masks
import ./lines { Role, each_bit }
import ./memo { Move }
import ./threats { merit_of, square_of }
import ./transpositions { Costs, impossible, max_cost, nowhere }

// Rows are worked on this many moves at a time.
const lanes = 16

// A set of moves has a bit for each, in words of this size. It's as many as `bitmask_x32` tests.
const word_bits = 32

// Nearly every position has fewer than this many moves. They get the smallest Choices, whose sets
// take one word.
pub const few = word_bits

// It holds fewer than n moves, which is a multiple of `word_bits`. The last index takes the writes
// that are meant for no move, so that they need no branch.
pub type Choices<n> {
  pub readonly count: Size,
  squares: [u16; n] = [no_square; n],
  to_succeed: [u32; n] = [0; n],
  to_refute: [u32; n] = [impossible; n],
  places: [u8; n] = [nowhere; n],                       // In the table.
  explored: [u32; n / word_bits] = [0; n / word_bits],  // A bit for each move.
}

const no_square = u16.max_value()

// A move's cost to refute, up to `max_cost + 1`, and below that its index. So the least rank is the
// first of the cheapest moves.
pub type Rank = u64

pub inline fn rank_of(index: Int, to_refute: u32) -> Rank {
  claim if 0 <= index < 1 << 32 { result == min(to_refute, max_cost + 1) * (1 << 32) + index }

  (u64(min(to_refute, max_cost + 1)) << 32) | u64(index)
}

pub inline fn index_in(rank: Rank) -> Int { u32.wrap(rank) }
pub inline fn cost_in(rank: Rank) -> u32 { u32(rank >> 32) }

// The rows are read in whole vectors, so what follows the moves has to count for nothing.
pub spec fn Choices.is_padded(self) -> Bool {
  @count < n and every index in @count..n {
    @squares[index] == no_square and @to_succeed[index] == 0 and @to_refute[index] == impossible
  }
}

// They're the moves at the start of the list, and nothing has been recalled about them yet.
pub spec fn Choices.are_guesses(self, mover: Role, list: [Move]) -> Bool {
  @count < n <= list.size and every index in 0..@count {
    @squares[index] == square_of(list[index])
      and @places[index] == nowhere
      and @costs(index) == guess(mover, merit_of(list[index]))
  }
}

pub spec fn Choices.are_valid(self, moves_left: Int) -> Bool {
  @is_padded() and @are_valid_up_to(@count, moves_left)
}

pub spec fn Choices.are_valid_up_to(self, end: Int, moves_left: Int) -> Bool {
  end < n and every index in 0..end {
    Costs { to_succeed: @to_succeed[index], to_refute: @to_refute[index] }.is_valid(moves_left)
  }
}

pub spec fn Choices.is_least(self, rank: Rank, skipped: Int) -> Bool {
  @is_least_of(0, @count, rank / (1 << 32), rank % (1 << 32), skipped)
}

// No move in the range but the skipped one costs less than this to refute. Unless none can be
// refuted, the index is that of one which costs just this.
spec fn Choices.is_least_of(self, from: Int, to: Int, cost: Int, index: Int, skipped: Int) -> Bool {
  0 <= from
    and to <= n
    and (cost > max_cost or (from <= index < to and index != skipped and @to_refute[index] == cost))
    and every other in from..to { other == skipped or cost <= @to_refute[other] }
}

pub spec fn Choices.exact_total(self) -> Int { @to_succeed[..min(@count, n)].sum() }

// Returns the first costs for the position after a move that hasn't been tried. An attack looks
// cheaper for each threat that it makes or prepares. The weights were tuned on random positions.
pub inline fn guess(mover: Role, merit: u32) -> Costs {
  claim result.is_open()

  if mover is :defender { return Costs { to_succeed: 3, to_refute: 1 } }
  Costs { to_succeed: 1, to_refute: max(10 - 2 * min(merit, 5), 1) }
}

// Takes the first `count` moves of the list, and guesses their costs.
pub inline fn Choices.new(mover: Role, list: [Move], count: Size) -> Choices<n> {
  require count < n <= list.size
  claim result.count == count and result.is_padded()
  claim result.are_guesses(mover, list)

  var choices: Choices<n> = Choices { count }
  for first in 0..count by lanes {
    for k in 0..lanes {
      choices.squares[first + k] = if u16(k) < u16(count - first) {
        u16(square_of(list[first + k]))
      } else {
        no_square
      }
    }

    for k in 0..lanes {
      costs = guess(mover, merit_of(list[first + k]))
      is_move = u32(k) < u32(count - first)
      choices.to_succeed[first + k] = if is_move { costs.to_succeed } else { 0 }
      choices.to_refute[first + k] = if is_move { costs.to_refute } else { impossible }
    }
  }

  choices
}

pub inline fn Choices.square(self, index: Int) -> Int { square_of(@squares[index]) }
pub inline fn Choices.place(self, index: Int) -> u8 { @places[index] }

pub inline fn Choices.costs(self, index: Int) -> Costs {
  Costs { to_succeed: @to_succeed[index], to_refute: @to_refute[index] }
}

pub inline fn Choices.set_costs(edit self, index: Int, costs: Costs) {
  (@to_succeed[index], @to_refute[index]) = (costs.to_succeed, costs.to_refute)
}

// Returns where a loop over the words of a set can stop. `count` would always do, but a constant
// lets the compiler drop the loop when there's only one word.
inline fn Choices.words_end(self) -> Int {
  if n == word_bits { n } else { @count }
}

// Records what the table has for a square, which needn't be one of the moves. Call `finish_notes`
// after the last.
pub inline fn Choices.note(edit self, square: u16, place: u8, costs: Costs) {
  claim @count == old @count and @squares == old @squares
  claim every at in 0..n - 1 {
    (@places[at] == (old @places)[at] and @costs(at) == (old self).costs(at))
      or (@squares[at] == square and @places[at] == place and @costs(at) == costs)
  }

  var index = n - 1
  for first in 0..@words_end() by word_bits {
    found = masks.bitmask_x32(k => @squares[first + k] == square)

    // A word with no match has `word_bits` trailing zeros, which is already n if it's the only one.
    at = if n == word_bits or found != 0 { first + found.trailing_zeros() } else { n }
    index = min(index, at)
  }

  @places[index] = place
  @set_costs(index, costs)
}

pub inline fn Choices.finish_notes(edit self) {
  @set_costs(n - 1, Costs { to_succeed: 0, to_refute: impossible })
}

// Returns the least rank of the moves, apart from one whose index is given.
pub inline fn Choices.least(self, skipped: Int = -1) -> Rank {
  claim if @is_padded() and -1 <= skipped < n { @is_least(result, skipped) }
  claim result / (1 << 32) <= max_cost + 1

  spec is_sound = @is_padded() and -1 <= skipped < n
  var least = rank_of(0, impossible)
  for first in 0..@count by lanes {
    invariant least / (1 << 32) <= max_cost + 1
    invariant if is_sound {
      @is_least_of(0, first, least / (1 << 32), least % (1 << 32), skipped)
    }

    var found = u32.max_value()
    for k in 0..lanes {
      invariant if is_sound {
        @is_least_of(
          first,
          first + k,
          min(found / lanes, max_cost + 1),
          first + found % lanes,
          skipped,
        )
      }

      rank = min(@to_refute[first + k], max_cost + 1) * lanes + u32(k)
      found = min(found, if u32(k) == u32.wrap(skipped - first) { u32.max_value() } else { rank })
    }

    least = min(least, (u64(found / lanes) << 32) | u64(first + found % lanes))
  }

  least
}

// Returns the sum of the moves' costs to succeed, if none is impossible.
pub inline fn Choices.total(self) -> Int {
  claim if @is_padded() and every index in 0..@count { @to_succeed[index] <= max_cost } {
    result == @exact_total()
  }

  spec is_small = @is_padded() and every cost in @to_succeed { cost <= max_cost }
  var total = 0
  for first in 0..@count by lanes {
    invariant if is_small { total == @to_succeed[..min(first, @count)].sum() }

    var sum: u32 = 0
    for k in 0..lanes {
      invariant if is_small {
        sum <= k * max_cost and total + sum == @to_succeed[..min(first + k, @count)].sum()
      }

      sum = sum +% @to_succeed[first + k]
    }

    total += sum
  }

  total
}

pub inline fn Choices.mark_explored(edit self, index: Int) {
  // Naming the only word as a constant saves a test of the index.
  word = if n == word_bits { 0 } else { index / word_bits }
  @explored[word] |= u32(1) << (index % word_bits)
}

// Returns the number of explored moves that the table has no place for yet.
pub inline fn Choices.count_new(self) -> Int {
  var count = 0
  for first in 0..@words_end() by word_bits {
    explored = @explored[first / word_bits]
    count += (explored & masks.bitmask_x32(k => @places[first + k] == nowhere)).count_ones()
  }

  count
}

pub inline fn Choices.each_explored(self, visit: fn(Int)) {
  for first in 0..@words_end() by word_bits {
    each_bit(@explored[first / word_bits], bit => visit(first + bit))
  }
}
