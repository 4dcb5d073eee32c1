// Depth-first proof-number search for a chain of threats.
//
// Each position has two numbers: estimates of the work that it would take to prove a win, and to
// rule one out. The search always goes on with the move that looks cheapest for the player whose
// turn it is, and stays below that move until another one looks cheaper.
import hint
import ./board { Board }
import ./groups { Group }
import ./lines { Role }
import ./position { Player, Position, square_count }
import ./threats { Lister, merit_of, square_of }
import ./transpositions { Costs, Key, Table, impossible, nowhere, start_key }

// The most that a sum of costs can come to, unless one of them is impossible.
const max_cost = (1 << 27) - 2

// A limit that only an impossible cost reaches.
const no_limit = max_cost + 1

// The search leaves a position once either of its costs reaches these.
data Limits { to_succeed: Int, to_refute: Int }

// `moves_left` is how many more moves the attacker may make.
data Node { key: Key, moves_left: Int }

// A proof has the number of the attacker's moves that it takes.
pub type Finding = proved(Int) | disproved | out_of_budget

pub type Search {
  board: Board,
  lister: Lister = Lister.new(),
  pub readonly table: Table = Table.new(),
  budget: Int,
  max_moves: Int = Int.max_value(),
  pub readonly examined: Int = 0,
}

// The search may play `budget` moves in all.
pub fn Search.new(start: Position, attacker: Player, budget: Int) -> Search {
  Search { board: Board.new(start, attacker), budget }
}

// Looks for a win in at most this many of the attacker's moves. A later run builds on an earlier
// one's work, so it can't allow more moves, or it would trust disproofs that no longer hold.
pub fn Search.run(edit self, max_moves: Int) -> Finding {
  require 1 <= max_moves <= @max_moves

  @max_moves = max_moves

  // No game has this many moves, and the table relies on a bound to tell its rare entries apart.
  root = Node { key: start_key, moves_left: min(max_moves, square_count) }
  costs = @attack(root, Limits { to_succeed: no_limit, to_refute: no_limit })
  if costs.to_succeed == 0 { return :proved(costs.win_moves()) }
  if costs.to_refute == 0 { :disproved } else { :out_of_budget }
}

// Each player gets a copy of `explore` with no tests of whose turn it is.
simd fn Search.attack(edit self, node: Node, limits: Limits) -> Costs {
  hint.no_inline()
  @explore(:attacker, node, limits)
}

simd fn Search.defend(edit self, node: Node, limits: Limits) -> Costs {
  hint.no_inline()
  @explore(:defender, node, limits)
}

// Nearly every position has at most this many moves.
const few = 32

// Works on a position until one of its costs reaches its limit.
inline fn Search.explore(edit self, mover: Role, node: Node, limits: Limits) -> Costs {
  outlook = if mover is :attacker {
    @lister.attacks(@board, node.moves_left)
  } else {
    @lister.defenses(@board, node.moves_left)
  }

  match outlook {
    :won(moves) => return settled(mover, moves)
    :broken => return settled(mover, 0)
    :open => {}
  }

  // Most positions are new, as are all their moves, and look too dear to go on with for now.
  group = @table.find_group(node.key, mover)
  if group.size == 0 {
    if @lister.count == 0 { return settled(mover, 0) }
    best = guess(mover, @lister.best_merit)
    costs = Costs { to_succeed: best.to_refute, to_refute: best.to_succeed * u32(@lister.count) }
    if limits.are_reached_by(costs) { return costs }
  }

  if @lister.count > few { return @explore_many(mover, node, limits, group) }
  @explore_moves<few>(mover, node, limits, group)
}

simd fn Search.explore_many(
  edit self,
  mover: Role,
  node: Node,
  limits: Limits,
  group: Group,
) -> Costs {
  hint.no_inline()
  @explore_moves<square_count>(mover, node, limits, group)
}

// A move, packed so that the least is the first of the cheapest to refute. From the top bit, it has
// that cost, its index, its square, whether it has been explored from here, and its place in the
// table.
type Rank = u64

const index_shift = 22
const square_shift = 12
const explored_bit: Rank = 1 << 8
const no_rank: Rank = u64.max_value()

inline fn index_in(rank: Rank) -> Int { Int(rank >> index_shift) & 1023 }
inline fn square_in(rank: Rank) -> Int { Int(rank >> square_shift) & 1023 }

// A position's moves. To succeed takes one good move, and to be refuted takes a refutation of every
// move, so its costs come from the best rank and from the total of the moves' costs to succeed.
data Moves<n> {
  ranks: [Rank; n] = [no_rank; n],
  to_succeed: [u32; n] = [0; n],
  explored: [u16; n] = [0; n],  // Indexes.
}

inline fn Search.explore_moves<n>(
  edit self,
  mover: Role,
  node: Node,
  limits: Limits,
  group: Group,
) -> Costs {
  moves_left = node.moves_left - Int(mover is :attacker)
  var moves: Moves<n> = Moves {}, best = no_rank, total = 0
  count = @lister.count
  @table.read_group(node.key, mover, group, @lister.moves())
  for index, move in @lister.moves() {
    square = square_of(move)
    (place, costs) =
      @table.recall(node.key, mover, square, moves_left, guess(mover, merit_of(move)))
    rank =
      (u64(costs.to_refute) << 32) | u64((index << index_shift) | (square << square_shift) | place)
    (moves.ranks[index], moves.to_succeed[index]) = (rank, costs.to_succeed)
    (best, total) = (min(best, rank), total +% Int(costs.to_succeed))
  }

  var explored_count = 0, new_count = 0
  loop {
    cheapest = Int(best >> 32)
    to_refute = min(total, max_cost)
    if (cheapest >= limits.to_succeed)
        | (cheapest == 0)
        | (to_refute >= limits.to_refute)
        | (@examined >= @budget) {
      break
    }

    index = index_in(best)
    child = Node { key: node.key.after(mover, square_in(best)), moves_left }
    @table.prefetch(child.key, mover.opponent())
    moves.ranks[index] = no_rank
    runner_up = least(moves.ranks, count)
    @table.prefetch(node.key.after(mover, square_in(runner_up)), mover.opponent())

    // The move is followed until it looks somewhat dearer than the runner-up. Without that margin,
    // the search would spend its time going back and forth between the two.
    next_cheapest = Int(runner_up >> 32)
    to_succeed = Int(moves.to_succeed[index])
    child_limits = Limits {
      to_succeed: if limits.to_refute == no_limit {
        no_limit
      } else {
        limits.to_refute - to_refute + to_succeed
      },
      to_refute: min(limits.to_succeed, next_cheapest + next_cheapest / 4 + 1),
    }

    @examined += 1
    undo = @board.play(mover, square_in(best))
    costs = if mover is :attacker {
      @defend(child, child_limits)
    } else {
      @attack(child, child_limits)
    }

    @board.take_back(undo)

    is_first = best & explored_bit == 0
    if is_first { moves.explored[explored_count] = u16(index) }
    explored_count += Int(is_first)
    new_count += Int(is_first & (u8.wrap(best) == nowhere))
    rank = (u64(costs.to_refute) << 32) | u64(u32.wrap(best)) | explored_bit
    (moves.ranks[index], moves.to_succeed[index]) = (rank, costs.to_succeed)
    (best, total) = (min(runner_up, rank), total - to_succeed + costs.to_succeed)
  }

  if explored_count > 0 {
    var opened = @table.open_group(node.key, mover, new_count)
    for index in moves.explored[..explored_count] {
      rank = moves.ranks[index]
      costs = Costs { to_succeed: moves.to_succeed[index], to_refute: u32(rank >> 32) }
      @table.put(edit opened, node.key.after(mover, square_in(rank)), u8.wrap(rank), costs)
    }
  }

  if (best >> 32 != 0) & (total != 0) {
    return Costs { to_succeed: u32(best >> 32), to_refute: u32(min(total, max_cost)) }
  }

  is_won = (total == 0) == (mover is :defender)
  if not is_won { return settled(mover, 0) }

  // The attacker picks the shortest win that has been found, and the defender the longest.
  var win_moves = if mover is :attacker { node.moves_left } else { 0 }
  for index in 0..count {
    costs = Costs { to_succeed: moves.to_succeed[index], to_refute: u32(moves.ranks[index] >> 32) }
    if mover is :defender {
      win_moves = max(win_moves, costs.win_moves())
    } else if costs.win_moves() > 0 {
      win_moves = min(win_moves, costs.win_moves() + 1)
    }
  }

  settled(mover, win_moves)
}

inline fn least<n>(ranks: [Rank; n], count: Int) -> Rank {
  var found = no_rank
  for first in 0..count by 8 {
    for k in 0..8 { found = min(found, ranks[first + k]) }
  }

  found
}

inline fn Limits.are_reached_by(self, costs: Costs) -> Bool {
  (costs.to_succeed >= @to_succeed) | (costs.to_refute >= @to_refute)
}

// Returns the first costs for the position after a move that hasn't been tried. An attack looks
// cheaper for each threat that it makes or prepares. The weights were tuned on random positions.
inline fn guess(mover: Role, merit: Int) -> Costs {
  if mover is :defender { return Costs { to_succeed: 3, to_refute: 1 } }
  Costs { to_succeed: 1, to_refute: u32(max(10 - 2 * merit, 1)) }
}

// Returns the costs of a position that the attacker wins in this many moves, or doesn't if it's 0.
inline fn settled(mover: Role, win_moves: Int) -> Costs {
  other = impossible + u32(win_moves)
  if (win_moves > 0) == (mover is :attacker) {
    Costs { to_succeed: 0, to_refute: other }
  } else {
    Costs { to_succeed: other, to_refute: 0 }
  }
}
