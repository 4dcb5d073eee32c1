// Depth-first proof-number search for a chain of threats.
//
// Each position has two numbers: estimates of the work that it would take to prove a win, and to
// rule one out. The search always goes on with the move that looks cheapest for the player whose
// turn it is, and stays below that move until another one looks cheaper.
import ./board { Board, Undo }
import ./choices { Choices, Rank, cost_in, few, guess, index_in, rank_of }
import ./groups { Group }
import ./lines { Role }
import ./position { Player, Position, Square, square_count }
import ./solution { Solution, Threat }
import ./threats { Lister, list_size, merit_of, square_of }
import ./transpositions { Costs, Hashes, Key, Table, impossible, max_cost, nowhere, start_key }
import ./tree

// A threshold that only an impossible cost reaches.
const no_threshold: u32 = max_cost + 1

// The search leaves a position once either of its costs reaches these.
type Thresholds = Costs

// `moves_left` is how many more moves the attacker may make.
data Node { key: Key, moves_left: Int }

// A proof has the number of the attacker's moves that it takes.
pub type Finding = proved(Int) | disproved | out_of_budget

// The moves that a win has to begin with. Their squares have to be empty, and neither may make a
// line. They aren't the search's own choice, so they don't count against its budget.
pub type Opening =
  | free
  | attack(Square)
  | exchange(Square, Square)  // An attack, and the defense to it.

// How many moves may be examined.
pub type Budget = Int where it >= 0, "can't be negative"

pub type Search {
  board: Board,
  lister: Lister = Lister.new(),
  pub readonly table: Table,
  pub readonly budget: Budget,
  max_moves: Int = Int.max_value(),
  pub readonly examined: Int = 0,
}
  claim 0 <= @examined <= @budget

// The search may play `budget` moves in all.
pub fn Search.new(start: Position, attacker: Player, budget: Budget) -> Search {
  claim result.budget == budget and result.examined == 0

  // A board could be built to collide under any hashes that were known beforehand. The choice of
  // moves doesn't depend on them, so the answer is the same each time.
  seed = Random.bytes(8).load_le64(0)
  Search { board: Board.new(start, attacker, seed), table: Table.new(seed), budget }
}

// Looks for a win in at most this many of the attacker's moves. A later run builds on an earlier
// one's work, so it can't allow more moves, or it would trust disproofs that no longer hold.
pub fn Search.run(edit self, max_moves: Int, opening: Opening = :free) -> Finding {
  require 1 <= max_moves <= @max_moves
  claim @is_restored(old self)
  claim if result is :proved(moves) { moves <= max_moves }
  claim (result is :out_of_budget) == was_cut_short()

  @max_moves = max_moves

  // No game has this many moves, and the table relies on a bound to tell its rare entries apart.
  root = Node { key: start_key, moves_left: min(max_moves, square_count) }
  costs = @decide(root, opening)
  if costs.to_succeed == 0 {
    return :proved(costs.win_moves() + Int(opening is not :free))
  }

  if costs.to_refute == 0 { :disproved } else { :out_of_budget }
}

// Returns the attacker's costs after the opening.
fn Search.decide(edit self, root: Node, opening: Opening) -> Costs {
  proved require 1 <= root.moves_left <= square_count
  claim @is_restored(old self) and result.is_valid(root.moves_left - Int(opening is not :free))
  claim result.is_open() == was_cut_short()

  unbounded = Costs { to_succeed: no_threshold, to_refute: no_threshold }
  :attack(attack) | :exchange(attack, _) = opening else return @attack(root, unbounded)
  if root.moves_left == 1 { return settled(:attacker, 0) }

  attacked = root.after(@table.hashes, :attacker, attack)
  undo_attack = @board.play(:attacker, attack)
  costs = if opening is :exchange(_, defense) {
    undo_defense = @board.play(:defender, defense)
    defended = @attack(attacked.after(@table.hashes, :defender, defense), unbounded)
    @board.take_back(undo_defense)
    defended
  } else {
    @defend(attacked, unbounded).swapped()
  }

  @board.take_back(undo_attack)
  costs
}

// Returns the quickest threat that's on the board after this move, whether or not the move made it.
pub fn Search.threat_after(edit self, attack: Square) -> Threat? {
  claim @is_restored(old self)

  undo = @board.play(:attacker, attack)
  found = threats.main_threat(@board)
  @board.take_back(undo)
  (threat, _) = try found
  threat
}

// Returns the shortest win that a run has proved. It uses up the search, so the table is freed.
pub fn Search.into_solution(take self, start: Position, attacker: Player) -> Solution {
  tree.read_solution(@table, take @board, take @lister, start, attacker, none)
}

// Returns the shortest win that runs have proved after this move, and leaves the table for more.
pub fn Search.solution_after(
  self,
  start: Position,
  attacker: Player,
  first_move: Square,
) -> Solution {
  claim result.first_move == first_move

  tree.read_solution(@table, @board, Lister.new(), start, attacker, first_move)
}

// This is the only test of the budget. It's made just when the search wants to play another move,
// so `was_cut_short` can go by its answers.
inline fn Search.is_stopped(self) -> Bool { @examined >= @budget }

// This is the only place where a move is counted, so `moves_examined` can count its calls. It has
// to stay apart from `examine`, since the prover can't count calls that are nested in each other.
inline fn Search.play_counted(edit self, mover: Role, square: Square) -> Undo {
  proved require @examined < @budget

  @examined += 1
  @board.play(mover, square)
}

// The budget refused a move during the call that's being described.
pub spec fn was_cut_short() -> Bool { Search.is_stopped returned true }

// How many moves were examined during that call, by all of its searches.
pub spec fn moves_examined() -> Int { Search.play_counted.calls.size }

// The call examined no more moves than the budget, and no fewer if it was cut short.
pub spec fn had_whole_budget(budget: Int) -> Bool {
  if was_cut_short() { moves_examined() == budget } else { moves_examined() <= budget }
}

// Every move has been counted and taken back, and the call had all the budget that was left.
pub spec fn Search.is_restored(self, earlier: Search) -> Bool {
  @board.is_back_at(earlier.board)
    and @budget == earlier.budget
    and @examined == earlier.examined + moves_examined()
    and had_whole_budget(earlier.budget - earlier.examined)
}

// A step that was cut short decides nothing. Any other goes on until it's decided or at a
// threshold.
spec fn is_fair_result(costs: Costs, node: Node, thresholds: Thresholds) -> Bool {
  costs.is_valid(node.moves_left)
    and if was_cut_short() {
      costs.is_open()
    } else {
      not costs.is_open() or meets_threshold(costs, thresholds)
    }
}

// What each step of the search needs.
spec fn is_sound(node: Node, thresholds: Thresholds) -> Bool {
  1 <= node.moves_left <= square_count
    and max(thresholds.to_succeed, thresholds.to_refute) <= no_threshold
}

// Each player gets a copy of `explore` with no tests of whose turn it is.
simd fn Search.attack(edit self, node: Node, thresholds: Thresholds) -> Costs {
  proved require is_sound(node, thresholds)
  claim @is_restored(old self) and is_fair_result(result, node, thresholds)

  @explore(:attacker, node, thresholds)
}

simd fn Search.defend(edit self, node: Node, thresholds: Thresholds) -> Costs {
  proved require is_sound(node, thresholds)
  claim @is_restored(old self) and is_fair_result(result, node, thresholds)

  @explore(:defender, node, thresholds)
}

// Works on a position until one of its costs reaches its threshold.
inline fn Search.explore(edit self, mover: Role, node: Node, thresholds: Thresholds) -> Costs {
  proved require is_sound(node, thresholds)
  claim @is_restored(old self) and is_fair_result(result, node, thresholds)

  outlook = if mover is :attacker {
    @lister.attacks(@board, node.moves_left)
  } else {
    @lister.defenses(@board, node.moves_left)
  }

  match outlook {
    :won(moves) => return settled(mover, moves)
    :broken => return settled(mover, 0)
    :open => {}
  }

  group = @table.find_group(node.key, mover)
  if @lister.count == 1 { return @follow(mover, node, thresholds, group) }
  if group.size == 0 {
    // Most positions are new, as are all their moves, and look too dear to go on with for now.
    if @lister.count == 0 { return settled(mover, 0) }
    best = guess(mover, @lister.best_merit)
    costs = Costs { to_succeed: best.to_refute, to_refute: best.to_succeed * u32(@lister.count) }
    if meets_threshold(costs, thresholds) { return costs }
  }

  if @lister.count >= few { return @explore_many(mover, node, thresholds, group) }
  @explore_moves<few>(mover, node, thresholds, group)
}

// Explores a position with only one move, whose costs are that move's the other way around.
inline fn Search.follow(
  edit self,
  mover: Role,
  node: Node,
  thresholds: Thresholds,
  group: Group,
) -> Costs {
  proved require is_sound(node, thresholds), node.moves_left >= 2
  claim @is_restored(old self) and is_fair_result(result, node, thresholds)

  move = @lister.list[0]
  child = node.after(@table.hashes, mover, square_of(move))
  @table.prefetch(child.key, mover.opponent())
  (place, known) = @table.recall(child.key, group, child.moves_left)
  var costs = copy known else guess(mover, merit_of(move))
  if not meets_threshold(costs, thresholds.swapped()) and not @is_stopped() {
    costs = @examine(mover, square_of(move), child, thresholds.swapped())
    var opened = @table.open_group(node.key, mover, Int(place == nowhere))
    @table.put(edit opened, child.key, place, costs)
  }

  // The attacker's move adds one to the length of a win.
  extra = u32((mover is :attacker) & (costs.to_succeed > impossible))
  Costs { to_succeed: costs.to_refute, to_refute: costs.to_succeed + extra }
}

inline fn Search.examine(
  edit self,
  mover: Role,
  square: Square,
  child: Node,
  thresholds: Thresholds,
) -> Costs {
  proved require is_sound(child, thresholds), @examined < @budget
  claim @is_restored(old self) and is_fair_result(result, child, thresholds)

  undo = @play_counted(mover, square)
  costs = if mover is :attacker { @defend(child, thresholds) } else { @attack(child, thresholds) }
  @board.take_back(undo)
  costs
}

simd fn Search.explore_many(
  edit self,
  mover: Role,
  node: Node,
  thresholds: Thresholds,
  group: Group,
) -> Costs {
  proved require is_sound(node, thresholds), node.moves_left >= 2
  claim @is_restored(old self) and is_fair_result(result, node, thresholds)

  @explore_moves<list_size>(mover, node, thresholds, group)
}

// To succeed takes one good move, and to be refuted takes a refutation of every move.
inline fn Search.explore_moves<n>(
  edit self,
  mover: Role,
  node: Node,
  thresholds: Thresholds,
  group: Group,
) -> Costs {
  proved require is_sound(node, thresholds), node.moves_left >= 2
  claim @is_restored(old self) and is_fair_result(result, node, thresholds)

  var moves: Choices<n> = Choices.new(mover, @lister.list, @lister.count)
  @recall_moves(edit moves, mover, node, group)
  var best = moves.least(), total = moves.total(), has_explored = false
  loop {
    invariant @is_restored(old self)
    invariant if was_cut_short() { 1 <= cost_in(best) <= max_cost }
    invariant moves.are_valid(node.moves_left - Int(mover is :attacker))
    invariant is_summary(moves, best, total)

    costs = Costs { to_succeed: cost_in(best), to_refute: u32(min(total, max_cost)) }
    if meets_threshold(costs, thresholds) or costs.to_succeed == 0 or @is_stopped() { break }

    index = index_in(best)
    child = node.after(@table.hashes, mover, moves.square(index))
    @table.prefetch(child.key, mover.opponent())
    runner_up = moves.least(skipped: index)
    @table.prefetch(
      node.key.after(@table.hashes, mover, moves.square(index_in(runner_up))),
      mover.opponent(),
    )

    before = moves.costs(index)
    after = @examine(
      mover,
      moves.square(index),
      child,
      child_thresholds(thresholds, costs, before, cost_in(runner_up)),
    )
    moves.set_costs(index, after)
    moves.mark_explored(index)
    best = min(runner_up, rank_of(index, after.to_refute))
    total = total -% Int(before.to_succeed) +% Int(after.to_succeed)
    has_explored = true
  }

  if has_explored {
    var opened = @table.open_group(node.key, mover, moves.count_new())
    moves.each_explored(index => {
      @table.put(
        edit opened,
        node.key.after(@table.hashes, mover, moves.square(index)),
        moves.place(index),
        moves.costs(index),
      )
    })
  }

  conclude(moves, mover, node, best, total)
}

// The total may have wrapped if some move succeeds, but then it isn't needed.
spec fn is_summary<n>(moves: Choices<n>, best: Rank, total: Int) -> Bool {
  moves.is_least(best, -1)
    and best / (1 << 32) <= no_threshold
    and (best / (1 << 32) == 0 or total == moves.exact_total())
}

// Returns the costs of a position, given those of its moves.
inline fn conclude<n>(moves: Choices<n>, mover: Role, node: Node, best: Rank, total: Int) -> Costs {
  proved require 2 <= node.moves_left <= square_count
  proved require moves.are_valid(node.moves_left - Int(mover is :attacker))
  proved require is_summary(moves, best, total)
  claim result.is_valid(node.moves_left)

  // Only the moves can decide a position. No sum does, however large it gets.
  claim (result.to_succeed == 0)
    == any index in 0..moves.count { moves.costs(index).to_refute == 0 }
  claim (result.to_refute == 0)
    == every index in 0..moves.count { moves.costs(index).to_succeed == 0 }

  if cost_in(best) != 0 and total != 0 {
    return Costs { to_succeed: cost_in(best), to_refute: u32(min(total, max_cost)) }
  }

  is_won = (cost_in(best) == 0) == (mover is :attacker)
  settled(mover, if is_won { win_moves(moves, mover, node.moves_left) } else { 0 })
}

// Replaces the guesses with what the table knows.
inline fn Search.recall_moves<n>(
  edit self,
  edit moves: Choices<n>,
  mover: Role,
  node: Node,
  group: Group,
) {
  proved require 2 <= node.moves_left <= square_count, moves.count == @lister.count
  proved require moves.is_padded(), moves.are_guesses(mover, @lister.list)
  claim moves.are_valid(node.moves_left - Int(mover is :attacker))
  claim every index in 0..moves.count {
    is_recalled(old @table, old moves, moves, index, mover, node, group)
  }

  moves_left = node.moves_left - Int(mover is :attacker)
  is_rough = @table.each_entry(node.key, mover, group, moves_left, (square, place, costs) => {
    invariant if @table.is_plain(group, moves_left) {
      moves.are_valid_up_to(moves.count, moves_left)
    }

    invariant if @table.is_plain(group, moves_left) {
      every index in 0..moves.count {
        is_recalled(@table, old moves, moves, index, mover, node, group)
      }
    }

    invariant every index in 0..moves.count {
      is_found(@table, old moves, moves, index, mover, node, group)
    }

    prove square >= square_count
      or @table.is_tagged(node.key.after(@table.hashes, mover, square), group, place)

    moves.note(square, place, costs)
  })

  moves.finish_notes()
  if not is_rough { return }
  for index, move in @lister.moves() {
    invariant moves.is_padded() and moves.are_valid_up_to(index, moves_left)

    known = @table.confirm(
      node.key.after(@table.hashes, mover, square_of(move)),
      group,
      moves.place(index),
      moves_left,
    )
    moves.set_costs(index, known else guess(mover, merit_of(move)))
  }
}

// The move has the costs that are stored under its own position's tag, or else its guess.
spec fn is_recalled<n>(
  table: Table,
  guesses: Choices<n>,
  moves: Choices<n>,
  index: Int,
  mover: Role,
  node: Node,
  group: Group,
) -> Bool {
  child = node.after(table.hashes, mover, guesses.square(index))
  guesses.square(index) >= square_count
    or (is_found(table, guesses, moves, index, mover, node, group)
      and moves.costs(index)
        == (table.usable(child.key, group, moves.place(index), child.moves_left)
          else guesses.costs(index)))
}

// If the move has a place in the table, the entry there is tagged with the position it leads to.
spec fn is_found<n>(
  table: Table,
  guesses: Choices<n>,
  moves: Choices<n>,
  index: Int,
  mover: Role,
  node: Node,
  group: Group,
) -> Bool {
  moves.square(index) == guesses.square(index)
    and (guesses.square(index) >= square_count
      or moves.place(index) == nowhere
      or table.is_tagged(
        node.key.after(table.hashes, mover, guesses.square(index)),
        group,
        moves.place(index),
      ))
}

// The chosen move is followed until it looks somewhat dearer than the runner-up. Without that
// margin, the search would spend its time going back and forth between the two.
inline fn child_thresholds(
  thresholds: Thresholds,
  costs: Costs,
  child: Costs,
  runner_up: u32,
) -> Thresholds {
  room = thresholds.to_refute - costs.to_refute + child.to_succeed
  Costs {
    to_succeed: if thresholds.to_refute == no_threshold { no_threshold } else { room },
    to_refute: min(thresholds.to_succeed, runner_up + runner_up / 4 + 1),
  }
}

// The attacker picks the shortest win that has been found, and the defender the longest.
inline fn win_moves<n>(moves: Choices<n>, mover: Role, moves_left: Int) -> Int {
  proved require 2 <= moves_left <= square_count,
    moves.are_valid(moves_left - Int(mover is :attacker))
  claim 1 <= result <= moves_left

  var shortest = moves_left, longest = 1
  for index in 0..moves.count {
    length = moves.costs(index).win_moves()
    shortest = min(shortest, if length > 0 { length + 1 } else { moves_left })
    longest = max(longest, length)
  }

  if mover is :attacker { shortest } else { longest }
}

inline fn Node.after(self, hashes: Hashes, mover: Role, square: Int) -> Node {
  Node { key: @key.after(hashes, mover, square), moves_left: @moves_left - Int(mover is :attacker) }
}

inline fn meets_threshold(costs: Costs, thresholds: Thresholds) -> Bool {
  costs.to_succeed >= thresholds.to_succeed or costs.to_refute >= thresholds.to_refute
}

// Returns the costs of a position that the attacker wins in this many moves, or doesn't if it's 0.
inline fn settled(mover: Role, win_moves: Int) -> Costs {
  other = impossible + u32(win_moves)
  if (win_moves > 0) == (mover is :attacker) {
    Costs { to_succeed: 0, to_refute: other }
  } else {
    Costs { to_succeed: other, to_refute: 0 }
  }
}
