import random
import ./groups { max_group }
import ./limits { Limits }
import ./lines { Part }
import ./model { has_chain, has_threat, line_squares }
import ./plain/solver as plain
import ./puzzle
import ./samples {
  crowded_field, dead_ends, delayed_double_three, double_three, empty_squares, named, scattered,
}
import ./solver

const plenty = 1_000_000

fn finding(drawing: Str, max_moves: Int = 99, budget: Int = plenty) -> Finding {
  var search = Search.new(puzzle.parse(drawing).position, :x, budget)
  search.run(max_moves)
}

test "a line takes one move, a fork two, and a double three three" {
  expect finding("XX*X.") == :proved(1)
  expect finding(".XX*..") == :proved(2)
  expect finding(double_three) == :proved(3)
  expect finding(double_three, max_moves: 2) == :disproved
}

test "a chain is broken by a counter-threat that takes over" {
  expect finding("{double_three}\n#######\n.OOO..#") == :disproved
}

test "a counter-threat that comes to nothing only delays the win" {
  expect finding(delayed_double_three()) == :proved(4)
}

test "a search stops at its budget, and doesn't call that a disproof" {
  start = puzzle.parse(delayed_double_three()).position
  var full = Search.new(start, :x, plenty)
  _ = full.run(99)
  for budget in 0..full.examined {
    var search = Search.new(start, :x, budget)
    expect search.run(99) == :out_of_budget and search.examined == budget
  }
}

test "an opening is played first, and counts toward the win's length but not the budget" {
  var search = Search.new(puzzle.parse(".XX*...").position, :x, 0)
  expect search.run(9, :exchange(named("g1"), named("a1"))) == :out_of_budget
  expect search.run(9, :exchange(named("e1"), named("a1"))) == :proved(2)
  expect search.run(9, :attack(named("e1"))) == :proved(2)
  expect search.run(1, :attack(named("e1"))) == :disproved
}

// Returns a small position in which X has no threat yet.
fn small_position(edit rng: random.Rng) -> Position {
  loop {
    board = scattered(edit rng, 4, 5, 5 + rng.below(10))
    if not has_threat(board, :x) { return board }
  }
}

test "runs with different openings share a table, and each agrees with the plain version" {
  set_time_limit(120s)
  var rng = random.new(4), wins = 0, failures = 0
  for _ in 0..25 {
    start = small_position(edit rng)
    var search = Search.new(start, :x, plenty)
    for attack in empty_squares(start) {
      attacked = start.after(:x, attack)
      var is_won = has_threat(attacked, :x) and line_squares(attacked, :o).is_empty()
      for defense in if is_won { empty_squares(attacked) } else { [] } {
        has_win = has_chain(attacked.after(:o, defense), 3)
        expect (search.run(4, :exchange(attack, defense)) is :proved(_)) == has_win
        is_won = is_won and has_win
        failures += Int(not has_win)
      }

      expect (search.run(4, :attack(attack)) is :proved(_)) == is_won
      wins += Int(is_won)
    }
  }

  expect wins >= 10 and failures >= 10
}

test "it finds a chain exactly when the plain version does" {
  set_time_limit(120s)
  var rng = random.new(1), wins = 0
  for _ in 0..150 {
    start = small_position(edit rng)
    max_moves = rng.between(3, 5)
    var search = Search.new(start, :x, plenty)
    fresh = search.board.state
    match search.run(max_moves) {
      :proved(moves) => {
        expect moves <= max_moves and has_chain(start, moves)
        wins += 1
      }
      :disproved => expect not has_chain(start, max_moves)
      :out_of_budget => panic("the budget is enough for a small board")
    }

    expect search.board.state == fresh
  }

  expect wins >= 20
}

// Returns two different sets of the mover's stones that have the same hash. Hashes are combined by
// xor, so elimination finds such sets among any 65 squares.
fn colliding_stones(table: Table, mover: Role, squares: [Square]) -> (List<Square>, List<Square>) {
  var basis = Map<Int, (u64, Set<Square>)>()
  for square in squares {
    var hash = key_of(table, mover, [square]).hash(), stones = Set.of([square])
    while basis.get(hash.bit_width()) is some((other_hash, others)) {
      hash ^= other_hash
      stones = stones.union(others).difference(stones.intersection(others))
    }

    if hash == 0 {
      var one = stones.keys()
      other = one.split_off(one.size / 2)
      return (one, other)
    }

    basis[hash.bit_width()] = (hash, stones)
  }

  panic("there are more squares than bits")
}

fn key_of(table: Table, mover: Role, stones: [Square]) -> Key {
  var key = start_key
  for square in stones { key = key.after(table.hashes, mover, square) }
  key
}

// Stores that one position is lost, and returns whether the table then says so of the other.
fn confuses(take table: Table, mover: Role, one: [Square], other: [Square]) -> Bool {
  var group = table.open_group(start_key, mover, 1)
  table.put(edit group, key_of(table, mover, one), nowhere, settled(mover.opponent(), 0))
  table.recall(key_of(table, mover, other), table.find_group(start_key, mover), 99).1 is not none
}

test "positions that are built to collide in one search are told apart in the next" (
  seed: u32,
  mover: Role,
) {
  var rng = random.new(seed)
  start = scattered(edit rng, 4, rng.between(10, 26), 20)
  (studied, next) = (Search.new(start, :x, plenty), Search.new(start, :x, plenty))
  (one, other) = colliding_stones(studied.table, mover, rng.sample(empty_squares(start), 65))
  expect confuses(studied.table, mover, one, other)
  expect not confuses(next.table, mover, one, other)
}

// Fingerprints are sums, so whoever knew what each move adds could find moves that cancel.
test "no move adds the same to a fingerprint in two searches, unless it adds nothing" (
  seed: u32,
  mover: Role,
) {
  var rng = random.new(seed)
  start = scattered(edit rng, 4, 8, 20)
  var studied = Search.new(start, :x, plenty), next = Search.new(start, :x, plenty)
  for square in empty_squares(start) {
    for part in [Part.forks, :counter_threats, :new_threats] {
      added = studied.added_to(part, mover, square)
      expect (next.added_to(part, mover, square) == added) == (added == 0)
    }
  }
}

fn Search.added_to(edit self, part: Part, mover: Role, square: Square) -> u64 {
  undo = @board.play(mover, square)
  after = @board.fingerprint(part)
  @board.take_back(undo)
  after -% @board.fingerprint(part)
}

// The tests below reach the parts of the search that ordinary positions don't. Each checks that it
// got there, that the verdict is the one that the position was built to have, and that the plain
// solver, which has none of those parts, examines the same moves.

fn searched(drawing: Str) -> (Search, Finding) {
  var search = Search.new(puzzle.parse(drawing).position, :x, plenty)
  found = search.run(99)
  (search, found)
}

fn agrees_with_plain(drawing: Str, budget: Int = plenty) -> Bool {
  (given, limits) = (puzzle.parse(drawing), Limits { budget })
  solver.solve(given, limits) == plain.solve(given, limits)
}

fn Search.has_spilled_large_cost(self) -> Bool {
  @table.spilled.any((_, costs) => 1 << 15 <= max(costs.to_succeed, costs.to_refute) <= max_cost)
}

test "a search whose costs are too large for an entry still rules out every chain" {
  set_time_limit(120s)
  (search, found) = searched(dead_ends(2, 6))
  expect search.has_spilled_large_cost() and found == :disproved
  expect agrees_with_plain(dead_ends(2, 6))
}

test "the one winning attack is found after hundreds of others have filled its group" {
  set_time_limit(120s)
  has_way_out = each(true, false)
  drawing = crowded_field(at => at % 5 is 1 | 2, has_way_out)
  (search, found) = searched(drawing)
  expect search.table.find_group(start_key, :attacker).size == max_group
  expect found == if has_way_out { :proved(4) } else { :disproved }
  winner = start_key.after(search.table.hashes, :attacker, named("e24"))
  expect search.table.spilled.has(winner.hash()) == has_way_out
  expect agrees_with_plain(drawing)
}

test "a win is shortened in a search that has both full groups and large costs" {
  set_time_limit(120s)
  drawing = crowded_field(at => at % 3 == 1, true)
  (search, found) = searched(drawing)
  expect search.table.find_group(start_key, :attacker).size == max_group
  expect search.has_spilled_large_cost()
  limits = Limits { budget: 25_000 }
  :win(win) = solver.solve(puzzle.parse(drawing), limits).verdict else panic("no win was found")
  expect found is :proved(first_length) and win.solution.moves() < first_length
  expect agrees_with_plain(drawing, limits.budget)
}

test "lists of defenses on either side of the short row's size, and far beyond it" {
  set_time_limit(120s)
  fours = each(14, 15, 48)
  rows = List.filled(fours, "OOO..#").chunks(4).map(row => row.join("").pad_end(24, '#'))
  drawing = (["..XX..".pad_end(24, '#')] + rows).join("\n{"#".repeat(24)}\n")
  var board = Board.new(puzzle.parse(drawing).position, :x, 0), lister = Lister.new()
  _ = board.play(:attacker, named("b1"))
  expect lister.defenses(board, 99) == :open and lister.count == 3 + 2 * fours
  expect finding(drawing) == :disproved and agrees_with_plain(drawing)
}
