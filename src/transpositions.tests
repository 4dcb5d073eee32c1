import ./position { square_count }

test "the same stones give the same key in any order, and a stone's owner matters" (
  a: Square,
  b: Square,
  seed: u64,
) {
  hashes = random_hashes(seed)
  key = start_key.after(hashes, :attacker, a).after(hashes, :defender, b)
  expect key == start_key.after(hashes, :defender, b).after(hashes, :attacker, a)
  expect start_key.after(hashes, :attacker, a).hash()
    != start_key.after(hashes, :defender, a).hash()
}

const any_guess = Costs { to_succeed: 1, to_refute: 7 }

// Recalls the costs after each of some moves, and replaces them, as a visit by the search does.
fn Table.visit(
  edit self,
  key: Key,
  mover: Role,
  changes: [(Int, Costs)],
  moves_left: Int = 99,
) -> List<Costs> {
  found = @find_group(key, mover)
  var recalled = List<(u8, Costs)>(), visited = Map<Int, (u8, Costs)>()
  is_rough = @each_entry(key, mover, found, moves_left, (square, place, costs) => {
    visited[square] = (place, costs)
  })

  for (square, _) in changes {
    (place, costs) = @recall(key.after(@hashes, mover, square), found, moves_left)
    recalled.push((place, costs else any_guess))
    expect place == (visited.get(square)?.0 else nowhere)
    expect is_rough or costs == visited.get(square)?.1
  }

  var group = @open_group(key, mover, recalled.count(((place, _)) => place == nowhere))
  for index, (square, costs) in changes {
    @put(edit group, key.after(@hashes, mover, square), recalled[index].0, costs)
  }

  recalled.map(((_, costs)) => costs)
}

fn won_in(moves: Int) -> Costs { Costs { to_succeed: impossible + u32(moves), to_refute: 0 } }

// With few of the other player's stones to choose from, groups fill up and overflow.
test "it agrees with a Map as it grows, with costs of every size" (seed: u32) {
  var rng = random.new(seed), table = Table.new(seed), model = Map<Key, Costs>()
  (others, squares) = (rng.between(1, 60), List.filled_by(40, index => 20 * index))
  for _ in 0..300 {
    mover = Role.all[rng.below(2)]
    own = rng.sample(squares, 13)
    key = start_key
      .after(table.hashes, mover.opponent(), rng.below(others))
      .after(table.hashes, mover, own[0])
    changes = own[1..].map(square => {
      large = Costs { to_succeed: u32(1) << rng.below(27), to_refute: u32(rng.between(1, 40_000)) }
      (square, if rng.below(4) == 0 { won_in(rng.below(99)) } else { large })
    })

    expected =
      own[1..].map(square => model.get(key.after(table.hashes, mover, square)) else any_guess)
    expect table.visit(key, mover, changes) == expected
    for (square, costs) in changes { model[key.after(table.hashes, mover, square)] = costs }
  }
}

test "a group that's full still keeps every position" {
  var table = Table.new(1)
  changes = List.filled_by(square_count, square => (square, won_in(square % 90 + 1)))
  _ = table.visit(start_key, :attacker, changes)
  expect table.find_group(start_key, :attacker).size == max_group
  expect table.visit(start_key, :attacker, changes) == changes.map(((_, costs)) => costs)
  expect changes.all(((square, _)) => table.win_moves_after(start_key, square) == square % 90 + 1)
}

test "a win that's too long isn't recalled, but is kept until a new one replaces it" {
  var table = Table.new(1)
  _ = table.visit(start_key, :attacker, [(5, won_in(7))])
  expect table.visit(start_key, :attacker, [(5, won_in(0))], moves_left: 6) == [any_guess]
  expect table.win_moves_after(start_key, 5) == 7 and table.win_moves_after(start_key, 6) == 0
  expect table.visit(start_key, :attacker, [(5, won_in(4))]) == [won_in(0)]
  expect table.win_moves_after(start_key, 5) == 4
}

test "costs at each limit of an entry come back as they were put" {
  edges = [u32(1), 32_767, 32_768, 65_535, 65_536, max_cost]
  var all: List<Costs> = [won_in(0), won_in(square_count), won_in(square_count).swapped()]
  for to_succeed in edges {
    for to_refute in edges { all.push(Costs { to_succeed, to_refute }) }
  }

  // Each replaces every other, so one that was spilled can't outlast one that fits.
  var table = Table.new(1)
  for first in all {
    for second in all {
      _ = table.visit(start_key, :attacker, [(5, first)], square_count)
      expect table.visit(start_key, :attacker, [(5, second)], square_count) == [first]
    }
  }
}
