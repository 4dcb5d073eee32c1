test "the same stones give the same key in any order, and a stone's owner matters" (
  a: Square,
  b: Square,
) {
  key = key_after(key_after(start_key, :x, a), :o, b)
  expect key == key_after(key_after(start_key, :o, b), :x, a) and key != unused
  expect key_after(start_key, :x, a) != key_after(start_key, :o, a)
}

test "it agrees with a Map as it grows" (seed: u32) {
  var rng = random.new(seed), table = Table.new(), model = Map<Key, Entry>()
  for step in 0..600 {
    key = key_after(start_key, :x, rng.below(square_count))
    expect table.get(key) == model.get(key)
    entry = Entry { proof: step, disproof: impossible - step, win_moves: step }
    table.put(key, entry)
    model[key] = entry
  }

  expect table.size == model.size and table.slots.size > 256
}

test "keys that collide in the last slot wrap around to the first" {
  var table = Table.new()
  keys = [u64.max_value(), u64.max_value() - 2]
  for key in keys { table.put(key, unpack(0)) }
  expect table.slots[0].key == keys[1] and keys.all(key => table.get(key) is not none)
}

test "a win is kept until a new one replaces it" {
  var table = Table.new()
  table.put(start_key, Entry { proof: 0, disproof: impossible, win_moves: 7 })
  table.put(start_key, Entry { proof: impossible, disproof: 0, win_moves: 0 })
  expect table.get(start_key) == Entry { proof: impossible, disproof: 0, win_moves: 7 }
}
