import random

fn Groups.push(edit self, key: GroupKey, values: [u32]) {
  group = @extend(key, values.size)
  for index, value in values { @set(group, u8(group.size + index), u64(value), value) }
}

fn Groups.values(self, key: GroupKey) -> List<u32> {
  @entries_of(@find(key)).map(each => each.value())
}

test "it agrees with a Map as it grows" (seed: u32) {
  var rng = random.new(seed), groups = Groups.new(), model = Map<GroupKey, List<u32>>()
  keys = List.filled_by(300, _ => u32.wrap(rng.next()) | 1)
  for _ in 0..600 {
    key = keys[rng.below(keys.size)]
    expect groups.values(key) == (model.get(key) else [])
    values = List.filled_by(rng.between(1, 5), _ => u32.wrap(rng.next()))
    groups.push(key, values)
    model.get_or_insert(key, []).extend(values)
  }

  expect model.all((key, values) => groups.values(key) == values) and groups.buckets.size > 4
}

test "keys that collide in the last bucket wrap around to the first, and survive growth" {
  var groups = Groups.new()
  keys = List.filled_by(each(8, 60), index => u32.max_value() - u32(index))
  for key in keys { groups.push(key, [key]) }
  expect groups.buckets[0].used > 0 and keys.all(key => groups.values(key) == [key])
}

test "the room that a group leaves is used again" {
  var groups = Groups.new()
  groups.push(1, [1, 2])
  groups.push(1, [3])
  size = groups.entries.size
  groups.push(3, [4, 5])
  expect groups.entries.size == size
    and groups.values(1) == [1, 2, 3]
    and groups.values(3) == [4, 5]
}
