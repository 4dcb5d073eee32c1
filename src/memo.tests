import random

test "it grows up to its limit, and a slot only ever has the list that was put with its key" {
  var rng = random.new(1), memo: Memo<3> = Memo.new(64), keys = List<u64>()
  for count in 0..200 {
    keys.push(rng.next())
    memo.put(Slot { key: keys[count], count: u8(count) })
    expect memo.slot(keys[count]).key == keys[count]
    for index, key in keys {
      expect memo.slot(key).key != key or memo.slot(key).count == index
    }
  }

  expect memo.slots.size == 64
}
