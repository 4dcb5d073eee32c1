// A cache of short lists of moves, by the fingerprint of the threats that they came from.

// A move's square is in its low 10 bits, and the rest are its merit if it's an attack.
pub type Move = u16

// `note` is whatever else the caller worked out along with the list.
pub data Slot<n> { key: u64 = 0, count: u8 = 0, note: u8 = 0, moves: [Move; n] = [0; n] }

// It starts small, so that a short search touches little memory. No fingerprint is 0.
pub type Memo<n> { slots: List<Slot<n>>, max_slots: Size, misses: Size = 0 }

pub fn Memo.new(max_slots: Size) -> Memo<n> {
  require max_slots.is_power_of_two()

  Memo { slots: List.filled(16, Slot {}), max_slots }
}

// Returns the only slot that could have this key.
pub inline fn Memo.slot(self, key: u64) -> read Slot<n> { @slots[index(key, @slots.size)] }

pub fn Memo.put(edit self, slot: Slot<n>) {
  @misses += 1
  if @slots.size < @max_slots and @misses > @slots.size { @grow() }
  @slots[index(slot.key, @slots.size)] = slot
}

fn Memo.grow(edit self) {
  smaller = replace(edit @slots, List.filled(2 * @slots.size, Slot {}))
  for slot in smaller {
    if slot.key != 0 { @slots[index(slot.key, @slots.size)] = slot }
  }
}

inline fn index(key: u64, size: Size) -> Int { Int.wrap(key) & (size - 1) }
