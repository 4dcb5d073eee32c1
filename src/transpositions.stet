// What the search has learned about each position, in a hash table with open addressing. Nothing is
// ever dropped, so a finished proof can be read back out of it.
import random
import ./position { Player, Square, square_count }

// Stands for the stones that have been added since the start, in whatever order. It's never 0.
pub type Key = u64

pub const start_key: Key = 1
const unused: Key = 0

const cost_bits = 27

// The cost of what can't be done.
pub const impossible = (1 << cost_bits) - 1

pub type Cost = Int where 0 <= it <= impossible

// A player can't make more moves than this, as the largest board has only 676 squares.
pub type MoveCount = Int where 0 <= it < 1 << 10

// `proof` and `disproof` estimate the work that it would take to find a win and to rule one out.
// `win_moves` is the length of the win that has been found, or 0 if none has.
pub data Entry { proof: Cost, disproof: Cost, win_moves: MoveCount }

// Four slots fit in a cache line.
data Slot { key: Key, packed: u64 }

const free_slot = Slot { key: unused, packed: 0 }

// The number of slots is a power of two, and at least a quarter of them are unused.
pub type Table { slots: List<Slot> = List.filled(256, free_slot), size: Size = 0 }

pub fn Table.new() -> Table { Table {} }

pub inline fn key_after(key: Key, player: Player, square: Square) -> Key {
  key ^ stone_keys[Int(player) * square_count + square]
}

const stone_keys = random_keys()

// These are even, which keeps every Key odd.
fn random_keys() -> List<Key> {
  var rng = random.new(1), keys = List<Key>()
  for _ in 0..2 * square_count { keys.push(rng.next() <<% 1) }
  keys
}

pub inline fn Table.prefetch(self, key: Key) { @slots.prefetch(home_slot(@slots, key)) }

pub inline fn Table.get(self, key: Key) -> Entry? {
  slot = @slots[find_slot(@slots, key)]
  if slot.key == key { unpack(slot.packed) } else { none }
}

// An entry with no win keeps the one that was there, since it's the answer if no shorter one is
// found.
pub fn Table.put(edit self, key: Key, entry: Entry) {
  edit slot = @slots[find_slot(@slots, key)]
  @size += Int(slot.key == unused)
  win_moves = if entry.win_moves > 0 { entry.win_moves } else { unpack(slot.packed).win_moves }
  slot = Slot { key, packed: Entry { ..entry, win_moves }.pack() }
  if @size > @slots.size / 4 * 3 { @grow() }
}

fn Table.grow(edit self) {
  var larger = List.filled(2 * @slots.size, free_slot)
  for slot in @slots {
    if slot.key != unused { larger[find_slot(larger, slot.key)] = slot }
  }

  @slots = larger
}

inline fn Entry.pack(self) -> u64 {
  claim unpack(result) == self

  u64(@proof) | (u64(@disproof) << cost_bits) | (u64(@win_moves) << (2 * cost_bits))
}

inline fn unpack(packed: u64) -> Entry {
  Entry {
    proof: Int(packed & impossible),
    disproof: Int((packed >> cost_bits) & impossible),
    win_moves: Int(packed >> (2 * cost_bits)),
  }
}

// Returns the slot that holds the key, or else the unused one where it belongs.
inline fn find_slot(slots: [Slot], key: Key) -> Int {
  var slot = home_slot(slots, key)
  while slots[slot].key != key and slots[slot].key != unused {
    slot = (slot + 1) & (slots.size - 1)
  }

  slot
}

// It takes the key's top bits, so that growing the table reads and writes it in order.
inline fn home_slot(slots: [Slot], key: Key) -> Int { Int(key.mul_high(u64(slots.size))) }
