// What the plain search has learned about each position.
import random
import /src/position { Player, Square, square_count }

// Stands for the stones that have been added since the start, in whatever order.
pub type Key = u64

pub const start_key: Key = 0

// The cost of what can't be done.
pub const impossible = (1 << 27) - 1

// `proof` and `disproof` estimate the work that it would take to find a win and to rule one out.
// `win_moves` is the length of the win that has been found, or 0 if none has.
pub data Entry { proof: Int, disproof: Int, win_moves: Int }

pub type Table { entries: Map<Key, Entry> = Map() }

pub fn Table.new() -> Table { Table {} }

pub fn key_after(key: Key, player: Player, square: Square) -> Key {
  key ^ stone_keys[Int(player) * square_count + square]
}

const stone_keys = random_keys()

fn random_keys() -> List<Key> {
  var rng = random.new(1), keys = List<Key>()
  for _ in 0..2 * square_count { keys.push(rng.next()) }
  keys
}

pub fn Table.get(self, key: Key) -> Entry? { @entries.get(key) }

// An entry with no win keeps the one that was there, since it's the answer if no shorter one is
// found.
pub fn Table.put(edit self, key: Key, entry: Entry) {
  win_moves = if entry.win_moves > 0 { entry.win_moves } else { @get(key)?.win_moves else 0 }
  @entries[key] = Entry { ..entry, win_moves }
}
