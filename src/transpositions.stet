// What the search has learned about each position. Nothing is ever dropped, so a finished proof can
// be read back out of it.
//
// The search always asks about all the moves of a position at once. A move leaves the other
// player's stones as they are, so positions are grouped by those, and one lookup finds every move's
// entry. Usually it finds that there are none.
import random
import ./groups { Group, GroupKey, Groups, max_group }
import ./lines { Role }
import ./position { Square }

// Hashes of the stones that each player has added since the start, in whatever order.
pub data Key { attacks: u64, defenses: u64 }

pub const start_key = Key { attacks: 0, defenses: 1 << 63 }

pub inline fn Key.after(self, mover: Role, square: Int) -> Key {
  stone = stone_hashes[Int(mover)][square]
  if mover is :attacker {
    Key { ..self, attacks: @attacks ^ stone }
  } else {
    Key { ..self, defenses: @defenses ^ stone }
  }
}

pub inline fn Key.hash(self) -> u64 { @attacks ^ @defenses }

// Returns the group of the positions that the mover's moves lead to. If two groups happen to get
// the same key they share a list, which does no harm.
inline fn Key.group(self, mover: Role) -> GroupKey {
  u32((if mover is :attacker { @defenses } else { @attacks }) >> 32) | 1
}

// The low bits of a stone's hash are its square, so two hashes show which move is between them.
const square_mask = 1023
const stone_hashes = random_hashes()

fn random_hashes() -> [[u64; square_mask + 1]; 2] {
  var rng = random.new(1), hashes = [[u64(0); square_mask + 1]; 2]
  for edit row in hashes {
    for square in 0..=square_mask { row[square] = (rng.next() & ~square_mask) | u64(square) }
  }

  hashes
}

// Estimates of the work that it would take the player who is about to move to get their way, and
// that it would take the other to stop them. Once one of them is 0, the other is `impossible` plus
// the number of the attacker's moves that the win takes, which is 0 if there's no win.
pub data Costs { to_succeed: u32, to_refute: u32 }

// A player can't make 1,000 moves, as the largest board has only 676 squares.
pub const impossible: u32 = u32.max_value() - 1023

// Returns them as the other player sees them.
pub inline fn Costs.swapped(self) -> Costs {
  Costs { to_succeed: @to_refute, to_refute: @to_succeed }
}

pub inline fn Costs.win_moves(self) -> Int { max(Int(@to_succeed | @to_refute) - impossible, 0) }

// An entry has 48 bits of a position's hash, and the low 16 bits of each cost, which is all that a
// small or an impossible one needs. If they're all ones, the costs are in `Table.spilled`.
const spare_hash_bits = 16
const spilled_costs = u32.max_value()

inline fn pack(costs: Costs) -> u32 { (costs.to_succeed & 0xffff) | (costs.to_refute <<% 16) }

inline fn unpack(packed: u32) -> Costs {
  Costs { to_succeed: u32.wrap(i16.wrap(packed)), to_refute: u32.wrap(i32.wrap(packed) >> 16) }
}

inline fn is_same_position(a: u64, b: u64) -> Bool { (a ^ b) <<% spare_hash_bits == 0 }

// The place in its group of a position that has none.
pub const nowhere: u8 = max_group

pub type Table {
  groups: Groups = Groups.new(),
  spilled: Map<u64, Costs> = Map(),  // For costs that are too large, or whose group is full.

  // Wins that were too long for a later run. They're the answer if no shorter one is found.
  longer_wins: Map<u64, Int> = Map(),
}

pub fn Table.new() -> Table { Table {} }

pub inline fn Table.prefetch(self, key: Key, mover: Role) { @groups.prefetch(key.group(mover)) }

pub inline fn Table.find_group(self, key: Key, mover: Role) -> Group {
  @groups.find(key.group(mover))
}

// Visits each entry of a position's group with the square of the move that leads to it, or a number
// that's no square if none does. The costs are rough, so if this returns true, each move's have to
// go through `confirm`.
pub inline fn Table.each_entry(
  self,
  key: Key,
  mover: Role,
  group: Group,
  moves_left: Int,
  visit: fn(u16, u8, Costs),
) -> Bool {
  var highest: u32 = 0
  for place, entry in @groups.entries_of(group) {
    difference = entry.head() ^ key.hash()
    square = Int(difference & square_mask)
    is_move = is_same_position(difference, stone_hashes[Int(mover)][square])
    costs = unpack(entry.tail())
    visit(if is_move { u16(square) } else { square_mask }, u8(place), costs)
    highest = max(highest, costs.to_succeed | costs.to_refute)
  }

  is_doubtful(highest, moves_left) or group.size == max_group
}

// Spilled costs look like the longest win of all, so one test finds both.
inline fn is_doubtful(higher_cost: u32, moves_left: Int) -> Bool {
  Int(higher_cost) - impossible > moves_left
}

// Returns the place of one position in its parent's group, and its costs as `confirm` does.
pub inline fn Table.recall(edit self, key: Key, group: Group, moves_left: Int) -> (u8, Costs?) {
  place = @place_of(key, group)
  if place == nowhere and group.size < max_group { return (place, none) }
  rough =
    unpack(if place == nowhere { spilled_costs } else { @groups.entries_of(group)[place].tail() })
  if not is_doubtful(rough.to_succeed | rough.to_refute, moves_left) { return (place, rough) }
  (place, @confirm(key, group, place, moves_left))
}

inline fn Table.place_of(self, key: Key, group: Group) -> u8 {
  var found = nowhere
  for place, entry in @groups.entries_of(group) {
    found = if is_same_position(entry.head(), key.hash()) { u8(place) } else { found }
  }

  found
}

// Returns the costs of a position in which the attacker has `moves_left`, or none if it's new. A
// win from an earlier run doesn't count if it's too long for this one.
pub fn Table.confirm(edit self, key: Key, group: Group, place: u8, moves_left: Int) -> Costs? {
  costs = try @costs_at(key, group, place)
  if costs.win_moves() <= moves_left { return costs }
  @longer_wins[key.hash()] = costs.win_moves()
  none
}

fn Table.costs_at(self, key: Key, group: Group, place: u8) -> Costs? {
  if place == nowhere {
    return if group.size == max_group { @spilled.get(key.hash()) } else { none }
  }

  packed = @groups.entries_of(group)[place].tail()
  if packed == spilled_costs { @spilled.get(key.hash()) } else { unpack(packed) }
}

// Makes room for this many new moves of a position. Each has to be put with the result.
pub inline fn Table.open_group(edit self, key: Key, mover: Role, new_moves: Size) -> Group {
  @groups.extend(key.group(mover), new_moves)
}

// Stores the costs of a position in its parent's group, at the place that it was found in.
pub inline fn Table.put(edit self, edit group: Group, key: Key, place: u8, costs: Costs) {
  at = if place == nowhere { group.size } else { place }
  group.size += u8((place == nowhere) & (at != nowhere))
  var packed = pack(costs)
  if (unpack(packed) != costs) | (at == nowhere) {
    @spill(key, costs)
    if at == nowhere { return }
    packed = spilled_costs
  }

  @groups.set(group, at, key.hash(), packed)
}

fn Table.spill(edit self, key: Key, costs: Costs) { @spilled[key.hash()] = costs }

// Returns the length of the last win that was found after this attack, or 0 if none was.
pub fn Table.win_moves_after(self, before: Key, attack: Square) -> Int {
  key = before.after(:attacker, attack)
  group = @find_group(before, :attacker)
  moves = @costs_at(key, group, @place_of(key, group))?.win_moves() else 0
  if moves > 0 { moves } else { @longer_wins.get(key.hash()) else 0 }
}
