// What the search has learned about each position. Nothing is ever dropped, so a finished proof can
// be read back out of it.
//
// The search always asks about all the moves of a position at once. A move leaves the other
// player's stones as they are, so positions are grouped by those, and one lookup finds every move's
// entry. Usually it finds that there are none.
import random
import ./groups { Group, GroupKey, Groups, max_group }
import ./lines { Role }
import ./position { Square, square_count }

// Hashes of the stones that each player has added since the start, in whatever order.
pub data Key { attacks: u64, defenses: u64 }

pub const start_key = Key { attacks: 0, defenses: 0 }

pub inline fn Key.after(self, hashes: Hashes, mover: Role, square: Int) -> Key {
  stone = hashes[Int(mover)][square]
  if mover is :attacker {
    Key { ..self, attacks: @attacks ^ stone }
  } else {
    Key { ..self, defenses: @defenses ^ stone }
  }
}

pub inline fn Key.hash(self) -> u64 { @attacks ^ @defenses }

// Returns the group of the positions that the mover's moves lead to. If two groups happen to get
// the same key they share a list, which does no harm.
inline fn Key.group(self, mover: Role) -> GroupKey {
  u32((if mover is :attacker { @defenses } else { @attacks }) >> 32) | 1
}

// A hash for each player's stone on each square. Its low bits are the square, so two positions'
// hashes show which move is between them.
pub type Hashes = [[u64; square_mask + 1]; 2]

const square_mask = 1023

fn random_hashes(seed: u64) -> Hashes {
  var rng = random.new(seed), hashes = [[u64(0); square_mask + 1]; 2]
  for edit row in hashes {
    for square in 0..=square_mask { row[square] = (rng.next() & ~square_mask) | u64(square) }
  }

  hashes
}

// Estimates of the work that it would take the player who is about to move to get their way, and
// that it would take the other to stop them. Once one of them is 0, the other is `impossible` plus
// the number of the attacker's moves that the win takes, which is 0 if there's no win.
pub data Costs { to_succeed: u32, to_refute: u32 }

// The most that a sum of costs can come to, unless one of them is impossible.
pub const max_cost = (1 << 27) - 2

// A player can't make 1,000 moves, as the largest board has only 676 squares.
pub const impossible: u32 = u32.max_value() - 1023

// The position isn't decided yet.
pub spec fn Costs.is_open(self) -> Bool {
  1 <= @to_succeed <= max_cost and 1 <= @to_refute <= max_cost
}

// They're open, or else decided with no win of more than `moves_left`. Nothing lies between.
pub spec fn Costs.is_valid(self, moves_left: Int) -> Bool {
  @is_open()
    or (min(@to_succeed, @to_refute) == 0
      and impossible <= max(@to_succeed, @to_refute) <= impossible + moves_left)
}

// Returns them as the other player sees them.
pub inline fn Costs.swapped(self) -> Costs {
  Costs { to_succeed: @to_refute, to_refute: @to_succeed }
}

pub inline fn Costs.win_moves(self) -> Int {
  claim if @is_valid(square_count) { result == max(max(@to_succeed, @to_refute) - impossible, 0) }

  max(Int(@to_succeed | @to_refute) - impossible, 0)
}

// An entry has 48 bits of a position's hash, and the low 16 bits of each cost, which is all that a
// small or an impossible one needs. If they're all ones, the costs are in `Table.spilled`. So an
// entry that was never set gives no costs, where zeros would pass for a decided position.
const spare_hash_bits = 16
const spilled_costs = groups.unset

inline fn pack(costs: Costs) -> u32 { (costs.to_succeed & 0xffff) | (costs.to_refute <<% 16) }

inline fn unpack(packed: u32) -> Costs {
  Costs { to_succeed: u32.wrap(i16.wrap(packed)), to_refute: u32.wrap(i32.wrap(packed) >> 16) }
}

// So only a large search spills a cost, and no valid one is taken for the mark of a spilled one.
pub proof fn small_costs_are_packed(costs: Costs) {
  require costs.is_valid(square_count)
  claim (unpack(pack(costs)) == costs)
    == (not costs.is_open() or max(costs.to_succeed, costs.to_refute) < 1 << 15)
  claim if unpack(pack(costs)) == costs { pack(costs) != spilled_costs }
}

inline fn is_same_position(a: u64, b: u64) -> Bool {
  claim result == (a % (1 << 48) == b % (1 << 48))

  (a ^ b) <<% spare_hash_bits == 0
}

// The place in its group of a position that has none.
pub const nowhere: u8 = max_group

pub type Table {
  pub readonly hashes: Hashes,  // Its keys have to be made with these.
  groups: Groups = Groups.new(),

  // For costs that are too large, or whose group is full.
  pub readonly spilled: Map<u64, Costs> = Map(),

  // Wins that were too long for a later run. They're the answer if no shorter one is found.
  longer_wins: Map<u64, Int> = Map(),
}
  // Whatever is found, even for the wrong position, is a valid pair of costs.
  claim every entry in @groups.entries {
    entry.value() == spilled_costs or unpack(entry.value()).is_valid(square_count)
  }

  claim every _, costs in @spilled { costs.is_valid(square_count) }

// The costs that are kept for a position at a place in its group.
pub spec fn Table.stored(self, key: Key, group: Group, place: u8) -> Costs? {
  if place == nowhere {
    return if group.size == max_group { @spilled.get(key.hash()) } else { none }
  }

  entry = try @groups.entries.get(group.start + place)
  if entry.value() == spilled_costs { @spilled.get(key.hash()) } else { unpack(entry.value()) }
}

// The same, unless they're of a win that takes more than `moves_left`.
pub spec fn Table.usable(self, key: Key, group: Group, place: u8, moves_left: Int) -> Costs? {
  costs = try @stored(key, group, place)
  if costs.win_moves() <= moves_left { costs } else { none }
}

pub fn Table.new(seed: u64) -> Table { Table { hashes: random_hashes(seed) } }

pub inline fn Table.prefetch(self, key: Key, mover: Role) { @groups.prefetch(key.group(mover)) }

pub inline fn Table.find_group(self, key: Key, mover: Role) -> Group {
  @groups.find(key.group(mover))
}

// Visits each entry of a position's group with the square of the move that leads to it, or a number
// that's no square if none does. The costs are rough, so if this returns true, each move's have to
// go through `confirm`.
pub inline fn Table.each_entry(
  self,
  key: Key,
  mover: Role,
  group: Group,
  moves_left: Int,
  visit: fn(u16, u8, Costs),
) -> Bool {
  claim if not result and 0 <= moves_left <= square_count { @is_plain(group, moves_left) }

  var highest: u32 = 0
  for place, entry in @groups.entries_of(group) {
    invariant if 0 <= moves_left <= square_count and highest <= impossible + moves_left {
      every done in @groups.entries_of(group)[..place] { unpack(done.value()).is_valid(moves_left) }
    }

    difference = entry.tag() ^ key.hash()
    square = Int(difference & square_mask)
    is_move = is_same_position(difference, @hashes[Int(mover)][square])
    costs = unpack(entry.value())
    prove if is_move { @is_tagged(key.after(@hashes, mover, square), group, place) } by {
      move_is_difference(entry.tag(), key.attacks, key.defenses, @hashes[Int(mover)][square])
    }

    visit(if is_move { u16(square) } else { square_mask }, u8(place), costs)
    highest = max(highest, costs.to_succeed | costs.to_refute)
  }

  is_doubtful(highest, moves_left) or group.size == max_group
}

proof fn move_is_difference(tag: u64, attacks: u64, defenses: u64, stone: u64) {
  require (tag ^ (attacks ^ defenses)) % (1 << 48) == stone % (1 << 48)
  claim tag % (1 << 48) == ((attacks ^ stone) ^ defenses) % (1 << 48)
  claim tag % (1 << 48) == (attacks ^ (defenses ^ stone)) % (1 << 48)
}

// The group isn't full, and none of its costs is spilled or is a win that's too long.
pub spec fn Table.is_plain(self, group: Group, moves_left: Int) -> Bool {
  group.size < max_group and every index in Int(group.start)..group.start + group.size {
    @groups.entries.get(index) is some(entry) and unpack(entry.value()).is_valid(moves_left)
  }
}

// Spilled costs look like the longest win of all, so one test finds both.
inline fn is_doubtful(higher_cost: u32, moves_left: Int) -> Bool {
  Int(higher_cost) - impossible > moves_left
}

// Returns the place of one position in its parent's group, and its costs as `confirm` does.
pub inline fn Table.recall(edit self, key: Key, group: Group, moves_left: Int) -> (u8, Costs?) {
  claim if 0 <= moves_left <= square_count and result.1 is some(costs) {
    costs.is_valid(moves_left)
  }

  claim if 0 <= moves_left <= square_count {
    result.1 == (old self).usable(key, group, result.0, moves_left)
  }

  claim if result.0 == nowhere {
    not @has_tag(key, group)
  } else {
    result.0 < group.size and @is_tagged(key, group, result.0)
  }

  claim identical(@groups, old @groups) and identical(@spilled, old @spilled)

  place = @place_of(key, group)
  if place == nowhere and group.size < max_group { return (place, none) }
  rough =
    unpack(if place == nowhere { spilled_costs } else { @groups.entries_of(group)[place].value() })
  if not is_doubtful(rough.to_succeed | rough.to_refute, moves_left) { return (place, rough) }
  (place, @confirm(key, group, place, moves_left))
}

// The entry at this place has the position's 48 bits of hash.
pub spec fn Table.is_tagged(self, key: Key, group: Group, place: Int) -> Bool {
  @groups.entries.get(group.start + place) is some(entry)
    and entry.tag() % (1 << 48) == key.hash() % (1 << 48)
}

pub spec fn Table.has_tag(self, key: Key, group: Group) -> Bool {
  any place in 0..Int(group.size) { @is_tagged(key, group, place) }
}

inline fn Table.place_of(self, key: Key, group: Group) -> u8 {
  claim if result == nowhere {
    not @has_tag(key, group)
  } else {
    result < group.size and @is_tagged(key, group, result)
  }

  var found = nowhere
  for place, entry in @groups.entries_of(group) {
    found = if is_same_position(entry.tag(), key.hash()) { u8(place) } else { found }
  }

  found
}

// Returns the costs of a position in which the attacker has `moves_left`, or none if it's new. A
// win from an earlier run doesn't count if it's too long for this one.
pub fn Table.confirm(edit self, key: Key, group: Group, place: u8, moves_left: Int) -> Costs? {
  claim if result is some(costs) { costs.is_valid(moves_left) or moves_left < 0 }
  claim result == (old self).usable(key, group, place, moves_left)
  claim identical(@groups, old @groups) and identical(@spilled, old @spilled)

  costs = try @costs_at(key, group, place)
  if costs.win_moves() <= moves_left { return costs }
  @longer_wins[key.hash()] = costs.win_moves()
  none
}

fn Table.costs_at(self, key: Key, group: Group, place: u8) -> Costs? {
  claim result == @stored(key, group, place)

  if place == nowhere {
    return if group.size == max_group { @spilled.get(key.hash()) } else { none }
  }

  packed = @groups.entries_of(group)[place].value()
  if packed == spilled_costs { @spilled.get(key.hash()) } else { unpack(packed) }
}

// Makes room for this many new moves of a position. Each has to be put with the result.
pub inline fn Table.open_group(edit self, key: Key, mover: Role, new_moves: Size) -> Group {
  @groups.extend(key.group(mover), new_moves)
}

// Stores the costs of a position in its parent's group, at the place that it was found in.
pub inline fn Table.put(edit self, edit group: Group, key: Key, place: u8, costs: Costs) {
  proved require costs.is_valid(square_count)
  spec used = if place == nowhere { old group.size } else { place }
  claim @stored(key, group, used) == costs
  claim used == nowhere or @is_tagged(key, group, used)
  claim group.start == old group.start
    and group.size
      == if place == nowhere { min(old group.size + 1, max_group) } else { old group.size }

  // No other position's costs change, in this group or another.
  claim every other: Key {
    every its_group: Group {
      every its_place: u8 {
        if other.hash() != key.hash()
            and (used == nowhere or its_group.start + its_place != group.start + used) {
          @stored(other, its_group, its_place) == (old self).stored(other, its_group, its_place)
        }
      }
    }
  }

  at = if place == nowhere { group.size } else { place }
  group.size += u8((place == nowhere) & (at != nowhere))
  var packed = pack(costs)
  if (unpack(packed) != costs) | (at == nowhere) {
    @spill(key, costs)
    if at == nowhere { return }
    packed = spilled_costs
  }

  @groups.set(group, at, key.hash(), packed)
}

fn Table.spill(edit self, key: Key, costs: Costs) {
  proved require costs.is_valid(square_count)

  @spilled[key.hash()] = costs
}

// Returns the length of the last win that was found after this attack, or 0 if none was.
pub fn Table.win_moves_after(self, before: Key, attack: Square) -> Int {
  key = before.after(@hashes, :attacker, attack)
  group = @find_group(before, :attacker)
  moves = @costs_at(key, group, @place_of(key, group))?.win_moves() else 0
  if moves > 0 { moves } else { @longer_wins.get(key.hash()) else 0 }
}
