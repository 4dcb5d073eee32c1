// What the search has learned about each position. Nothing is ever dropped, so a finished proof can
// be read back out of it.
//
// The search always asks about all the moves of a position at once. A move leaves the other
// player's stones as they are, so positions are grouped by those, and one lookup finds every move's
// entry. Usually it finds that there are none.
import hint
import random
import ./groups { Group, GroupKey, Groups, max_group }
import ./lines { Role }
import ./memo { Move }
import ./position { Square }
import ./threats { square_of }

// Hashes of the stones that each player has added since the start, in whatever order.
pub data Key { attacks: u64, defenses: u64 }

pub const start_key = Key { attacks: 0, defenses: 1 << 63 }

pub inline fn Key.after(self, mover: Role, square: Int) -> Key {
  stone = stone_hashes[Int(mover)][square]
  if mover is :attacker {
    Key { ..self, attacks: @attacks ^ stone }
  } else {
    Key { ..self, defenses: @defenses ^ stone }
  }
}

pub inline fn Key.hash(self) -> u64 { @attacks ^ @defenses }

// Returns the group of the positions that the mover's moves lead to. If two groups happen to get
// the same key they share a list, which does no harm.
inline fn Key.group(self, mover: Role) -> GroupKey {
  u32((if mover is :attacker { @defenses } else { @attacks }) >> 32) | 1
}

// The low bits of a stone's hash are its square, so two hashes show which move is between them.
const square_mask = 1023
const stone_hashes = random_hashes()

fn random_hashes() -> [[u64; square_mask + 1]; 2] {
  var rng = random.new(1), hashes = [[u64(0); square_mask + 1]; 2]
  for edit row in hashes {
    for square in 0..=square_mask { row[square] = (rng.next() & ~square_mask) | u64(square) }
  }

  hashes
}

// Estimates of the work that it would take the player who is about to move to get their way, and
// that it would take the other to stop them. Once one of them is 0, the other is `impossible` plus
// the number of the attacker's moves that the win takes, which is 0 if there's no win.
pub data Costs { to_succeed: u32, to_refute: u32 }

// A player can't make 1,000 moves, as the largest board has only 676 squares.
pub const impossible: u32 = u32.max_value() - 1023

pub inline fn Costs.win_moves(self) -> Int { max(Int(@to_succeed | @to_refute) - impossible, 0) }

// An entry has 48 bits of a position's hash, and the low 16 bits of each cost, which is all that a
// small or an impossible one needs. If they're all ones, the costs are in `Table.spilled`.
const spare_hash_bits = 16
const spilled_costs = u32.max_value()

inline fn pack(costs: Costs) -> u32 { (costs.to_succeed & 0xffff) | (costs.to_refute <<% 16) }

inline fn unpack(packed: u32) -> Costs {
  Costs { to_succeed: u32.wrap(i16.wrap(packed)), to_refute: u32.wrap(i32.wrap(packed) >> 16) }
}

inline fn is_same_position(a: u64, b: u64) -> Bool { (a ^ b) <<% spare_hash_bits == 0 }

// The place in its group of a position that has none.
pub const nowhere: u8 = max_group

pub type Table {
  groups: Groups = Groups.new(),
  spilled: Map<u64, Costs> = Map(),  // For costs that are too large, or whose group is full.

  // Wins that were too long for a later run. They're the answer if no shorter one is found.
  longer_wins: Map<u64, Int> = Map(),

  // What the last `read_group` found for each square: its stamp, its place and its packed costs.
  notes: [u64; square_mask + 1] = [0; square_mask + 1],
  stamp: Stamp = 0,
}

type Stamp = u64 where it < 1 << 24

pub fn Table.new() -> Table { Table {} }

pub inline fn Table.prefetch(self, key: Key, mover: Role) { @groups.prefetch(key.group(mover)) }

pub inline fn Table.find_group(self, key: Key, mover: Role) -> Group {
  @groups.find(key.group(mover))
}

// Picks out the entries of a position's moves from their group, for `recall`.
pub inline fn Table.read_group(edit self, key: Key, mover: Role, group: Group, moves: [Move]) {
  if @stamp == (1 << 24) - 1 { @restart_stamps() }
  @stamp += 1
  var header = @stamp << 40
  for entry in @groups.entries_of(group) {
    difference = entry.head() ^ key.hash()
    square = Int(difference & square_mask)
    is_move = is_same_position(difference, stone_hashes[Int(mover)][square])
    @notes[if is_move { square } else { square_mask }] = header | entry.tail()
    header = header +% (1 << 32)
  }

  if group.size == max_group { @note_overflow(key, mover, moves) }
}

fn Table.restart_stamps(edit self) {
  hint.no_inline()
  @notes.fill(0)
  @stamp = 0
}

fn Table.note_overflow(edit self, key: Key, mover: Role, moves: [Move]) {
  hint.no_inline()
  for move in moves {
    edit note = @notes[square_of(move)]
    if note >> 40 != @stamp and @spilled.has(key.after(mover, square_of(move)).hash()) {
      note = (@stamp << 40) | (u64(nowhere) << 32) | spilled_costs
    }
  }
}

// Returns the place and the costs of the position after a move, whose group has just been read. It
// returns the guess for a new position, or for a win from an earlier run that's too long for this
// one, in which the attacker has `moves_left` after the move.
pub inline fn Table.recall(
  edit self,
  key: Key,
  mover: Role,
  square: Int,
  moves_left: Int,
  guess: Costs,
) -> (u8, Costs) {
  found = @notes[square]
  note = if found >> 40 == @stamp { found } else { (u64(nowhere) << 32) | pack(guess) }
  costs = unpack(u32.wrap(note))
  if Int(costs.to_succeed | costs.to_refute) - impossible <= moves_left {
    return (u8.wrap(note >> 32), costs)
  }

  (
    u8.wrap(note >> 32),
    @recall_rare(key.after(mover, square), u32.wrap(note), moves_left) else guess,
  )
}

fn Table.recall_rare(edit self, key: Key, packed: u32, moves_left: Int) -> Costs? {
  hint.no_inline()
  costs = @costs_of(key, packed)
  if costs.win_moves() <= moves_left { return costs }
  @longer_wins[key.hash()] = costs.win_moves()
  none
}

fn Table.costs_of(self, key: Key, packed: u32) -> Costs {
  if packed != spilled_costs { return unpack(packed) }
  @spilled.get(key.hash()) else panic("spilled costs are never dropped")
}

// Makes room for this many new moves of a position. Each has to be put with the result.
pub inline fn Table.open_group(edit self, key: Key, mover: Role, new_moves: Size) -> Group {
  @groups.extend(key.group(mover), new_moves)
}

// Stores the costs of a position in its parent's group, at the place that `recall` gave.
pub inline fn Table.put(edit self, edit group: Group, key: Key, place: u8, costs: Costs) {
  at = if place == nowhere { group.size } else { place }
  group.size += u8((place == nowhere) & (at != nowhere))
  var packed = pack(costs)
  if (unpack(packed) != costs) | (at == nowhere) {
    @spill(key, costs)
    if at == nowhere { return }
    packed = spilled_costs
  }

  @groups.set(group, at, key.hash(), packed)
}

fn Table.spill(edit self, key: Key, costs: Costs) {
  hint.no_inline()
  @spilled[key.hash()] = costs
}

// Returns the length of the last win that was found after this attack, or 0 if none was.
pub fn Table.win_moves_after(self, before: Key, attack: Square) -> Int {
  key = before.after(:attacker, attack)
  entry = @groups.entries_of(@find_group(before, :attacker))
    .first_where(each => is_same_position(each.head(), key.hash()))
  costs = entry.map(found => @costs_of(key, found.tail())) else @spilled.get(key.hash())
  moves = costs?.win_moves() else 0
  if moves > 0 { moves } else { @longer_wins.get(key.hash()) else 0 }
}
