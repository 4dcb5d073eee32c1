// Says which moves are worth trying in a chain of threats.
//
// The attacker has a threat if, given another move, they could make a line or play a fork. A fork
// is a move that leaves two squares to make a line on.
import masks
import ./board { Board, Star, star_square }
import ./lines { Chance, each_bit, finish_worth }
import ./memo { Memo, Move, Slot }
import ./position { Square, max_side, square_count }
import ./solution { Threat }

// How a position stands for the attacker. `won` has the number of the attacker's moves that it
// takes.
pub type Outlook = won(Int) | broken | open

// A win is within the limit, and a position that's left open has a move to spare.
pub spec fn Outlook.fits(self, moves_left: Int) -> Bool {
  match self {
    :won(moves) => 1 <= moves <= moves_left
    :broken => true
    :open => moves_left >= 2
  }
}

// Up to two of the squares where a player can make a line.
type Finishes = no_square | one(Square) | two(Square, Square)

const square_bits = 10

pub inline fn square_of(move: Move) -> Int { move & ((1 << square_bits) - 1) }
pub inline fn merit_of(move: Move) -> u32 { move >> square_bits }

// There's room for every square and a few more, so that a list can be read in whole vectors.
pub const list_size = (max_side * max_side / 32 + 1) * 32

// Longer lists than these are worked out each time. The first makes a slot of 64 bytes.
const kept_threats = 27
const kept_counters = 32

// Lists the moves of one position at a time. Most positions have the same threats as a recent one,
// though their stones differ, so each part of a list is cached by the fingerprint that decides it.
pub type Lister {
  pub readonly list: [Move; list_size] = [0; list_size],
  pub readonly count: Size = 0,
  pub readonly best_merit: u8 = 0,  // If the outlook is open, and there are several attacks.
  is_listed: [Bool; square_count] = [false; square_count],  // All false between calls.
  new_threats: Memo<kept_threats> = Memo.new(2048),  // A note is the best merit, or `fork_note`.
  stoppers: Memo<3> = Memo.new(16_384),  // A note is 0 or `fork_note`.
  counters: Memo<kept_counters> = Memo.new(1024),
}
  claim @count <= list_size

// A slot's note if the attacker has a fork. A slot of new threats has no byte to spare for a flag,
// so this shares one with the best merit, and has to be higher than any merit.
const fork_note: u8 = 255

pub fn Lister.new() -> Lister { Lister {} }

pub inline fn Lister.moves(self) -> [Move] { @list[..@count] }

// It's the attacker's turn, and they have `moves_left`. If the outlook is open, this lists every
// move that could keep up the chain.
pub inline fn Lister.attacks(edit self, board: Board, moves_left: Int) -> Outlook {
  claim if moves_left >= 1 { result.fits(moves_left) }

  if board.count(:attacker_line) > 0 { return :won(1) }
  if moves_left <= 1 { return :broken }
  if board.count(:defender_line) > 0 {
    :one(block) = finishes(board, :defender_line) else return :broken
    merit = board.worth(block) % finish_worth
    (@list[0], @count) = (u16(block | (merit << square_bits)), 1)
    return :open
  }

  if moves_left == 2 {
    return if @fork_stoppers(board).note == fork_note { :won(2) } else { :broken }
  }

  slot = @new_threats.slot(board.fingerprint(:new_threats))
  note = if slot.key == board.fingerprint(:new_threats) {
    @list[..kept_threats].copy_from(slot.moves)
    @count = slot.count
    slot.note
  } else {
    @list_new_threats(board)
  }

  if note == fork_note { return :won(2) }
  @best_merit = note
  :open
}

// It's the defender's turn. If the outlook is open, this lists every move that doesn't simply lose
// to a threat that's already on the board.
pub inline fn Lister.defenses(edit self, board: Board, moves_left: Int) -> Outlook {
  claim if moves_left >= 1 { result.fits(moves_left) }

  if board.count(:defender_line) > 0 { return :broken }
  if board.count(:attacker_line) > 0 {
    :one(block) = finishes(board, :attacker_line) else return :won(1)
    (@list[0], @count) = (u16(block), 1)
    return if moves_left <= 1 { :broken } else { :open }
  }

  if moves_left <= 1 { return :broken }
  stoppers = @fork_stoppers(board)
  if stoppers.note != fork_note { return :broken }
  @list[..3].copy_from(stoppers.moves)
  @count = stoppers.count

  counters = @counters.slot(board.fingerprint(:counter_threats))
  if counters.key != board.fingerprint(:counter_threats) {
    @add_counter_threats(board, stoppers.moves)
  } else if overlaps(counters.moves, stoppers.moves) {
    for move in counters.moves[..counters.count] {
      @list[@count] = move
      @count += Int(not is_among(move, stoppers.moves))
    }
  } else {
    @list[@count..@count + kept_counters].copy_from(counters.moves)
    @count += counters.count
  }

  if @count == 0 { :won(2) } else { :open }
}

inline fn overlaps(counters: [Move; kept_counters], stoppers: [Move; 3]) -> Bool {
  (a, b, c) = (stoppers[0], stoppers[1], stoppers[2])
  masks.bitmask_x32(k => (counters[k] == a) | (counters[k] == b) | (counters[k] == c)) != 0
}

inline fn is_among(move: Move, three: [Move; 3]) -> Bool {
  (move == three[0]) | (move == three[1]) | (move == three[2])
}

// Returns the move that makes a line or else a fork, if the attacker has one and needn't block.
pub fn quick_win(board: Board) -> Square? {
  if finishes(board, :attacker_line) is :one(square) | :two(square, _) { return square }
  if board.count(:defender_line) > 0 { none } else { any_fork(board) }
}

// Returns the attacker's quickest threat, and the moves that a solution has to answer beside it.
pub fn main_threat(board: Board) -> (Threat, List<Square>)? {
  match finishes(board, :attacker_line) {
    :two(a, b) => return (:two_lines(a, b), [])
    :one(square) => return (:line(square), [square])
    :no_square => {}
  }

  fork = try any_fork(board)
  (first, second) = first_two(fork, board.finishes_after(fork))
  var to_answer: List<Square> = [fork, first, second]
  board.each_square(:defender_four, square => to_answer.push_unique(square))
  (Threat.fork(fork, first, second), to_answer)
}

inline fn finishes(board: Board, chance: Chance) -> Finishes {
  if board.count(chance) == 1 and board.count(:attacker_line) + board.count(:defender_line) == 1 {
    return :one(board.only_finish())
  }

  scan_finishes(board, chance)
}

simd fn scan_finishes(board: Board, chance: Chance) -> Finishes {
  var found = Finishes.no_square
  board.each_square(chance, square => {
    if found is :no_square { found = :one(square) }
    if found is :one(first) and first != square { found = :two(first, square) }
  })

  found
}

// Visits each of the attacker's forks, some of them more than once, with the squares that it
// leaves.
inline fn each_fork(board: Board, visit: fn(Square, Star)) {
  board.each_square(:attacker_four, square => {
    left = board.finishes_after(square)
    if left.count_ones() >= 2 { visit(square, left) }
  })
}

fn any_fork(board: Board) -> Square? {
  var found: Square? = none
  each_fork(board, (fork, _) => found = fork)
  found
}

inline fn first_two(center: Square, star: Star) -> (Square, Square) {
  rest = star & (star - 1)
  (star_square(center, star.trailing_zeros()), star_square(center, rest.trailing_zeros()))
}

inline fn Lister.fork_stoppers(edit self, board: Board) -> Slot<3> {
  key = board.fingerprint(:forks)
  if @stoppers.slot(key).key != key { @find_stoppers(board) }
  @stoppers.slot(key)
}

// Fills the places of a slot of stoppers that aren't in use.
const no_move: Move = u16.max_value()

// The same for a slot of counter-threats. `overlaps` compares whole slots, so if the two fillers
// were equal it would find false overlaps. The lists would still be right, but would take longer.
const no_counter: Move = no_move - 1

// Finds the squares that stop all of the attacker's forks. A fork is stopped on its own square, or
// on one that it leaves, if it leaves only two.
simd fn Lister.find_stoppers(edit self, board: Board) {
  var common = Slot { key: board.fingerprint(:forks), moves: [no_move; 3] }
  each_fork(board, (fork, left) => {
    is_pair = left.count_ones() == 2
    (a, b) = first_two(fork, left)
    stoppers = if is_pair { [u16(fork), u16(a), u16(b)] } else { [u16(fork), no_move, no_move] }
    if common.note != fork_note {
      (common.moves, common.count, common.note) = (stoppers, if is_pair { 3 } else { 1 }, fork_note)
      return
    }

    for index in reverse 0..Int(common.count) {
      if is_among(common.moves[index], stoppers) { continue }
      common.count -= 1
      common.moves[index] = common.moves[common.count]
      common.moves[common.count] = no_move
    }
  })

  @stoppers.put(common)
}

// Adds each of the defender's fours that isn't one of the stoppers, which are listed already.
simd fn Lister.add_counter_threats(edit self, board: Board, stoppers: [Move; 3]) {
  first = @count
  board.each_square(:defender_four, square => @add(square))
  found = @count - first
  if found <= kept_counters {
    var slot = Slot {
      key: board.fingerprint(:counter_threats),
      count: u8(found),
      moves: [no_counter; kept_counters],
    }

    slot.moves[..found].copy_from(@list[first..@count])
    @counters.put(slot)
  }

  @count = first
  for index in first..first + found {
    move = @list[index]
    @is_listed[move] = false
    @list[@count] = move
    @count += Int(not is_among(move, stoppers))
  }
}

// Lists each move that makes a threat, unless the attacker has a fork already. It's a four, an open
// three, or a move that turns a square that made only one four into a fork. Returns the note for
// the list's slot.
simd fn Lister.list_new_threats(edit self, board: Board) -> u8 {
  @count = 0
  board.each_square(:attacker_four, four => {
    @add(four)
    each_bit(board.helpers_of(four), bit => @add(star_square(four, bit)))
  })

  board.each_square(:attacker_open_three, square => @add(square))
  var best_merit = 0, best_worth = 0
  for edit move in @list[..@count] {
    @is_listed[move] = false
    worth = board.worth(move)
    (best_merit, best_worth) = (max(best_merit, worth % finish_worth), max(best_worth, worth))
    move |= u16((worth % finish_worth) << square_bits)
  }

  note = if best_worth >= 2 * finish_worth { fork_note } else { u8(best_merit) }
  if @count <= kept_threats {
    var slot: Slot<kept_threats> = Slot {
      key: board.fingerprint(:new_threats),
      count: u8(@count),
      note,
    }

    slot.moves.copy_from(@list[..kept_threats])
    @new_threats.put(slot)
  }

  note
}

// Lists a square if it's new, without a branch.
inline fn Lister.add(edit self, square: Square) {
  @list[@count] = u16(square)
  @count += Int(not @is_listed[square])
  @is_listed[square] = true
}
