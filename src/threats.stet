// Says which moves are worth trying in a chain of threats.
//
// The attacker has a threat if, given another move, they could make a line or play a fork. A fork
// is a move that leaves two squares to make a line on.
import ./board { Board, Star, star_square }
import ./lines { Chance, each_bit }
import ./position { Square, max_side, stride }
import ./solution { Threat }

// How a position stands for the attacker. `won` has the number of the attacker's moves that it
// takes.
pub type Outlook = won(Int) | broken | open

// Up to two of the squares where a player can make a line.
pub type Finishes = no_square | one(Square) | two(Square, Square)

// It's the attacker's turn, and they have `moves_left`. If the outlook is open, this adds every
// move that could keep up the chain, and if it's won, the move that wins.
pub simd fn attacks(board: Board, moves_left: Int, edit moves: List<Square>) -> Outlook {
  require moves_left >= 1

  if finishes(board, :attacker_line) is :one(square) | :two(square, _) {
    moves.push(square)
    return :won(1)
  }

  if moves_left == 1 { return :broken }
  match finishes(board, :defender_line) {
    :two(_, _) => return :broken
    :one(block) => {
      moves.push(block)
      return :open
    }
    :no_square => {}
  }

  if any_fork(board) is some(fork) {
    moves.push(fork)
    return :won(2)
  }

  if moves_left == 2 { return :broken }
  add_new_threats(board, edit moves)
  :open
}

// It's the defender's turn. If the outlook is open, this adds every move that doesn't simply lose
// to a threat that's already on the board.
pub simd fn defenses(board: Board, moves_left: Int, edit moves: List<Square>) -> Outlook {
  require moves_left >= 1

  if board.count(:defender_line) > 0 { return :broken }
  outlook = finishes(board, :attacker_line)
  if outlook is :two(_, _) { return :won(1) }
  if moves_left == 1 { return :broken }
  if outlook is :one(block) {
    moves.push(block)
    return :open
  }

  first = moves.size
  if not add_fork_stoppers(board, edit moves) { return :broken }
  board.each_square(:defender_four, square => {
    if not moves[first..].has(square) { moves.push(square) }
  })

  if moves.size == first { :won(2) } else { :open }
}

// Returns the attacker's quickest threat, and the moves that a solution has to answer beside it.
pub fn main_threat(board: Board) -> (Threat, List<Square>)? {
  match finishes(board, :attacker_line) {
    :two(a, b) => return (:two_lines(a, b), [])
    :one(square) => return (:line(square), [square])
    :no_square => {}
  }

  fork = try any_fork(board)
  (first, second) = first_two(fork, board.finishes_after(fork))
  var to_answer: List<Square> = [fork, first, second]
  board.each_square(:defender_four, square => to_answer.push_unique(square))
  (Threat.fork(fork, first, second), to_answer)
}

inline fn finishes(board: Board, chance: Chance) -> Finishes {
  var found = Finishes.no_square
  if board.count(chance) == 0 { return found }
  if board.count(:attacker_line) + board.count(:defender_line) == 1 {
    return :one(board.only_finish())
  }

  board.each_square(chance, square => {
    if found is :no_square { found = :one(square) }
    if found is :one(first) and first != square { found = :two(first, square) }
  })

  found
}

// Visits each of the attacker's forks, some of them more than once, with the squares that it
// leaves.
inline fn each_fork(board: Board, visit: fn(Square, Star)) {
  board.each_square(:attacker_four, square => {
    left = board.finishes_after(square)
    if left.count_ones() >= 2 { visit(square, left) }
  })
}

inline fn any_fork(board: Board) -> Square? {
  var found: Square? = none
  each_fork(board, (fork, _) => found = fork)
  found
}

inline fn first_two(center: Square, star: Star) -> (Square, Square) {
  rest = star & (star - 1)
  (star_square(center, star.trailing_zeros()), star_square(center, rest.trailing_zeros()))
}

// Adds the squares that stop all of the attacker's forks, and returns false if there's no fork. A
// fork is stopped on its own square, or on one that it leaves, if it leaves only two.
inline fn add_fork_stoppers(board: Board, edit moves: List<Square>) -> Bool {
  var common: [Square; 3] = [0; 3], common_count = 0, has_fork = false
  each_fork(board, (fork, left) => {
    is_pair = left.count_ones() == 2
    (a, b) = if is_pair { first_two(fork, left) } else { (fork, fork) }
    if not has_fork {
      (common, common_count, has_fork) = ([fork, a, b], if is_pair { 3 } else { 1 }, true)
      return
    }

    for index in reverse 0..common_count {
      if (common[index] == fork) | (common[index] == a) | (common[index] == b) { continue }
      common_count -= 1
      common[index] = common[common_count]
    }
  })

  for square in common[..common_count] { moves.push(square) }
  has_fork
}

// Adds each move that makes a threat, in a position where the attacker has none. It's a four, an
// open three, or a move that turns a square that made only one four into a fork.
inline fn add_new_threats(board: Board, edit moves: List<Square>) {
  var found = SquareSet {}
  board.each_square(:attacker_four, four => {
    if found.add(four) { moves.push(four) }
    each_bit(board.helpers_of(four), bit => {
      square = star_square(four, bit)
      if found.add(square) { moves.push(square) }
    })
  })

  board.each_square(:attacker_open_three, square => {
    if found.add(square) { moves.push(square) }
  })
}

type SquareSet { rows: [u32; max_side] = [0; max_side] }

// Returns whether the square is new.
inline fn SquareSet.add(edit self, square: Square) -> Bool {
  edit row = @rows[square / stride]
  bit = u32(1) << (square % stride)
  is_new = row & bit == 0
  row |= bit
  is_new
}
