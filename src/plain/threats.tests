// Says which moves are worth trying in a chain of threats.
//
// The attacker has a threat if, given another move, they could make a line or play a fork. A fork
// is a move that leaves two squares to make a line on.
import ./board { Board, each_nearby }
import /src/position { Direction, Player, Square, max_side, stride }
import /src/solution { Threat }

// How a position stands for the attacker. `won` has the number of the attacker's moves that it
// takes.
pub type Outlook = won(Int) | broken | open

// Up to two of the squares where a player can make a line.
pub type Finishes = no_square | one(Square) | two(Square, Square)

// It's the attacker's turn, and they have `moves_left`. If the outlook is open, this adds every
// move that could keep up the chain, and if it's won, the move that wins.
pub fn attacks(
  board: Board,
  attacker: Player,
  moves_left: Int,
  edit moves: List<Square>,
) -> Outlook {
  require moves_left >= 1

  if finishes(board, attacker) is :one(square) | :two(square, _) {
    moves.push(square)
    return :won(1)
  }

  if moves_left == 1 { return :broken }
  match finishes(board, attacker.opponent()) {
    :two(_, _) => return :broken
    :one(block) => {
      moves.push(block)
      return :open
    }
    :no_square => {}
  }

  if any_fork(board, attacker) is some(fork) {
    moves.push(fork)
    return :won(2)
  }

  if moves_left == 2 { return :broken }
  add_new_threats(board, attacker, edit moves)
  :open
}

// It's the defender's turn. If the outlook is open, this adds every move that doesn't simply lose
// to a threat that's already on the board.
pub fn defenses(
  board: Board,
  attacker: Player,
  moves_left: Int,
  edit moves: List<Square>,
) -> Outlook {
  require moves_left >= 1

  defender = attacker.opponent()
  if board.count(defender, :line) > 0 { return :broken }
  outlook = finishes(board, attacker)
  if outlook is :two(_, _) { return :won(1) }
  if moves_left == 1 { return :broken }
  if outlook is :one(block) {
    moves.push(block)
    return :open
  }

  first = moves.size
  if not add_fork_stoppers(board, attacker, edit moves) { return :broken }
  board.each_square(defender, :four, (square, _) => {
    if not moves[first..].has(square) { moves.push(square) }
  })

  if moves.size == first { :won(2) } else { :open }
}

// Returns the attacker's quickest threat, and the moves that a solution has to answer beside it.
pub fn main_threat(board: Board, attacker: Player) -> (Threat, List<Square>)? {
  match finishes(board, attacker) {
    :two(a, b) => return (:two_lines(a, b), [])
    :one(square) => return (:line(square), [square])
    :no_square => {}
  }

  fork = try any_fork(board, attacker)
  var to_answer: List<Square> = [fork]
  each_finish_after(board, attacker, fork, square => {
    if to_answer.size < 3 { to_answer.push(square) }
  })

  threat = Threat.fork(fork, to_answer[1], to_answer[2])
  board.each_square(attacker.opponent(), :four, (square, _) => to_answer.push_unique(square))
  (threat, to_answer)
}

inline fn finishes(board: Board, player: Player) -> Finishes {
  var found = Finishes.no_square
  if board.count(player, :line) == 0 { return found }
  board.each_square(player, :line, (square, _) => {
    if found is :no_square { found = :one(square) }
    if found is :one(first) and first != square { found = :two(first, square) }
  })

  found
}

// Visits each of the player's forks, some of them more than once.
inline fn each_fork(board: Board, player: Player, visit: fn(Square)) {
  if board.count(player, :four) == 0 { return }
  board.each_square(player, :four, (square, direction) => {
    var fours = Int(board.makes(player, :open_four, square, direction))
    for other in Direction.all { fours += Int(board.makes(player, :four, square, other)) }
    if fours >= 2 { visit(square) }
  })
}

fn any_fork(board: Board, player: Player) -> Square? {
  var found: Square? = none
  each_fork(board, player, fork => found = fork)
  found
}

inline fn each_finish_after(board: Board, player: Player, move: Square, visit: fn(Square)) {
  for direction in Direction.all {
    if board.makes(player, :four, move, direction) {
      each_nearby(move, direction, board.pattern(player, move, direction).finishes, visit)
    }
  }
}

// Adds the squares that stop all of the attacker's forks, and returns false if there's no fork. A
// fork is stopped on its own square, or on one that it leaves, if it leaves only two.
fn add_fork_stoppers(board: Board, attacker: Player, edit moves: List<Square>) -> Bool {
  var common: [Square; 3] = [0; 3], common_count = 0, has_fork = false
  each_fork(board, attacker, fork => {
    var stoppers = [fork; 3], finish_count = 0
    each_finish_after(board, attacker, fork, square => {
      finish_count += 1
      if finish_count <= 2 { stoppers[finish_count] = square }
    })

    stopper_count = if finish_count == 2 { 3 } else { 1 }
    if not has_fork {
      (common, common_count, has_fork) = (copy stoppers, stopper_count, true)
    }

    for index in reverse 0..common_count {
      if stoppers[..stopper_count].has(common[index]) { continue }
      common_count -= 1
      common[index] = common[common_count]
    }
  })

  for square in common[..common_count] { moves.push(square) }
  has_fork
}

// Adds each move that makes a threat, in a position where the attacker has none. It's a four, an
// open three, or a move that turns a square that made only one four into a fork.
fn add_new_threats(board: Board, attacker: Player, edit moves: List<Square>) {
  var found = SquareSet {}
  board.each_square(attacker, :four, (four, _) => {
    if found.add(four) { moves.push(four) }
    for direction in Direction.all {
      each_nearby(four, direction, board.pattern(attacker, four, direction).helpers, square => {
        if found.add(square) { moves.push(square) }
      })
    }
  })

  board.each_square(attacker, :open_three, (square, _) => {
    if found.add(square) { moves.push(square) }
  })
}

type SquareSet { rows: [u32; max_side] = [0; max_side] }

// Returns whether the square is new.
inline fn SquareSet.add(edit self, square: Square) -> Bool {
  edit row = @rows[square / stride]
  bit = u32(1) << (square % stride)
  is_new = row & bit == 0
  row |= bit
  is_new
}
