// Compares "no chain" and "no chain is shorter" with the referee, for every length of line and on
// boards of many shapes. It's a script because those are optimized, as the real program is.
import error
import random
import /src/limits { Limits }
import /src/position { Direction, Length, Player, Position, Square, square_at }
import /src/puzzle { Puzzle }
import /src/solution { Solution }
import /src/solver { solve }
import ./boards { empty_board }
import ./referee { shortest_chain }

// The referee takes hundreds of times as long as the solver, so larger searches are left out.
const budget = 600

// Each length needs this many wins of five moves or more, and this many failures that took 50
// moves. Long wins are rare at 3 and above 6, and above 7 most of the time goes to building pattern
// tables.
table quota(length: Length) -> (Int, Int) {
  4     => (30, 30)
  5..=6 => (30, 150)
  8..=9 => (2, 150)
  else  => (6, 100)
}

const max_boards = 2000

data Seen { positions: Int = 0, long_wins: Int = 0, hard_failures: Int = 0 }

// Stones that are scattered singly seldom make threats in a long line, so these go in runs.
fn add_run(edit rng: random.Rng, edit board: Position, attacker: Player) {
  owner = if rng.below(4) == 0 { attacker.opponent() } else { attacker }
  first = square_at(rng.below(board.height), rng.below(board.width))
  step = Direction.all[rng.below(4)].step
  run = List.filled_by(board.length, distance => first + distance * step)
  for square in rng.sample(run, max(board.length - rng.between(2, 3), 1)) {
    if board.is_empty(square) and not Player.all.any(player => board.makes_line(player, square)) {
      board.squares[square] = if rng.below(6) == 0 { :neutral } else { owner.stone() }
    }
  }
}

// Adds stones while there's no win, and spoils each win with a hole. So it stays among positions
// that are only just won or only just not, where a missed move changes the verdict.
fn walk(edit rng: random.Rng, length: Length, edit seen: Seen) {
  start = empty_board(length, rng.between(length, 26), rng.between(length - 1, 26))
  var given = Puzzle { position: start, attacker: Player.all[rng.below(2)] }
  for _ in 0..given.position.width * given.position.height * (length - 3) / 100 {
    add_run(edit rng, edit given.position, given.attacker)
  }

  within = rng.between(4, 8)
  for _ in 0..40 {
    outcome = solve(given, Limits { budget, within })
    match outcome.verdict {
      :win(win) if win.is_shortest => {
        compare(given, within, win.solution.moves())
        seen.long_wins += Int(win.solution.moves() >= 5)
        given.position.squares[last_square(win.solution)] = :hole
      }
      :no_chain => {
        compare(given, within, none)
        seen.hard_failures += Int(outcome.examined >= 50)
        for _ in 0..length / 2 { add_run(edit rng, edit given.position, given.attacker) }
      }
      :win(_) | :undecided => return
    }

    seen.positions += 1
  }
}

fn last_square(found: Solution) -> Square {
  stage = found.stages.first() else return found.first_move
  :line(square) | :two_lines(square, _) | :fork(square, _, _) = stage.threat
  square
}

fn compare(given: Puzzle, within: Int, found: Int?) {
  expected = shortest_chain(given.position, given.attacker, within)
  if found == expected { return }
  Console.print("length: {given.position.length}, turn: {given.attacker.symbol}\n{given.diagram()}")
  fail error.other(
    "within {within}, the solver says {found else 0} moves and the referee {expected else 0}"
  )
}

fn main() {
  for length in 3..=9 {
    var rng = random.new(length), seen = Seen {}, boards = 0
    (long_wins, hard_failures) = quota(length)
    while seen.long_wins < long_wins or seen.hard_failures < hard_failures {
      if boards == max_boards {
        fail error.other("too few hard positions of length {length}: {seen}")
      }

      walk(edit rng, length, edit seen)
      boards += 1
    }

    Console.print("length {length}: {seen}")
  }
}
