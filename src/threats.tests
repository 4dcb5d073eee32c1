import random
import ./model { has_fork, has_threat, line_squares }
import ./position { Position, square_name }
import ./puzzle
import ./samples { empty_squares, scattered }

const plenty = 99

fn names(squares: [Square]) -> Text { squares.sorted().map(each => square_name(each)).join(" ") }

fn attacks_in(drawing: Str, moves_left: Int = plenty) -> (Outlook, Text) {
  var moves = List<Square>()
  outlook = attacks(Board.new(puzzle.parse(drawing).position, :x), moves_left, edit moves)
  (outlook, names(moves))
}

fn defenses_in(drawing: Str, moves_left: Int = plenty) -> (Outlook, Text) {
  var moves = List<Square>()
  outlook = defenses(Board.new(puzzle.parse(drawing).position, :x), moves_left, edit moves)
  (outlook, names(moves))
}

test "the attacker makes a line, or else has to block one before playing a fork" {
  expect attacks_in("XXXX.\nOOOO.") == (:won(1), "e1")
  expect attacks_in(".XXX..\n#OOOO.") == (:open, "f2")
  expect attacks_in(".XXX..\n.OOOO.") == (:broken, "")
  expect attacks_in(".XXX..") == (:won(2), "e1")
  expect attacks_in(".XXX..", moves_left: 1) == (:broken, "")
}

test "an open three has two or three defenses, and any counter-threat" {
  expect defenses_in("..XXX..") == (:open, "b1 f1")
  expect defenses_in(".X.XX..") == (:open, "a1 c1 f1")
  expect defenses_in("..XXX..\n#OO*..#") == (:open, "b1 f1 e2 f2")
  expect defenses_in("..XXX..\n..XXX..") == (:won(2), "")
}

test "a square that would finish two lines is only one threat" {
  expect defenses_in("length: 3\nXX.\n##X\n##X") == (:open, "c1")
}

// Returns a position of 3 to 6 in a row in which nobody can make a line at once.
fn quiet_position(edit rng: random.Rng) -> Position {
  loop {
    length = rng.between(3, 6)
    side = length + rng.below(4)
    board = scattered(edit rng, length, side, rng.below(side * side))
    if line_squares(board, :x).is_empty() and line_squares(board, :o).is_empty() { return board }
  }
}

test "the attacks are exactly the moves that make a threat" (seed: u32) {
  var rng = random.new(seed), moves = List<Square>()
  plain = quiet_position(edit rng)
  outlook = attacks(Board.new(plain, :x), plenty, edit moves)
  if has_fork(plain, :x) {
    expect outlook == :won(2) and line_squares(plain.after(:x, moves[0]), :x).size >= 2
  } else {
    expect outlook == :open
    expect moves.sorted() == empty_squares(plain).filter(at => has_threat(plain.after(:x, at), :x))
  }
}

test "the defenses are exactly the moves that stop every fork or make a counter-threat" (
  seed: u32,
) {
  var rng = random.new(seed), moves = List<Square>()
  plain = quiet_position(edit rng)
  outlook = defenses(Board.new(plain, :x), plenty, edit moves)
  if not has_fork(plain, :x) {
    expect outlook == :broken
    return
  }

  expected = empty_squares(plain).filter(square => {
    defended = plain.after(:o, square)
    not has_fork(defended, :x) or line_squares(defended, :o).size > 0
  })

  expect moves.sorted() == expected
  expect outlook == if expected.is_empty() { :won(2) } else { :open }
}
