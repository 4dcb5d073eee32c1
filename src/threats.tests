import random
import ./model { has_fork, has_threat, line_squares }
import ./plain/board as plain_board
import ./plain/threats as plain_threats
import ./position { Player, Position, square_name }
import ./puzzle
import ./samples { empty_squares, promising, scattered }

const plenty = 99

fn names(squares: [Square]) -> Text { squares.sorted().map(each => square_name(each)).join(" ") }

fn Lister.squares(self) -> List<Square> { @moves().map(move => square_of(move)) }

// Returns the outlook, and the moves to try or else the one that wins.
fn attacks_on(plain: Position, moves_left: Int) -> (Outlook, List<Square>) {
  var lister = Lister.new()
  board = Board.new(plain, :x, 0)
  outlook = lister.attacks(board, moves_left)
  match outlook {
    :open => (outlook, lister.squares())
    :won(_) => (outlook, [quick_win(board) else panic("a won position has a winning move")])
    :broken => (outlook, [])
  }
}

fn defenses_on(plain: Position, moves_left: Int) -> (Outlook, List<Square>) {
  var lister = Lister.new()
  outlook = lister.defenses(Board.new(plain, :x, 0), moves_left)
  (outlook, if outlook is :open { lister.squares() } else { [] })
}

fn attacks_in(drawing: Str, moves_left: Int = plenty) -> (Outlook, Text) {
  (outlook, moves) = attacks_on(puzzle.parse(drawing).position, moves_left)
  (outlook, names(moves))
}

fn defenses_in(drawing: Str, moves_left: Int = plenty) -> (Outlook, Text) {
  (outlook, moves) = defenses_on(puzzle.parse(drawing).position, moves_left)
  (outlook, names(moves))
}

test "the attacker makes a line, or else has to block one before playing a fork" {
  expect attacks_in("XXXX.\nOOOO.") == (:won(1), "e1")
  expect attacks_in(".XXX..\n#OOOO.") == (:open, "f2")
  expect attacks_in(".XXX..\n.OOOO.") == (:broken, "")
  expect attacks_in(".XXX..") == (:won(2), "e1")
  expect attacks_in(".XXX..", moves_left: 1) == (:broken, "")
}

test "an open three has two or three defenses, and any counter-threat" {
  expect defenses_in("..XXX..") == (:open, "b1 f1")
  expect defenses_in(".X.XX..") == (:open, "a1 c1 f1")
  expect defenses_in("..XXX..\n#OO*..#") == (:open, "b1 f1 e2 f2")
  expect defenses_in("..XXX..\n..XXX..") == (:won(2), "")
}

test "a square that would finish two lines is only one threat" {
  expect defenses_in("length: 3\nXX.\n##X\n##X") == (:open, "c1")
}

// Returns a position of 3 to 6 in a row in which nobody can make a line at once.
fn quiet_position(edit rng: random.Rng) -> Position {
  loop {
    length = rng.between(3, 6)
    side = length + rng.below(4)
    board = scattered(edit rng, length, side, rng.below(side * side))
    if line_squares(board, :x).is_empty() and line_squares(board, :o).is_empty() { return board }
  }
}

test "the attacks are exactly the moves that make a threat" (seed: u32) {
  var rng = random.new(seed)
  plain = quiet_position(edit rng)
  (outlook, moves) = attacks_on(plain, plenty)
  if has_fork(plain, :x) {
    expect outlook == :won(2) and line_squares(plain.after(:x, moves[0]), :x).size >= 2
  } else {
    expect outlook == :open
    expect moves.sorted() == empty_squares(plain).filter(at => has_threat(plain.after(:x, at), :x))
  }
}

test "the defenses are exactly the moves that stop every fork or make a counter-threat" (
  seed: u32,
) {
  var rng = random.new(seed)
  plain = quiet_position(edit rng)
  (outlook, moves) = defenses_on(plain, plenty)
  if not has_fork(plain, :x) {
    expect outlook == :broken
    return
  }

  expected = empty_squares(plain).filter(square => {
    defended = plain.after(:o, square)
    not has_fork(defended, :x) or line_squares(defended, :o).size > 0
  })

  expect moves.sorted() == expected
  expect outlook == if expected.is_empty() { :won(2) } else { :open }
}

// Large boards of short lines have lists that are too long to be cached.
test "a list is in the plain version's order, whether it's cached or not" (seed: u32) {
  var rng = random.new(seed), lister = Lister.new(), expected = List<Square>()
  start = promising(edit rng, rng.between(4, 6), rng.between(7, 26), :x).position
  var board = Board.new(start, :x, seed), model = plain_board.Board.new(start)
  squares = empty_squares(start)
  for square in rng.sample(squares, min(squares.size, 40)) {
    player = Player.all[rng.below(2)]
    undo = board.play(if player is :x { :attacker } else { :defender }, square)
    model_undo = model.play(player, square)
    for moves_left in [9, 9, 2, 1] {
      expected.clear()
      outlook = plain_threats.attacks(model, :x, moves_left, edit expected)
      expect "{lister.attacks(board, moves_left)}" == "{outlook}"
      if outlook is :open { expect lister.squares() == expected }

      expected.clear()
      reply = plain_threats.defenses(model, :x, moves_left, edit expected)
      expect "{lister.defenses(board, moves_left)}" == "{reply}"
      if reply is :open { expect lister.squares() == expected }
    }

    board.take_back(undo)
    model.take_back(model_undo)
  }
}
