import random
import ./plain/board as plain_board
import ./position { Length, Side, square_name }
import ./puzzle
import ./samples { empty_squares, scattered }

fn Board.squares_with(self, chance: Chance) -> List<Square> {
  var squares = List<Square>()
  @each_square(chance, square => squares.push_unique(square))
  squares.sorted()
}

fn Board.counts(self) -> List<Int> { Chance.all[..4].map(chance => @count(chance)) }

// Returns all that the search can learn from a board, without the ids that its catalog chose.
fn Board.meaning(self) -> (List<Reading>, Tally) {
  (List.filled_by(line_count, index => copy @reading(index)), @state.tally)
}

test "a neutral stone adds to both players' counts, and a move to one's and against the other's" {
  var board = Board.new(puzzle.parse("length: 4\n..**..").position, :x, 0)
  expect board.counts() == [0, 4, 0, 4]
  _ = board.play(:attacker, 1)
  expect board.squares_with(:attacker_line).map(square => square_name(square)) == ["a1", "e1"]
  expect board.count(:defender_line) == 0 and board.count(:defender_four) == 2
}

test "two diagonals that share a word don't make a line together" {
  var start = puzzle.parse("length: 3\n{"{".".repeat(26)}\n".repeat(26)}").position
  for square in [position.square_at(3, 24), position.square_at(4, 25), position.square_at(11, 0)] {
    start.squares[square] = :x
  }

  expect Board.new(start, :x, 0).squares_with(:attacker_line) == [position.square_at(2, 23)]
}

type ShortLength = Length where it <= 7

test "after each move of a game, the board is the same as one built afresh" (
  seed: u32,
  length: ShortLength,
  side: Side,
  attacker: Player,
) {
  var rng = random.new(seed)
  var plain = scattered(edit rng, length, side, rng.below(side * side))
  var board = Board.new(plain, attacker, seed)
  defender = attacker.opponent()
  for _ in 0..8 {
    square = rng.choice(empty_squares(plain)) else break
    role = Role.all[rng.below(2)]
    _ = board.play(role, square)
    plain = plain.after(if role is :attacker { attacker } else { defender }, square)
    expect board.meaning() == Board.new(plain, attacker, seed).meaning()
    for (chance, player) in [(Chance.attacker_line, attacker), (Chance.defender_line, defender)] {
      expect board.squares_with(chance)
        == empty_squares(plain).filter(each => plain.makes_line(player, each))
    }
  }

  model = plain_board.Board.new(plain)
  expect board.counts() == [attacker, defender].flat_map(
    player => List.filled_by(2, shape => Int(model.counts(player)[shape]))
  )
}

test "the threat counts after taking back each move of a game equal those before it" (
  seed: u32,
  length: ShortLength,
  side: Side,
) {
  var rng = random.new(seed)
  start = scattered(edit rng, length, side, side)
  var board = Board.new(start, :x, seed), squares = empty_squares(start)
  var history = List<(Undo, List<Int>)>()
  rng.shuffle(edit squares)
  for turn, square in squares {
    counts = board.counts()
    history.push((board.play(Role.all[turn % 2], square), counts))
  }

  for (undo, counts) in reverse history {
    board.take_back(undo)
    expect board.counts() == counts
  }

  expect board.meaning() == Board.new(start, :x, seed).meaning()
}
