// Positions for the tests of other modules.
import random
import /test/boards { empty_board }
import ./board { Board }
import ./position { Content, Length, Player, Position, Side, Square, square_at }
import ./puzzle { Puzzle }
import ./threats

// X wins by playing e3.
pub const double_three = "...#...\n...#...\n.X*....\n####X##\n####X##\n####.##\n####.##"

// It's `double_three`, with this many counter-threats that O can throw in. The first is on e9 or
// f9. Each comes to nothing, but delays the win by a move.
pub fn delayed_double_three(counter_threats: Int = 1) -> Text {
  double_three + "\n#######\n#OOO..#".repeat(counter_threats)
}

pub fn empty_squares(plain: Position) -> List<Square> {
  var squares = List<Square>()
  for row in 0..plain.height {
    for square in square_at(row, 0)..=square_at(row, plain.width - 1) {
      if plain.is_empty(square) { squares.push(square) }
    }
  }

  squares
}

// Scatters up to `count` stones, neutral stones and holes, leaving out any that would end the game.
pub fn scattered(edit rng: random.Rng, length: Length, side: Side, count: Int) -> Position {
  var plain = empty_board(length, side, side)
  kinds = [Content.x, :x, :x, :x, :o, :o, :o, :o, :neutral, :hole]
  for _ in 0..count {
    square = square_at(rng.below(side), rng.below(side))
    if not plain.makes_line(:x, square) and not plain.makes_line(:o, square) {
      plain.squares[square] = kinds[rng.below(kinds.size)]
    }
  }

  plain
}

// Returns a file that has the puzzle.
pub fn drawing_of(given: Puzzle) -> Text {
  rows = given.diagram().lines()[1..].map(row => row[3..]).join("\n")
  "length: {given.position.length}\nturn: {given.attacker.symbol}\n{rows}\n"
}

// Returns the square that has a name such as c12.
pub fn named(name: Str) -> Square {
  row = name[1..].to_int() else panic("{name} isn't a square")
  square_at(row - 1, name[0] - 'a')
}

// Adds many stones for the attacker, leaving out any that would make a threat.
pub fn promising(edit rng: random.Rng, length: Length, side: Side, attacker: Player) -> Puzzle {
  var plain = scattered(edit rng, length, side, side * side / 10)
  var packed = Board.new(plain, attacker, 0)
  squares = empty_squares(plain)
  for square in rng.sample(squares, squares.size * (length - 2) / 12) {
    undo = packed.play(:attacker, square)
    if threats.main_threat(packed) is none and not plain.makes_line(attacker, square) {
      plain = plain.after(attacker, square)
    } else {
      packed.take_back(undo)
    }
  }

  Puzzle { position: plain, attacker }
}

// X has this many open threes to play, which come to nothing, and O has this many fours to throw in
// at any time. The same positions are reached in so many orders that their costs grow very large.
pub fn dead_ends(threes: Int, fours: Int) -> Text {
  rows = List.filled(threes, "..XX..#") + List.filled(fours, "OOO..##")
  rows.join("\n#######\n")
}

// X has hundreds of open threes to play, and each loses to O's fork at e24. With `has_way_out`, X
// can first take that square with a three, which is the last of all the moves to be listed.
pub fn crowded_field(has_stone: fn(Int) -> Bool, has_way_out: Bool) -> Text {
  var rows = List.filled_by(19, row => {
    List
      .filled_by(26, column => if has_stone(row) and has_stone(column) { "X" } else { "." })
      .join("")
  })

  stone = if has_way_out { "X" } else { "#" }
  for row in ["#", "#######.", "######{stone}", "#####{stone}", ".OOO..", "###.", "##."] {
    rows.push(row.pad_end(26, '#'))
  }

  rows.join("\n")
}
