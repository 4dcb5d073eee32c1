import random
import ./position { Length, Side, square_name }
import ./samples { named, scattered }

test "settings, comments and spaces are read" {
  puzzle = parse("\u{feff}// A comment: here\nlength: 3\r\nturn : o\n\nX . #\n*o. // two\n")
  expect puzzle.position.length == 3 and puzzle.attacker == :o
  expect puzzle.diagram() == "   a b c\n 1 X . #\n 2 * O .\n"
}

test "rows that end in a carriage return aren't joined into one" {
  expect parse("XXX\rX..\r").diagram() == "   a b c\n 1 X X X\n 2 X . .\n"
}

test "by default X is to play, and five in a line wins" {
  puzzle = parse(".")
  expect puzzle.position.length == 5 and puzzle.attacker == :x
}

test "each mistake is reported with its line" {
  expect parse(".\nsize: 3") fails BadPuzzle { line_number: 2, problem: :unknown_setting }
  expect parse(each("turn: X\nturn: X", "length: 4\nlength: 4")) fails BadPuzzle {
    line_number: 2,
    problem: :repeated_setting,
  }

  expect parse("length: {each("2", "10", "five", "")}") fails BadPuzzle {
    line_number: 1,
    problem: :bad_length,
  }

  expect parse("turn: *") fails BadPuzzle { line_number: 1, problem: :bad_turn }
  expect parse("..\n.é") fails BadPuzzle { line_number: 2, problem: :unknown_symbol }
  expect parse("\n..\n.") fails BadPuzzle { line_number: 3, problem: :uneven_rows }
  expect parse("..\n\n.") fails BadPuzzle { line_number: 3, problem: :row_apart }
  expect parse("turn: X\n..\nturn: X\n..") fails BadPuzzle {
    line_number: 3,
    problem: :repeated_setting,
  }

  expect parse("length: 4\n") fails BadPuzzle { line_number: none, problem: :no_board }
}

test "a board has at most 26 rows and columns" {
  largest = parse("{".".repeat(26)}\n".repeat(26)).position
  expect largest.width == 26 and largest.height == 26
  expect parse(".".repeat(27)) fails BadPuzzle { line_number: 1, problem: :too_large }
  expect parse(".\n".repeat(27)) fails BadPuzzle { line_number: 27, problem: :too_large }
}

test "a game that's over is refused, even if the line is all neutral" {
  expect parse("length: 3\n...\n{each("XXX", "O*O", "***")}") fails BadPuzzle {
    line_number: 3,
    problem: :game_over,
  }
}

test "any text is either read or refused" (text: Text) {
  _ = parse(text) catch _ { return }
}

test "a diagram has each square under its letter and beside its number, and reads back" (
  seed: u32,
  length: Length,
  side: Side,
) {
  var rng = random.new(seed)
  board = scattered(edit rng, length, side, side * side / 2)
  diagram = Puzzle { position: board, attacker: :x }.diagram()
  rows = diagram.lines().map(line => line.words().list())
  expect rows.size == side + 1 and rows[0].size == side

  var drawing = "length: {length}\n"
  for row in rows[1..] {
    for column, letter in rows[0] {
      name = "{letter}{row[0]}"
      expect board.at(named(name)).symbol == row[column + 1] and square_name(named(name)) == name
    }

    drawing.add("{row[1..].join(" ")}\n")
  }

  expect parse(drawing).position == board
}

const fillers: List<Text> = ["", " \t", "\u{a0}", "// X.O", "  // A comment: here"]

test "a board reads as it was drawn, whatever its spaces, comments and line endings" (
  seed: u32,
  side: Side,
) {
  var rng = random.new(seed)
  board = scattered(edit rng, 4, side, side * side / 2)
  ending = each("\n", "\r\n", "\r")
  var lines: List<Text> = ["length: 4"]
  lines.append(rng.sample(fillers, rng.below(4)))
  for row in 0..side {
    symbols = List.filled_by(side, column => board.at(square_at(row, column)).symbol)
    lines.push(symbols.join(["", " ", "\t"][rng.below(3)]) + ["", " // X"][rng.below(2)])
  }

  drawing = lines.join(ending)
  expect parse(drawing).position == board and parse(drawing + ending).position == board
  after = rng.sample(fillers + ["turn: O"], rng.between(1, 4)).join(ending)
  expect parse("{drawing}{ending}{after}").position == board
  expect refusal("{drawing}{ending}?")
    == BadPuzzle { line_number: lines.size + 1, problem: :unknown_symbol }
}

test "a row that's apart from the rest is refused, whatever the gap is or else is wrong with it" (
  seed: u32,
  height: Side,
) {
  var rng = random.new(seed), lines = List.filled_by(rng.below(3), _ => fillers[rng.below(5)])
  lines.append(List.filled(height, "X.O"))
  gap = rng.sample(fillers + ["length: 3", "turn: O"], rng.between(1, 4))
  lines.append(gap)
  lines.push(each("X.O", "X.O // Exercise 2", "X.", "?", ".".repeat(27)))
  expect refusal(lines.join(each("\n", "\r\n", "\r")))?.message()
    == "line {lines.size}: this row is apart from the rows above it, so give one board, with no gaps"
}

test "only a space or a tab is passed over between two squares of a row" {
  for code in 0..=0xffff {
    between = Char.of(u32(code)) else continue
    board = parse("X{between}O").position catch _ { continue }
    expect (board.width == 2) == (between is ' ' | '\t')
  }
}

fn refusal(text: Str) -> BadPuzzle? {
  _ = parse(text) catch bad { return bad }
  none
}
