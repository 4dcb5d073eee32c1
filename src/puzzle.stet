// Reads and draws the position that's to be solved.
import ./grid { is_framed }
import ./position { Content, Length, Player, Position, max_side, square_at, square_count }

// It's the attacker's turn.
pub data Puzzle { position: Position, attacker: Player }

pub data BadPuzzle { line_number: Int?, problem: Problem }

pub table Problem  | message: Str {
  unknown_setting  | "the only settings are length and turn"
  repeated_setting | "this setting was already given"
  bad_length       | "the length has to be from 3 to 9"
  bad_turn         | "the turn has to be X or O"
  row_apart        | "this row is apart from the rows above it, so give one board, with no gaps"
  unknown_symbol   | "draw each square as X, O, . (empty), * (neutral) or # (a hole)"
  too_large        | "a board can have at most 26 rows and 26 columns"
  uneven_rows      | "this row isn't as long as the first"
  no_board         | "there's no board"
  game_over        | "the game is over, since this row has part of a winning line"
}

pub fn BadPuzzle.message(self) -> Text {
  if @line_number is some(number) { "line {number}: {@problem.message}" } else { @problem.message }
}

const default_length = 5
const line_ends = ascii_set("\r\n")

// What has been read so far.
type Draft { length: Length? = none, attacker: Player? = none, rows: List<Row> = [] }
  claim every row in @rows { row.contents.size == @rows[0].contents.size }

type Row { line_number: Int, contents: List<Content> }

pub fn parse(text: Str) -> Puzzle {
  claim if succeeds {
    is_framed(result.position) and position.is_unfinished(result.position)
  }

  // The board's rows are one unbroken run of lines, and no other line is a row.
  claim if succeeds {
    last Draft.finish(draft) returned _
      and has_rows_at(tidy(text).split_in(line_ends), draft.first_index(), result.position.height)
  }

  var draft = Draft {}
  tidied = tidy(text)
  lines = tidied.split_in(line_ends)
  for index, line in lines {
    invariant draft.first_index() + draft.rows.size <= index
    invariant has_rows_at(lines[..index], draft.first_index(), draft.rows.size)

    (uncommented, _) = line.cut_text("//")
    if uncommented.is_blank() { continue }
    match uncommented.cut(':') {
      (name, some(value)) => draft.set(name.trim(), value.trim())
      (row, none) => draft.add_row(index + 1, row.trim())
    } catch problem {
      fail BadPuzzle { line_number: index + 1, problem }
    }
  }

  draft.finish()
}

fn tidy(text: Str) -> Text { text.trim_prefix("\u{feff}").replace("\r\n", "\n") }

spec fn has_rows_at(lines: [Str], first: Int, count: Int) -> Bool {
  every index, line in lines { is_row(line) == (first <= index < first + count) }
}

// It isn't blank, a comment or a setting.
spec fn is_row(line: Str) -> Bool {
  uncommented = line.cut_text("//").0
  not uncommented.is_blank() and not uncommented.has(':')
}

spec fn Draft.first_index(self) -> Int {
  if @rows.is_empty() { 0 } else { @rows[0].line_number - 1 }
}

fn Draft.set(edit self, name: Str, value: Str) {
  match name {
    "length" => {
      if @length is not none { fail Problem.repeated_setting }
      number = value.to_int() else fail Problem.bad_length
      @length = Length.of(number) else fail Problem.bad_length
    }
    "turn" => {
      if @attacker is not none { fail Problem.repeated_setting }
      @attacker = Player.all.first_where(player => player.symbol.equals_no_case_ascii(value))
        else fail Problem.bad_turn
    }
    else => fail Problem.unknown_setting
  }
}

fn Draft.add_row(edit self, line_number: Int, drawing: Str) {
  if @rows.first() is some(first) and line_number != first.line_number + @rows.size {
    fail Problem.row_apart
  }

  var contents = List<Content>()
  for symbol in drawing.bytes {
    if symbol is ' ' | '\t' { continue }
    content = Content.all.first_where(each => each.symbol[0] == symbol.upper_ascii())
      else fail Problem.unknown_symbol
    contents.push(content)
  }

  if contents.size > max_side or @rows.size == max_side { fail Problem.too_large }
  if @rows.first() is some(first) and first.contents.size != contents.size {
    fail Problem.uneven_rows
  }

  @rows.push(Row { line_number, contents })
}

fn Draft.finish(self) -> Puzzle {
  claim if succeeds {
    is_framed(result.position) and position.is_unfinished(result.position)
  }

  claim if succeeds {
    result.position.height == @rows.size and every row_index, row in @rows {
      result.position.width == row.contents.size and every column, content in row.contents {
        result.position.squares[position.stride * row_index + column] == content
      }
    }
  }

  first = @rows.first() else fail BadPuzzle { line_number: none, problem: :no_board }
  var board = Position {
    length: @length else default_length,
    width: first.contents.size,
    height: @rows.size,
    squares: [Content.hole; square_count],
  }

  for row_index, row in @rows {
    for column, content in row.contents { board.squares[square_at(row_index, column)] = content }
  }

  if board.finished_line() is some(square) {
    fail BadPuzzle { line_number: @rows[square / position.stride].line_number, problem: :game_over }
  }

  Puzzle { position: board, attacker: @attacker else :x }
}

// Draws the board, with a letter over each column and a number beside each row.
pub fn Puzzle.diagram(self) -> Text {
  var drawing = "  "
  for column in 0..@position.width { drawing.add(" {Char('a' + u8(column))}") }
  for row in 0..@position.height {
    drawing.add("\n{"{row + 1}".pad_start(2)}")
    for column in 0..@position.width {
      drawing.add(" {@position.at(square_at(row, column)).symbol}")
    }
  }

  drawing + "\n"
}
