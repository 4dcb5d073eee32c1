// Reads a pupil's line, such as d4,c5,c4, and checks that it can be played.
import ./position { Position, Square, square_at, square_name }
import ./puzzle { Puzzle }

// The item is as it was typed, and its number counts from 1.
pub data BadAttempt { number: Int, item: Text, problem: Problem }

pub table Problem | message: Str {
  no_square       | "isn't a square of the board"
  not_empty       | "isn't empty when it's played"
  game_over       | "comes after a line was made"
}

pub fn BadAttempt.message(self) -> Text {
  "item {@number} of --mark, \"{@item}\", {@problem.message}"
}

// Returns the moves of both players in turn, beginning with the attacker's.
pub fn parse(puzzle: Puzzle, list: Str) -> List<Square> {
  var moves = List<Square>(), board = puzzle.position, is_over = false
  for item in list.split(',') {
    number = moves.size + 1
    mover = if moves.size % 2 == 0 { puzzle.attacker } else { puzzle.attacker.opponent() }
    move = square_named(board, item) else fail BadAttempt { number, item, problem: :no_square }
    if is_over { fail BadAttempt { number, item, problem: :game_over } }
    if not board.is_empty(move) { fail BadAttempt { number, item, problem: :not_empty } }

    is_over = board.makes_line(mover, move)
    board = board.after(mover, move)
    moves.push(move)
  }

  moves
}

fn square_named(board: Position, name: Str) -> Square? {
  for row in 0..board.height {
    for column in 0..board.width {
      square = square_at(row, column)
      if square_name(square).equals_no_case_ascii(name) { return square }
    }
  }

  none
}
