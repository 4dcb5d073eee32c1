// Reads a pupil's line, such as d4,c5,c4, and checks that it can be played.
import ./position { Player, Position, is_line, Square, square_at, square_name }
import ./puzzle { Puzzle }

// The item is as it was typed, and its number counts from 1.
pub data BadAttempt { number: Int, item: Text, problem: Problem }

pub table Problem | message: Str {
  no_square       | "isn't a square of the board"
  not_empty       | "isn't empty when it's played"
  game_over       | "comes after a line was made"
}

pub fn BadAttempt.message(self) -> Text {
  "item {@number} of --mark, \"{@item}\", {@problem.message}"
}

// Returns the moves of both players in turn, beginning with the attacker's.
pub fn parse(puzzle: Puzzle, list: Str) -> List<Square> {
  claim if succeeds { is_legal(puzzle, result) }

  var moves = List<Square>(), board = puzzle.position, is_over = false
  for item in list.split(',') {
    invariant is_legal(puzzle, moves) and board == position_after(puzzle, moves, moves.size)
    invariant is_over == (moves.size > 0 and ends_game(puzzle, moves, moves.size - 1))

    number = moves.size + 1
    mover = if moves.size % 2 == 0 { puzzle.attacker } else { puzzle.attacker.opponent() }
    move = square_named(board, item) else fail BadAttempt { number, item, problem: :no_square }
    if is_over { fail BadAttempt { number, item, problem: :game_over } }
    if not board.is_empty(move) { fail BadAttempt { number, item, problem: :not_empty } }

    is_over = board.makes_line(mover, move)
    board = board.after(mover, move)
    proof later_moves_change_nothing(puzzle, moves, move, moves.size)
    moves.push(move)
  }

  moves
}

fn square_named(board: Position, name: Str) -> Square? {
  for row in 0..board.height {
    for column in 0..board.width {
      square = square_at(row, column)
      if square_name(square).equals_no_case_ascii(name) { return square }
    }
  }

  none
}

// Each move is on an empty square, and only the last may make a line.
pub spec fn is_legal(puzzle: Puzzle, line: [Square]) -> Bool {
  every index, move in line {
    position_after(puzzle, line, index).is_empty(move)
      and (index == line.size - 1 or not ends_game(puzzle, line, index))
  }
}

spec fn ends_game(puzzle: Puzzle, line: [Square], index: Int) -> Bool {
  line.get(index) is some(move)
    and is_line(position_after(puzzle, line, index), player_of(puzzle, index), move)
}

// The position after this many of the line's moves.
pub spec fn position_after(puzzle: Puzzle, line: [Square], count: Int) -> Position {
  if not (1 <= count <= line.size) { return puzzle.position }
  position_after(puzzle, line, count - 1).after(player_of(puzzle, count - 1), line[count - 1])
}

spec fn player_of(puzzle: Puzzle, index: Int) -> Player {
  if index % 2 == 0 { puzzle.attacker } else { puzzle.attacker.opponent() }
}

proof fn later_moves_change_nothing(puzzle: Puzzle, line: [Square], move: Square, count: Int) {
  require 0 <= count <= line.size
  claim every earlier in 0..=count {
    position_after(puzzle, line + [move], earlier) == position_after(puzzle, line, earlier)
  }

  if count > 0 { later_moves_change_nothing(puzzle, line, move, count - 1) }
}
