import ./puzzle

// Returns the names of the empty squares where the player would make a line of three.
fn winning_squares(drawing: Str, player: Player) -> Text {
  board = puzzle.parse("length: 3\n{drawing}").position
  List
    .filled_by(square_count, square => square)
    .filter(square => board.is_empty(square) and board.makes_line(player, square))
    .map(square => square_name(square))
    .join(" ")
}

test "a line runs in any of four directions, and can be finished in the middle" {
  expect winning_squares(".XX.", :x) == "a1 d1"
  expect winning_squares("X\n.\nX", :x) == "a2"
  expect winning_squares("X..\n.X.\n...", :x) == "c3"
  expect winning_squares("...\n.X.\nX..", :x) == "c1"
}

test "a line that's too long still wins" { expect winning_squares("XX.XX", :x) == "c1" }

test "a neutral stone counts for both players, and an opponent's doesn't" {
  expect winning_squares(".X*.\n####\n.*O.", :x) == "a1 d1"
  expect winning_squares(".X*.\n####\n.*O.", :o) == "a3 d3"
}

test "no line crosses a hole or the edge" {
  expect winning_squares("X#X.", :x) == ""
  expect winning_squares("{"#".repeat(24)}XX\n.{"#".repeat(25)}", :x) == ""
}
