import ./position { square_at }

table rows_and_columns(direction: Direction) -> (Int, Int) {
  :row          => (0, 1)
  :column       => (1, 0)
  :diagonal     => (1, 1)
  :antidiagonal => (1, -1)
}

// Two diagonals share a word, so this is what keeps a packed line from crossing an edge.
test "on the largest board, squares are neighbors in a packed line just if they're so on the board" {
  for direction in Direction.all {
    (down, across) = rows_and_columns(direction)
    for row in 0..max_side {
      for column in 0..max_side {
        square = square_at(row, column)
        (index, place) = (line_through(square, direction), place_of(square, direction))
        expect square_on(index, place) == square and place < max_side

        next = square_on(index, place + 1)
        if row + down < max_side and 0 <= column + across < max_side {
          expect next == square_at(row + down, column + across)
        } else {
          expect place + 1 == max_side or next % stride >= max_side
        }
      }
    }
  }
}
