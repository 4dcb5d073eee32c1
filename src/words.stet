// The phrases that reports, solutions, keys and marks have in common.
import ./position { Square, square_name }
import ./transcript { alternatives }

pub fn move_count(count: Int) -> Text {
  if count == 1 { "1 move" } else { "{count.with_commas()} moves" }
}

// Returns words to end a sentence with, such as " within 4 moves", or nothing if there's no limit.
pub fn within_clause(within: Int?) -> Text {
  if within is some(moves) { " within {move_count(moves)}" } else { "" }
}

// Returns a list such as "c4", "c4 or b3" or "c4, c3 or b3".
pub fn square_list(first: Square, others: [Square]) -> Text {
  claim result.bytes == square_name(first).bytes + alternatives(others)

  var list = square_name(first)
  last = others.last() else return list
  for square in others[..others.size - 1] { list.add(", {square_name(square)}") }
  list.add(" or {square_name(last)}")
  list
}
