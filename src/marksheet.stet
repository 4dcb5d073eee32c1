// Words an answer key.
import ./key { Quickest }
import ./position { Player, square_name }
import ./report { move_count }

pub const notice =
  "The budget ran out, so this answer is unfinished. To search further, raise --budget.\n"

pub fn key_line(attacker: Player, quickest: Quickest) -> Text {
  names = quickest.moves.map(move => square_name(move))
  (others, last) = (names[..names.size - 1], names[names.size - 1])
  starts = if others.is_empty() { "{last} only" } else { "{others.join(", ")} or {last}" }
  "{attacker.symbol} wins in {move_count(quickest.length)}, starting at {starts}.\n"
}
