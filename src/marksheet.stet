// Words an answer key, and the marks of a pupil's moves.
import ./key { Quickest }
import ./marks { Ending, Marking }
import ./position { Player, square_name }
import ./words { move_count, square_list, within_clause }

pub const notice = "The budget ran out, so this answer is unfinished. Raise --budget, or look fewer moves ahead with --within.\n"

pub fn key_line(attacker: Player, quickest: Quickest) -> Text {
  squares = square_list(quickest.moves[0], quickest.moves[1..])
  starts = if quickest.moves.size == 1 { "{squares} only" } else { squares }
  "{attacker.symbol} wins in {move_count(quickest.length)}, starting at {starts}.\n"
}

pub fn mark_lines(attacker: Player, within: Int?, marking: Marking) -> Text {
  var text = ""
  for index, mark in marking.marks {
    ending = ending_words(mark.ending, attacker.opponent(), within)
    text.add("{index + 1}. {attacker.symbol} {square_name(mark.move)} {ending}.\n")
    if mark.better is some(better) {
      text.add(
        "  Better is {square_name(better.move)}, which wins in {move_count(better.length)}.\n"
      )
    }
  }

  if marking.status is :unfinished { text.add(notice) }
  text
}

fn ending_words(ending: Ending, defender: Player, within: Int?) -> Text {
  limit = within_clause(within)
  match ending {
    :makes_line => "makes a line"
    :allows_line(square) =>
      "breaks the chain: it lets {defender.symbol} make a line at {square_name(square)}"
    :no_threat => "breaks the chain: it leaves no threat"
    :too_slow => "is too slow to win{limit}"
    :refuted(defense) => "breaks the chain: after {defender.symbol} {square_name(defense)}, no chain of threats wins{limit}"
    :wins(length) => "wins in {move_count(length)}"
  }
}
