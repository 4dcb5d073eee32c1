// Words a search's outcome: a win as an exercise and its solution, or else why there's none.
import ./position { Player, Square, square_name }
import ./puzzle { Puzzle }
import ./solution { Answer, Solution, Stage, Threat, counter_threat }
import ./solver { Outcome }

pub fn describe(puzzle: Puzzle, outcome: Outcome) -> Text {
  attacker = puzzle.attacker.symbol
  examined =
    "{outcome.examined.with_commas()} {if outcome.examined == 1 { "move" } else { "moves" }}"
  match outcome.verdict {
    :win(found) => "{exercise(puzzle, found)}\n{tree(puzzle, found)}\nExamined {examined}.\n"
    :no_chain => """
      No forcing win found: {attacker} has no winning chain of threats. Examined {examined}.
      This says nothing about who wins, since only threats were searched.

      """
    :undecided => """
      No forcing win found: the search stopped at its budget of {examined}.
      {attacker} may still have one. To search further, raise --budget.

      """
  }
}

fn exercise(puzzle: Puzzle, found: Solution) -> Text {
  goal = "{puzzle.attacker.symbol} to play and win in {found.moves().with_noun("move", "moves")}."
  "{goal} A line of {puzzle.position.length} wins.\n\n{puzzle.diagram()}"
}

fn tree(puzzle: Puzzle, found: Solution) -> Text {
  opening = "Solution\n1. {move_name(puzzle.attacker, found.first_move)}"
  if found.stages.is_empty() { return "{opening} wins\n" }

  var arrivals = List.filled(found.stages.size, 0)
  for stage in found.stages {
    for answer in stage.answers { arrivals[answer.next] += 1 }
  }

  var writer = Writer { stages: found.stages, attacker: puzzle.attacker, arrivals, text: opening }
  writer.add_stage(found.stages.size - 1, 1)
  take writer.text
}

// A stage that several answers lead to is written out once, with a label for the others to cite.
type Writer {
  stages: [Stage],
  attacker: Player,
  arrivals: List<Int>,
  labels: Map<Size, Int> = Map(),
  text: Text,
}

// Finishes the line of the move that led to the stage, and adds a line for each defense.
fn Writer.add_stage(edit self, index: Size, move_number: Int) {
  stage = @stages[index]
  if stage.threat is :two_lines(_, _) {
    @text.add(", and wins at {finish_names(stage.threat)}\n")
    return
  }

  if @labels.get(index) is some(label) {
    @text.add(", as in [{label}]\n")
    return
  }

  @text.add(", threatening {plan(stage.threat)}")
  if @arrivals[index] > 1 {
    label = @labels.size + 1
    @labels[index] = label
    @text.add(" [{label}]")
  }

  @text.add("\n")
  indent = "  ".repeat(move_number)
  for answer in stage.answers {
    @text.add("{indent}{@defense_name(stage, answer.defense)}: ")
    @text.add("{move_number + 1}. {move_name(@attacker, answer.reply)}")
    @add_stage(answer.next, move_number + 1)
  }

  @text.add("{indent}{@attacker.opponent().symbol} elsewhere: {move_number + 1}. ")
  @text.add("{@attacker.symbol} {carried_out(stage.threat)}\n")
}

fn Writer.defense_name(self, stage: Stage, defense: Square) -> Text {
  defender = @attacker.opponent()
  name = move_name(defender, defense)
  square = counter_threat(stage.position, defender, defense) else return name
  "{name}, threatening {square_name(square)}"
}

fn move_name(player: Player, square: Square) -> Text { "{player.symbol} {square_name(square)}" }

fn plan(threat: Threat) -> Text {
  match threat {
    :fork(square, _, _) => "a fork at {square_name(square)}"
    :line(_) | :two_lines(_, _) => finish_names(threat)
  }
}

fn carried_out(threat: Threat) -> Text {
  match threat {
    :fork(square, _, _) => "{square_name(square)}, and wins at {finish_names(threat)}"
    :line(_) | :two_lines(_, _) => "{finish_names(threat)} wins"
  }
}

fn finish_names(threat: Threat) -> Text {
  match threat {
    :line(square) => square_name(square)
    :two_lines(a, b) | :fork(_, a, b) => "{square_name(a)} or {square_name(b)}"
  }
}
