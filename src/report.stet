// Words a search's outcome: a win as an exercise and its solution, or else why there's none.
import ./position { Player, Square, square_name }
import ./puzzle { Puzzle }
import ./solution { Answer, Solution, Stage, Threat, counter_threat }
import ./solver { Limits, Outcome, Win }

pub fn describe(puzzle: Puzzle, limits: Limits, outcome: Outcome) -> Text {
  attacker = puzzle.attacker.symbol
  examined = move_count(outcome.examined)
  within = if limits.within is some(moves) { " within {move_count(moves)}" } else { "" }
  match outcome.verdict {
    :win(win) => {
      var text = exercise(puzzle, win.solution)
      add_tree(edit text, puzzle, win.solution)
      text.add("\n{shortness(win)} Examined {examined}.\n")
      text
    }
    :no_chain => """
      No forcing win found: {attacker} has no chain of threats that wins{within}.
      This says nothing about who wins, since only threats were searched. Examined {examined}.

      """
    :undecided => """
      No forcing win found: the search stopped at its budget of {examined}.
      {attacker} may still have one. To search further, raise --budget.

      """
  }
}

fn shortness(win: Win) -> Str {
  if win.is_shortest {
    "No chain of threats is shorter."
  } else {
    "The budget ran out, so there may be a shorter chain."
  }
}

fn move_count(count: Int) -> Text {
  if count == 1 { "1 move" } else { "{count.with_commas()} moves" }
}

// Returns the task and the board, with nothing that gives the answer away.
pub fn exercise(puzzle: Puzzle, found: Solution) -> Text {
  goal = "{puzzle.attacker.symbol} to play and win in {move_count(found.moves())}."
  "{goal} A line of {puzzle.position.length} wins.\n\n{puzzle.diagram()}"
}

// A tree can run to many megabytes, so it's written in place.
fn add_tree(edit text: Text, puzzle: Puzzle, found: Solution) {
  text.add("\nSolution\n1. {puzzle.attacker.symbol} {square_name(found.first_move)}")
  if found.stages.is_empty() {
    text.add(" wins\n")
    return
  }

  var arrivals = List.filled(found.stages.size, 0)
  for stage in found.stages {
    for answer in stage.answers { arrivals[answer.next] += 1 }
  }

  var writer = Writer {
    stages: found.stages,
    attacker: puzzle.attacker,
    arrivals,
    text: replace(edit text, ""),
  }

  writer.add_stage(found.stages.size - 1, 1)
  text = take writer.text
}

// A stage that several answers lead to is written out once, with a label for the others to cite.
type Writer {
  stages: [Stage],
  attacker: Player,
  arrivals: List<Int>,
  labels: Map<Size, Int> = Map(),
  text: Text,
}

// Finishes the line of the move that led to the stage, and adds a line for each defense.
fn Writer.add_stage(edit self, index: Size, move_number: Int) {
  stage = @stages[index]
  if stage.threat is :two_lines(_, _) {
    @text.add(", and wins at {finish_names(stage.threat)}\n")
    return
  }

  if @labels.get(index) is some(label) {
    @text.add(", as in [{label}]\n")
    return
  }

  @text.add(", threatening {plan(stage.threat)}")
  if @arrivals[index] > 1 {
    label = @labels.size + 1
    @labels[index] = label
    @text.add(" [{label}]")
  }

  @text.add("\n")
  defender = @attacker.opponent()
  indent = "  ".repeat(move_number)
  for answer in stage.answers {
    @text.add("{indent}{defender.symbol} {square_name(answer.defense)}")
    if counter_threat(stage.position, defender, answer.defense) is some(square) {
      @text.add(", threatening {square_name(square)}")
    }

    @text.add(": {move_number + 1}. {@attacker.symbol} {square_name(answer.reply)}")
    @add_stage(answer.next, move_number + 1)
  }

  @text.add("{indent}{defender.symbol} elsewhere: {move_number + 1}. ")
  @text.add("{@attacker.symbol} {carried_out(stage.threat)}\n")
}

fn plan(threat: Threat) -> Text {
  match threat {
    :fork(square, _, _) => "a fork at {square_name(square)}"
    :line(_) | :two_lines(_, _) => finish_names(threat)
  }
}

fn carried_out(threat: Threat) -> Text {
  match threat {
    :fork(square, _, _) => "{square_name(square)}, and wins at {finish_names(threat)}"
    :line(_) | :two_lines(_, _) => "{finish_names(threat)} wins"
  }
}

fn finish_names(threat: Threat) -> Text {
  match threat {
    :line(square) => square_name(square)
    :two_lines(a, b) | :fork(_, a, b) => "{square_name(a)} or {square_name(b)}"
  }
}
