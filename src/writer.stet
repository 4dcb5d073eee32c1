// Writes out a solution's tree, with a line for each defense or for several that share one.
import ./labels { Citations, citations }
import ./position { Player, Square, square_count, square_name }
import ./puzzle { Puzzle }
import ./sharing { Matcher, lines_for, untold }
import ./solution { Solution, Stage, Threat }
import ./transcript { Due, Phrase, Progress, Transcript, progress_after, wording }
import ./words { square_list }

// A tree can run to many megabytes, so it's written in place.
pub fn add_tree(edit text: Text, puzzle: Puzzle, found: Solution) {
  claim any said: Transcript {
    text.bytes == old text.bytes + tree_text(said, found, puzzle.attacker)
      and (found.stages.is_empty() or said.tells(found.stages, puzzle.attacker))
  }

  text.add("\nSolution\n1. {puzzle.attacker.symbol} {square_name(found.first_move)}")
  if found.stages.is_empty() {
    text.add(" wins\n")
    return
  }

  var matcher = Matcher.new(found.stages, puzzle.attacker.opponent())
  var writer = Writer {
    stages: found.stages,
    attacker: puzzle.attacker,
    citations: citations(edit matcher),
    heading: proof_only(text.bytes),
    text: replace(edit text, ""),
  }

  writer.add_stage(found.stages.size - 1, 1, edit matcher)
  text = take writer.text
}

pub spec fn tree_text(said: Transcript, found: Solution, attacker: Player) -> [u8] {
  rest = if found.stages.is_empty() { " wins\n" } else { said.text(attacker) }
  "\nSolution\n1. " + attacker.symbol + " " + square_name(found.first_move) + rest
}

// A stage that several lines lead to is written out once, with a label for the others to cite.
type Writer {
  stages: [Stage],
  attacker: Player,
  citations: Citations,
  labels: Map<Size, Int> = Map(),
  text: Text,
  heading: ProofOnly<List<u8>>,
  said: ProofOnly<Transcript> = proof_only(Transcript { phrases: [] }),
}
  claim @text.bytes == @heading + @said.text(@attacker)

// A reader has followed all that was said, takes each label as it's meant, and expects this next.
spec fn Writer.is_at(self, due: [Due]) -> Bool {
  @progress() is some(progress)
    and progress.due == due
    and progress.labeled.size == @labels.size
    and every index, label in @labels {
      progress.labeled.get(label - 1) == index and @citations.is_cited.get(index) == true
    }
}

spec fn Writer.progress(self) -> Progress? { progress_after(@said.phrases, @stages, @attacker) }

spec fn Writer.due_later(self) -> [Due] {
  progress = @progress() else return []
  progress.due[..max(progress.due.size - 1, 0)]
}

// Finishes the line of the move that led to the stage, and adds the lines of its defenses.
fn Writer.add_stage(edit self, index: Size, number: Int, edit matcher: Matcher) {
  spec later = (old self).due_later()
  proved require @is_at(@due_later() + [Due { stage: index, number, left: none }])
  proved require matcher.is_for(@stages, @attacker.opponent())
    and @citations.are_true(@stages, @attacker.opponent())
  claim @is_at(later)
  claim matcher.is_for(@stages, @attacker.opponent()) and @citations == old @citations
  claim @stages == old @stages and @attacker == old @attacker and @heading == old @heading

  if @citations.written_as[index] is some(written) and @labels.get(written) is some(label) {
    return @say(:as_in(label))
  }

  stage = @stages[index]
  if stage.threat is :two_lines(a, b) { return @say(:wins_at(a, b)) }

  if @citations.is_cited[index] { @labels[index] = @labels.size + 1 }
  @say(:threatening(stage.threat, @labels.get(index)))
  lines = matcher.lines_of(index)
  spec var left = range_list(0, stage.answers.size)
  for done, line in lines {
    invariant @is_at(later + [Due { stage: index, number, left }])
    invariant lines[done..] == lines_for(@stages, @attacker.opponent(), stage, left)

    spec left = untold(@stages, @attacker.opponent(), stage, left)
    (answer, counter) = (stage.answers[line.first], matcher.counters[index][line.first])
    others = line.sharers.map(nth => stage.answers[nth].defense)
    @say(:answer(number, answer.defense, others, counter, answer.reply))
    @add_stage(answer.next, number + 1, edit matcher)
  }

  @say(:elsewhere(number, stage.threat))
}

fn Writer.say(edit self, phrase: Phrase) {
  claim @said.phrases == old @said.phrases + [phrase]
  claim @progress() == (old self).progress()?.after(phrase, @stages, @attacker)
  claim identical(self, Writer { ..old self, text: @text, said: @said })

  add_phrase(edit @text, phrase, @attacker)
  @said = proof_only(Transcript { phrases: @said.phrases + [phrase] })
}

fn add_phrase(edit text: Text, phrase: Phrase, attacker: Player) {
  claim text.bytes == old text.bytes + wording(phrase, attacker)

  defender = attacker.opponent()
  match phrase {
    :threatening(threat, label) => {
      text.add(", threatening {plan(threat)}")
      if label is some(number) { text.add(" [{number}]") }
      text.add("\n")
    }
    :wins_at(a, b) => text.add(", and wins at {square_name(a)} or {square_name(b)}\n")
    :as_in(label) => text.add(", as in [{label}]\n")
    :answer(number, defense, others, counter, reply) => {
      text.add("{indent(number)}{defender.symbol} {square_list(defense, others)}")
      if counter is some(square) { text.add(", threatening {square_name(square)}") }
      text.add(": {number + 1}. {attacker.symbol} {square_name(reply)}")
    }
    :elsewhere(number, threat) => {
      text.add("{indent(number)}{defender.symbol} elsewhere: {number + 1}. ")
      text.add("{attacker.symbol} {carried_out(threat)}\n")
    }
  }
}

// Indents are cut from this only for speed, since building each one would allocate for every line.
// A level takes two blanks, and two squares of the board, so there's enough for the deepest.
const blanks = " ".repeat(square_count)

fn indent(level: Int) -> Str {
  claim result == "  ".repeat(level)

  blanks[..2 * level]
}

fn plan(threat: Threat) -> Text {
  claim result.bytes == transcript.aim(threat)

  match threat {
    :fork(square, _, _) => "a fork at {square_name(square)}"
    :line(_) | :two_lines(_, _) => finish_names(threat)
  }
}

fn carried_out(threat: Threat) -> Text {
  claim result.bytes == transcript.finish(threat)

  match threat {
    :fork(square, _, _) => "{square_name(square)}, and wins at {finish_names(threat)}"
    :line(_) | :two_lines(_, _) => "{finish_names(threat)} wins"
  }
}

fn finish_names(threat: Threat) -> Text {
  match threat {
    :line(square) => square_name(square)
    :two_lines(a, b) | :fork(_, a, b) => "{square_name(a)} or {square_name(b)}"
  }
}
