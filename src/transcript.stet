// The phrases that a solution is printed in, and what it means for them to tell a whole tree.
import ./game { has_no_line_square, wins_at }
import ./position { Player, Square, square_name }
import ./sharing { are_alike, share_line }
import ./solution { Stage, Threat }

// It holds just what's printed. The number is that of the attacker's move that is being defended
// against, and also says how far the line is indented. `others` are the defenses that share a line.
pub type Phrase =
  | threatening(Threat, label: Int?)
  | wins_at(Square, Square)
  | as_in(label: Int)
  | answer(
    number: Int,
    defense: Square,
    others: List<Square>,
    counter_threat: Square?,
    reply: Square,
  )
  | elsewhere(number: Int, Threat)

// All that's printed after the first move.
pub spec data Transcript { phrases: List<Phrase> }

// A reader goes through the phrases in order, and knows at each which part of the tree is due: the
// last in this list. Label 1 stands for the first stage in `labeled`, and so on.
pub spec data Progress { due: List<Due>, labeled: List<Int> }

// The stage that a move has led to, or else the places of its answers that are left to tell.
pub spec data Due { stage: Int, number: Int, left: List<Int>? }

// The phrases have all of the tree and nothing else.
pub spec fn Transcript.tells(self, stages: [Stage], attacker: Player) -> Bool {
  progress_after(@phrases, stages, attacker) is some(progress) and progress.due.is_empty()
}

// This is none if any phrase isn't the one that was due.
pub spec fn progress_after(phrases: [Phrase], stages: [Stage], attacker: Player) -> Progress? {
  last = phrases.last() else return Progress {
    due: [Due { stage: stages.size - 1, number: 1, left: none }],
    labeled: [],
  }

  before = try progress_after(phrases[..phrases.size - 1], stages, attacker)
  before.after(last, stages, attacker)
}

pub spec fn Progress.after(self, phrase: Phrase, stages: [Stage], attacker: Player) -> Progress? {
  next = try @due.last()
  stage = try stages.get(next.stage)
  rest = Progress { due: @due[..@due.size - 1], labeled: @labeled }
  if next.left is some(left) {
    rest.after_defense(phrase, stages, stage, next, left, attacker.opponent())
  } else {
    rest.after_stage(phrase, stages, stage, next, attacker.opponent())
  }
}

spec fn Progress.after_stage(
  self,
  phrase: Phrase,
  stages: [Stage],
  stage: Stage,
  next: Due,
  defender: Player,
) -> Progress? {
  match phrase {
    :wins_at(a, b) if stage.threat == :two_lines(a, b) => self
    :as_in(label)
      if @labeled.get(label - 1) is some(cited)
        and (cited == next.stage or are_alike(stages, defender, cited, next.stage)) => self
    :threatening(threat, label) if threat == stage.threat => {
      if label is some(number) and number != @labeled.size + 1 { return none }
      Progress {
        due: @due + [Due { ..next, left: range_list(0, stage.answers.size) }],
        labeled: if label is none { @labeled } else { @labeled + [next.stage] },
      }
    }
    else => none
  }
}

// A line tells the first answer that's left, and each other that would be told in the same words.
spec fn Progress.after_defense(
  self,
  phrase: Phrase,
  stages: [Stage],
  stage: Stage,
  next: Due,
  left: [Int],
  defender: Player,
) -> Progress? {
  match (phrase, left.first()) {
    (:elsewhere(number, threat), none) if number == next.number and threat == stage.threat => self
    (:answer(number, defense, others, counter, reply), some(first)) if number == next.number => {
      answer = try stage.answers.get(first)
      if defense != answer.defense or reply != answer.reply { return none }
      if not is_counter_threat(counter, stage, defender, defense) { return none }
      sharers = left[1..].filter(other => share_line(stages, defender, stage, first, other))
      if not are_defenses(others, stage, sharers) { return none }
      untold = left[1..].filter(other => not share_line(stages, defender, stage, first, other))
      deeper = Due { stage: answer.next, number: number + 1, left: none }
      Progress { due: @due + [Due { ..next, left: untold }, deeper], labeled: @labeled }
    }
    else => none
  }
}

spec fn are_defenses(squares: [Square], stage: Stage, places: [Int]) -> Bool {
  squares.size == places.size
    and every at, nth in places { stage.answers.get(nth)?.defense == squares[at] }
}

// A defense is said to threaten a square exactly when it threatens to make a line.
pub spec fn is_counter_threat(
  counter: Square?,
  stage: Stage,
  defender: Player,
  defense: Square,
) -> Bool {
  defended = stage.position.after(defender, defense)
  if counter is some(square) { return wins_at(defended, defender, square) }
  has_no_line_square(defended, defender) or not has_no_line_square(stage.position, defender)
}

pub spec fn Transcript.text(self, attacker: Player) -> [u8] {
  @phrases.flat_map(phrase => wording(phrase, attacker))
}

pub spec fn wording(phrase: Phrase, attacker: Player) -> [u8] {
  match phrase {
    :threatening(threat, label) => ", threatening "
      + aim(threat)
      + (if label is some(number) { " [" + signed_decimal(number) + "]" } else { "" })
      + "\n"
    :wins_at(a, b) => ", and wins at " + either(a, b) + "\n"
    :as_in(label) => ", as in [" + signed_decimal(label) + "]\n"
    :answer(number, defense, others, counter_threat, reply) => defender_turn(number, attacker)
      + name(defense)
      + alternatives(others)
      + (if counter_threat is some(square) { ", threatening " + name(square) } else { "" })
      + attacker_turn(number + 1, attacker)
      + name(reply)
    :elsewhere(number, threat) => defender_turn(number, attacker)
      + "elsewhere"
      + attacker_turn(number + 1, attacker)
      + finish(threat)
      + "\n"
  }
}

pub spec fn aim(threat: Threat) -> [u8] {
  match threat {
    :line(square) => name(square)
    :two_lines(a, b) => either(a, b)
    :fork(square, _, _) => "a fork at " + name(square)
  }
}

pub spec fn finish(threat: Threat) -> [u8] {
  match threat {
    :line(square) => name(square) + " wins"
    :two_lines(a, b) => either(a, b) + " wins"
    :fork(square, a, b) => name(square) + ", and wins at " + either(a, b)
  }
}

// What follows the first square in "c4, c3 or b3".
pub spec fn alternatives(others: [Square]) -> [u8] {
  last = others.last() else return []
  others[..others.size - 1].flat_map(square => ", " + name(square)) + " or " + name(last)
}

spec fn defender_turn(number: Int, attacker: Player) -> [u8] {
  "  ".repeat(number) + if attacker is :x { "O " } else { "X " }
}

spec fn attacker_turn(number: Int, attacker: Player) -> [u8] {
  ": " + signed_decimal(number) + if attacker is :x { ". X " } else { ". O " }
}

spec fn either(a: Square, b: Square) -> [u8] { name(a) + " or " + name(b) }
spec fn name(square: Square) -> [u8] { square_name(square).bytes }
