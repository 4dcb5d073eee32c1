// Decides which of a solution's defenses share a line.
//
// The same reply isn't enough, since one defense may take a square that the win against another
// needs. So all that follows the reply has to be the same too.
import ./position { Player, Square }
import ./solution { Answer, Stage, counter_threat }

// Whether the stage's answers at these two places go on one line.
pub spec fn share_line(stages: [Stage], defender: Player, stage: Stage, a: Int, b: Int) -> Bool {
  one = stage.answers.get(a) else return false
  other = stage.answers.get(b) else return false
  one.reply == other.reply
    and threat_of(stage, defender, one) is none
    and threat_of(stage, defender, other) is none
    and are_alike(stages, defender, one.next, other.next)
}

// The answers that are printed on one line. Each is given by its place in the stage.
pub data Line { first: Int, sharers: List<Int> = [] }

pub spec fn Line.is_shared(self, stages: [Stage], defender: Player, stage: Stage) -> Bool {
  every other in @sharers { share_line(stages, defender, stage, @first, other) }
}

// The lines for the answers at these places. Each has the first answer that's left, and every other
// that shares a line with it.
pub spec fn lines_for(stages: [Stage], defender: Player, stage: Stage, left: [Int]) -> [Line] {
  decreases left.size

  first = left.first() else return []
  sharers = left[1..].filter(other => share_line(stages, defender, stage, first, other))
  [Line { first, sharers }]
    + lines_for(stages, defender, stage, untold(stages, defender, stage, left))
}

// Those of the answers that aren't on the line of the first.
pub spec fn untold(stages: [Stage], defender: Player, stage: Stage, left: [Int]) -> [Int] {
  first = left.first() else return []
  left[1..].filter(other => not share_line(stages, defender, stage, first, other))
}

// The two stages have the same threat, and the same defenses, counter-threats and replies in the
// same order, and so on all the way down. So what's printed for one is just as true of the other.
pub spec fn are_alike(stages: [Stage], defender: Player, a: Int, b: Int) -> Bool {
  decreases a

  one = stages.get(a) else return false
  other = stages.get(b) else return false
  one.threat == other.threat
    and one.answers.size == other.answers.size
    and every nth, answer in one.answers {
      answer.defense == other.answers[nth].defense
        and answer.reply == other.answers[nth].reply
        and threat_of(one, defender, answer) == threat_of(other, defender, other.answers[nth])
        and answer.next < a
        and are_alike(stages, defender, answer.next, other.answers[nth].next)
    }
}

pub proof fn likeness_carries(stages: [Stage], defender: Player, a: Int, b: Int, c: Int) {
  require are_alike(stages, defender, a, b), are_alike(stages, defender, b, c)
  claim are_alike(stages, defender, a, c)
  decreases a

  prove every nth, answer in stages[a].answers {
    are_alike(stages, defender, answer.next, stages[c].answers[nth].next)
  } by {
    likeness_carries(
      stages,
      defender,
      answer.next,
      stages[b].answers[nth].next,
      stages[c].answers[nth].next,
    )
  }
}

pub type Matcher {
  pub readonly stages: [Stage],
  pub readonly defender: Player,
  pub readonly counters: List<List<Square?>>,  // What each defense of each stage threatens.
  alike: Set<(Size, Size)> = Set(),            // Many branches can lead to the same pair of stages.
}
  claim @counters.size == @stages.size and every index, stage in @stages {
    @counters[index].size == stage.answers.size and every nth, answer in stage.answers {
      @counters[index][nth] == threat_of(stage, @defender, answer)
    }
  }

  claim every pair in @alike { are_alike(@stages, @defender, pair.0, pair.1) }

pub spec fn Matcher.is_for(self, stages: [Stage], defender: Player) -> Bool {
  @stages == stages and @defender == defender
}

pub fn Matcher.new(stages: [Stage], defender: Player) -> Matcher {
  claim result.is_for(stages, defender)

  counters = stages.map(stage => stage.answers.map(answer => threat_of(stage, defender, answer)))
  Matcher { stages, defender, counters }
}

// This doesn't read the stage itself, which is large and so seldom in the cache.
pub fn Matcher.has_defenses(self, index: Size) -> Bool {
  claim result == not @stages[index].answers.is_empty()

  not @counters[index].is_empty()
}

// Returns the lines of a stage's answers, in the order that they're printed.
pub fn Matcher.lines_of(edit self, index: Size) -> List<Line> {
  claim @is_for(old @stages, old @defender) and index < @stages.size
  claim result
    == lines_for(@stages, @defender, @stages[index], range_list(0, @stages[index].answers.size))
  claim every line in result { line.is_shared(@stages, @defender, @stages[index]) }

  count = @stages[index].answers.size
  var lines = List<Line>()
  lines.reserve(count)
  for nth in 0..count {
    invariant lines == lines_for(@stages, @defender, @stages[index], range_list(0, nth))

    at = @line_to_join(index, lines, nth)
    proof answer_joins_line(@stages, @defender, @stages[index], range_list(0, nth), nth, at)
    if at < lines.size { lines[at].sharers.push(nth) } else { lines.push(Line { first: nth }) }
  }

  lines
}

// Returns the first of the lines that an answer shares, or their number if it needs a new one.
fn Matcher.line_to_join(edit self, index: Size, lines: [Line], nth: Int) -> Int {
  claim @is_for(old @stages, old @defender) and index < @stages.size
  claim is_line_to_join(@stages, @defender, @stages[index], lines, nth, result)

  if @counters[index][nth] is not none { return lines.size }
  answers = @stages[index].answers
  for at, line in lines {
    if answers[line.first].reply == answers[nth].reply
        and @counters[index][line.first] is none
        and @are_alike(answers[line.first].next, answers[nth].next) {
      return at
    }
  }

  lines.size
}

spec fn is_line_to_join(
  stages: [Stage],
  defender: Player,
  stage: Stage,
  lines: [Line],
  nth: Int,
  at: Int,
) -> Bool {
  0 <= at <= lines.size
    and (at == lines.size or share_line(stages, defender, stage, lines[at].first, nth))
    and every earlier in 0..at {
      not share_line(stages, defender, stage, lines[earlier].first, nth)
    }
}

// Placing one answer at a time gives the same lines as filling one line at a time.
proof fn answer_joins_line(
  stages: [Stage],
  defender: Player,
  stage: Stage,
  left: [Int],
  nth: Int,
  at: Int,
) {
  spec lines = lines_for(stages, defender, stage, left)

  require left.size < Size.max_items(), is_line_to_join(stages, defender, stage, lines, nth, at)

  claim lines_for(stages, defender, stage, left + [nth])
    == if at < lines.size {
      lines[..at] + [Line { ..lines[at], sharers: lines[at].sharers + [nth] }] + lines[at + 1..]
    } else {
      lines + [Line { first: nth }]
    }

  decreases left.size

  if left.size > 0 {
    prove (left + [nth])[1..] == left[1..] + [nth]
    if at > 0 {
      answer_joins_line(stages, defender, stage, untold(stages, defender, stage, left), nth, at - 1)
    }
  }
}

fn Matcher.are_alike(edit self, a: Size, b: Size) -> Bool {
  claim @is_for(old @stages, old @defender)
  claim result == are_alike(@stages, @defender, a, b)

  one = @stages[a]
  other = @stages[b]
  if one.threat != other.threat or one.answers.size != other.answers.size { return false }
  if one.answers.is_empty() or @alike.has((a, b)) { return true }

  for nth, answer in one.answers {
    if answer.next >= a { panic("a stage only leads to earlier ones") }
    twin = other.answers[nth]
    if answer.defense != twin.defense
        or answer.reply != twin.reply
        or @counters[a][nth] != @counters[b][nth]
        or not @are_alike(answer.next, twin.next) {
      return false
    }
  }

  @alike.add((a, b))
  true
}

fn threat_of(stage: Stage, defender: Player, answer: Answer) -> Square? {
  counter_threat(stage.position, defender, answer.defense)
}
