// Decides which of a solution's defenses share a line.
//
// The same reply isn't enough, since one defense may take a square that the win against another
// needs. So all that follows the reply has to be the same too.
import ./position { Player, Square }
import ./solution { Answer, Stage, counter_threat }

// Whether the stage's answers at these two places go on one line.
pub spec fn share_line(stages: [Stage], defender: Player, stage: Stage, a: Int, b: Int) -> Bool {
  one = stage.answers.get(a) else return false
  other = stage.answers.get(b) else return false
  one.reply == other.reply
    and threat_of(stage, defender, one) is none
    and threat_of(stage, defender, other) is none
    and are_alike(stages, defender, one.next, other.next)
}

// The two stages have the same threat, and the same defenses, counter-threats and replies in the
// same order, and so on all the way down. So what's printed for one is just as true of the other.
pub spec fn are_alike(stages: [Stage], defender: Player, a: Int, b: Int) -> Bool {
  decreases a

  one = stages.get(a) else return false
  other = stages.get(b) else return false
  one.threat == other.threat
    and one.answers.size == other.answers.size
    and every nth, answer in one.answers {
      answer.defense == other.answers[nth].defense
        and answer.reply == other.answers[nth].reply
        and threat_of(one, defender, answer) == threat_of(other, defender, other.answers[nth])
        and answer.next < a
        and are_alike(stages, defender, answer.next, other.answers[nth].next)
    }
}

pub proof fn likeness_carries(stages: [Stage], defender: Player, a: Int, b: Int, c: Int) {
  require are_alike(stages, defender, a, b), are_alike(stages, defender, b, c)
  claim are_alike(stages, defender, a, c)
  decreases a

  prove every nth, answer in stages[a].answers {
    are_alike(stages, defender, answer.next, stages[c].answers[nth].next)
  } by {
    likeness_carries(
      stages,
      defender,
      answer.next,
      stages[b].answers[nth].next,
      stages[c].answers[nth].next,
    )
  }
}

pub type Matcher {
  pub readonly stages: [Stage],
  pub readonly defender: Player,
  pub readonly counters: List<List<Square?>>,  // What each defense of each stage threatens.
  alike: Set<(Size, Size)> = Set(),            // Many branches can lead to the same pair of stages.
}
  claim @counters.size == @stages.size and every index, stage in @stages {
    @counters[index].size == stage.answers.size and every nth, answer in stage.answers {
      @counters[index][nth] == threat_of(stage, @defender, answer)
    }
  }

  claim every pair in @alike { are_alike(@stages, @defender, pair.0, pair.1) }

pub spec fn Matcher.is_for(self, stages: [Stage], defender: Player) -> Bool {
  @stages == stages and @defender == defender
}

pub fn Matcher.new(stages: [Stage], defender: Player) -> Matcher {
  claim result.is_for(stages, defender)

  counters = stages.map(stage => stage.answers.map(answer => threat_of(stage, defender, answer)))
  Matcher { stages, defender, counters }
}

// Removes and returns those of the stage's answers that go on the line of `first`. Each is given by
// its place in the stage.
pub fn Matcher.take_sharers(edit self, index: Size, first: Int, edit left: List<Int>) -> List<Int> {
  claim @is_for(old @stages, old @defender) and index < @stages.size
  claim result
    == (old left).filter(nth => share_line(@stages, @defender, @stages[index], first, nth))
  claim left
    == (old left).filter(nth => not share_line(@stages, @defender, @stages[index], first, nth))

  var sharers = List<Int>(), at = 0
  if @counters[index][first] is not none { return sharers }

  answers = @stages[index].answers
  while at < left.size {
    invariant @is_for(old @stages, old @defender)
    invariant 0 <= at <= left.size and left.size + sharers.size == (old left).size
    invariant left[at..] == (old left)[at + sharers.size..]
    invariant sharers == (old left)[..at + sharers.size].filter(
      nth => share_line(@stages, @defender, @stages[index], first, nth)
    )
    invariant left[..at] == (old left)[..at + sharers.size].filter(
      nth => not share_line(@stages, @defender, @stages[index], first, nth)
    )

    other = left[at]
    if answers[other].reply == answers[first].reply
        and @counters[index][other] is none
        and @are_alike(answers[first].next, answers[other].next) {
      sharers.push(left.remove(at))
    } else {
      at += 1
    }
  }

  sharers
}

fn Matcher.are_alike(edit self, a: Size, b: Size) -> Bool {
  claim @is_for(old @stages, old @defender)
  claim result == are_alike(@stages, @defender, a, b)

  one = @stages[a]
  other = @stages[b]
  if one.threat != other.threat or one.answers.size != other.answers.size { return false }
  if one.answers.is_empty() or @alike.has((a, b)) { return true }

  for nth, answer in one.answers {
    if answer.next >= a { panic("a stage only leads to earlier ones") }
    twin = other.answers[nth]
    if answer.defense != twin.defense
        or answer.reply != twin.reply
        or @counters[a][nth] != @counters[b][nth]
        or not @are_alike(answer.next, twin.next) {
      return false
    }
  }

  @alike.add((a, b))
  true
}

fn threat_of(stage: Stage, defender: Player, answer: Answer) -> Square? {
  counter_threat(stage.position, defender, answer.defense)
}
