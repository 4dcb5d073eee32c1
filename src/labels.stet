// Goes through a solution in the order it's printed, to find the stages that need a label.
import ./position { Player }
import ./sharing { Matcher, are_alike, likeness_carries }
import ./solution { Stage }

// A stage is written out where it's first reached, and cited if it's reached again. Below a shared
// line, only the first defense's stages are written out, and they stand for those of the others.
pub type Citations { pub readonly written_as: List<Size?>, pub readonly is_cited: List<Bool> }
  // Only a stage that's written out stands for another, or is cited.
  claim @written_as.size == @is_cited.size and every index, entry in @written_as {
    (not @is_cited[index] or entry == index)
      and if entry is some(written) {
        written < @written_as.size and @written_as[written] == written
      }
  }

// A stage is only ever written as itself, or as one that's alike.
pub spec fn Citations.are_true(self, stages: [Stage], defender: Player) -> Bool {
  @written_as.size == stages.size and every index, entry in @written_as {
    if entry is some(written) {
      written == index or are_alike(stages, defender, written, index)
    }
  }
}

pub fn citations(edit matcher: Matcher) -> Citations {
  claim matcher.is_for(old matcher.stages, old matcher.defender)
  claim result.are_true(matcher.stages, matcher.defender)

  count = matcher.stages.size
  var found = Citations {
    written_as: List.filled(count, none),
    is_cited: List.filled(count, false),
  }

  found.visit(count - 1, edit matcher)
  found
}

fn Citations.visit(edit self, index: Size, edit matcher: Matcher) {
  proved require @are_true(matcher.stages, matcher.defender)
  claim matcher.is_for(old matcher.stages, old matcher.defender)
  claim @are_true(matcher.stages, matcher.defender)

  if @written_as[index] is some(written) {
    @is_cited[written] = true
    return
  }

  @written_as[index] = index
  answers = matcher.stages[index].answers
  for line in matcher.lines_of(index) {
    // A stage with no defenses only ends a line, so it's never cited.
    next = answers[line.first].next
    if not matcher.has_defenses(next) { continue }

    @visit(next, edit matcher)
    for other in line.sharers { @stand_in(next, answers[other].next, matcher) }
  }
}

// Has what was written for one stage and those below it serve for a stage that's alike.
fn Citations.stand_in(edit self, told: Size, untold: Size, matcher: Matcher) {
  proved require @are_true(matcher.stages, matcher.defender)
  proved require are_alike(matcher.stages, matcher.defender, told, untold)
  claim @are_true(matcher.stages, matcher.defender)

  if @written_as[untold] is not none { return }
  proof if @written_as[told] is some(written) and written != told {
    likeness_carries(matcher.stages, matcher.defender, written, told, untold)
  }

  @written_as[untold] = @written_as[told]
  for nth, answer in matcher.stages[untold].answers {
    @stand_in(matcher.stages[told].answers[nth].next, answer.next, matcher)
  }
}
