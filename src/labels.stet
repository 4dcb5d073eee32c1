// Goes through a solution in the order it's printed, to find the stages that need a label.
import ./sharing { Matcher }

// A stage is written out where it's first reached, and cited if it's reached again. Below a shared
// line, only the first defense's stages are written out, and they stand for those of the others.
pub type Citations { pub readonly written_as: List<Size?>, pub readonly is_cited: List<Bool> }

pub fn citations(edit matcher: Matcher) -> Citations {
  count = matcher.stages.size
  var found = Citations {
    written_as: List.filled(count, none),
    is_cited: List.filled(count, false),
  }

  found.reach(count - 1, edit matcher)
  found
}

fn Citations.reach(edit self, index: Size, edit matcher: Matcher) {
  if @written_as[index] is some(written) {
    @is_cited[written] = true
    return
  }

  @written_as[index] = index
  answers = matcher.stages[index].answers
  var left = List.filled_by(answers.size, nth => nth)

  // A stage with no defenses only ends a line, so it's never cited.
  left.retain(nth => not matcher.counters[answers[nth].next].is_empty())
  while not left.is_empty() {
    first = left.remove(0)
    sharers = matcher.take_sharers(index, first, edit left)
    @reach(answers[first].next, edit matcher)
    for other in sharers { @stand_in(answers[first].next, answers[other].next, matcher) }
  }
}

// Has what was written for one stage and those below it serve for a stage that's alike.
fn Citations.stand_in(edit self, told: Size, untold: Size, matcher: Matcher) {
  if @written_as[untold] is not none { return }
  @written_as[untold] = @written_as[told]
  for nth, answer in matcher.stages[untold].answers {
    @stand_in(matcher.stages[told].answers[nth].next, answer.next, matcher)
  }
}
