// Goes through a solution in the order it's printed, to find the stages that need a label.
import ./sharing { Matcher }

// A stage is written out where it's first reached, and cited if it's reached again.
pub type Citations { is_reached: List<Bool>, pub readonly is_cited: List<Bool> }

pub fn citations(edit matcher: Matcher) -> Citations {
  count = matcher.stages.size
  var found = Citations {
    is_reached: List.filled(count, false),
    is_cited: List.filled(count, false),
  }

  found.reach(count - 1, edit matcher)
  found
}

fn Citations.reach(edit self, index: Size, edit matcher: Matcher) {
  if @is_reached[index] {
    @is_cited[index] = true
    return
  }

  @is_reached[index] = true

  // A stage with no answers only ends a line, so it's never cited.
  stage = matcher.stages[index]
  var left = stage.answers.filter(answer => not matcher.stages[answer.next].answers.is_empty())
  while not left.is_empty() {
    first = left.remove(0)
    _ = matcher.take_sharers(stage, first, edit left)
    @reach(first.next, edit matcher)
  }
}
