import ./attempt
import ./puzzle as puzzles
import ./samples { delayed_double_three, double_three, named }

const plenty = 1_000_000

fn marking(drawing: Str, list: Str, within: Int? = none, budget: Int = plenty) -> Marking {
  given = puzzles.parse(drawing)
  mark_line(given, attempt.parse(given, list), Limits { budget, within })
}

fn endings(drawing: Str, list: Str, within: Int? = none) -> List<Ending> {
  marking(drawing, list, within).marks.map(mark => mark.ending)
}

fn better(name: Str, length: Int) -> Better { Better { move: named(name), length } }

test "a line ends the game, even if the defender could have made one" {
  expect marking("XXXX.\nOOOO.", "e1", within: 1)
    == Marking { marks: [Mark { move: named("e1"), ending: :makes_line }], status: :unbroken }
}

test "the defender's first line is named, whatever threat the move made" {
  expect endings("..XXX..\n#######\n##OOOO.\n#######\n.OOOO##", "b1") == [:allows_line(named("g3"))]
}

test "a move that leaves no threat isn't called too slow" {
  expect marking("XX.....", "g1", within: 1)
    == Marking { marks: [Mark { move: named("g1"), ending: :no_threat }], status: :broken }
  expect endings(".", "a1") == [:no_threat]
}

test "a threat that was already there counts, and a slow move doesn't end the marking" {
  expect marking(".XXXX.\n......", "a2,b2,c2,a1,f1") == Marking {
    marks: [
      Mark { move: named("a2"), ending: :wins(2), better: better("a1", 1) },
      Mark { move: named("c2"), ending: :wins(3), better: better("a1", 2) },
      Mark { move: named("f1"), ending: :makes_line },
    ],
    status: :unbroken,
  }
}

test "a threat is too slow only if it's late when unanswered" {
  expect endings("XXX..", "d1", within: 1) == [:too_slow]
  expect endings("XXX..", "d1", within: 2) == [:refuted(named("e1"))]
  expect endings(double_three, "e3", within: 2) == [:too_slow]
  expect endings(double_three, "e3", within: 3) == [:wins(3)]
  expect endings(double_three, "e3", within: Int.max_value()) == [:wins(3)]
}

test "the first defense that holds is named, even if it's a counter-threat far away" {
  expect endings("..XX...", "e1") == [:refuted(named("b1"))]
  expect endings(".OOO..#\n#######\n..XX...", "e3") == [:refuted(named("a1"))]
}

test "a move is marked against the best defense, and not the pupil's" {
  expect marking("XXX..\n.....", "d1,a2,e1") == Marking {
    marks: [Mark { move: named("d1"), ending: :refuted(named("e1")) }],
    status: :broken,
  }

  expect endings(delayed_double_three(), "e3,a1,d3,a3,f3") == [:wins(4), :wins(3), :makes_line]
}

test "a mark that's certain is kept if the budget runs out on a better move" {
  mark = Mark { move: named("a1"), ending: :no_threat }
  expect marking(double_three, "a1", budget: 0) == Marking { marks: [mark], status: :unfinished }
  expect marking(double_three, "a1")
    == Marking { marks: [Mark { ..mark, better: better("e3", 3) }], status: :broken }
}

// Returns the least budget that finishes the marking.
fn budget_needed(drawing: Str, list: Str) -> Int {
  var budget = 0
  while marking(drawing, list, budget: budget).status is :unfinished { budget += 1 }
  budget
}

test "one budget covers all of a line's moves" {
  start = delayed_double_three(2)
  after_e3_e9 = start.replace("\n.X*....", "\n.X*.X..").replace("#OOO..#\n", "#OOOO.#\n")
  (first, second) = (budget_needed(start, "e3"), budget_needed(after_e3_e9, "f9"))
  whole = budget_needed(start, "e3,e9,f9")
  expect first > 0 and second > 0 and whole == first + second
}
