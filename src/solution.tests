import ./puzzle
import ./samples { named }

fn four_in_a_row(drawing: Str) -> Position { puzzle.parse("length: 4\n{drawing}").position }

fn Solution.wins_on(self, drawing: Str) -> Bool { @is_win(four_in_a_row(drawing), :x) }

// Returns a solution with one stage and no answers.
fn bare_threat(drawing: Str, first_move: Str, threat: Threat) -> Solution {
  after = four_in_a_row(drawing).after(:x, named(first_move))
  stage = Stage { position: after, threat, answers: [], moves: threat.moves() }
  Solution { first_move: named(first_move), stages: [stage] }
}

test "a win in one has to make a line, on an empty square" {
  solution = Solution { first_move: named("d1"), stages: [] }
  expect solution.wins_on("X*X.") and solution.moves() == 1
  expect not solution.wins_on(each("XOX.", "XXXO", "XXX#"))
}

test "two lines at once win, unless the defender makes one first" {
  threat = Threat.two_lines(named("a1"), named("e1"))
  expect bare_threat(".XX..", "d1", threat).wins_on(".XX..")
  drawing = each(".XX..\nOOO.#", ".XX.O", ".X...")
  expect not bare_threat(drawing, "d1", threat).wins_on(drawing)
}

test "one threat that can be blocked isn't a win, even if it's named twice" {
  threat = each(Threat.line(named("a1")), Threat.two_lines(named("a1"), named("a1")))
  expect not bare_threat(".XX.#", "d1", threat).wins_on(".XX.#")
}

// X plays a4, and answers each defense of the fork at a5 with the other fork, at c1.
const two_forks = ".X.X.\n#####\n.####\n.####\n.####\nX####\n.####"

fn fork_solution(drawing: Str) -> Solution {
  after = four_in_a_row(drawing).after(:x, named("a4"))
  var stages = List<Stage>(), answers = List<Answer>()
  for name in ["a5", "a3", "a7"] {
    answers.push(Answer { defense: named(name), reply: named("c1"), next: stages.size })
    stages.push(Stage {
      position: after.after(:o, named(name)).after(:x, named("c1")),
      threat: :two_lines(named("a1"), named("e1")),
      answers: [],
      moves: 1,
    })
  }

  threat = Threat.fork(named("a5"), named("a3"), named("a7"))
  stages.push(Stage { position: after, threat, answers, moves: 2 })
  Solution { first_move: named("a4"), stages }
}

test "a fork wins once each of its three defenses is answered" {
  var solution = fork_solution(two_forks)
  expect solution.wins_on(two_forks) and solution.moves() == 3
  _ = solution.stages[3].answers.remove(each(0..3))
  expect not solution.wins_on(two_forks)
}

test "a counter-threat far from the fork needs an answer too" {
  quiet = "{two_forks}\n#O..."
  expect fork_solution(quiet).wins_on(quiet)
  dangerous = "{two_forks}\n#O*.."
  expect not fork_solution(dangerous).wins_on(dangerous)
}

type Damage = reply | defense | next | cycle | short_root | short_leaf | first_move

test "a damaged tree is refused" {
  var solution = fork_solution(two_forks)
  edit root = solution.stages[3]
  match each(Damage.all) {
    :reply => root.answers[0].reply = named("e1")
    :defense => root.answers.push(Answer { defense: named("b1"), reply: named("c1"), next: 0 })
    :next => root.answers[0].next = 1
    :cycle => root.answers[0].next = 3
    :short_root => root.moves = 1
    :short_leaf => solution.stages[0].moves = 0
    :first_move => solution.first_move = named("a5")
  }

  expect not solution.wins_on(two_forks)
}
