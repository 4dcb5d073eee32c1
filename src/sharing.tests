import ./limits { Limits }
import ./position { square_name }
import ./puzzle
import ./samples { double_three }
import ./solver

// Returns the defenses to the first move, with a slash between those that don't share a line.
fn lines_of(drawing: Str) -> Text {
  given = puzzle.parse(drawing)
  :win(win) = solver.solve(given, Limits { budget: 10_000 }).verdict else panic("there's a win")
  root = win.solution.stages.last() else panic("the win takes several moves")
  var matcher = Matcher.new(win.solution.stages, given.attacker.opponent())
  lines = matcher.lines_of(win.solution.stages.size - 1).map(line => {
    ([line.first] + line.sharers).map(nth => square_name(root.answers[nth].defense)).join(" ")
  })

  lines.join(" / ")
}

test "defenses with the same reply share a line, even if another comes between them" {
  expect lines_of(double_three) == "e6 e2 / e7"
  expect lines_of("length: 4\nturn: O\n*.....\n.O..O.\n......\n.....X\n....O.\n.*#..O")
    == "d4 e3 / c3"
}

// The reply to d6 is e6, as it is to the first three.
test "a counter-threat shares no line" {
  drawing = "length: 4\nturn: O\n..#*...\n.......\n.......\n....O..\n...#...\n..X..*.\n.....X."
  expect lines_of(drawing) == "d4 c3 g7 / d6 / e6 / f4 / f5"
}

// The reply to e4 and to f2 is e3, which then wins on whichever of those is left.
test "defenses don't share a line if their reply wins on different squares" {
  expect lines_of("length: 4\nturn: O\n......\n..O...\nO.X...\n...O..\n....O.\n....O.")
    == "e3 / e4 / f2"
}

// The reply to e5 and to e2 is d3, threatening c3. After that block, the win against e5 is on e2.
test "defenses don't share a line if a later reply differs" {
  expect lines_of("length: 4\nturn: O\n.....O\n.....#\nX....O\n....*.\n.X....\n......")
    == "e5 / e2 / e6"
}

// The reply to all three is c2, with a fork at b3. Only after d3 can O threaten at d5 and d6.
test "a defense that prepares counter-threats doesn't share a line with those that don't" {
  expect lines_of("length: 4\n...X..\n...#XX\n......\n...O..\n......\n....*.") == "d3 / f1 b5"
}
