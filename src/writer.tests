import random
import ./limits { Limits }
import ./position { Position }
import ./puzzle as puzzles
import ./report { describe, report_on }
import ./samples { delayed_double_three, empty_squares, named, promising, scattered }
import ./solution { counter_threat }
import ./solver

// A reader who has only the printed solution, and plays it against every legal defense.
type Reader { lines: List<Str>, attacker: Player }

// Returns whether the move on this line wins within `moves`.
fn Reader.wins(self, board: Position, at: Int, moves: Int) -> Bool {
  (_, some(rest)) = @lines[at].cut_text(". {@attacker.symbol} ") else return false
  words = rest.words().list()
  move = named(words[0].trim_suffix(","))
  if moves < 1 or not board.is_empty(move) { return false }
  if words[1] == "wins" { return board.makes_line(@attacker, move) }

  attacked = board.after(@attacker, move)
  defenses = empty_squares(attacked)
  moves > 1 and defenses.size > 0 and defenses.all(defense => {
    if attacked.makes_line(@attacker.opponent(), defense) { return false }
    defended = attacked.after(@attacker.opponent(), defense)
    if words[1..] is ["and", "wins", "at", a, "or", b] {
      finish = named(if named(a) == defense { b } else { a })
      return defended.is_empty(finish) and defended.makes_line(@attacker, finish)
    }

    @wins(defended, @line_for(at, square_name(defense)), moves - 1)
  })
}

// Returns the line that answers a defense to the move on the line `at`.
fn Reader.line_for(self, at: Int, defense: Str) -> Int {
  var parent = at
  if @lines[at].cut_text("as in ") is (_, some(label)) {
    parent = @lines.find_where(line => line.ends_with(label)) else panic("{label} is missing")
  }

  for child in parent + 1..@lines.size {
    if indent_of(@lines[child]) <= indent_of(@lines[parent]) { break }
    if indent_of(@lines[child]) != indent_of(@lines[parent]) + 2 { continue }
    names = defenses_on(@lines[child])
    if names.has(defense) or names == ["elsewhere"] { return child }
  }

  panic("{defense} has no answer")
}

fn defenses_on(line: Str) -> List<Str> {
  listed = line.trim_start()[2..].cut(':').0.cut_text(", threatening").0
  listed.words().map(word => word.trim_suffix(",")).filter(word => word != "or")
}

fn indent_of(line: Str) -> Int { line.size - line.trim_start().size }

fn reader_wins(given: Puzzle, report: Str) -> Bool {
  moves = report.words().list()[6].to_int() else return false
  (_, some(printed)) = report.cut_text("Solution\n") else return false
  Reader { lines: printed.lines(), attacker: given.attacker }.wins(given.position, 0, moves)
}

test "a reader can follow labels to the branches that were printed only once" {
  drawing = delayed_double_three(2)
  report = report_on(drawing)
  expect report.contains("as in [4]") and reader_wins(puzzles.parse(drawing), report)
  expect not reader_wins(puzzles.parse(drawing), report.replace("in 5 moves", "in 4 moves"))
}

test "each printed solution beats every legal defense" {
  set_time_limit(120s)
  var rng = random.new(7), long_wins = 0
  for round in 0..150 {
    given = promising(edit rng, 4 + round % 3, 7 + round % 3, Player.all[round % 2])
    limits = Limits { budget: 2000 }
    outcome = solver.solve(given, limits)
    if outcome.verdict is :win(win) {
      expect reader_wins(given, describe(given, limits, outcome))
      long_wins += Int(win.solution.moves() >= 4)
    }
  }

  expect long_wins >= 20
}

// Only after b2 does the block at c3 threaten d4, along the diagonal from a1.
test "defenses keep their own lines if only a later `threatening` differs" {
  report = report_on("length: 4\nturn: O\n...*..\nO...X.\n......\n......\n...X..\n...#.X", 10_000)
  expect report.contains("\n      X c2 or b3: 4. O e1, threatening f1\n")
  expect report.contains("\n      X b2: 4. O e1, threatening f1\n")
}

// Only the defense c3 leads back to an earlier position, and it shares the line of g7.
test "a label goes if sharing lines leaves nothing to cite it" {
  report = report_on("""
    ....X.....
    ..X...XO..
    .......XO.
    ..XX...O.X
    ....*.....
    .O....X..O
    .XXOO#...O
    ......O...
    ..........
    .#O.X....*
    """)
  expect report.count("\n    O g7 or c3: 3. X f4, threatening a fork at d6\n") == 2
  expect not report.contains("[")
}

// The last line reaches a position that was only written out as b6's part of the first.
test "a label below a shared line is cited for any of its defenses" {
  report = report_on(
    """
      ....X.XO..O
      ..X....X#..
      ...........
      .......*...
      ......O....
      ..XX...XXO.
      ...........
      #....X...X.
      ..OO.......
      #OOX......X
      ....X.O....
      """,
    10_000,
  )
  expect report.lines().filter(line => line.contains("X e7") or line.contains("[")) == [
    "    O f6 or b6: 3. X e7, threatening a fork at g9",
    "      O j2, threatening i3: 4. X i3, threatening a fork at g9 [1]",
    "      O i3, threatening j2: 4. X j2, threatening a fork at g9 [2]",
    "      O f6 or b6: 4. X e7, as in [1]",
    "      O f6, threatening e7: 4. X e7, as in [2]",
    "      O b6: 4. X e7, as in [2]",
  ]
}

// A slow model of what follows a move, with no labels. It words each defense's answer in full, and
// joins the defenses whose words are the same.
fn modeled(stages: [Stage], attacker: Player, index: Size, number: Int) -> Text {
  stage = stages[index]
  if stage.threat is :two_lines(_, _) { return ", and wins at {plan(stage.threat)}\n" }

  defender = attacker.opponent()
  turn = ": {number + 1}. {attacker.symbol}"
  var defenses = Map<Text, List<Text>>()
  for answer in stage.answers {
    name = square_name(answer.defense)
    rest = "{turn} {square_name(answer.reply)}{modeled(stages, attacker, answer.next, number + 1)}"
    if counter_threat(stage.position, defender, answer.defense) is some(square) {
      defenses["{name}, threatening {square_name(square)}{rest}"] = []
    } else {
      defenses.get_or_insert(rest, []).push(name)
    }
  }

  start = "{"  ".repeat(number)}{defender.symbol} "
  var text = ", threatening {plan(stage.threat)}\n"
  for rest, names in defenses {
    text.add(start)
    for nth, name in names {
      if nth > 0 {
        text.add(if nth == names.size - 1 { " or " } else { ", " })
      }

      text.add(name)
    }

    text.add(rest)
  }

  "{text}{start}elsewhere{turn} {carried_out(stage.threat)}\n"
}

// Replaces each `as in` with what it cites. The labels have to count from 1, and be cited later.
fn without_labels(printed: Str) -> Text {
  var text = "", sequels = List<Text>(), cited = Set<Int>()
  var open = List<(Int, Int, Int)>()  // The indent, label and start of each unfinished sequel.
  for line in printed.lines() {
    while open.last() is some((indent, label, start)) and indent >= indent_of(line) {
      sequels[label - 1] = text[start..]
      _ = open.pop()
    }

    (words, bracketed) = line.cut_text(" [")
    digits = bracketed else {
      text.add("{line}\n")
      continue
    }

    label = digits.trim_suffix("]").to_int() else panic("{line} ends with a label")
    if words.strip_suffix(", as in") is some(move) {
      _ = cited.add(label)
      text.add(move + sequels[label - 1])
    } else {
      expect label == sequels.size + 1
      sequels.push("")
      open.push((indent_of(line), label, text.size + words.cut_last(',').0.size))
      text.add("{words}\n")
    }
  }

  expect cited.size == sequels.size
  text
}

// Checks a win's printed lines against the model, and returns them.
fn checked_lines(given: Puzzle) -> Text? {
  limits = Limits { budget: 2000 }
  outcome = solver.solve(given, limits)
  :win(win) = outcome.verdict else return none
  stages = win.solution.stages
  if stages.is_empty() { return none }

  report = describe(given, limits, outcome)
  printed = (try report.cut_text("Solution\n").1).cut_text("\n\n").0
  first = "1. {given.attacker.symbol} {square_name(win.solution.first_move)}"
  expect without_labels(printed) == first + modeled(stages, given.attacker, stages.size - 1, 1)
  expect reader_wins(given, report)

  // With no sharing, each stage that has answers takes a line for each, and one for `elsewhere`.
  unshared = stages.sum(stage => stage.answers.size + Int(not stage.answers.is_empty()))
  expect printed.lines().size <= 1 + unshared
  printed
}

test "lines are shared as in the slow model, and no solution gets longer" {
  set_time_limit(120s)
  var rng = random.new(11), with_shared_lines = 0, with_labels = 0
  for round in 0..2000 {
    (length, side, attacker) = (4 + round % 2, 7 + round % 3, Player.all[round / 2 % 2])

    // Labels come from counter-threats, which are likelier if the defender has as many stones.
    given = if round < 300 {
      promising(edit rng, length, side, attacker)
    } else {
      Puzzle {
        position: scattered(edit rng, length, side, side * side * (length - 3) / 6),
        attacker,
      }
    }

    printed = checked_lines(given) else continue
    with_shared_lines += Int(printed.lines()[1..].any(line => defenses_on(line).size > 1))
    with_labels += Int(printed.contains("[1]"))
  }

  expect with_shared_lines >= 150 and with_labels >= 15
}

// X can throw in d5 or d6 before or after the defenses g4 and c4.
test "a shared line can cite a label" {
  printed = checked_lines(puzzles.parse("""
    turn: O
    .........
    .XX.O.X..
    .....XO..
    ...*.O...
    .....#*..
    .....O...
    XOXX.....
    .OOX.....
    .X*...#..
    """))
    else panic("O wins")
  expect printed.contains("\n    X g4 or c4: 3. O e5, as in [1]\n")
}
