import random
import ./model { has_chain }
import ./plain/solver as plain
import ./position { Player }
import ./puzzle as puzzles
import ./samples { delayed_double_three, double_three, named, promising, scattered }

const plenty = Limits { budget: 1_000_000 }

fn solution_of(drawing: Str) -> Solution {
  :win(win) = solve(puzzles.parse(drawing), plenty).verdict else panic("no win was found")
  win.solution
}

test "a win in one has no stages" {
  expect solution_of("XX*X.") == Solution { first_move: named("e1"), stages: [] }
}

test "a counter-threat gets an answer of its own" {
  found = solution_of(delayed_double_three())
  root = found.stages[found.stages.size - 1]
  expect found.first_move == named("e3") and found.moves() == 4
  expect root.answers.any(answer => answer.defense == named("e9") and answer.reply == named("f9"))
}

test "counter-threats in any order share their stages" {
  found = solution_of(delayed_double_three(6))
  expect found.moves() == 9 and found.stages.size < 4 * 3.pow(6) + 10
}

// X makes two threes at c3, which wins in 3 moves, and each of O's fours delays that by one.
fn delayed_win(length: Int, fours: Int) -> Text {
  three = "...{"X".repeat(length - 3)}.."
  var rows = List.filled_by(three.size, row => "##{three[row..row + 1]}")
  rows[2] = three
  for _ in 0..fours { rows.append(["", "{"O".repeat(length - 2)}.."]) }
  "length: {length}\n{rows.map(row => row.pad_end(three.size, '#')).join("\n")}"
}

test "a win that's longer than the referee looks for is found at each length, and no sooner" {
  set_time_limit(120s)
  given = puzzles.parse(delayed_win(each(3..=9), 6))
  expect solve(given, plenty).verdict is :win(win) and win.is_shortest and win.solution.moves() == 9
  expect solve(given, Limits { ..plenty, within: 9 }).verdict is :win(_)
  expect solve(given, Limits { ..plenty, within: 8 }).verdict == :no_chain
}

test "no chain and no budget are different verdicts" {
  expect solve(puzzles.parse("XX..."), plenty).verdict == :no_chain
  expect solve(puzzles.parse(double_three), Limits { budget: 0 })
    == Outcome { verdict: :undecided, examined: 0 }
}

test "wins for each length and player, on boards of many sizes, pass the check" {
  set_time_limit(120s)
  length = each(3..=9)
  var rng = random.new(length), wins = 0
  for round in 0..(if length <= 7 { 100 } else { 6 }) {
    side = rng.between(length + 2, 26)
    given = promising(edit rng, length, side, Player.all[round % 2])
    if solve(given, Limits { budget: 5000 }).verdict is :win(win) {
      expect win.solution.is_win(given.position, given.attacker)
      wins += 1
    }
  }

  expect wins >= 3
}

test "the plain version finds no chain that's shorter than the one returned" {
  set_time_limit(120s)
  var rng = random.new(2), long_wins = 0
  for _ in 0..60 {
    given = promising(edit rng, 4, 5, :x)
    :win(win) = solve(given, plenty).verdict else continue
    moves = win.solution.moves()
    expect win.is_shortest and (moves == 1 or not has_chain(given.position, moves - 1))
    long_wins += Int(moves >= 4)
  }

  expect long_wins >= 5
}

// Each run after the first starts from a table that was filled under a looser limit.
test "shortening agrees with a fresh search, and keeps its win wherever the budget runs out" {
  set_time_limit(120s)
  var rng = random.new(3), improved = 0
  for _ in 0..150 {
    given = promising(edit rng, 5, 9, :x)
    full = solve(given, Limits { budget: 5000 })
    :win(best) = full.verdict else continue
    if best.is_shortest and best.solution.moves() > 1 {
      expect solve(given, Limits { ..plenty, within: best.solution.moves() - 1 }).verdict
        == :no_chain
    }

    var has_won = false
    for budget in 0..full.examined by full.examined / 10 + 1 {
      verdict = solve(given, Limits { budget }).verdict
      if verdict is :win(early) {
        expect not early.is_shortest and early.solution.moves() >= best.solution.moves()
        improved += Int(early.solution.moves() > best.solution.moves())
        has_won = true
      } else {
        expect verdict == :undecided and not has_won
      }
    }
  }

  expect improved >= 10
}

const examples = embed "../examples/"

test "the examples have the same outcome as in the plain solver" {
  set_time_limit(120s)
  (_, bytes) = examples[each(0..examples.size)]
  given = puzzles.parse(bytes.utf8_lossy())
  expect solve(given, Limits { budget: 20_000 }) == plain.solve(given, Limits { budget: 20_000 })
}

test "generated positions have the same outcome as in the plain solver" (seed: u32) {
  set_time_limit(120s)
  var rng = random.new(seed)
  length = rng.between(3, 7)
  side = rng.between(length, 26)
  attacker = Player.all[rng.below(2)]
  given = if rng.below(2) == 0 {
    promising(edit rng, length, side, attacker)
  } else {
    Puzzle { position: scattered(edit rng, length, side, rng.below(side * side)), attacker }
  }

  within: Int? = if rng.below(3) == 0 { rng.between(1, 8) } else { none }
  limits = Limits { budget: rng.below(2000), within }
  expect solve(given, limits) == plain.solve(given, limits)
}
