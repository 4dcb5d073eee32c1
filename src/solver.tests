import random
import ./position { Player }
import ./puzzle as puzzles
import ./samples { double_three, named, promising }

const plenty = 1_000_000

fn solution_of(drawing: Str) -> Solution {
  :win(found) = solve(puzzles.parse(drawing), plenty).verdict else panic("no win was found")
  found
}

test "a win in one has no stages" {
  expect solution_of("XX*X.") == Solution { first_move: named("e1"), stages: [] }
}

test "a counter-threat gets an answer of its own" {
  found = solution_of("{double_three}\n#######\n#OOO..#")
  root = found.stages[found.stages.size - 1]
  expect found.first_move == named("e3") and found.moves() == 4
  expect root.answers.any(answer => answer.defense == named("e9") and answer.reply == named("f9"))
}

test "counter-threats in any order share their stages" {
  found = solution_of(double_three + "\n#######\n#OOO..#".repeat(6))
  expect found.moves() == 9 and found.stages.size < 4 * 3.pow(6) + 10
}

test "no chain and no budget are different verdicts" {
  expect solve(puzzles.parse("XX..."), plenty).verdict == :no_chain
  expect solve(puzzles.parse(double_three), 0) == Outcome { verdict: :undecided, examined: 0 }
}

test "wins for each length and player, on boards of many sizes, pass the check" {
  set_time_limit(120s)
  length = each(3..=9)
  var rng = random.new(length), wins = 0
  for round in 0..(if length <= 7 { 100 } else { 6 }) {
    side = rng.between(length + 2, 26)
    given = promising(edit rng, length, side, Player.all[round % 2])
    if solve(given, 5000).verdict is :win(found) {
      expect found.is_win(given.position, given.attacker)
      wins += 1
    }
  }

  expect wins >= 3
}
