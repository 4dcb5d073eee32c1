// The task that pupils get with --hide-solution, and the warning that it may not be the shortest.
import random
import server/scenarios { CommandResult, run_command }
import /src/main { SmallBudget, easy, first_example, with_tool }
import /src/position { Player }
import /src/puzzle { Puzzle }
import /src/samples { drawing_of, scattered }
import ./expected { handout, threat_rule, warning }

test "--hide-solution prints only the exercise, but still says why there's none" with scenarios {
  with_tool(() => {
    expect run_command("easy --hide-solution").stdout
      == handout("O to play and win in 1 move. A line of 3 wins.", easy)

    expect run_command("harder --hide-solution --within 1") == run_command("harder --within 1")
  })
}

// d5 wins in 5 but leaves no threat, so the task is only fair if it rules that out.
test "a handout gives the rule that its pupils are marked by" with scenarios {
  with_tool(() => {
    input = "length: 4\n......\n......\n......\n.....X\n..O...\nX.X...\n"
    expect run_command("--hide-solution", input: input)
      == CommandResult { stdout: handout("X to play and win in 6 moves. A line of 4 wins.", input) }

    expect run_command("--mark d5", input: input) == CommandResult {
      exit_code: 1,
      stdout: "1. X d5 breaks the chain: it leaves no threat.\n  Better is f3, which wins in 6 moves.\n",
    }
  })
}

test "whenever a task is set, the rule follows its first line, and nothing else gives the rule" (
  seed: u32,
  attacker: Player,
  budget: SmallBudget,
) with scenarios {
  var rng = random.new(seed)
  board = scattered(edit rng, rng.between(3, 5), 6, rng.below(25))
  input = drawing_of(Puzzle { position: board, attacker })
  with_tool(() => {
    for option in ["", "--hide-solution", "--key"] {
      run = run_command("--budget {budget} {option}", input: input)
      is_task = run.exit_code == 0 and option != "--key"
      expect threat_rule.lines().map(line => run.stdout.count(line)) == [Int(is_task), Int(is_task)]
      if is_task { expect run.stdout.lines()[1..3].join("\n") == threat_rule }
    }
  })
}

fn first_handout(moves: Int) -> Text {
  handout("X to play and win in {moves} moves. A line of 5 wins.", first_example)
}

test "a handout comes with a warning until every shorter chain has been ruled out" with scenarios {
  with_tool(() => {
    expect run_command("first.txt --budget 100 --hide-solution")
      == CommandResult { stdout: first_handout(6), stderr: warning }
    expect run_command("first.txt --budget 386 --hide-solution")
      == CommandResult { stdout: first_handout(5), stderr: warning }
    expect run_command("first.txt --budget 387 --hide-solution")
      == CommandResult { stdout: first_handout(5) }
  })
}

test "the warning is also given for O, with --within and from standard input" with scenarios {
  with_tool(() => {
    input = "length: 5\nturn: O\n..X....\nO....O.\n...OOXX\n*X..OO.\n.X...XO\n.O...X.\n.X.O..#\n"
    expect run_command("--hide-solution --within 6 --budget 100", input: input) == CommandResult {
      stdout: handout("O to play and win in 6 moves. A line of 5 wins.", input),
      stderr: warning,
    }
  })
}

test "a report of no win gets no warning, even if the budget ran out" with scenarios {
  with_tool(() => {
    expect run_command("first.txt --within 5 --budget 100 --hide-solution") == CommandResult {
      exit_code: 3,
      stdout: """
        No forcing win found: the search stopped at its budget of 100 moves.
        X may still have one. To search further, raise --budget.

        """,
    }
  })
}

// Returns how many moves a report says were examined.
fn examined_in(printed: Str) -> Int {
  words = printed.words().list()
  words[words.size - 2].to_int() else panic("the report ends with a count")
}

type ShortWithin = Int where 4 <= it <= 8

test "a shorter chain is mentioned once if a win needed more budget, and otherwise never" (
  budget: SmallBudget,
  within: ShortWithin,
) with scenarios {
  with_tool(() => {
    needed = examined_in(run_command("first.txt --within {within}").stdout)
    full = run_command("first.txt --within {within} --budget {budget}")
    hidden = run_command("first.txt --within {within} --budget {budget} --hide-solution")
    is_unsure_win = full.exit_code == 0 and budget < needed

    expect full.stdout.contains("may be a shorter chain") == is_unsure_win and full.stderr == ""
    expect hidden.stderr == if is_unsure_win { warning } else { "" }
    expect hidden.exit_code == full.exit_code
    expect hidden.stdout == full.stdout.cut_text("\nSolution\n").0
  })
}
