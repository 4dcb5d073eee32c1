// Keys and markings that run out of budget.
import server/scenarios { CommandResult, run_command }
import /src/main { SmallBudget, with_tool }
import ./expected { notice }

// A win is found within 100 moves, and is known to be the shortest after 387.
test "a key that's cut short at any stage is just the notice" with scenarios {
  with_tool(() => {
    expect run_command("first.txt --key --budget {each(0, 100, 387, 500)}")
      == CommandResult { exit_code: 3, stdout: notice }
  })
}

test "if the budget runs out, the marks that are certain come before the notice" with scenarios {
  with_tool(() => {
    expect run_command("first.txt --mark d4 --budget 1")
      == CommandResult { exit_code: 3, stdout: notice }
    expect run_command("first.txt --mark a1 --budget 1") == CommandResult {
      exit_code: 3,
      stdout: "1. X a1 breaks the chain: it leaves no threat.\n{notice}",
    }
  })
}

test "a marking or a key finishes on just the budget that it needs" with scenarios {
  with_tool(() => {
    marked = "1. X d4 wins in 5 moves.\n"
    expect run_command("first.txt --mark d4 --budget 389") == CommandResult { stdout: marked }
    expect run_command("first.txt --mark d4 --budget 388")
      == CommandResult { exit_code: 3, stdout: marked + notice }
    expect run_command("first.txt --key --budget 1876")
      == CommandResult { stdout: "X wins in 5 moves, starting at e2, a3, c4, d4, d5 or e6.\n" }
    expect run_command("first.txt --key --budget 1875")
      == CommandResult { exit_code: 3, stdout: notice }
  })
}

test "every unfinished key or marking ends by naming both ways to finish it" (budget: SmallBudget)
    with scenarios {
  with_tool(() => {
    option = each("--key", "--mark a1", "--mark d4,c5,c4", "--mark d4 --within 6")
    run = run_command("first.txt {option} --budget {budget}")
    advice = run.stdout.lines().last() else panic("something is printed")
    expect advice.contains("--budget") == (run.exit_code == 3)
    expect advice.contains("--within") == (run.exit_code == 3)
  })
}

const open_board = """
  length: 5
  ...............
  ...............
  ...............
  .........O.....
  ........O......
  .......XXO.....
  ....OO..XX.....
  .....X...O.....
  .....#.X#O.....
  .....OOX.......
  ...............
  ...............
  ...............
  ...............
  ...............
  """

test "the notice suggests --within, which marks a wrong move in a short exercise at once"
    with scenarios {
  set_time_limit(120s)
  with_tool(() => {
    expect run_command("--mark h11 --budget 100000", input: open_board)
      == CommandResult { exit_code: 3, stdout: notice }

    expect run_command("--mark h11 --budget 100 --within 3", input: open_board) == CommandResult {
      exit_code: 1,
      stdout: """
        1. X h11 breaks the chain: after O h8, no chain of threats wins within 3 moves.
          Better is h7, which wins in 3 moves.

        """,
    }
  })
}
