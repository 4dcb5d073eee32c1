// These tests run the real main on a simulated machine.
import server/scenarios { CommandResult, run_command }
import ./samples { double_three }

fn with_tool(scene: fn()) {
  files = [("easy", "length: 3\nturn: O\nO*.\n"), ("harder", double_three)]
  scenarios.run(main, autostart: false, files: files.map(x => (x.0, x.1.bytes)), scene)
}

test "a position is read from a file or from standard input" with scenarios {
  with_tool(() => {
    expect run_command("easy") == CommandResult {
      stdout: """
        O to play and win in 1 move. A line of 3 wins.

           a b c
         1 O * .

        Solution
        1. O c1 wins

        No chain of threats is shorter. Examined 0 moves.

        """,
    }

    expect run_command("", input: double_three) == run_command("harder")
  })
}

test "--hide-solution prints only the exercise, but still says why there's none" with scenarios {
  with_tool(() => {
    expect run_command("easy --hide-solution").stdout
      == "O to play and win in 1 move. A line of 3 wins.\n\n   a b c\n 1 O * .\n"
    expect run_command("harder --hide-solution --within 1") == run_command("harder --within 1")
  })
}

test "each verdict has its own exit code" with scenarios {
  with_tool(() => {
    expect run_command("harder").exit_code == 0
    expect run_command("", input: "XX...").exit_code == 1
    expect run_command("harder --budget 0").exit_code == 3
  })
}

test "a win that's longer than --within isn't found, and the report names the limit"
    with scenarios {
  with_tool(() => {
    expect run_command("harder --within 3").exit_code == 0
    refused = run_command("harder --within 2")
    expect refused.exit_code == 1 and refused.stdout.contains("that wins within 2 moves.")
  })
}

test "bad input is refused with a reason" with scenarios {
  with_tool(() => {
    expect run_command("x")
      == CommandResult { exit_code: 2, stderr: "forcewin: \"x\": no such file or folder\n" }
    expect run_command("", input: "")
      == CommandResult { exit_code: 2, stderr: "forcewin: there's no board\n" }
    expect run_command("", input: ".\nturn: Z")
      == CommandResult { exit_code: 2, stderr: "forcewin: line 2: the turn has to be X or O\n" }
    expect run_command("easy --budget=-1").exit_code == 2
    expect run_command("easy --within 0").exit_code == 2
  })
}
