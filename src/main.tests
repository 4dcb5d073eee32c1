// These tests run the real main on a simulated machine.
import server/scenarios { CommandResult, run_command }

fn with_tool(scene: fn()) {
  scenarios.run(main, autostart: false, files: [("easy", "length: 3\nX*.\n")], scene)
}

test "a position is read from a file or from standard input" with scenarios {
  with_tool(() => {
    expect run_command("easy") == CommandResult { stdout: "   a b c\n 1 X * .\n" }
    expect run_command("", input: "length: 3\nX*.") == run_command("easy")
  })
}

test "bad input is refused with a reason" with scenarios {
  with_tool(() => {
    expect run_command("x")
      == CommandResult { exit_code: 2, stderr: "forcewin: \"x\": no such file or folder\n" }
    expect run_command("", input: "")
      == CommandResult { exit_code: 2, stderr: "forcewin: there's no board\n" }
    expect run_command("", input: ".\nturn: Z")
      == CommandResult { exit_code: 2, stderr: "forcewin: line 2: the turn has to be X or O\n" }
  })
}
