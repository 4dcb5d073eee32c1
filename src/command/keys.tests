// The answer key that --key prints.
import server/scenarios { CommandResult, run_command }
import /src/main { with_tool }

const played_example: [u8] = embed "../../examples/played.txt"

test "--key lists every first move that wins in the fewest moves" with scenarios {
  set_time_limit(120s)
  with_tool(() => {
    expect run_command("first.txt --key")
      == CommandResult { stdout: "X wins in 5 moves, starting at e2, a3, c4, d4, d5 or e6.\n" }
    expect run_command("--key", input: played_example)
      == CommandResult { stdout: "X wins in 8 moves, starting at f9 only.\n" }
    expect run_command("easy --key --budget 0")
      == CommandResult { stdout: "O wins in 1 move, starting at c1 only.\n" }
    expect run_command("--key --budget 0", input: "..XXX..")
      == CommandResult { stdout: "X wins in 2 moves, starting at b1 or f1.\n" }
  })
}

test "if no chain wins, --key gives the usual report" with scenarios {
  with_tool(() => {
    command = each("first.txt --within 4", "harder --within 1")
    expect run_command("{command} --key") == run_command(command)
    expect run_command("{command} --key").exit_code == 1
  })
}

test "that report counts only the moves that solving the position examined" with scenarios {
  with_tool(() => {
    expect run_command("first.txt --key --within 4") == CommandResult {
      exit_code: 1,
      stdout: """
        No forcing win found: X has no chain of threats that wins within 4 moves.
        This says nothing about who wins, since only threats were searched. Examined 266 moves.

        """,
    }
  })
}
