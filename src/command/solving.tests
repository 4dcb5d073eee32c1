// The verdicts of a plain run, and its limits.
import server/scenarios { run_command }
import /src/main { with_tool }

test "each verdict has its own exit code" with scenarios {
  with_tool(() => {
    expect run_command("harder").exit_code == 0
    expect run_command("", input: "XX...").exit_code == 1
    expect run_command("harder --budget 0").exit_code == 3
  })
}

test "a win that's longer than --within isn't found, and the report names the limit"
    with scenarios {
  with_tool(() => {
    expect run_command("harder --within 3").exit_code == 0
    refused = run_command("harder --within 2")
    expect refused.exit_code == 1 and refused.stdout.contains("that wins within 2 moves.")
  })
}
