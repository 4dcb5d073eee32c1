// The verdicts of a plain run, and its limits.
import server/scenarios { run_command }
import /src/main { first_example, solution_of, with_tool }

test "each verdict has its own exit code" with scenarios {
  with_tool(() => {
    expect run_command("harder").exit_code == 0
    expect run_command("", input: "XX...").exit_code == 1
    expect run_command("harder --budget 0").exit_code == 3
  })
}

test "a win that's longer than --within isn't found, and the report names the limit"
    with scenarios {
  with_tool(() => {
    expect run_command("harder --within 3").exit_code == 0
    refused = run_command("harder --within 2")
    expect refused.exit_code == 1 and refused.stdout.contains("that wins within 2 moves.")
  })
}

test "a win that there wasn't the budget to shorten is printed in full, and says so"
    with scenarios {
  with_tool(() => {
    goal = "X to play and win in 6 moves. A line of 5 wins."
    expect solution_of(first_example, goal, "--budget 100") == """
      1. X d4, threatening c5
        O c5: 2. X d5, threatening d6
          O d6: 3. X c4, threatening g4
            O g4: 4. X a3, threatening a fork at b3
              O b3, c3 or e6: 5. X a5, and wins at a1 or a6
              O elsewhere: 5. X b3, and wins at c3 or e6
            O elsewhere: 4. X g4 wins
          O elsewhere: 3. X d6 wins
        O elsewhere: 2. X c5 wins

      The budget ran out, so there may be a shorter chain. Examined 100 moves.

      """
  })
}
