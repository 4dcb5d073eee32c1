// The marks that --mark gives a pupil's line.
import server/scenarios { CommandResult, run_command }
import /src/main { with_tool }

const with_holes = """
  turn: O
  . X O # O O .
  X . . O # X X
  # * . . . . .
  X * * . . O .
  . . . . O . .
  . O # . O . .

  """

test "--mark exits with 0 if the chain is kept, even by a slow move" with scenarios {
  with_tool(() => {
    expect run_command("--mark C3,A5,d4,g6,b2,b5,e4", input: with_holes) == CommandResult {
      stdout: """
        1. O c3 wins in 4 moves.
        2. O d4 wins in 4 moves.
        3. O b2 wins in 4 moves.
          Better is e4, which wins in 3 moves.
        4. O e4 makes a line.

        """,
    }

    expect run_command("easy --mark C1 --budget 0")
      == CommandResult { stdout: "1. O c1 makes a line.\n" }
  })
}

test "--mark stops at the move that breaks the chain, and says why" with scenarios {
  with_tool(() => {
    expect run_command("first.txt --mark d4,c5,c4,g4,e6,d5,d6,e5") == CommandResult {
      exit_code: 1,
      stdout: """
        1. X d4 wins in 5 moves.
        2. X c4 wins in 5 moves.
        3. X e6 wins in 5 moves.
        4. X d6 breaks the chain: it lets O make a line at e5.
          Better is e5, which wins in 5 moves.

        """,
    }

    expect run_command("--mark c2,g6,c3,a5,c5", input: with_holes) == CommandResult {
      exit_code: 1,
      stdout: """
        1. O c2 breaks the chain: after X b2, no chain of threats wins.
          Better is b2, which wins in 4 moves.

        """,
    }

    expect run_command("--mark e1,d1,c1", input: "XX...")
      == CommandResult { exit_code: 1, stdout: "1. X e1 breaks the chain: it leaves no threat.\n" }
  })
}

test "with --within, --mark only counts chains that end in time" with scenarios {
  with_tool(() => {
    expect run_command("--mark c3,a5,d4,e4,b2,a1,e3 --within 4", input: with_holes)
      == CommandResult {
        exit_code: 1,
        stdout: """
          1. O c3 wins in 4 moves.
          2. O d4 wins in 4 moves.
          3. O b2 wins in 4 moves.
          4. O e3 is too slow to win within 4 moves.
            Better is b5, which wins in 4 moves.

          """,
      }

    expect run_command("first.txt --mark d4 --within 4") == CommandResult {
      exit_code: 1,
      stdout: "1. X d4 breaks the chain: after O c5, no chain of threats wins within 4 moves.\n",
    }

    expect run_command("--mark a2 --within 1", input: "XXXX.\n.....") == CommandResult {
      exit_code: 1,
      stdout: "1. X a2 is too slow to win within 1 move.\n  Better is e1, which wins in 1 move.\n",
    }
  })
}

test "a list that can't be played is refused whole, even past a move that breaks the chain"
    with scenarios {
  with_tool(() => {
    (arguments, message) = each(
      ("first.txt --mark a1,g7", `2 of --mark, "g7", isn't empty when it's played`),
      ("first.txt --mark d4,c5,H1,d4", `3 of --mark, "H1", isn't a square of the board`),
      ("first.txt --mark ''", `1 of --mark, "", isn't a square of the board`),
      ("easy --mark c1,a1", `2 of --mark, "a1", comes after a line was made`),
    )

    expect run_command(arguments)
      == CommandResult { exit_code: 2, stderr: "forcewin: item {message}\n" }
  })
}
