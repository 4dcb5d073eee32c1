// These tests run the real main on a simulated machine. This file has those of the input and the
// options, and command/ has a file for each kind of answer.
import server/scenarios { CommandResult, run_command }
import ./command/expected { handout, threat_rule }
import ./samples { double_three }

const first_bytes: [u8] = embed "../examples/first.txt"

pub const first_example = first_bytes.utf8_lossy()
pub const easy = "length: 3\nturn: O\nO*.\n"

// Solving the first example takes 387 moves, so this covers both sides of that.
pub type SmallBudget = Int where 0 <= it <= 500

// Runs a test on a machine that has these three files.
pub fn with_tool(scene: fn()) {
  files = [("easy", easy), ("harder", double_three), ("first.txt", first_example)]
  scenarios.run(main, autostart: false, files: files.map(x => (x.0, x.1.bytes)), scene)
}

// Checks that a file's report begins with this goal and its own board, and returns the rest.
pub fn solution_of(input: Str, goal: Str, options: Str = "") -> Text {
  run = run_command(options, input: input)
  (exercise, solution) = run.stdout.cut_text("\nSolution\n")
  expect run.exit_code == 0 and run.stderr == "" and exercise == handout(goal, input)
  solution else panic("the report has a solution")
}

test "a position is read from a file or from standard input" with scenarios {
  with_tool(() => {
    expect run_command("easy") == CommandResult {
      stdout: """
        O to play and win in 1 move. A line of 3 wins.
        {threat_rule}

           a b c
         1 O * .

        Solution
        1. O c1 wins

        No chain of threats is shorter. Examined 0 moves.

        """,
    }

    expect run_command("", input: double_three) == run_command("harder")
  })
}

test "blank lines, comments and settings can come before and after a board" with scenarios {
  with_tool(() => {
    input = "// One exercise\n\nlength: 3\n\nO * .  // the top row\nX # .\n\n// The settings may follow.\nturn: O\n\n"
    expect solution_of(input, "O to play and win in 1 move. A line of 3 wins.") == """
      1. O c1 wins

      No chain of threats is shorter. Examined 0 moves.

      """
  })
}

test "a file may have lower case, tabs and lines that end in CR" with scenarios {
  with_tool(() => {
    expect run_command("--key --budget 0", input: "length: 4\rturn: o\ro\to * . o o\rx # . . x .\r")
      == CommandResult { stdout: "O wins in 1 move, starting at d1 only.\n" }
  })
}

test "bad input is refused with a reason" with scenarios {
  with_tool(() => {
    expect run_command("x")
      == CommandResult { exit_code: 2, stderr: "forcewin: \"x\": no such file or folder\n" }
    expect run_command("", input: "")
      == CommandResult { exit_code: 2, stderr: "forcewin: there's no board\n" }
    expect run_command("", input: ".\nturn: Z")
      == CommandResult { exit_code: 2, stderr: "forcewin: line 2: the turn has to be X or O\n" }
    expect run_command("easy --budget=-1").exit_code == 2
    expect run_command("easy --within 0").exit_code == 2
  })
}

test "a line of only neutral stones has already ended the game" with scenarios {
  with_tool(() => {
    expect run_command("", input: "length: 3\nX.O\n***\n") == CommandResult {
      exit_code: 2,
      stderr: "forcewin: line 3: the game is over, since this row has part of a winning line\n",
    }
  })
}

test "two exercises in one file aren't solved as one board" with scenarios {
  with_tool(() => {
    (input, line_number) = each(
      ("length: 3\nX.O\nX#.\n\n// Exercise 2\n.O#\n#.X\n", 6),
      ("length: 3\nX.O\nX#.\nturn: O\n.O#.\n#.X.\n", 5),
    )

    expect run_command(each("--key", "", "--hide-solution", "--mark a3"), input: input)
      == CommandResult {
        exit_code: 2,
        stderr: "forcewin: line {line_number}: this row is apart from the rows above it, so give one board, with no gaps\n",
      }
  })
}

test "a repeated setting in a gap is named before the row after it" with scenarios {
  with_tool(() => {
    expect run_command("--key", input: "length: 3\nX.O\nX#.\nlength: 3\n.O#\n#.X\n")
      == CommandResult {
        exit_code: 2,
        stderr: "forcewin: line 4: this setting was already given\n",
      }
  })
}

test "--help and -h list the options, and a bad option points to them" with scenarios {
  with_tool(() => {
    expect run_command(each("--help", "-h", "easy --help")) == CommandResult {
      stdout: """
        usage: forcewin [options] [FILE]
        Looks for a win by an unbroken chain of threats, in a game of making lines.
          FILE             the position, which is otherwise read from standard input
          --budget N       examine at most N moves (10000000 by default)
          --within N       only look for wins in at most N moves
          --hide-solution  print a win as just the exercise, to hand out
          --key            list every first move that wins in the fewest moves
          --mark MOVES     mark a pupil's moves and the replies, such as d4,c5,c4
          -h, --help

        """,
    }

    expect run_command("--bad")
      == CommandResult { exit_code: 2, stderr: "forcewin: unknown option --bad (see --help)\n" }
  })
}

test "only one kind of answer can be asked for" with scenarios {
  with_tool(() => {
    options = each(
      "--key --hide-solution",
      "--key --mark c1",
      "--mark c1 --hide-solution",
      "--key --mark c1 --hide-solution",
    )
    expect run_command("easy {options}") == CommandResult {
      exit_code: 2,
      stderr: "forcewin: give only one of --key, --mark and --hide-solution (see --help)\n",
    }
  })
}
