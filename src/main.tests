// These tests run the real main on a simulated machine.
import random
import server/scenarios { CommandResult, run_command }
import ./command/expected { handout, notice, threat_rule, warning }
import ./position { Player }
import ./samples { double_three, drawing_of, scattered }

const first_example: [u8] = embed "../examples/first.txt"
const played_example: [u8] = embed "../examples/played.txt"

const easy = "length: 3\nturn: O\nO*.\n"

const with_holes = """
  turn: O
  . X O # O O .
  X . . O # X X
  # * . . . . .
  X * * . . O .
  . . . . O . .
  . O # . O . .

  """

fn with_tool(scene: fn()) {
  files = [("easy", easy), ("harder", double_three), ("first.txt", first_example.utf8_lossy())]
  scenarios.run(main, autostart: false, files: files.map(x => (x.0, x.1.bytes)), scene)
}

test "a position is read from a file or from standard input" with scenarios {
  with_tool(() => {
    expect run_command("easy") == CommandResult {
      stdout: """
        O to play and win in 1 move. A line of 3 wins.
        {threat_rule}

           a b c
         1 O * .

        Solution
        1. O c1 wins

        No chain of threats is shorter. Examined 0 moves.

        """,
    }

    expect run_command("", input: double_three) == run_command("harder")
  })
}

test "defenses with the same reply share a line, but a counter-threat and `elsewhere` don't"
    with scenarios {
  with_tool(() => {
    expect run_command("first.txt") == CommandResult {
      stdout: """
        X to play and win in 5 moves. A line of 5 wins.
        {threat_rule}

           a b c d e f g
         1 . . O . . . .
         2 X . . . . X .
         3 . . . X X O O
         4 * O . . X X .
         5 . O . . . O X
         6 . X . . . O .
         7 . O . X . . #

        Solution
        1. X d4, threatening c5
          O c5: 2. X c4, threatening g4
            O g4: 3. X e6, threatening a fork at d5
              O d5, threatening e5: 4. X e5, and wins at e2 or e7
              O d6 or b3: 4. X e5, and wins at e2 or e7
              O e5, threatening d5: 4. X d5, and wins at d6 or b3
              O elsewhere: 4. X d5, and wins at d6 or b3
            O elsewhere: 3. X g4 wins
          O elsewhere: 2. X c5 wins

        No chain of threats is shorter. Examined 387 moves.

        """,
    }
  })
}

// Checks that a file's report begins with this goal and its own board, and returns the rest.
fn solution_of(input: Str, goal: Str) -> Text {
  run = run_command("", input: input)
  (exercise, solution) = run.stdout.cut_text("\nSolution\n")
  expect run.exit_code == 0 and run.stderr == "" and exercise == handout(goal, input)
  solution else panic("the report has a solution")
}

test "what follows a shared line is printed once" with scenarios {
  with_tool(() => {
    input = "length: 5\nturn: X\nXO.O.X\nX#....\n.XX...\n...X.*\n.X#.O*\n..*X..\n"
    expect solution_of(input, "X to play and win in 4 moves. A line of 5 wins.") == """
      1. X d3, threatening a fork at f3
        O f3 or e3: 2. X c4, threatening e2
          O e2: 3. X d5, and wins at d2 or e6
          O elsewhere: 3. X e2 wins
        O f2: 2. X e3, and wins at a3 or f3
        O elsewhere: 2. X f3, and wins at e3 or f2

      No chain of threats is shorter. Examined 70 moves.

      """
  })
}

test "three defenses are listed with a comma, for either player" with scenarios {
  with_tool(() => {
    input = "length: 4\nturn: O\n.#....\n....*O\n......\n....O.\n....#.\n...O..\n"
    expect solution_of(input, "O to play and win in 3 moves. A line of 4 wins.") == """
      1. O d3, threatening a fork at c4
        X c4, f1 or b5: 2. O c2, and wins at d2 or f5
        X elsewhere: 2. O c4, and wins at f1 or b5

      No chain of threats is shorter. Examined 1 move.

      """
  })
}

test "a shared line goes where its first defense would" with scenarios {
  with_tool(() => {
    input = "length: 4\nturn: O\n*.....\n.O..O.\n......\n.....X\n....O.\n.*#..O\n"
    expect solution_of(input, "O to play and win in 3 moves. A line of 4 wins.") == """
      1. O c5, threatening a fork at d4
        X d4 or e3: 2. O d5, and wins at b5 or f5
        X c3: 2. O e3, and wins at e4 or d4
        X elsewhere: 2. O d4, and wins at c3 or e3

      No chain of threats is shorter. Examined 1 move.

      """
  })
}

test "lines are shared at every depth" with scenarios {
  with_tool(() => {
    input = "length: 4\nturn: X\nO....O\nX.....\n......\n....##\nO..X..\n...X..\n"
    expect solution_of(input, "X to play and win in 4 moves. A line of 4 wins.") == """
      1. X c6, threatening a fork at e6
        O e6 or b6: 2. X c5, threatening a fork at c4
          O c4, c3 or b3: 3. X e5, and wins at b5 or f5
          O elsewhere: 3. X c4, and wins at c3 or b3
        O f6: 2. X b6, and wins at a6 or e6
        O elsewhere: 2. X e6, and wins at b6 or f6

      No chain of threats is shorter. Examined 28 moves.

      """
  })
}

test "defenses with different replies keep their own lines" with scenarios {
  with_tool(() => {
    input = "length: 4\nturn: O\n......\n.....X\n...XO#\n...O..\n.X....\n......\n"
    expect solution_of(input, "O to play and win in 4 moves. A line of 4 wins.") == """
      1. O c4, threatening a fork at e4
        X e4: 2. O c5, threatening b6
          X b6: 3. O c3, and wins at c2 or c6
          X elsewhere: 3. O b6 wins
        X b4: 2. O e4, threatening f4
          X f4: 3. O e5, and wins at e2 or e6
          X elsewhere: 3. O f4 wins
        X f4: 2. O b4, and wins at a4 or e4
        X elsewhere: 2. O e4, and wins at b4 or f4

      No chain of threats is shorter. Examined 40 moves.

      """
  })
}

test "the labels of a solution with shared lines count from 1" with scenarios {
  with_tool(() => {
    input = "length: 4\nturn: O\n..#*...\n.......\n.......\n....O..\n...#...\n..X..*.\n.....X.\n"
    expect solution_of(input, "O to play and win in 5 moves. A line of 4 wins.") == """
      1. O e5, threatening a fork at d4
        X d4, c3 or g7: 2. O e6, and wins at e3 or e7
        X d6, threatening e6: 2. O e6, and wins at e3 or e7
        X e6, threatening d6: 2. O d6, threatening a fork at f4
          X f4, threatening f5: 3. O f5, threatening a fork at d3 [1]
            X d3, c2 or g6: 4. O d4, and wins at c3 or g7
            X elsewhere: 4. O d3, and wins at c2 or g6
          X g3 or c7: 3. O d4, and wins at c3 or g7
          X f5, threatening f4: 3. O f4, and wins at g3 or c7
          X elsewhere: 3. O f4, and wins at g3 or c7
        X f4, threatening f5: 2. O f5, threatening a fork at d3
          X d3, c2 or g6: 3. O d4, and wins at c3 or g7
          X d6, threatening e6: 3. O e6, and wins at e3 or e7
          X e6, threatening d6: 3. O d6, as in [1]
          X elsewhere: 3. O d3, and wins at c2 or g6
        X f5, threatening f4: 2. O f4, threatening a fork at d6
          X d6, threatening e6: 3. O e6, and wins at e3 or e7
          X g3 or c7: 3. O d4, and wins at c4 or g4
          X e6, threatening d6: 3. O d6, and wins at g3 or c7
          X elsewhere: 3. O d6, and wins at g3 or c7
        X elsewhere: 2. O d4, and wins at c3 or g7

      No chain of threats is shorter. Examined 137 moves.

      """
  })
}

test "--hide-solution prints only the exercise, but still says why there's none" with scenarios {
  with_tool(() => {
    expect run_command("easy --hide-solution").stdout
      == handout("O to play and win in 1 move. A line of 3 wins.", easy)

    expect run_command("harder --hide-solution --within 1") == run_command("harder --within 1")
  })
}

// d5 wins in 5 but leaves no threat, so the task is only fair if it rules that out.
test "a handout gives the rule that its pupils are marked by" with scenarios {
  with_tool(() => {
    input = "length: 4\n......\n......\n......\n.....X\n..O...\nX.X...\n"
    expect run_command("--hide-solution", input: input)
      == CommandResult { stdout: handout("X to play and win in 6 moves. A line of 4 wins.", input) }

    expect run_command("--mark d5", input: input) == CommandResult {
      exit_code: 1,
      stdout: "1. X d5 breaks the chain: it leaves no threat.\n  Better is f3, which wins in 6 moves.\n",
    }
  })
}

test "whenever a task is set, the rule follows its first line, and nothing else gives the rule" (
  seed: u32,
  attacker: Player,
  budget: SmallBudget,
) with scenarios {
  var rng = random.new(seed)
  board = scattered(edit rng, rng.between(3, 5), 6, rng.below(25))
  input = drawing_of(Puzzle { position: board, attacker })
  with_tool(() => {
    for option in ["", "--hide-solution", "--key"] {
      run = run_command("--budget {budget} {option}", input: input)
      is_task = run.exit_code == 0 and option != "--key"
      expect threat_rule.lines().map(line => run.stdout.count(line)) == [Int(is_task), Int(is_task)]
      if is_task { expect run.stdout.lines()[1..3].join("\n") == threat_rule }
    }
  })
}

fn first_handout(moves: Int) -> Text {
  handout("X to play and win in {moves} moves. A line of 5 wins.", first_example.utf8_lossy())
}

test "a handout comes with a warning until every shorter chain has been ruled out" with scenarios {
  with_tool(() => {
    expect run_command("first.txt --budget 100 --hide-solution")
      == CommandResult { stdout: first_handout(6), stderr: warning }
    expect run_command("first.txt --budget 386 --hide-solution")
      == CommandResult { stdout: first_handout(5), stderr: warning }
    expect run_command("first.txt --budget 387 --hide-solution")
      == CommandResult { stdout: first_handout(5) }
  })
}

test "the warning is also given for O, with --within and from standard input" with scenarios {
  with_tool(() => {
    input = "length: 5\nturn: O\n..X....\nO....O.\n...OOXX\n*X..OO.\n.X...XO\n.O...X.\n.X.O..#\n"
    expect run_command("--hide-solution --within 6 --budget 100", input: input) == CommandResult {
      stdout: handout("O to play and win in 6 moves. A line of 5 wins.", input),
      stderr: warning,
    }
  })
}

test "a report of no win gets no warning, even if the budget ran out" with scenarios {
  with_tool(() => {
    expect run_command("first.txt --within 5 --budget 100 --hide-solution") == CommandResult {
      exit_code: 3,
      stdout: """
        No forcing win found: the search stopped at its budget of 100 moves.
        X may still have one. To search further, raise --budget.

        """,
    }
  })
}

// Returns how many moves a report says were examined.
fn examined_in(printed: Str) -> Int {
  words = printed.words().list()
  words[words.size - 2].to_int() else panic("the report ends with a count")
}

type SmallBudget = Int where 0 <= it <= 500
type ShortWithin = Int where 4 <= it <= 8

test "a shorter chain is mentioned once if a win needed more budget, and otherwise never" (
  budget: SmallBudget,
  within: ShortWithin,
) with scenarios {
  with_tool(() => {
    needed = examined_in(run_command("first.txt --within {within}").stdout)
    full = run_command("first.txt --within {within} --budget {budget}")
    hidden = run_command("first.txt --within {within} --budget {budget} --hide-solution")
    is_unsure_win = full.exit_code == 0 and budget < needed

    expect full.stdout.contains("may be a shorter chain") == is_unsure_win and full.stderr == ""
    expect hidden.stderr == if is_unsure_win { warning } else { "" }
    expect hidden.exit_code == full.exit_code
    expect hidden.stdout == full.stdout.cut_text("\nSolution\n").0
  })
}

test "each verdict has its own exit code" with scenarios {
  with_tool(() => {
    expect run_command("harder").exit_code == 0
    expect run_command("", input: "XX...").exit_code == 1
    expect run_command("harder --budget 0").exit_code == 3
  })
}

test "a win that's longer than --within isn't found, and the report names the limit"
    with scenarios {
  with_tool(() => {
    expect run_command("harder --within 3").exit_code == 0
    refused = run_command("harder --within 2")
    expect refused.exit_code == 1 and refused.stdout.contains("that wins within 2 moves.")
  })
}

test "bad input is refused with a reason" with scenarios {
  with_tool(() => {
    expect run_command("x")
      == CommandResult { exit_code: 2, stderr: "forcewin: \"x\": no such file or folder\n" }
    expect run_command("", input: "")
      == CommandResult { exit_code: 2, stderr: "forcewin: there's no board\n" }
    expect run_command("", input: ".\nturn: Z")
      == CommandResult { exit_code: 2, stderr: "forcewin: line 2: the turn has to be X or O\n" }
    expect run_command("easy --budget=-1").exit_code == 2
    expect run_command("easy --within 0").exit_code == 2
  })
}

test "two exercises in one file aren't solved as one board" with scenarios {
  with_tool(() => {
    (input, line_number) = each(
      ("length: 3\nX.O\nX#.\n\n// Exercise 2\n.O#\n#.X\n", 6),
      ("length: 3\nX.O\nX#.\nturn: O\n.O#.\n#.X.\n", 5),
    )

    expect run_command(each("--key", "", "--hide-solution", "--mark a3"), input: input)
      == CommandResult {
        exit_code: 2,
        stderr: "forcewin: line {line_number}: this row is apart from the rows above it, so give one board, with no gaps\n",
      }
  })
}

test "blank lines, comments and settings can come before and after a board" with scenarios {
  with_tool(() => {
    input = "// One exercise\n\nlength: 3\n\nO * .  // the top row\nX # .\n\n// The settings may follow.\nturn: O\n\n"
    expect solution_of(input, "O to play and win in 1 move. A line of 3 wins.") == """
      1. O c1 wins

      No chain of threats is shorter. Examined 0 moves.

      """
  })
}

test "--help and -h list the options, and a bad option points to them" with scenarios {
  with_tool(() => {
    expect run_command(each("--help", "-h", "easy --help")) == CommandResult {
      stdout: """
        usage: forcewin [options] [FILE]
        Looks for a win by an unbroken chain of threats, in a game of making lines.
          FILE             the position, which is otherwise read from standard input
          --budget N       examine at most N moves (10000000 by default)
          --within N       only look for wins in at most N moves
          --hide-solution  print a win as just the exercise, to hand out
          --key            list every first move that wins in the fewest moves
          --mark MOVES     mark a pupil's moves and the replies, such as d4,c5,c4
          -h, --help

        """,
    }

    expect run_command("--bad")
      == CommandResult { exit_code: 2, stderr: "forcewin: unknown option --bad (see --help)\n" }
  })
}

test "--key lists every first move that wins in the fewest moves" with scenarios {
  set_time_limit(120s)
  with_tool(() => {
    expect run_command("first.txt --key")
      == CommandResult { stdout: "X wins in 5 moves, starting at e2, a3, c4, d4, d5 or e6.\n" }
    expect run_command("--key", input: played_example)
      == CommandResult { stdout: "X wins in 8 moves, starting at f9 only.\n" }
    expect run_command("easy --key --budget 0")
      == CommandResult { stdout: "O wins in 1 move, starting at c1 only.\n" }
    expect run_command("--key --budget 0", input: "..XXX..")
      == CommandResult { stdout: "X wins in 2 moves, starting at b1 or f1.\n" }
  })
}

test "if no chain wins, --key gives the usual report" with scenarios {
  with_tool(() => {
    command = each("first.txt --within 4", "harder --within 1")
    expect run_command("{command} --key") == run_command(command)
    expect run_command("{command} --key").exit_code == 1
  })
}

// A win is found within 100 moves, and is known to be the shortest after 387.
test "a key that's cut short at any stage is just the notice" with scenarios {
  with_tool(() => {
    expect run_command("first.txt --key --budget {each(0, 100, 387, 500)}")
      == CommandResult { exit_code: 3, stdout: notice }
  })
}

test "only one kind of answer can be asked for" with scenarios {
  with_tool(() => {
    options = each(
      "--key --hide-solution",
      "--key --mark c1",
      "--mark c1 --hide-solution",
      "--key --mark c1 --hide-solution",
    )
    expect run_command("easy {options}") == CommandResult {
      exit_code: 2,
      stderr: "forcewin: give only one of --key, --mark and --hide-solution (see --help)\n",
    }
  })
}

test "--mark exits with 0 if the chain is kept, even by a slow move" with scenarios {
  with_tool(() => {
    expect run_command("--mark C3,A5,d4,g6,b2,b5,e4", input: with_holes) == CommandResult {
      stdout: """
        1. O c3 wins in 4 moves.
        2. O d4 wins in 4 moves.
        3. O b2 wins in 4 moves.
          Better is e4, which wins in 3 moves.
        4. O e4 makes a line.

        """,
    }

    expect run_command("easy --mark C1 --budget 0")
      == CommandResult { stdout: "1. O c1 makes a line.\n" }
  })
}

test "--mark stops at the move that breaks the chain, and says why" with scenarios {
  with_tool(() => {
    expect run_command("first.txt --mark d4,c5,c4,g4,e6,d5,d6,e5") == CommandResult {
      exit_code: 1,
      stdout: """
        1. X d4 wins in 5 moves.
        2. X c4 wins in 5 moves.
        3. X e6 wins in 5 moves.
        4. X d6 breaks the chain: it lets O make a line at e5.
          Better is e5, which wins in 5 moves.

        """,
    }

    expect run_command("--mark c2,g6,c3,a5,c5", input: with_holes) == CommandResult {
      exit_code: 1,
      stdout: """
        1. O c2 breaks the chain: after X b2, no chain of threats wins.
          Better is b2, which wins in 4 moves.

        """,
    }

    expect run_command("--mark e1,d1,c1", input: "XX...")
      == CommandResult { exit_code: 1, stdout: "1. X e1 breaks the chain: it leaves no threat.\n" }
  })
}

test "with --within, --mark only counts chains that end in time" with scenarios {
  with_tool(() => {
    expect run_command("--mark c3,a5,d4,e4,b2,a1,e3 --within 4", input: with_holes)
      == CommandResult {
        exit_code: 1,
        stdout: """
          1. O c3 wins in 4 moves.
          2. O d4 wins in 4 moves.
          3. O b2 wins in 4 moves.
          4. O e3 is too slow to win within 4 moves.
            Better is b5, which wins in 4 moves.

          """,
      }

    expect run_command("first.txt --mark d4 --within 4") == CommandResult {
      exit_code: 1,
      stdout: "1. X d4 breaks the chain: after O c5, no chain of threats wins within 4 moves.\n",
    }

    expect run_command("--mark a2 --within 1", input: "XXXX.\n.....") == CommandResult {
      exit_code: 1,
      stdout: "1. X a2 is too slow to win within 1 move.\n  Better is e1, which wins in 1 move.\n",
    }
  })
}

test "if the budget runs out, the marks that are certain come before the notice" with scenarios {
  with_tool(() => {
    expect run_command("first.txt --mark d4 --budget 1")
      == CommandResult { exit_code: 3, stdout: notice }
    expect run_command("first.txt --mark a1 --budget 1") == CommandResult {
      exit_code: 3,
      stdout: "1. X a1 breaks the chain: it leaves no threat.\n{notice}",
    }
  })
}

test "a marking or a key finishes on just the budget that it needs" with scenarios {
  with_tool(() => {
    marked = "1. X d4 wins in 5 moves.\n"
    expect run_command("first.txt --mark d4 --budget 389") == CommandResult { stdout: marked }
    expect run_command("first.txt --mark d4 --budget 388")
      == CommandResult { exit_code: 3, stdout: marked + notice }
    expect run_command("first.txt --key --budget 1876")
      == CommandResult { stdout: "X wins in 5 moves, starting at e2, a3, c4, d4, d5 or e6.\n" }
    expect run_command("first.txt --key --budget 1875")
      == CommandResult { exit_code: 3, stdout: notice }
  })
}

const open_board = """
  length: 5
  ...............
  ...............
  ...............
  .........O.....
  ........O......
  .......XXO.....
  ....OO..XX.....
  .....X...O.....
  .....#.X#O.....
  .....OOX.......
  ...............
  ...............
  ...............
  ...............
  ...............
  """

test "the notice suggests --within, which marks a wrong move in a short exercise at once"
    with scenarios {
  set_time_limit(120s)
  with_tool(() => {
    expect run_command("--mark h11 --budget 100000", input: open_board)
      == CommandResult { exit_code: 3, stdout: notice }

    expect run_command("--mark h11 --budget 100 --within 3", input: open_board) == CommandResult {
      exit_code: 1,
      stdout: """
        1. X h11 breaks the chain: after O h8, no chain of threats wins within 3 moves.
          Better is h7, which wins in 3 moves.

        """,
    }
  })
}

test "every unfinished key or marking ends by naming both ways to finish it" (budget: SmallBudget)
    with scenarios {
  with_tool(() => {
    option = each("--key", "--mark a1", "--mark d4,c5,c4", "--mark d4 --within 6")
    run = run_command("first.txt {option} --budget {budget}")
    advice = run.stdout.lines().last() else panic("something is printed")
    expect advice.contains("--budget") == (run.exit_code == 3)
    expect advice.contains("--within") == (run.exit_code == 3)
  })
}

test "a list that can't be played is refused whole, even past a move that breaks the chain"
    with scenarios {
  with_tool(() => {
    (arguments, message) = each(
      ("first.txt --mark a1,g7", `2 of --mark, "g7", isn't empty when it's played`),
      ("first.txt --mark d4,c5,H1,d4", `3 of --mark, "H1", isn't a square of the board`),
      ("first.txt --mark ''", `1 of --mark, "", isn't a square of the board`),
      ("easy --mark c1,a1", `2 of --mark, "a1", comes after a line was made`),
    )

    expect run_command(arguments)
      == CommandResult { exit_code: 2, stderr: "forcewin: item {message}\n" }
  })
}
