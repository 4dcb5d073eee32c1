// forcewin [OPTIONS] [FILE]
//
// Reads a position from the named file, or from standard input, and prints a forcing win as an
// exercise with its solution. It can also print an answer key, or mark a pupil's moves.
import cli
import io
import system
import tasks
import ./attempt
import ./key
import ./limits { Limits }
import ./marks
import ./marksheet
import ./puzzle { Puzzle }
import ./report
import ./search { Budget, had_whole_budget, was_cut_short }
import ./solver

// Looks for a win by an unbroken chain of threats, in a game of making lines.
data Options {
  file: cli.File?,              // the position, which is otherwise read from standard input
  budget: Budget = 10_000_000,  // examine at most N moves
  within: Within?,              // only look for wins in at most N moves
  hide_solution: Bool,          // print a win as just the exercise, to hand out
  key: Bool,                    // list every first move that wins in the fewest moves
  mark: Text?,                  // mark a pupil's moves and the replies, such as d4,c5,c4
}
  where Int(key) + Int(mark is not none) + Int(hide_solution) <= 1,
    "give only one of --key, --mark and --hide-solution"

type Within = Int where it >= 1, "has to be at least 1"

Options is cli.Cli { file as "FILE", mark as "--mark MOVES" }

table Exit      | code: u8 {
  win           | 0
  chain_kept    | 0
  no_chain      | 1
  chain_broken  | 1
  bad_input     | 2
  undecided     | 3
  output_failed | 4
}

const budget_warning: LogLine = "forcewin: the budget ran out, so there may be a shorter chain. To search further, raise --budget."

fn read_puzzle(file: cli.File?) -> Puzzle {
  input = io.reader_or_stdin(file?.path())
  puzzle.parse(input.read_all().utf8_lossy())
}

fn complain(exit: Exit, message: Str) -> u8 {
  io.report(exit.code, "forcewin: {system.unquoted_line(message)}")
}

fn report_lost(lost: io.Error) -> u8 {
  claim result == 4

  // A reader such as `head` stops on purpose, and needs no message.
  if lost.reason is :closed { return Exit.output_failed.code }
  complain(:output_failed, "the output is incomplete: {lost}")
}

fn give_solution(given: Puzzle, limits: Limits, hides_solution: Bool) -> u8 {
  // The exit code tells a finished search from one that was cut short.
  claim if result == 1 {
    last solver.solve returned found and found.verdict is :no_chain
  }

  claim if result == 3 {
    last solver.solve returned found and found.verdict is :undecided
  }

  claim if result == 0 {
    every solver.solve returned found { found.verdict is :win(_) }
  }

  // The position is solved once, within the limits.
  claim solver.solve returned _ and solver.solve.calls.size <= 1
  claim before solver.solve(solved, used) { solved == given and used == limits }

  // The report is about the position that was solved, and all of it is printed.
  claim before report.describe(shown, named, reported) {
    last solver.solve(puzzle: solved, limits: used) returned found
      and solved == shown
      and used == named
      and found == reported
  }

  claim every report.describe returned described { result == 4 or io.printed() == described }

  // Only --hide-solution leaves the report out, and then all of the win's exercise is printed.
  claim report.describe returned _
    or (hides_solution
      and last solver.solve returned found
      and found.verdict is :win(win)
      and (result == 4 or io.printed() == report.exercise(given, win.solution)))

  outcome = solver.solve(given, limits)
  text = if hides_solution and outcome.verdict is :win(win) {
    report.exercise(given, win.solution)
  } else {
    report.describe(given, limits, outcome)
  }

  io.write_stdout(text) catch lost { return report_lost(lost) }

  // Pupils get the handout, so this goes to standard error. A line that's lost there is ignored.
  if hides_solution and outcome.verdict is :win(win) and not win.is_shortest {
    Log.line(budget_warning)
  }

  match outcome.verdict {
    :win(_) => Exit.win.code
    :no_chain => Exit.no_chain.code
    :undecided => Exit.undecided.code
  }
}

fn give_key(given: Puzzle, limits: Limits) -> u8 {
  claim key.find.calls.size == 1
  claim before key.find(puzzle, used, wanted) {
    puzzle == given and used == limits and wanted is :all
  }

  claim every key.find returned found {
    result == 4 or match found {
      :wins(quickest) =>
        result == 0 and io.printed() == marksheet.key_line(given.attacker, quickest)
      :no_chain(outcome) => result == 1 and io.printed() == report.describe(given, limits, outcome)
      :unfinished => result == 3 and io.printed() == marksheet.notice
    }
  }

  claim result == 4 or (result == 3) == was_cut_short()
  claim if succeeds { had_whole_budget(limits.budget) }

  var left = limits
  (text, exit) = match key.find(given, edit left, :all) {
    :wins(quickest) => (marksheet.key_line(given.attacker, quickest), Exit.win)
    :no_chain(outcome) => (report.describe(given, limits, outcome), Exit.no_chain)
    :unfinished => (marksheet.notice, Exit.undecided)
  }

  io.write_stdout(text) catch lost { return report_lost(lost) }
  exit.code
}

fn give_marks(given: Puzzle, limits: Limits, list: Str) -> u8 {
  // A list is marked unless it's refused, and then nothing is printed.
  claim (result == 2) == (attempt.parse failed _) and (result != 2 or io.write_stdout never called)
  claim marks.mark_line.calls.size == Int(result != 2)
  claim before marks.mark_line(puzzle, line, used) {
    last attempt.parse(given, list) returned parsed
      and line == parsed
      and puzzle == given
      and used == limits
  }

  claim every marks.mark_line returned marking {
    result == 4
      or (io.printed() == marksheet.mark_lines(given.attacker, limits.within, marking)
        and result == match marking.status {
          :unbroken => 0
          :broken => 1
          :unfinished => 3
        })
  }

  claim result == 4 or (result == 3) == was_cut_short()
  claim if succeeds { had_whole_budget(limits.budget) }

  line = attempt.parse(given, list) catch bad { return complain(:bad_input, bad.message()) }
  marking = marks.mark_line(given, line, limits)
  text = marksheet.mark_lines(given.attacker, limits.within, marking)
  io.write_stdout(text) catch lost { return report_lost(lost) }

  match marking.status {
    :unbroken => Exit.chain_kept.code
    :broken => Exit.chain_broken.code
    :unfinished => Exit.undecided.code
  }
}

spec fn was_given(given: Puzzle, limits: Limits) -> Bool {
  last read_puzzle returned drawn
    and drawn == given
    and last cli.read<Options> returned asked
    and limits == Limits { budget: asked.budget, within: asked.within }
}

fn main() -> u8 {
  // The position that was read gets one answer, which is the one that was asked for.
  claim give_solution.calls.size + give_key.calls.size + give_marks.calls.size
    == Int(read_puzzle returned _)
  claim before give_solution(given, limits, hides_solution) {
    was_given(given, limits)
      and last cli.read<Options> returned asked
      and not asked.key
      and asked.mark is none
      and hides_solution == asked.hide_solution
  }

  claim before give_key(given, limits) {
    was_given(given, limits) and last cli.read<Options> returned asked and asked.key
  }

  claim before give_marks(given, limits, list) {
    was_given(given, limits) and last cli.read<Options> returned asked and asked.mark == list
  }

  // That answer chooses the exit code, and nothing else is printed with it.
  claim every give_solution returned code { result == code }
  claim every give_key returned code { result == code }
  claim every give_marks returned code { result == code }
  claim read_puzzle returned _ or result is 0 | 2 | 4
  claim io.write_stdout.calls.size <= 1

  // A report, a key or a marking says for itself that the budget cut the search short. Any other
  // answer is followed by a warning exactly when it did, and nothing else is logged with an answer.
  claim if result is 0 | 1 | 3 {
    Log.line.calls.size == Int(
      was_cut_short()
        and report.describe never called
        and give_key never called
        and give_marks never called
    ) and every Log.line(line) returned _ { line == budget_warning }
  }

  claim before io.write_stdout(_) { Log.line never called }
  claim never uses Log except [Log.line]

  // Whatever was asked for, the exit code is 4 exactly when some of the output was lost.
  claim (result == 4) == (io.write_stdout failed _)
  claim result == 2 or io.write_stdout called

  // Any other way to print, or to end the program, would choose the exit code itself.
  claim Console.print never called and Console.line never called and tasks.Exit.quit never called
  claim never uses Stdout except [io.write_stdout, cli.read, cli.report]

  options = cli.read<Options>("forcewin", prints_help: false) catch e {
    if e.reason is not :help { return cli.report(e) }
    help = e.help.map(line => "{line}\n").join("")
    io.write_stdout(help) catch lost { return report_lost(lost) }
    return 0
  }

  given = read_puzzle(options.file) catch e {
    return complain(:bad_input, match e {
      io.Error(reason) => "{reason}"
      puzzle.BadPuzzle(bad) => bad.message()
    })
  }

  limits = Limits { budget: options.budget, within: options.within }
  if options.key { return give_key(given, limits) }
  if options.mark is some(list) { return give_marks(given, limits, list) }
  give_solution(given, limits, options.hide_solution)
}
