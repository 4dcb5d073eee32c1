// The words that several tests expect. They're written out here, and mustn't be taken from the code
// that prints them, or a slip there would pass.

pub const threat_rule = """
  Every move before the last must leave a threat: to make a line, or to play a fork.
  A fork is a move that leaves two squares to make a line on.
  """

pub const warning = "forcewin: the budget ran out, so there may be a shorter chain. To search further, raise --budget.\n"
pub const notice = "The budget ran out, so this answer is unfinished. Raise --budget, or look fewer moves ahead with --within.\n"

// Returns the task and the board for a file of up to 9 rows, given the task's first line.
pub fn handout(goal: Str, file: Str) -> Text {
  rows = file.lines()
    .map(line => line.cut_text("//").0.replace(" ", ""))
    .filter(line => not line.is_empty() and not line.has(':'))

  var board = "  {spaced("abcdefghijklmnopqrstuvwxyz"[..rows[0].size])}\n"
  for index, row in rows { board.add(" {index + 1}{spaced(row)}\n") }
  "{goal}\n{threat_rule}\n\n{board}"
}

fn spaced(symbols: Str) -> Text { symbols.char_list().map(symbol => " {symbol}").join("") }
