// Words a search's outcome: a win as an exercise and its solution, or else why there's none.
import ./limits { Limits }
import ./puzzle { Puzzle }
import ./solution { Solution }
import ./solver { Outcome, Win }
import ./transcript { Transcript }
import ./words { move_count, within_clause }
import ./writer { add_tree, tree_text }

pub fn describe(puzzle: Puzzle, limits: Limits, outcome: Outcome) -> Text {
  claim if outcome.verdict is :win(win) {
    any said: Transcript {
      result.bytes
          == exercise(puzzle, win.solution)
            + tree_text(said, win.solution, puzzle.attacker)
            + "\n"
            + shortness(win)
            + " Examined "
            + move_count(outcome.examined)
            + ".\n"
        and (win.solution.stages.is_empty() or said.tells(win.solution.stages, puzzle.attacker))
    }
  }

  // A failure is only reported as one to find a win, and a spent budget is given as the reason.
  claim if outcome.verdict is :no_chain { result.starts_with("No forcing win found: ") }
  claim if outcome.verdict is :undecided {
    result.starts_with("No forcing win found: the search stopped at its budget of ")
  }

  attacker = puzzle.attacker.symbol
  examined = move_count(outcome.examined)
  within = within_clause(limits.within)
  match outcome.verdict {
    :win(win) => {
      var text = exercise(puzzle, win.solution)
      add_tree(edit text, puzzle, win.solution)
      text.add("\n{shortness(win)} Examined {examined}.\n")
      text
    }
    :no_chain => """
      No forcing win found: {attacker} has no chain of threats that wins{within}.
      This says nothing about who wins, since only threats were searched. Examined {examined}.

      """
    :undecided => """
      No forcing win found: the search stopped at its budget of {examined}.
      {attacker} may still have one. To search further, raise --budget.

      """
  }
}

fn shortness(win: Win) -> Str {
  claim result.starts_with("No chain") == win.is_shortest
  claim result.contains("may be a shorter chain") == not win.is_shortest

  if win.is_shortest {
    "No chain of threats is shorter."
  } else {
    "The budget ran out, so there may be a shorter chain."
  }
}

// Returns the task and the board, with nothing that gives the answer away.
pub fn exercise(puzzle: Puzzle, found: Solution) -> Text {
  goal = "{puzzle.attacker.symbol} to play and win in {move_count(found.moves())}."
  """
    {goal} A line of {puzzle.position.length} wins.
    Every move before the last must leave a threat: to make a line, or to play a fork.
    A fork is a move that leaves two squares to make a line on.

    {puzzle.diagram()}
    """
}
