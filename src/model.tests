// The slow and obvious meaning of a chain of threats, which tries every square and uses no tables.
import ./position { Player, Position, Square }
import ./samples { empty_squares }

pub fn line_squares(board: Position, player: Player) -> List<Square> {
  empty_squares(board).filter(square => board.makes_line(player, square))
}

pub fn has_fork(board: Position, player: Player) -> Bool {
  empty_squares(board).any(square => line_squares(board.after(player, square), player).size >= 2)
}

pub fn has_threat(board: Position, player: Player) -> Bool {
  line_squares(board, player).size > 0 or has_fork(board, player)
}

// Returns whether X, who is to play, makes a line within `moves` against every defense, with a
// threat after each move but the last.
pub fn has_chain(board: Position, moves: Int) -> Bool {
  var known = Known()
  chain_from(board, moves, edit known)
}

// The answer for each position that has been reached after an attack.
type Known = Map<Position, Bool>

fn chain_from(board: Position, moves: Int, edit known: Known) -> Bool {
  if line_squares(board, :x).size > 0 { return true }
  moves > 1 and empty_squares(board).any(attack => {
    attacked = board.after(:x, attack)
    if line_squares(attacked, :o).size > 0 { return false }
    if known.get(attacked) is some(answer) { return answer }
    answer = has_threat(attacked, :x)
      and empty_squares(attacked)
        .all(at => chain_from(attacked.after(:o, at), moves - 1, edit known))
    known[attacked] = answer
    answer
  })
}
