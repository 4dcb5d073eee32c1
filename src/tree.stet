// Reads a winning tree out of the table of a search that has proved a win.
import ./board { Board }
import ./position { Player, Position, Square, square_count }
import ./solution { Answer, Solution, Stage }
import ./threats { Lister, square_of }
import ./transpositions { Key, Table, start_key }

type Builder {
  table: read Table,
  attacker: Player,
  board: Board,
  lister: Lister,
  stages: List<Stage> = [],
  stage_by_key: Map<Key, Size> = Map(),
}

// The board has to be at the start. If no first move is given, it's that of the shortest known win.
pub fn read_solution(
  table: Table,
  take board: Board,
  take lister: Lister,
  start: Position,
  attacker: Player,
  given_move: Square?,
) -> Solution {
  claim given_move is none or given_move == result.first_move

  var builder = Builder { table, attacker, board, lister }
  first_move = given_move else builder.best_attack(start_key)
  if not start.makes_line(attacker, first_move) {
    _ = builder.stage_after(start_key, start, first_move)
  }

  Solution { first_move, stages: take builder.stages }
}

// Returns the move that leads to the shortest known win.
fn Builder.best_attack(edit self, key: Key) -> Square {
  if threats.quick_win(@board) is some(square) { return square }
  _ = @lister.attacks(@board, square_count)
  var moves: List<Square> = @lister.moves().map(move => square_of(move))
  moves.retain(move => @table.win_moves_after(key, move) > 0)
  moves.min_by(move => @table.win_moves_after(key, move))
    else panic("a won position has a winning move")
}

// Returns the index of the stage that an attack leads to, and adds that stage if it's new.
fn Builder.stage_after(edit self, before_key: Key, before: Position, attack: Square) -> Size {
  claim @board.is_back_at(old @board)

  key = before_key.after(@table.hashes, :attacker, attack)
  if @stage_by_key.get(key) is some(index) { return index }

  undo = @board.play(:attacker, attack)
  attacked = before.after(@attacker, attack)
  (threat, defenses) = threats.main_threat(@board) else panic("a winning attack leaves a threat")
  var answers = List<Answer>(), moves = threat.moves()
  for defense in defenses {
    answer = @answer(key, attacked, defense)
    moves = max(moves, @stages[answer.next].moves + 1)
    answers.push(answer)
  }

  @board.take_back(undo)
  @stage_by_key[key] = @stages.size
  @stages.push(Stage { position: attacked, threat, answers, moves })
  @stages.size - 1
}

fn Builder.answer(edit self, before_key: Key, before: Position, defense: Square) -> Answer {
  claim @board.is_back_at(old @board)

  defender = @attacker.opponent()
  key = before_key.after(@table.hashes, :defender, defense)
  undo = @board.play(:defender, defense)
  reply = @best_attack(key)
  next = @stage_after(key, before.after(defender, defense), reply)
  @board.take_back(undo)
  Answer { defense, reply, next }
}
