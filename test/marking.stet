// Compares keys and marks, word for word, with a slow marker. That tries every move and every
// defense, and asks the referee about the rest. It's a script because those are optimized.
import error
import random
import /src/attempt
import /src/key
import /src/limits { Limits }
import /src/marks { Marking, Status }
import /src/marksheet
import /src/position { Content, Player, Position, Square, square_at, square_count, square_name }
import /src/puzzle { Puzzle }
import /src/solver
import ./boards { empty_board }
import ./referee { shortest_chain }

const plenty = 1_000_000

// The referee takes hundreds of times as long as the solver, so larger searches are left out.
const max_examined = 1500

// Each of these has to come up in `quota` answers.
const phrases: List<Text> = [
  "makes a line",
  "it lets",
  "no threat",
  "too slow",
  "threats wins.",
  "threats wins within",
  "moves.\n  Better",
  "no threat.\n  Better",
  "\n4. ",
  "wins in 5 moves",
  " only.",
  " or ",
]

const quota = 8
const max_boards = 20_000

// It's X's turn, whichever player that is, and they've made `played` moves.
data Model { board: Position, x: Player, within: Int?, played: Int = 0 }

fn open_squares(board: Position) -> List<Square> {
  var squares = List<Square>()
  for row in 0..board.height {
    for column in 0..board.width { squares.push(square_at(row, column)) }
  }

  squares.filter(square => board.is_empty(square))
}

fn line_squares(board: Position, player: Player) -> List<Square> {
  open_squares(board).filter(square => board.makes_line(player, square))
}

// Returns how many moves the quickest threat takes to make a line, if it's unanswered.
fn threat_length(board: Position, x: Player) -> Int? {
  if line_squares(board, x).size > 0 { return 1 }
  has_fork = open_squares(board).any(square => line_squares(board.after(x, square), x).size >= 2)
  if has_fork { 2 } else { none }
}

fn counted(moves: Int) -> Text { moves.with_noun("move", "moves") }

// Returns a move's ending, and the number of moves that it wins in.
fn Model.judge(self, move: Square) -> (Text, Int?) {
  (o, number) = (@x.opponent(), @played + 1)
  if @board.makes_line(@x, move) { return ("makes a line.", number) }
  attacked = @board.after(@x, move)
  if line_squares(attacked, o).first() is some(square) {
    return ("breaks the chain: it lets {o.symbol} make a line at {square_name(square)}.", none)
  }

  threat = threat_length(attacked, @x) else return ("breaks the chain: it leaves no threat.", none)
  if @within is some(most) and number + threat > most {
    return ("is too slow to win within {counted(most)}.", none)
  }

  var longest = 0
  for defense in open_squares(attacked) {
    left = if @within is some(most) { most - number } else { open_squares(attacked).size / 2 }
    rest = shortest_chain(attacked.after(o, defense), @x, left) else {
      limit = if @within is some(most) { " within {counted(most)}" } else { "" }
      after = "after {o.symbol} {square_name(defense)}"
      return ("breaks the chain: {after}, no chain of threats wins{limit}.", none)
    }

    longest = max(longest, number + rest)
  }

  ("wins in {counted(longest)}.", longest)
}

// Returns every winning move with its length, in reading order.
fn Model.wins(self) -> List<(Square, Int)> {
  open_squares(@board).filter_map(move => (move, try @judge(move).1))
}

fn Model.key_line(self) -> Text {
  wins = @wins()
  (_, fewest) = wins.min_by(win => win.1) else return ""
  var names = wins.filter(win => win.1 == fewest).map(win => square_name(win.0))
  last = names.pop() else panic("one of them is the quickest")
  starts = if names.is_empty() { "{last} only" } else { "{names.join(", ")} or {last}" }
  "{@x.symbol} wins in {counted(fewest)}, starting at {starts}.\n"
}

// Plays as a pupil who mostly finds a win and a defense. Returns the line, its marks and its
// status.
fn play_pupil(edit rng: random.Rng, start: Model) -> (List<Square>, Text, Status) {
  var model = start, line = List<Square>(), text = ""
  loop {
    wins = model.wins()
    open = open_squares(model.board)
    threats = open.filter(at => threat_length(model.board.after(model.x, at), model.x) is not none)
    choices = [open, threats, wins.map(win => win.0)][min(rng.below(8), 2)]
    move = rng.choice(choices) else open[rng.below(open.size)]
    (ending, length) = model.judge(move)
    line.push(move)
    text.add("{model.played + 1}. {model.x.symbol} {square_name(move)} {ending}\n")
    if wins.min_by(win => win.1) is some((best, fewest)) and fewest < (length else square_count) {
      text.add("  Better is {square_name(best)}, which wins in {counted(fewest)}.\n")
    }

    if length is none { return (line, text, :broken) }
    if length == model.played + 1 or rng.below(12) == 0 { return (line, text, :unbroken) }

    attacked = model.board.after(model.x, move)
    replies = open_squares(attacked)
    stoppers = replies.filter(at => {
      threat_length(attacked.after(model.x.opponent(), at), model.x)
        != threat_length(attacked, model.x)
    })

    reply = rng.choice(if rng.below(4) == 0 { replies } else { stoppers }) else replies[0]
    line.push(reply)
    if rng.below(12) == 0 { return (line, text, :unbroken) }
    model.board = attacked.after(model.x.opponent(), reply)
    model.played += 1
  }
}

fn random_puzzle(edit rng: random.Rng) -> Puzzle {
  length = rng.between(3, 6)
  (width, height) = (rng.between(length, length + 3), rng.between(length - 1, length + 2))
  var board = empty_board(length, width, height)
  attacker = Player.all[rng.below(2)]
  (own, other) = (attacker.stone(), attacker.opponent().stone())
  kinds = [own, own, own, own, own, other, other, other, Content.neutral, Content.hole]

  // A position that starts with a threat is soon over, so most have none.
  is_quiet = rng.below(4) > 0
  for square in rng.sample(open_squares(board), rng.between(width, width * height - 1)) {
    if Player.all.any(player => board.makes_line(player, square)) { continue }
    board.squares[square] = kinds[rng.below(kinds.size)]
    if is_quiet and Player.all.any(player => threat_length(board, player) is not none) {
      board.squares[square] = :empty
    }
  }

  Puzzle { position: board, attacker }
}

fn require_that(holds: Bool, given: Puzzle, problem: Str) {
  if holds { return }
  Console.print("length: {given.position.length}, turn: {given.attacker.symbol}\n{given.diagram()}")
  fail error.other("{problem}")
}

fn mark(given: Puzzle, list: Str, limits: Limits) -> Marking {
  line = attempt.parse(given, list) catch bad { fail error.other("{bad.message()}") }
  marks.mark_line(given, line, limits)
}

// Returns the key's line, which is empty if no chain wins.
fn compare_key(given: Puzzle, model: Model) -> Text {
  var limits = Limits { budget: plenty, within: model.within }
  found = key.find(given, edit limits, :all)
  text = match found {
    :wins(quickest) => marksheet.key_line(given.attacker, quickest)
    :no_chain(_) => ""
    :unfinished => marksheet.notice
  }

  expected = model.key_line()
  require_that(text == expected, given, "the key is {text} and not {expected}")
  for move in open_squares(given.position) {
    alone = mark(given, square_name(move), Limits { budget: plenty, within: model.within })
    is_best = alone.status is :unbroken and alone.marks[0].better is none
    is_listed = found is :wins(quickest) and quickest.moves.has(move)
    require_that(is_listed == is_best, given, "key and mark differ on {square_name(move)}")
  }

  text
}

// Raises the budget until the answer is finished, and returns that.
fn compare_marks(edit rng: random.Rng, given: Puzzle, model: Model) -> Text {
  (line, expected, status) = play_pupil(edit rng, model)
  moves = line.map(move => square_name(move)).join(",")
  var budget = 0
  loop {
    marking = mark(given, moves, Limits { budget, within: model.within })
    text = marksheet.mark_lines(given.attacker, model.within, marking)
    problem = "{moves} within {model.within else 0}, budget {budget}: {text} and not {expected}"
    if marking.status is not :unfinished {
      require_that(text == expected and marking.status == status, given, problem)
      return text
    }

    is_opening = text.strip_suffix(marksheet.notice) is some(lines) and expected.starts_with(lines)
    require_that(is_opening and budget < plenty, given, problem)
    budget += budget / 2 + 1
  }
}

fn main() {
  var rng = random.new(1), answers = List<Text>()
  for boards in 0..max_boards {
    if phrases.all(phrase => answers.count(answer => answer.contains(phrase)) >= quota) {
      Console.print("{answers.size} answers on {boards} boards")
      return
    }

    given = random_puzzle(edit rng)
    within: Int? = if rng.below(2) == 0 { rng.between(1, 7) } else { none }
    if solver.solve(given, Limits { budget: plenty, within }).examined > max_examined { continue }
    model = Model { board: given.position, x: given.attacker, within }
    key_line = compare_key(given, model)
    answers.push(key_line)
    for _ in 0..(if key_line.is_empty() { 1 } else { 3 }) {
      answers.push(compare_marks(edit rng, given, model))
    }
  }

  fail error.other("some kind of answer came up too seldom")
}
