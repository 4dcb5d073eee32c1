// A second opinion on whether there's a chain of threats, which is quick enough for large boards.
//
// It shares nothing with the solver but the Position. It counts the stones in each run of `length`
// squares, searches depth first, and remembers positions by their stones and not by a hash.
import /src/lines { Role }
import /src/position { Player, Position, Square, square_at, square_count }

// `stones` has each role's count, with the neutral stones in both.
data Run { squares: List<Square>, stones: [Int; 2], empties: Int }

type Referee {
  runs: List<Run> = [],
  runs_through: List<List<Size>> = List.filled(square_count, []),
  is_empty: List<Bool>,

  // For each role, every run that's open to it and at most three stones short, and maybe others.
  near: [List<Size>; 2] = [[], []],
  played: List<(Square, Int)> = [],
  known: Map<(List<(Square, Int)>, Int), Bool> = Map(),
}

// Returns the fewest moves that a chain of threats wins in, if that's at most `within`.
pub fn shortest_chain(start: Position, attacker: Player, within: Int) -> Int? {
  var referee = Referee.new(start, attacker)
  for moves in 1..=within {
    if referee.can_attack(moves) { return moves }
  }

  none
}

fn Referee.new(start: Position, attacker: Player) -> Referee {
  var referee = Referee { is_empty: start.squares.map(content => content is :empty) }
  for row in 0..start.height {
    for column in 0..start.width {
      for (down, across) in [(0, 1), (1, 0), (1, 1), (1, -1)] {
        reach = start.length - 1
        if row + reach * down >= start.height { continue }
        if not (0 <= column + reach * across < start.width) { continue }
        squares = List.filled_by(start.length, k => square_at(row + k * down, column + k * across))
        referee.add_run(start, attacker, squares)
      }
    }
  }

  referee
}

fn Referee.add_run(edit self, start: Position, attacker: Player, squares: List<Square>) {
  contents = squares.map(square => start.squares[square])
  if contents.has(:hole) { return }
  xs = contents.count(content => content is :x | :neutral)
  os = contents.count(content => content is :o | :neutral)
  for square in squares { @runs_through[square].push(@runs.size) }
  @runs.push(Run {
    squares,
    stones: if attacker is :x { [xs, os] } else { [os, xs] },
    empties: contents.count(content => content is :empty),
  })

  for role in Role.all {
    if @runs[@runs.size - 1].is_within(role, 3) { @near[Int(role)].push(@runs.size - 1) }
  }
}

// Returns whether this many more of the role's stones, or fewer, would fill the run.
fn Run.is_within(self, role: Role, missing: Int) -> Bool {
  @empties <= missing and @stones[Int(role)] + @empties == @squares.size
}

// Returns the empty squares of all such runs.
fn Referee.gaps(self, role: Role, missing: Int) -> List<Square> {
  var gaps = List<Square>()
  for index in @near[Int(role)] {
    if not @runs[index].is_within(role, missing) { continue }
    for square in @runs[index].squares {
      if @is_empty[square] { gaps.push_unique(square) }
    }
  }

  gaps
}

// A fork is a square that's in two runs, each two stones short, whose other gaps differ.
fn Referee.has_fork(self) -> Bool {
  var pairs = List<(Square, Square)>()
  for index in @near[Int(Role.attacker)] {
    if not @runs[index].is_within(:attacker, 2) { continue }
    [a, b] = @runs[index].squares.filter(square => @is_empty[square]) else continue
    if pairs.any(((c, d)) => (a, b) != (c, d) and (a == c or a == d or b == c or b == d)) {
      return true
    }

    pairs.push((a, b))
  }

  false
}

// It's the attacker's turn, and they may make this many more moves.
fn Referee.can_attack(edit self, moves: Int) -> Bool {
  if not @gaps(:attacker, 1).is_empty() { return true }
  if moves <= 1 { return false }
  blocks = @gaps(:defender, 1)
  if blocks.is_empty() and @has_fork() { return true }

  // A move can only make a new threat in a run that's at most three stones short.
  for square in if blocks.is_empty() { @gaps(:attacker, min(moves, 3)) } else { blocks } {
    if @wins_after(:attacker, square, moves - 1) { return true }
  }

  false
}

// It's the defender's turn. A move that touches no run within two stones of a line, for either
// player, stops no threat and makes none, so it needn't be tried.
fn Referee.beats_every_defense(edit self, moves: Int) -> Bool {
  if not @gaps(:defender, 1).is_empty() { return false }
  finishes = @gaps(:attacker, 1)
  if finishes.is_empty() and (moves < 2 or not @has_fork()) { return false }

  key = (@played.sorted(), moves)
  if @known.get(key) is some(answer) { return answer }
  defenses = if finishes.is_empty() { @gaps(:attacker, 2) + @gaps(:defender, 2) } else { finishes }
  var is_won = true
  for square in defenses { is_won = is_won and @wins_after(:defender, square, moves) }
  @known[key] = is_won
  is_won
}

fn Referee.wins_after(edit self, mover: Role, square: Square, moves: Int) -> Bool {
  near_size = @near[Int(mover)].size
  @add_stones(mover, square, 1)
  @played.push((square, Int(mover)))
  for index in @runs_through[square] {
    if @runs[index].empties == 3 { @near[Int(mover)].push(index) }
  }

  is_won = if mover is :attacker { @beats_every_defense(moves) } else { @can_attack(moves) }
  _ = @played.pop()
  @add_stones(mover, square, -1)
  @near[Int(mover)].truncate(near_size)
  is_won
}

fn Referee.add_stones(edit self, mover: Role, square: Square, count: Int) {
  @is_empty[square] = count < 0
  for index in @runs_through[square] {
    @runs[index].stones[Int(mover)] += count
    @runs[index].empties -= count
  }
}
