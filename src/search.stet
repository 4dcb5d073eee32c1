// Depth-first proof-number search for a chain of threats.
//
// Each position has two numbers: estimates of the work that it would take to prove a win, and to
// rule one out. The search always goes on with the move that looks cheapest for the player whose
// turn it is, and stays below that move until another one looks cheaper.
import ./board { Board }
import ./position { Player, Position, Square }
import ./threats { Lister, Outlook, merit_of, square_of }
import ./transpositions { Entry, Key, Table, impossible, key_after, start_key }

// The two numbers, as the player who is about to move sees them.
data Costs { to_succeed: Int, to_refute: Int }

// A position's costs, and if it's won, the number of the attacker's moves that the win takes.
data Value { costs: Costs, win_moves: Int }

// A move, and the value of the position that it leads to.
data Child { square: Square, value: Value }

// `moves_left` is how many more moves the attacker may make.
data Node { key: Key, mover: Player, moves_left: Int }

// A proof has the number of the attacker's moves that it takes.
pub type Finding = proved(Int) | disproved | out_of_budget

pub type Search {
  board: Board,
  attacker: Player,
  pub readonly table: Table,
  budget: Int,
  max_moves: Int = Int.max_value(),
  pub readonly examined: Int = 0,
  lister: Lister = Lister.new(),
  children: List<Child> = [],  // The children of each position on the current path.
}

// The search may play `budget` moves in all.
pub fn Search.new(start: Position, attacker: Player, budget: Int) -> Search {
  Search { board: Board.new(start, attacker), attacker, table: Table.new(), budget }
}

// Looks for a win in at most this many of the attacker's moves. A later run builds on an earlier
// one's work, so it can't allow more moves, or it would trust disproofs that no longer hold.
pub fn Search.run(edit self, max_moves: Int) -> Finding {
  require 1 <= max_moves <= @max_moves

  @max_moves = max_moves
  root = Node { key: start_key, mover: @attacker, moves_left: max_moves }
  value = @explore(root, Costs { to_succeed: impossible, to_refute: impossible })
  if value.costs.to_succeed == 0 { return :proved(value.win_moves) }
  if value.costs.to_refute == 0 { :disproved } else { :out_of_budget }
}

// Works on a position until one of its costs reaches its limit.
fn Search.explore(edit self, node: Node, limits: Costs) -> Value {
  value = match @list_moves(node) {
    :won(moves) => @won(node.mover, moves)
    :broken => @broken(node.mover)
    :open => {
      first = @children.size
      @add_children(node)
      found = @explore_children(node, first, limits)
      @children.truncate(first)
      found
    }
  }

  @remember(node, value)
  value
}

fn Search.explore_children(edit self, node: Node, first: Int, limits: Costs) -> Value {
  loop {
    choice = choose(@children[first..])
    costs = choice.costs
    if costs.to_succeed >= limits.to_succeed
        or costs.to_refute >= limits.to_refute
        or @examined >= @budget {
      return @value_of(node, costs, @children[first..])
    }

    child = @children[first + choice.index]
    @examined += 1
    undo = @board.play(if node.mover == @attacker { :attacker } else { :defender }, child.square)
    value = @explore(@after(node, child.square), choice.child_limits(child.value.costs, limits))
    @board.take_back(undo)
    @children[first + choice.index].value = value
  }
}

// The cheapest move, the cost of the next cheapest, and the costs of the position itself.
data Choice { index: Int, runner_up: Int, costs: Costs }

// To succeed takes one good move, and to be refuted takes a refutation of every move.
inline fn choose(children: [Child]) -> Choice {
  var index = 0, cheapest = impossible, runner_up = impossible, total = 0
  for at, child in children {
    costs = child.value.costs
    total += costs.to_succeed
    runner_up = min(runner_up, max(cheapest, costs.to_refute))
    if costs.to_refute < cheapest { (index, cheapest) = (at, costs.to_refute) }
  }

  to_refute = if cheapest == 0 { impossible } else { min(total, impossible - 1) }
  Choice { index, runner_up, costs: Costs { to_succeed: cheapest, to_refute } }
}

// The chosen move is followed until it looks somewhat dearer than the runner-up. Without that
// margin, the search would spend its time going back and forth between the two.
inline fn Choice.child_limits(self, child: Costs, limits: Costs) -> Costs {
  Costs {
    to_succeed: if limits.to_refute == impossible {
      impossible
    } else {
      limits.to_refute - @costs.to_refute + child.to_succeed
    },
    to_refute: min(limits.to_succeed, @runner_up + @runner_up / 4 + 1),
  }
}

inline fn Search.list_moves(edit self, node: Node) -> Outlook {
  if node.mover == @attacker {
    @lister.attacks(@board, node.moves_left)
  } else {
    @lister.defenses(@board, node.moves_left)
  }
}

inline fn Search.add_children(edit self, node: Node) {
  for move in @lister.moves() {
    @table.prefetch(key_after(node.key, node.mover, square_of(move)))
  }

  for move in @lister.moves() {
    square = square_of(move)
    value = @recall(@after(node, square))
      else Value { costs: @guess(node, merit_of(move)), win_moves: 0 }
    @children.push(Child { square, value })
  }
}

// Returns the first costs for the position after a move that hasn't been tried. An attack looks
// cheaper for each threat that it makes or prepares. The weights were tuned on random positions.
inline fn Search.guess(self, node: Node, merit: Int) -> Costs {
  if node.mover != @attacker { return Costs { to_succeed: 3, to_refute: 1 } }
  Costs { to_succeed: 1, to_refute: max(10 - 2 * merit, 1) }
}

inline fn Search.after(self, node: Node, square: Square) -> Node {
  Node {
    key: key_after(node.key, node.mover, square),
    mover: node.mover.opponent(),
    moves_left: node.moves_left - Int(node.mover == @attacker),
  }
}

// The attacker picks the shortest win that has been found, and the defender the longest.
inline fn Search.value_of(self, node: Node, costs: Costs, children: [Child]) -> Value {
  var win_moves = 0
  if node.mover == @attacker and costs.to_succeed == 0 {
    win_moves = node.moves_left
    for child in children {
      if child.value.win_moves > 0 { win_moves = min(win_moves, child.value.win_moves + 1) }
    }
  } else if node.mover != @attacker and costs.to_refute == 0 {
    // A defense that wasn't listed may hold out for as long as a fork takes.
    win_moves = if @board.count(:attacker_line) > 0 { 1 } else { 2 }
    for child in children { win_moves = max(win_moves, child.value.win_moves) }
  }

  Value { costs, win_moves }
}

inline fn Search.won(self, mover: Player, win_moves: Int) -> Value {
  Value { costs: @as_seen_by(mover, 0, impossible), win_moves }
}

inline fn Search.broken(self, mover: Player) -> Value {
  Value { costs: @as_seen_by(mover, impossible, 0), win_moves: 0 }
}

inline fn Search.as_seen_by(self, mover: Player, proof: Int, disproof: Int) -> Costs {
  if mover == @attacker {
    Costs { to_succeed: proof, to_refute: disproof }
  } else {
    Costs { to_succeed: disproof, to_refute: proof }
  }
}

// A win from an earlier run doesn't count if it's too long for this one.
inline fn Search.recall(self, node: Node) -> Value? {
  entry = try @table.get(node.key)
  if entry.proof == 0 and entry.win_moves > node.moves_left { return none }
  Value {
    costs: @as_seen_by(node.mover, entry.proof, entry.disproof),
    win_moves: if entry.proof == 0 { entry.win_moves } else { 0 },
  }
}

inline fn Search.remember(edit self, node: Node, value: Value) {
  numbers = @as_seen_by(node.mover, value.costs.to_succeed, value.costs.to_refute)
  @table.put(node.key, Entry {
    proof: numbers.to_succeed,
    disproof: numbers.to_refute,
    win_moves: value.win_moves,
  })
}
