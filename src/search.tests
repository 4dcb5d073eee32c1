import random
import ./model { has_chain, has_threat }
import ./puzzle
import ./samples { double_three, scattered }

const plenty = 1_000_000

fn finding(drawing: Str, max_moves: Int = 99, budget: Int = plenty) -> Finding {
  var search = Search.new(puzzle.parse(drawing).position, :x, budget)
  search.run(max_moves)
}

test "a line takes one move, a fork two, and a double three three" {
  expect finding("XX*X.") == :proved(1)
  expect finding(".XX*..") == :proved(2)
  expect finding(double_three) == :proved(3)
  expect finding(double_three, max_moves: 2) == :disproved
}

test "a chain is broken by a counter-threat that takes over" {
  expect finding("{double_three}\n#######\n.OOO..#") == :disproved
}

test "a counter-threat that comes to nothing only delays the win" {
  expect finding("{double_three}\n#######\n#OOO..#") == :proved(4)
}

test "a search stops at its budget, and doesn't call that a disproof" {
  start = puzzle.parse("{double_three}\n#######\n#OOO..#").position
  var full = Search.new(start, :x, plenty)
  _ = full.run(99)
  for budget in 0..full.examined {
    var search = Search.new(start, :x, budget)
    expect search.run(99) == :out_of_budget and search.examined == budget
  }
}

// Returns a small position in which X has no threat yet.
fn small_position(edit rng: random.Rng) -> Position {
  loop {
    board = scattered(edit rng, 4, 5, 5 + rng.below(10))
    if not has_threat(board, :x) { return board }
  }
}

test "it finds a chain exactly when the plain version does" {
  set_time_limit(120s)
  var rng = random.new(1), wins = 0
  for _ in 0..150 {
    start = small_position(edit rng)
    max_moves = rng.between(3, 5)
    var search = Search.new(start, :x, plenty)
    match search.run(max_moves) {
      :proved(moves) => {
        expect moves <= max_moves and has_chain(start, moves)
        wins += 1
      }
      :disproved => expect not has_chain(start, max_moves)
      :out_of_budget => panic("the budget is enough for a small board")
    }

    expect search.board.state == Board.new(start, :x).state
  }

  expect wins >= 20
}
