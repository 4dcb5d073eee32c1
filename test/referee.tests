import random
import /src/model { has_chain }
import /src/samples { promising, scattered }

test "the referee agrees with brute force on small boards" {
  set_time_limit(120s)
  (length, side) = each((3, 4), (4, 5), (5, 5))
  var rng = random.new(length), long_wins = 0, failures = 0
  for round in 0..40 {
    start = if round % 2 == 0 {
      promising(edit rng, length, side, :x).position
    } else {
      scattered(edit rng, length, side, side * side)
    }

    if shortest_chain(start, :x, 4) is some(moves) {
      expect has_chain(start, moves) and (moves == 1 or not has_chain(start, moves - 1))
      long_wins += Int(moves >= 3)
    } else {
      expect not has_chain(start, 4)
      failures += 1
    }
  }

  expect long_wins >= 2 and failures >= 3
}
