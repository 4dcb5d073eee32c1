import random
import ./threats { list_size }

// The list has other moves after the ones that count, as a Lister's does.
fn check_against_plain_lists<n>(seed: u32, edit choices: Choices<n>) {
  var rng = random.new(seed)
  squares = rng.sample(List.filled_by(1000, square => u16(square)), list_size)
  list = squares.map(square => square | (u16(rng.below(13)) << 10))
  count = rng.between(2, n - 1)
  choices = Choices.new(:attacker, list, count)

  var costs = list[..count].map(move => guess(:attacker, merit_of(move)))
  var has_place = List.filled(count, false)
  for index in 0..n {
    if rng.below(3) != 0 { continue }
    noted = Costs { to_succeed: u32(rng.between(1, 99)), to_refute: u32(rng.below(20)) }
    choices.note(squares[index], 7, noted)
    if index < count { (costs[index], has_place[index]) = (noted, true) }
  }

  choices.finish_notes()
  ranks = List.filled_by(count, index => rank_of(index, costs[index].to_refute)).sorted()
  expect choices.least() == ranks[0] and choices.least(skipped: index_in(ranks[0])) == ranks[1]
  expect choices.total() == costs.map(each => Int(each.to_succeed)).sum()

  explored = List.filled_by(count, index => index).filter(index => index % 5 == count % 5)
  var visited = List<Int>()
  for index in explored { choices.mark_explored(index) }
  choices.each_explored(index => visited.push(index))
  expect visited == explored
  expect choices.count_new() == explored.count(index => not has_place[index])
}

test "short and long rows agree with plain lists" (seed: u32) {
  var short: Choices<few> = Choices { count: 0 }, long: Choices<list_size> = Choices { count: 0 }
  check_against_plain_lists(seed, edit short)
  check_against_plain_lists(seed, edit long)
}
