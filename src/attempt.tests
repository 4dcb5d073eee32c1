import ./puzzle as puzzles
import ./samples { named }

fn read(list: Str) -> List<Square> { parse(puzzles.parse("length: 3\nXX.#\nOO.*\n...."), list) }

test "squares are read in either case, and the line may stop anywhere" {
  expect read("a3") == [named("a3")]
  expect read("A3,b3") == [named("a3"), named("b3")]
  expect read("d3,B3,c1") == [named("d3"), named("b3"), named("c1")]
}

test "the last square of the largest board is read" {
  largest = puzzles.parse("{".".repeat(26)}\n".repeat(26))
  expect parse(largest, "Z26,a10") == [named("z26"), named("a10")]
}

test "anything but a square of the board is refused" {
  item = each("", "a", "3", "e1", "a4", "a0", "a03", "a+3", " a3", "a3 ", "a33", "é3", "a3;b3")
  expect read(item) fails BadAttempt { number: 1, item, problem: :no_square }
  expect read("b3,{item}") fails BadAttempt { number: 2, item, problem: :no_square }
}

test "a stone, a hole or a square that was played earlier is refused" {
  item = each("a1", "A2", "d1", "d2", "b3", "c3")
  expect read("b3,c3,{item},zz") fails BadAttempt { number: 3, item, problem: :not_empty }
}

test "nothing may follow either player's line, and a block isn't one" {
  expect read("c1,a3") fails BadAttempt { number: 2, item: "a3", problem: :game_over }
  expect read("a3,c2,c1") fails BadAttempt { number: 3, item: "c1", problem: :game_over }
  expect read("a3,c2").size == 2 and read("c2,c1,a3").size == 3
}
