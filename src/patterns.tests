import random

// Looks up the square marked ? in a drawing of X, . and #.
fn pattern_in(patterns: Patterns, drawing: [u8]) -> Pattern {
  var friends: u64 = 0, blocked = u64.max_value()
  for place, symbol in drawing {
    if symbol == 'X' { friends |= 1 << (place + max_reach) }
    if symbol != '#' { blocked &= ~(1 << (place + max_reach)) }
  }

  patterns.look_up(friends, blocked, drawing.find_or_end('?'))
}

fn shapes_in(drawing: Str) -> List<Shape> {
  pattern = pattern_in(Patterns.new(5), drawing)
  Shape.all.filter(shape => pattern.has(shape))
}

test "the usual shapes of five in a row" {
  expect shapes_in("XX?XX") == [:line]
  expect shapes_in("#XXX?.") == [:four]
  expect shapes_in(each(".XXX?.", "X.X?X.X")) == [:four, :open_four]
  expect shapes_in(each("..XX?.", ".X.X?.")) == [:open_three]
  expect shapes_in(each(".XX?.", "#XX?...", "XXX?#X", "....?....")) == []
}

// The plain version. It returns whether stones on ? and on `added` make a line through all of them.
fn joins(length: Int, drawing: [u8], added: [Int]) -> Bool {
  center = drawing.find_or_end('?')
  for start in 0..drawing.size - length + 1 {
    var found = 0
    for place in start..start + length {
      if drawing[place] == 'X' or place == center or added.has(place) { found += 1 }
    }

    is_inside = start <= center < start + length and added.all(at => start <= at < start + length)
    if found == length and is_inside { return true }
  }

  false
}

fn expect_plain_answer(patterns: Patterns, length: Int, drawing: [u8]) {
  center = drawing.find_or_end('?')
  empties = List.filled_by(drawing.size, place => place).filter(place => drawing[place] == '.')
  finishes = empties.filter(place => joins(length, drawing, [place]))
  others = empties.filter(place => not finishes.has(place))
  gains = others.map(a => others.count(b => a != b and joins(length, drawing, [a, b])))

  pattern = pattern_in(patterns, drawing)
  expect pattern.has(:line) == joins(length, drawing, [])
  expect pattern.has(:four) == (finishes.size >= 1)
  expect pattern.has(:open_four) == (finishes.size >= 2)
  expect pattern.has(:open_three) == gains.any(gain => gain >= 2)
  expect pattern.finishes == finishes.sum(place => 1 << (place - center + max_reach))
  var helpers = 0
  for index, place in others {
    if gains[index] > 0 { helpers += 1 << (place - center + max_reach) }
  }

  expect pattern.helpers == helpers
}

test "every neighborhood agrees with the plain version, up to five in a row" {
  length = each(3, 4, 5)
  patterns = Patterns.new(length)
  for number in 0..3.pow(2 * length - 2) {
    var drawing = List.filled_by(2 * length - 2, place => ".X#"[number / 3.pow(place) % 3])
    drawing.insert(length - 1, '?')
    expect_plain_answer(patterns, length, drawing)
  }
}

test "random lines agree with the plain version, for longer lengths" {
  length = each(6, 7, 8, 9)
  patterns = Patterns.new(length)
  var rng = random.new(length)
  for _ in 0..500 {
    var drawing = List.filled_by(26, _ => "XXXXXXXXXX.....#"[rng.below(16)])
    drawing[rng.below(26)] = '?'
    expect_plain_answer(patterns, length, drawing)
  }
}
