import ./position { square_name }
import ./puzzle as puzzles
import ./samples { delayed_double_three }

const plenty = Limits { budget: 1_000_000 }

fn key_of(drawing: Str, wanted: Wanted = :all) -> (Int, Text) {
  var limits = plenty
  :wins(quickest) = find(puzzles.parse(drawing), edit limits, wanted) else panic("no win was found")
  (quickest.length, quickest.moves.map(move => square_name(move)).join(" "))
}

test "every line or fork is listed, by row and then by column, and no slower win is" {
  expect key_of("#XXXX.\n######\n.XXXX#\n######\n.XXX..") == (1, "f1 a3")
  expect key_of("..XXX..\n#######\n.XXX..#") == (2, "b1 f1 e3")
  expect key_of("..XXX..\n#######\n.XXX..#", :first) == (2, "b1")
}

test "a fork isn't listed if a line has to be blocked first" {
  expect key_of("..XXX..\n#######\n..XXX..\n#######\n#OOOO.#") == (3, "f5")
}

test "both searches come out of one budget, and the key needs just what they examine" {
  given = puzzles.parse(delayed_double_three())
  var left = plenty
  full = find(given, edit left, :all)
  needed = plenty.budget - left.budget
  expect full is :wins(_) and needed > solver.solve(given, plenty).examined
  for allowed in 0..=needed {
    var limits = Limits { budget: allowed }
    expect find(given, edit limits, :all) == if allowed == needed { full } else { :unfinished }
    expect limits.budget == 0
  }
}
