import random

// The textbook table, a row at a time.
fn plain_common_by_prefix(line: [Char], lettered: [Char]) -> List<Int> {
  var row = List.filled(line.size + 1, 0)
  for char in lettered {
    above = copy row
    for at, wanted in line {
      row[at + 1] = if char == wanted { above[at] + 1 } else { max(above[at + 1], row[at]) }
    }
  }

  row
}

test "agrees with the textbook table, for lines of several machine words" (seed: u16) {
  var rng = random.new(seed)
  alphabet = "あいうえおかきくけこさしすせそ".char_list()[..rng.between(1, 14)]
  line = List.filled_by(rng.below(200), _ => alphabet[rng.below(alphabet.size)])
  lettered = List.filled_by(rng.below(200), _ => alphabet[rng.below(alphabet.size)])
  expected = plain_common_by_prefix(line, lettered)
  expect common_by_prefix(line, lettered) == expected

  var comparison = Comparison(line)
  comparison.add(line)
  comparison.restart()
  for piece in lettered.chunks(7) { comparison.add(piece) }
  expect comparison.likeness()
    == Likeness { common: expected[line.size], line_size: line.size, lettered_size: lettered.size }
}

test "a carry passes through a word that has no match" {
  line = ("a" + "b".repeat(127) + "a").char_list()
  expect of(line, ['a']).common == 1
}

test "only equal texts are 100 percent alike" {
  percents = ["右へ行け", "左へ行け", "右へ", "はい", ""].map(
    text => of("右へ行け".char_list(), text.char_list()).percent()
  )
  expect percents == [100, 75, 66, 0, 0]
}
