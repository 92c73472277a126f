import random
import ./samples
import ./wording { Wording }

// The textbook table, a row at a time.
fn plain_common_by_prefix(line: [Char], lettered: [Char]) -> List<Int> {
  var row = List.filled(line.size + 1, 0)
  for char in lettered {
    above = copy row
    for at, wanted in line {
      row[at + 1] = if char == wanted { above[at] + 1 } else { max(above[at + 1], row[at]) }
    }
  }

  row
}

test "agrees with the textbook table, for lines of several machine words" (seed: u16) {
  var rng = random.new(seed)
  alphabet = "あいうえおかきくけこさしすせそ".char_list()[..rng.between(1, 14)]
  line = List.filled_by(rng.below(200), _ => alphabet[rng.below(alphabet.size)])
  lettered = List.filled_by(rng.below(200), _ => alphabet[rng.below(alphabet.size)])
  expected = plain_common_by_prefix(line, lettered)
  expect common_by_prefix(line, lettered) == expected

  var comparison = Comparison(line)
  comparison.add(breaks.unbroken(line))
  comparison.restart()
  for piece in lettered.chunks(7) { comparison.add(breaks.unbroken(piece)) }
  expect comparison.likeness()
    == Likeness { common: expected[line.size], line_size: line.size, lettered_size: lettered.size }
}

test "a carry passes through a word that has no match" {
  line = ("a" + "b".repeat(127) + "a").char_list()
  expect of(line, [Glyph { char: 'a' }]).common == 1
}

test "only equal texts are 100 percent alike" {
  percents = ["右へ行け", "左へ行け", "右へ", "はい", ""].map(
    text => of("右へ行け".char_list(), breaks.unbroken(text.char_list())).percent()
  )
  expect percents == [100, 75, 66, 0, 0]
}

test "a hyphen at the end of a row only counts if the line has it" {
  lettered = samples.glyphs("we-\nll-\nkno-\nwn")
  expect of("wellknown".char_list(), lettered)
    == Likeness { common: 9, line_size: 9, lettered_size: 9 }
  expect of("well-known!".char_list(), lettered)
    == Likeness { common: 10, line_size: 11, lettered_size: 10 }
}

test "and only if it's beside the same letter there" {
  line = "well-known".char_list()
  expect of(line, samples.glyphs("ca-\nt")).common == 0
  expect of(line, samples.glyphs(each("cal-\nt", "ca-\nkt"))).common == 2
}

test "broken lettering is exactly like a line just when it says it" {
  joints = ["", "-", "-\n", "\u{2010}\n", "a"]
  texts = joints.flat_map(first => joints.map(second => Wording.read("a{first}a{second}a")))
  for line in texts {
    var comparison = Comparison(line.chars)
    for text in texts {
      lettered = breaks.BalloonText(text).glyphs
      comparison.restart()
      comparison.add(lettered)
      expect comparison.likeness().is_exact() == breaks.says(lettered, line.chars)
    }
  }
}
