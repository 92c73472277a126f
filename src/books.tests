// Makes up whole books from a seed and checks them, for the tests in other files.
import random { Rng }
import ./lettering
import ./report
import ./review { Problem }
import ./script

// A script line or a balloon.
pub data Said { speaker: Text, words: List<Char> }

// As it's written in either file.
pub fn Said.typed(self) -> Text { "{@speaker}: {Text.from_chars(@words)}" }

pub fn script_of(lines: [Said]) -> Text { lines.map(line => "{line.typed()}\n").join("") }

// What a reader hears from this dialogue, however its words are divided.
pub fn heard(dialogue: [Said]) -> List<(Text, Char)> {
  dialogue.flat_map(said => said.words.map(char => (said.speaker, char)))
}

// Few letters and speakers make lines that repeat, and that are pieces of one another.
pub fn muddled_lines(edit rng: Rng) -> List<Said> {
  alphabet = "あいうえお".char_list()[..rng.between(1, 5)]
  longest = rng.between(1, 12)
  List.filled_by(rng.below(16), _ => Said {
    speaker: "S{rng.below(2)}",
    words: List.filled_by(rng.between(1, longest), _ => alphabet[rng.below(alphabet.size)]),
  })
}

// Lines that are unlike one another, with the same interjection between some of them.
pub fn natural_lines(edit rng: Rng) -> List<Said> {
  List.filled_by(rng.between(4, 20), at => Said {
    speaker: "S{rng.below(3)}",
    words: if rng.chance(0.25) {
      "え？".char_list()
    } else {
      List.filled_by(rng.between(2, 20), n => kanji(100 * at + n))
    },
  })
}

fn kanji(number: Int) -> Char { Char.of(u32(0x4e00 + number)) else panic("it's a kanji") }

// Cuts a line into as many as three balloons.
pub fn split(edit rng: Rng, line: Said) -> List<Said> {
  var balloons = List<Said>(), start = 0
  while start < line.words.size {
    is_last = balloons.size == 2 or rng.chance(0.5)
    end = if is_last { line.words.size } else { rng.between(start + 1, line.words.size) }
    balloons.push(Said { ..line, words: line.words[start..end] })
    start = end
  }

  balloons
}

// Lettering with any number of slips.
pub fn letter_carelessly(edit rng: Rng, lines: [Said]) -> List<Said> {
  var balloons =
    lines.flat_map(line => split(edit rng, line)) + muddled_lines(edit rng).first_items(3)
  balloons.retain(_ => rng.chance(0.9))
  for at in 0..balloons.size {
    match rng.below(12) {
      0 => balloons.swap(at, rng.below(balloons.size))
      1 => balloons[at].speaker = "other"
      2 => _ = balloons[at].words.pop()
      else => {}
    }
  }

  balloons
}

// Among a balloon's words, this stands for a hyphen at the end of a row.
pub const row_end_hyphen: Char = '~'

// Both files get their own line breaks and guides.
fn set_in_rows(edit rng: Rng, said: Said) -> Said {
  var text = ""
  for char in said.words {
    if char == row_end_hyphen {
      text.add("-\n  ")
      continue
    }

    text.add(match rng.below(8) {
      0 => "\n  {char}"
      1 => "｜{char}《よみ》"
      else => "{char}"
    })
  }

  Said { ..said, words: text.char_list() }
}

// Which pages are tangled.
pub type Layout = clear | tangled | mixed

pub fn Layout.is_tangled(self, page: Size) -> Bool {
  self == :tangled or (self == :mixed and page % 2 == 1)
}

// Whether one balloon is read before another, however the tangled pages are read.
pub fn Layout.surely_reads(self, first: Size, second: Size) -> Bool {
  is_open = first / 8 == second / 8 and first / 2 != second / 2 and @is_tangled(first / 8)
  first < second and not is_open
}

// A page has two tiers of two panels, each with two balloons, and lists them all in any order. On a
// tangled page, the panels overlap so much that they have no clear order, and are filled in any.
fn lettering_file(edit rng: Rng, balloons: [Said], layout: Layout) -> Text {
  var file = "page 0\n"
  for number, on_page in balloons.chunks(8).list() {
    var rows = List<Text>(), corners = [(500, 0), (0, 0), (500, 500), (0, 500)]
    if layout.is_tangled(number) {
      rng.shuffle(edit corners)
      rows.push("panel behind 0 0 990 990\n")
    }

    for at, (x, y) in corners { rows.push("panel P{at} {x} {y} 490 490\n") }
    for at, balloon in on_page {
      (x, y) = corners[at / 2]
      rect = "{x + 300 - 250 * (at % 2)} {y + rng.below(100)} 150 300"
      rows.push("balloon {8 * number + at} {rect} {set_in_rows(edit rng, balloon).typed()}\n")
    }

    rng.shuffle(edit rows)
    file.add("page {number + 1}\n{rows.join("")}")
  }

  file
}

// `listed` has each balloon's position among those that were given to `check`, since unclear panels
// may be read in another order.
pub data Outcome {
  problems: List<Problem>,
  pieces: List<List<Size>>,
  listed: List<Size>,
  printed: Text,
}

pub fn check(edit rng: Rng, lines: [Said], balloons: [Said], layout: Layout = :clear) -> Outcome {
  script_lines = script.read(script_of(lines.map(line => set_in_rows(edit rng, line))))
  pages = lettering.read(lettering_file(edit rng, balloons, layout))
  book = review.check(script_lines, pages)
  Outcome {
    problems: book.corrections.map(each => each.problem),
    pieces: book.pairing.pieces,
    listed: book.stops.map(stop => position(stop.balloon.name)),
    printed: report.corrections(book),
  }
}

pub fn position(name: Str) -> Size { name.to_int() else panic("balloons are named by position") }

pub fn Outcome.besides_flags(self) -> List<Problem> {
  @problems.filter(problem => problem is not :unclear_layout(_))
}
