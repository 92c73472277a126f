// Whole books, made up from a seed, and checked from their files to their corrections.
import random { Rng }
import ./lettering
import ./review { Problem }
import ./script

// A script line or a balloon.
data Said { speaker: Text, words: List<Char> }

// Few letters and speakers make lines that repeat, and that are pieces of one another.
fn muddled_lines(edit rng: Rng) -> List<Said> {
  alphabet = "あいうえお".char_list()[..rng.between(1, 5)]
  longest = rng.between(1, 12)
  List.filled_by(rng.below(16), _ => Said {
    speaker: "S{rng.below(2)}",
    words: List.filled_by(rng.between(1, longest), _ => alphabet[rng.below(alphabet.size)]),
  })
}

// Lines that are unlike one another, with the same interjection between some of them.
fn natural_lines(edit rng: Rng) -> List<Said> {
  List.filled_by(rng.between(4, 20), at => Said {
    speaker: "S{rng.below(3)}",
    words: if rng.chance(0.25) {
      "え？".char_list()
    } else {
      List.filled_by(rng.between(2, 20), n => kanji(100 * at + n))
    },
  })
}

fn kanji(number: Int) -> Char { Char.of(u32(0x4e00 + number)) else panic("it's a kanji") }

// Cuts a line into as many as three balloons.
fn split(edit rng: Rng, line: Said) -> List<Said> {
  var balloons = List<Said>(), start = 0
  while start < line.words.size {
    is_last = balloons.size == 2 or rng.chance(0.5)
    end = if is_last { line.words.size } else { rng.between(start + 1, line.words.size) }
    balloons.push(Said { ..line, words: line.words[start..end] })
    start = end
  }

  balloons
}

// Both files get their own line breaks and guides.
fn typed(edit rng: Rng, said: Said) -> Text {
  var text = "{said.speaker}: "
  for char in said.words {
    text.add(match rng.below(8) {
      0 => "\n  {char}"
      1 => "｜{char}《よみ》"
      else => "{char}"
    })
  }

  text + "\n"
}

// A page has two tiers of two panels, each with two balloons, and lists them all in any order. On a
// tangled page, the panels overlap so much that they have no clear order, and are filled in any.
fn lettering_file(edit rng: Rng, balloons: [Said], is_tangled: Bool) -> Text {
  var file = "page 0\n"
  for number, on_page in balloons.chunks(8).list() {
    var rows = List<Text>(), corners = [(500, 0), (0, 0), (500, 500), (0, 500)]
    if is_tangled {
      rng.shuffle(edit corners)
      rows.push("panel behind 0 0 990 990\n")
    }

    for at, (x, y) in corners { rows.push("panel P{at} {x} {y} 490 490\n") }
    for at, balloon in on_page {
      (x, y) = corners[at / 2]
      rect = "{x + 300 - 250 * (at % 2)} {y + rng.below(100)} 150 300"
      rows.push("balloon {8 * number + at} {rect} {typed(edit rng, balloon)}")
    }

    rng.shuffle(edit rows)
    file.add("page {number + 1}\n{rows.join("")}")
  }

  file
}

data Outcome { problems: List<Problem>, pieces: List<List<Size>> }

fn check(edit rng: Rng, lines: [Said], balloons: [Said], is_tangled: Bool = false) -> Outcome {
  script_lines = script.read(lines.map(line => typed(edit rng, line)).join(""))
  pages = lettering.read(lettering_file(edit rng, balloons, is_tangled))
  book = review.check(script_lines, pages)
  Outcome { problems: book.corrections.map(each => each.problem), pieces: book.pairing.pieces }
}

test "lettering that follows the script gets no corrections" (seed: u32) {
  var rng = random.new(seed)
  lines = muddled_lines(edit rng)
  balloons = lines.flat_map(line => split(edit rng, line))
  expect check(edit rng, lines, balloons).problems == []
}

test "on pages with no clear order, it gets only their flags" (seed: u32, is_muddled: Bool) {
  var rng = random.new(seed)
  lines = if is_muddled { muddled_lines(edit rng) } else { natural_lines(edit rng) }
  balloons = lines.flat_map(line => split(edit rng, line))
  problems = check(edit rng, lines, balloons, is_tangled: true).problems
  expect problems.filter(problem => problem is not :unclear_layout(_)) == []
  expect problems.size == balloons.size.ceil_div(8)
}

type Slip = lose_line | add_balloon | change_speaker | change_word | swap_balloons

test "one slip gets one correction, of its own kind" (seed: u32, slip: Slip) {
  var rng = random.new(seed)
  lines = natural_lines(edit rng)
  var by_line = lines.map(line => split(edit rng, line))
  victim = lines.find_where(line => line.words.size > 2 and rng.chance(0.3)) else return
  first = by_line[..victim].sum(pieces => pieces.size)
  at = first + rng.below(by_line[victim].size)
  if slip == :lose_line { by_line[victim].clear() }

  var balloons = by_line.flat_map(pieces => pieces)
  match slip {
    :lose_line => {}
    :add_balloon => balloons.insert(at, Said { speaker: "S0", words: "にゃあ".char_list() })
    :change_speaker => balloons[at].speaker = "other"
    :change_word => balloons[at].words[0] = 'ぬ'
    :swap_balloons => balloons.swap(at, if at == 0 { 1 } else { at - 1 })
  }

  problems = check(edit rng, lines, balloons).problems
  expect problems.size == 1
  expect match (slip, problems[0]) {
    (:lose_line, :lost(line, _)) => line == victim
    (:add_balloon, :extra(balloon)) => balloon == at
    (:change_speaker, :wrong_speaker(balloon, line)) => balloon == at and line == victim
    (:change_word, :outdated(balloon, line, _, _)) => balloon == at and line == victim
    (:swap_balloons, :out_of_order(misplaced)) => (misplaced.mark().balloon - at).abs() <= 1
    else => false
  }
}

test "whatever was lettered, making the corrections gives the script" (seed: u32) {
  var rng = random.new(seed)
  lines = muddled_lines(edit rng)
  var balloons =
    lines.flat_map(line => split(edit rng, line)) + muddled_lines(edit rng).first_items(3)
  balloons.retain(_ => rng.chance(0.9))
  for at in 0..balloons.size {
    match rng.below(12) {
      0 => balloons.swap(at, rng.below(balloons.size))
      1 => balloons[at].speaker = "other"
      2 => _ = balloons[at].words.pop()
      else => {}
    }
  }

  outcome = check(edit rng, lines, balloons)
  var lost = Set<Size>(), removed = List<Size>(), moved = Set<Size>()
  for problem in outcome.problems {
    match problem {
      :lost(line, _) => _ = lost.add(line)
      :extra(balloon) => removed.push(balloon)
      :out_of_order(misplaced) => _ = moved.add(misplaced.mark().balloon)
      :wrong_speaker(balloon, line) => balloons[balloon].speaker = lines[line].speaker
      :outdated(balloon, line, start, end) =>
        balloons[balloon].words = lines[line].words[start..end]
      :unclear_layout(_) | :unclear_placement(_) => panic("these pages are clear")
    }
  }

  for at, line in lines {
    pieces = outcome.pieces[at].map(piece => balloons[piece])
    expect lost.has(at) == pieces.is_empty()
    expect lost.has(at) or pieces.flat_map(piece => piece.words) == line.words
    expect pieces.all(piece => piece.speaker == line.speaker)
  }

  in_script_order = outcome.pieces.flat_map(pieces => pieces)
  expect (in_script_order + removed).sorted() == List.filled_by<Size>(balloons.size, at => at)
  expect in_script_order.filter(balloon => not moved.has(balloon)).is_sorted()
}
