// Generated books whose words are broken with hyphens at the ends of rows.
import random { Rng }
import ./books { Layout, Said, check, row_end_hyphen, split }

// Lines that repeat, or differ only in their hyphens. Some are long enough to be distinctive.
fn hyphenated_lines(edit rng: Rng) -> List<Said> {
  stems = List.filled_by(rng.between(1, 4), _ => {
    List.filled_by<Char>(
      rng.between(1, if rng.chance(0.5) { 4 } else { 22 }),
      _ => if rng.chance(0.8) { 'a' } else { 'É' },
    )
  })

  rate = rng.float() / 3.0
  List.filled_by(rng.between(1, 16), _ => {
    var words = List<Char>()
    for letter in stems[rng.below(stems.size)] {
      words.push(letter)
      while rng.chance(rate) { words.push('-') }
    }

    Said { speaker: "S{rng.below(2)}", words }
  })
}

// Breaks some of a balloon's words, and ends some rows with its own hyphens.
fn break_words(edit rng: Rng, balloon: Said) -> Said {
  rate = rng.float()
  var words = List<Char>()
  for at, char in balloon.words {
    ends_row = at > 0 and balloon.words[at - 1] != '-' and rng.chance(rate)
    if ends_row { words.push(row_end_hyphen) }
    if not ends_row or char != '-' { words.push(char) }
  }

  Said { ..balloon, words }
}

test "breaking the words of faithful lettering adds no correction" (seed: u32, layout: Layout) {
  var rng = random.new(seed)
  lines = hyphenated_lines(edit rng)
  balloons =
    lines.flat_map(line => split(edit rng, line)).map(balloon => break_words(edit rng, balloon))
  expect check(edit rng, lines, balloons, layout).besides_flags() == []
}

type Typo = wrong | missing | added

test "a wrong, missing or added letter is reported, wherever words are broken" (
  seed: u32,
  typo: Typo,
  layout: Layout,
) {
  var rng = random.new(seed)
  lines = hyphenated_lines(edit rng)
  var balloons = lines.flat_map(line => split(edit rng, line))
  edit words = balloons[rng.below(balloons.size)].words
  at = rng.below(words.size)
  match typo {
    :wrong => words[at] = if words[at] == 'a' { 'É' } else { 'a' }
    :missing if words[at] == '-' => return  // That's no letter, and a break could put it back.
    :missing => words.remove(at)
    :added => words.insert(at, 'a')
  }

  broken = balloons.map(balloon => break_words(edit rng, balloon))
  expect check(edit rng, lines, broken, layout).problems
    .any(problem => problem is :outdated(_, _, _, _) | :lost(_, _) | :extra(_))
}

// The same words, in letters that have case.
fn romanized(said: Said) -> Said {
  Said { ..said, words: said.words.map(kana => Char(u8(Int(kana) - Int('あ') + Int('a')))) }
}

test "if the script has no hyphens, breaks change no correction" (seed: u32, layout: Layout) {
  var rng = random.new(seed)
  in_kana = books.muddled_lines(edit rng)
  lines = in_kana.map(romanized)
  balloons = books.letter_carelessly(edit rng, in_kana).map(romanized)
  broken = balloons.map(balloon => break_words(edit rng, balloon))

  // Both get the same pages.
  var twin = copy rng
  expect check(edit rng, lines, broken, layout).problems
    == check(edit twin, lines, balloons, layout).problems
}
