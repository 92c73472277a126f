// Counts the characters that a line has in common with some lettering, in order: the size of their
// longest common subsequence. Matching asks this of many pairs, so it's done for 64 of the line's
// characters at a time (Hyyrö, "Bit-parallel LCS-length computation revisited", 2004).
import ./breaks { Glyph }

// A hyphen that could be a break is only counted as lettered if that adds to what's common.
pub data Likeness { common: Size, line_size: Size, lettered_size: Size }

pub fn Likeness.is_exact(self) -> Bool { @common == @line_size and @common == @lettered_size }

// How much of the two texts is common to both, rounded down.
pub fn Likeness.percent(self) -> Int {
  if @is_exact() { 100 } else { 200 * @common / (@line_size + @lettered_size) }
}

// Compares one line with lettering that's added a balloon at a time.
pub type Comparison {
  line_size: Size,
  places: Map<Char, List<u64>>,  // For each character, a 1 wherever the line has it.
  steps: List<u64>,              // A 0 at each character of the line that raises the common count.
  lettered_size: Size = 0,

  // The line's pairs of neighbors that include a hyphen.
  hyphen_pairs: Set<(Char, Char)>,

  // The steps if the hyphens that could be breaks are the line's own, wherever they make such a
  // pair. It's empty until one does.
  hyphen_steps: List<u64> = [],
}

pub fn Comparison.new(line: [Char]) -> Comparison {
  word_count = line.size.ceil_div(64)
  var places = Map<Char, List<u64>>(), hyphen_pairs = Set<(Char, Char)>()
  for at, char in line {
    edit words = places.get_or_insert_by(char, () => List.filled(word_count, u64(0)))
    words[at / 64] |= u64(1) << (at % 64)
    if at > 0 and line[at - 1..at + 1].any(breaks.is_hyphen) {
      _ = hyphen_pairs.add((line[at - 1], char))
    }
  }

  steps = List.filled(word_count, u64.max_value())
  Comparison { line_size: line.size, places, steps, hyphen_pairs }
}

// Forgets the lettering, and keeps the line.
pub fn Comparison.restart(edit self) {
  for edit word in @steps { word = u64.max_value() }
  @hyphen_steps.clear()
  @lettered_size = 0
}

// When no line matches exactly, nearly all of the time is spent here.
pub inline fn Comparison.add(edit self, lettered: [Glyph]) {
  @lettered_size += lettered.size
  if not @hyphen_pairs.is_empty()
      and (not @hyphen_steps.is_empty() or lettered.any(glyph => glyph.hyphen is not none)) {
    return @add_with_hyphens(lettered)
  }

  for glyph in lettered {
    if @places.get(glyph.char) is some(places) { advance(edit @steps, places) }
  }
}

fn Comparison.add_with_hyphens(edit self, lettered: [Glyph]) {
  for at, glyph in lettered {
    if glyph.hyphen is some(hyphen)
        and (@hyphen_pairs.has((hyphen, glyph.char))
          or (at > 0 and @hyphen_pairs.has((lettered[at - 1].char, hyphen)))) {
      if @hyphen_steps.is_empty() { @hyphen_steps.extend(@steps) }
      advance(edit @hyphen_steps, @places[hyphen])
    }

    places = @places.get(glyph.char) else continue
    advance(edit @steps, places)
    if not @hyphen_steps.is_empty() { advance(edit @hyphen_steps, places) }
  }
}

// Adds a lettered character that the line has at `places`.
fn advance(edit steps: [u64], places: [u64]) {
  var carry: u64 = 0
  for at, place in places {
    word = steps[at]
    partial = word +% (word & place)
    sum = partial +% carry
    carry = if partial < word or sum < partial { 1 } else { 0 }
    steps[at] = sum | (word & ~place)
  }
}

fn common_count(steps: [u64]) -> Size { steps.sum(word => (~word).count_ones()) }

pub fn Comparison.likeness(self) -> Likeness {
  if_breaks = common_count(@steps)
  common = if @hyphen_steps.is_empty() { if_breaks } else { common_count(@hyphen_steps) }
  Likeness { common, line_size: @line_size, lettered_size: @lettered_size + common - if_breaks }
}

pub fn of(line: [Char], lettered: [Glyph]) -> Likeness {
  var comparison = Comparison(line)
  comparison.add(lettered)
  comparison.likeness()
}

// Item n is how many characters `line[..n]` has in common with `lettered`.
pub fn common_by_prefix(line: [Char], lettered: [Char]) -> List<Int> {
  var comparison = Comparison(line), counts: List<Int> = [0]
  comparison.add(breaks.unbroken(lettered))
  for at in 0..line.size {
    is_step = ((comparison.steps[at / 64] >> (at % 64)) & 1) == 0
    counts.push(counts[at] + if is_step { 1 } else { 0 })
  }

  counts
}
