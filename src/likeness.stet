// Counts the characters that a line has in common with some lettering, in order: the size of their
// longest common subsequence. Matching asks this of many pairs, so it's done for 64 of the line's
// characters at a time (Hyyrö, "Bit-parallel LCS-length computation revisited", 2004).

pub data Likeness { common: Size, line_size: Size, lettered_size: Size }

pub fn Likeness.is_exact(self) -> Bool { @common == @line_size and @common == @lettered_size }

// How much of the two texts is common to both, rounded down.
pub fn Likeness.percent(self) -> Int {
  if @is_exact() { 100 } else { 200 * @common / (@line_size + @lettered_size) }
}

// Compares one line with lettering that's added a balloon at a time.
pub type Comparison {
  line_size: Size,
  places: Map<Char, List<u64>>,  // For each character, a 1 wherever the line has it.
  steps: List<u64>,              // A 0 at each character of the line that raises the common count.
  lettered_size: Size = 0,
}

pub fn Comparison.new(line: [Char]) -> Comparison {
  word_count = line.size.ceil_div(64)
  var places = Map<Char, List<u64>>()
  for at, char in line {
    edit words = places.get_or_insert_by(char, () => List.filled(word_count, u64(0)))
    words[at / 64] |= u64(1) << (at % 64)
  }

  Comparison { line_size: line.size, places, steps: List.filled(word_count, u64.max_value()) }
}

// Forgets the lettering, and keeps the line.
pub fn Comparison.restart(edit self) {
  for edit word in @steps { word = u64.max_value() }
  @lettered_size = 0
}

pub fn Comparison.add(edit self, lettered: [Char]) {
  @lettered_size += lettered.size
  for char in lettered {
    places = @places.get(char) else continue
    var carry: u64 = 0
    for at, place in places {
      word = @steps[at]
      partial = word +% (word & place)
      sum = partial +% carry
      carry = if partial < word or sum < partial { 1 } else { 0 }
      @steps[at] = sum | (word & ~place)
    }
  }
}

pub fn Comparison.likeness(self) -> Likeness {
  common = @steps.sum(word => (~word).count_ones())
  Likeness { common, line_size: @line_size, lettered_size: @lettered_size }
}

pub fn of(line: [Char], lettered: [Char]) -> Likeness {
  var comparison = Comparison(line)
  comparison.add(lettered)
  comparison.likeness()
}

// Item n is how many characters `line[..n]` has in common with `lettered`.
pub fn common_by_prefix(line: [Char], lettered: [Char]) -> List<Int> {
  var comparison = Comparison(line), counts: List<Int> = [0]
  comparison.add(lettered)
  for at in 0..line.size {
    is_step = ((comparison.steps[at / 64] >> (at % 64)) & 1) == 0
    counts.push(counts[at] + if is_step { 1 } else { 0 })
  }

  counts
}
