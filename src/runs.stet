// A run is one or more balloons in a row, which may letter one line between them.
part of matching

data Run { first: Size, count: Size, likeness: Likeness, has_speaker: Bool }

// How much evidence a pass needs that a run letters a line.
type Standard =
  | close      // Most of the words are the same.
  | rewritten  // Half of them are, or the speaker is. That's only enough in the line's own place.

const close_percent = 70
const rewritten_percent = 50

// Higher is better, and none isn't good enough.
fn Standard.score(self, run: Run) -> Int? {
  percent = run.likeness.percent()
  match self {
    :close if percent >= close_percent => 2 * surplus(run.likeness)
      + if run.has_speaker { 2 } else { 1 }
    :rewritten if run.has_speaker => percent + rewritten_percent
    :rewritten if percent >= rewritten_percent => percent
    else => none
  }
}

// How far two texts are above being close. It grows with their size, so that lettering which
// follows the script exactly outscores every other way of pairing it.
fn surplus(alike: Likeness) -> Int {
  200 * alike.common - close_percent * (alike.line_size + alike.lettered_size)
}

// Passes on each run of free balloons that begins at `first` and is worth scoring. `comparison` is
// the line's own.
fn Matcher.each_run(self, line: Size, edit comparison: Comparison, first: Size, visit: fn(Run)) {
  comparison.restart()
  var has_speaker = true
  for balloon in first..@stops.size {
    is_blank = @glyphs(balloon).is_empty()
    if not @pairing.is_free(balloon) or (is_blank and balloon > first) { return }

    comparison.add(@glyphs(balloon))
    has_speaker = has_speaker and @has_speaker(line, balloon)
    alike = comparison.likeness()
    visit(Run { first, count: balloon + 1 - first, likeness: alike, has_speaker })
    if is_blank or 3 * alike.common < alike.lettered_size { return }
  }
}

// A run may have swallowed a balloon that interrupts the line, since any two texts have some
// letters in common. So each balloon has to meet the standard for its own share, or it's left for
// another.
fn Matcher.pair_run(edit self, line: Size, run: [Size], standard: Standard) {
  for at, share in @shares_of(line, run) {
    balloon = run[at]
    glyphs = @glyphs(balloon)
    alone = Run {
      first: balloon,
      count: 1,
      likeness: likeness.of(share, glyphs),
      has_speaker: @has_speaker(line, balloon),
    }

    is_quoted = not glyphs.is_empty() and has_part(share, glyphs)
    if is_quoted or (not share.is_empty() and standard.score(alone) is not none) {
      @pairing.append(line, [balloon])
    }
  }
}

// The part of the line that each balloon is closest to, if they letter it between them.
fn Matcher.shares_of(self, line: Size, balloons: [Size]) -> List<List<Char>> {
  wanted = @lines[line].wording
  cuts = shares.closest_cuts(wanted, balloons.map(balloon => copy @glyphs(balloon)))
  List.filled_by(balloons.size, at => copy wanted.chars[cuts[at]..cuts[at + 1]])
}

fn has_part(text: [Char], part: [Glyph]) -> Bool {
  for start in 0..=text.size - part.size {
    if breaks.end_in(part, text[start..]) is not none { return true }
  }

  false
}
