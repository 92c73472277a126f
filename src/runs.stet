// A run is one or more balloons in a row, which may letter one line between them.
part of matching

data Run { first: Size, count: Size, likeness: Likeness, has_speaker: Bool }

// How much evidence a pass needs that a run letters a line.
type Standard =
  | close      // Most of the words are the same.
  | rewritten  // Half of them are, or the speaker is. That's only enough in the line's own place.

const close_percent = 70
const rewritten_percent = 50

// Higher is better, and none isn't good enough.
fn Standard.score(self, run: Run) -> Int? {
  percent = run.likeness.percent()
  match self {
    :close if percent >= close_percent => 2 * surplus(run.likeness)
      + if run.has_speaker { 2 } else { 1 }
    :rewritten if run.has_speaker => percent + rewritten_percent
    :rewritten if percent >= rewritten_percent => percent
    else => none
  }
}

// How far two texts are above being close. It grows with their size, so that lettering which
// follows the script exactly outscores every other way of pairing it.
fn surplus(alike: Likeness) -> Int {
  200 * alike.common - close_percent * (alike.line_size + alike.lettered_size)
}

// Passes on each run of free balloons that begins at `first` and is worth scoring. `comparison` is
// the line's own.
fn Matcher.each_run(self, line: Size, edit comparison: Comparison, first: Size, visit: fn(Run)) {
  comparison.restart()
  var has_speaker = true
  for balloon in first..@stops.size {
    is_blank = @chars(balloon).is_empty()
    if not @pairing.is_free(balloon) or (is_blank and balloon > first) { return }

    comparison.add(@chars(balloon))
    has_speaker = has_speaker and @has_speaker(line, balloon)
    alike = comparison.likeness()
    visit(Run { first, count: balloon + 1 - first, likeness: alike, has_speaker })
    if is_blank or 3 * alike.common < alike.lettered_size { return }
  }
}

// A run may have swallowed a balloon that interrupts the line. It's left out, for another to claim.
fn Matcher.pair_run(edit self, line: Size, take run: List<Size>) {
  var comparison = Comparison(@lines[line].wording.chars)
  var kept = run, alike = @compare(edit comparison, kept), at = 0
  while at < kept.size and kept.size > 1 and not alike.is_exact() {
    without = @compare(edit comparison, kept[..at] + kept[at + 1..])
    if surplus(without) > surplus(alike) {
      _ = kept.remove(at)
      alike = without
    } else {
      at += 1
    }
  }

  @pairing.append(line, kept)
}
