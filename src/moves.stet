// Pairs lines with balloons wherever those are, so that a line in the wrong place isn't taken for a
// lost one.
part of matching

// Six Japanese characters or about four English words. Anything shorter may well be said twice.
const distinctive_bytes = 18

fn is_distinctive(chars: [Char]) -> Bool {
  chars.sum(char => char.utf8_size()) >= distinctive_bytes
}

fn Matcher.has_distinctive_text(self, balloon: Size) -> Bool {
  @glyphs(balloon).sum(glyph => glyph.char.utf8_size()) >= distinctive_bytes
}

// Pairs each distinctive line that's in the script once and lettered exactly once, by its speaker.
// That's most lines, which leaves only small gaps for the slower passes. Another speaker's balloon
// waits for those, since the line in its own place may have a better claim.
fn Matcher.pair_unique(edit self) {
  runs_of = @exact_runs()

  // A lost line may happen to equal a piece of a longer one, so the longer has first choice.
  for line in numbers(0, @lines.size).sorted_by(line => -@lines[line].wording.size()) {
    if runs_of[line] is [run]
        and run.all(balloon => @pairing.is_free(balloon) and @has_speaker(line, balloon)) {
      @pairing.append(line, run)
    }
  }
}

// For each distinctive line, the runs that say just that. A line gets none if it can't be told from
// another, as when it's repeated, or a run with a break could be "resign" or "re-sign".
fn Matcher.exact_runs(self) -> List<List<List<Size>>> {
  // The lines that differ only in their hyphens, leaving out repeats.
  var lines_with = Map<List<Char>, List<Size>>()
  var ambiguous = Set<Size>(), sizes = Set<Int>(), longest = 0
  for at, line in @lines {
    chars = line.wording.chars
    if not is_distinctive(chars) { continue }
    key = chars.filter(char => not breaks.is_hyphen(char))
    _ = sizes.add(key.size)
    longest = max(longest, chars.size)
    edit alike = lines_with.get_or_insert(key, [])
    if alike.first_where(other => @lines[other].wording.chars == chars) is some(earlier) {
      _ = ambiguous.add(earlier)
    } else {
      alike.push(at)
    }
  }

  var runs_of = List.filled(@lines.size, List<List<Size>>())
  for first in 0..@stops.size {
    var text = List<Glyph>(), key = List<Char>()
    for last in first..@stops.size {
      text.extend(@glyphs(last))
      if @glyphs(last).is_empty() or text.size > longest { break }
      for glyph in @glyphs(last) {
        if not breaks.is_hyphen(glyph.char) { key.push(glyph.char) }
      }

      if sizes.has(key.size) and lines_with.get(key) is some(alike) {
        said = alike.filter(line => breaks.says(text, @lines[line].wording.chars))
        for line in said { runs_of[line].push(numbers(first, last + 1)) }
        if said.size > 1 { ambiguous.extend(said) }
      }
    }
  }

  for line in ambiguous { runs_of[line].clear() }
  runs_of
}

fn Matcher.has_guessed_place(self, balloon: Size) -> Bool {
  @guessed.has((@stops[balloon].page, @stops[balloon].group))
}

// A place that's only a guess is no reason to settle for another speaker or other words. So a line
// that did so starts again, as though it had moved.
fn Matcher.release_guesses(edit self) {
  for line in 0..@lines.size {
    pieces = @pairing.pieces[line]
    if not pieces.any(piece => @has_guessed_place(piece)) { continue }
    is_faithful = @spells(line, pieces) and pieces.all(piece => @has_speaker(line, piece))
    if not is_faithful { @pairing.release(line) }
  }
}

// Pairs the lines that are left with close runs anywhere, the best match first.
fn Matcher.pair_moved(edit self) {
  homes = @homes()
  var candidates = List<(Size, Move)>()
  for line in 0..@lines.size {
    if @is_unpaired(line) and @best_move(line, homes[line]) is some(move) {
      candidates.push((line, move))
    }
  }

  var waiting = List<Size>()
  for (line, _) in candidates.sorted_by(((_, move)) => move.demerits) {
    // A better match may have taken its balloons since.
    move = @best_move(line, homes[line]) else continue

    // Where places are guessed, a balloon's own speaker hasn't had first choice of it yet.
    if move.balloons.any(
      balloon => @has_guessed_place(balloon) and not @has_speaker(line, balloon)
    ) {
      waiting.push(line)
    } else {
      @pair_run(line, move.balloons, :close)
    }
  }

  for line in waiting {
    if @best_move(line, homes[line]) is some(move) { @pair_run(line, move.balloons, :close) }
  }
}

// The lower the demerits, the better the match.
data Move { balloons: List<Size>, demerits: (Int, Int) }

fn Matcher.best_move(self, line: Size, home: Home) -> Move? {
  wanted = @lines[line].wording.chars
  may_be_far = is_distinctive(wanted)
  var comparison = Comparison(wanted), best: Move? = none
  for first in 0..@stops.size {
    if not may_be_far and not @is_near(home, first) { continue }
    @each_run(line, edit comparison, first, run => {
      if Standard.close.score(run) is some(score) {
        demerits = (-score, home.distance(first))
        if best is not some(rival) or demerits < rival.demerits {
          best = Move { balloons: numbers(first, first + run.count), demerits }
        }
      }
    })
  }

  best
}

// Where a line is expected: from one balloon to another, by their positions in the reading order.
data Home { first: Size, last: Size }

fn Home.distance(self, balloon: Size) -> Int { max(max(@first - balloon, balloon - @last), 0) }

// A paired line is at home with its balloons, and any other between those of its neighbors.
fn Matcher.homes(self) -> List<Home> {
  last_balloon = max(@stops.size - 1, 0)
  var homes = @pairing.pieces.map(balloons => {
    Home { first: balloons.min() else 0, last: balloons.max() else last_balloon }
  })

  for gap in @gaps() {
    between = Home {
      first: max(gap.first_balloon - 1, 0),
      last: min(gap.end_balloon, last_balloon),
    }

    for line in gap.first_line..gap.end_line {
      if @is_unpaired(line) { homes[line] = between }
    }
  }

  homes
}

// On the home's pages, or the page on either side.
fn Matcher.is_near(self, home: Home, balloon: Size) -> Bool {
  @stops[home.first].page - 1 <= @stops[balloon].page <= @stops[home.last].page + 1
}
