// The first pass, which pairs the lines that can't be mistaken for any other.
part of matching

// Pairs each distinctive line that's in the script once and lettered exactly once, by its speaker.
// That's most lines, which leaves only small gaps for the slower passes. Another speaker's balloon
// waits for those, since the line in its own place may have a better claim.
fn Matcher.pair_unique(edit self) {
  runs_of = @exact_runs()

  // A lost line may happen to equal a piece of a longer one, so the longer has first choice.
  for line in numbers(0, @lines.size).sorted_by(line => -@lines[line].wording.size()) {
    if runs_of[line] is [run]
        and run.all(balloon => @pairing.is_free(balloon) and @has_speaker(line, balloon)) {
      @pairing.append(line, run)
    }
  }
}

// For each distinctive line, the runs that say just that. A line gets none if it can't be told from
// another, as when it's repeated, or a run with a break could be "resign" or "re-sign".
fn Matcher.exact_runs(self) -> List<List<List<Size>>> {
  // The lines that differ only in their hyphens, leaving out repeats.
  var lines_with = Map<List<Char>, List<Size>>()
  var ambiguous = Set<Size>(), sizes = Set<Int>(), longest = 0
  for at, line in @lines {
    chars = line.wording.chars
    if not is_distinctive(chars) { continue }
    key = chars.filter(char => not breaks.is_hyphen(char))
    _ = sizes.add(key.size)
    longest = max(longest, chars.size)
    edit alike = lines_with.get_or_insert(key, [])
    if alike.first_where(other => @lines[other].wording.chars == chars) is some(earlier) {
      _ = ambiguous.add(earlier)
    } else {
      alike.push(at)
    }
  }

  var runs_of = List.filled(@lines.size, List<List<Size>>())
  for first in 0..@stops.size {
    var text = List<Glyph>(), key = List<Char>()
    for last in first..@stops.size {
      text.extend(@glyphs(last))
      if @glyphs(last).is_empty() or text.size > longest { break }
      for glyph in @glyphs(last) {
        if not breaks.is_hyphen(glyph.char) { key.push(glyph.char) }
      }

      if sizes.has(key.size) and lines_with.get(key) is some(alike) {
        said = alike.filter(line => breaks.says(text, @lines[line].wording.chars))
        for line in said { runs_of[line].push(numbers(first, last + 1)) }
        if said.size > 1 { ambiguous.extend(said) }
      }
    }
  }

  for line in ambiguous { runs_of[line].clear() }
  runs_of
}
