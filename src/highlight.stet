// Brackets what differs between a balloon and its share of the line, character by character.
import diff
import ./breaks { BalloonText, Glyph }
import ./edges
import ./wording { Wording }

pub data Highlighted { lettered: Text, wanted: Text }

// The stretch of a line that a balloon should say.
data Share { line: read Wording, start: Size, end: Size }

// A place in both texts: among the balloon's glyphs, and among the line's characters.
data Point { lettered: Size, wanted: Size }

// Characters that are the same in both texts, and where they start in each.
data Common { lettered: Size, wanted: Size, size: Size }

// What lies between two common stretches. It may be empty in one of the texts.
data Difference { start: Point, end: Point }

// Puts brackets around the differences between `balloon` and the stretch `start..end` of `line`.
pub fn differences(balloon: BalloonText, line: Wording, start: Size, end: Size) -> Highlighted {
  share = Share { line, start, end }
  glyphs = with_own_hyphens(balloon, share)
  offsets = breaks.offsets(glyphs)

  // Any hyphen that could still be a break is one, so its word goes on across it.
  found = differing_words(glyphs, share, at => {
    hyphen_before(glyphs, at) is not none
      or edges.is_inside_compared_word(balloon.wording, offsets[at])
  })

  in_balloon = found.map(each => (offsets[each.start.lettered], offsets[each.end.lettered]))
  in_line = found.map(each => (each.start.wanted, each.end.wanted))
  Highlighted {
    lettered: bracketed(balloon.wording, 0, balloon.wording.size(), in_balloon),
    wanted: bracketed(line, start, end, in_line),
  }
}

// A hyphen that could be a break is the script's own if the share needs it beside a word that both
// texts have. This gives each such hyphen a glyph to itself.
fn with_own_hyphens(balloon: BalloonText, share: Share) -> List<Glyph> {
  glyphs = balloon.glyphs
  if glyphs.all(glyph => glyph.hyphen is none) { return glyphs }

  // Any of them may yet be the script's own, so here each ends a word, as in "well-" above "liked".
  offsets = breaks.offsets(glyphs)
  found = differing_words(
    glyphs,
    share,
    at => edges.is_inside_compared_word(balloon.wording, offsets[at]),
  )

  var own = Set<Size>()
  for Difference { start, end } in found {
    var missing = share.line.chars[start.wanted..end.wanted]
    if hyphen_before(glyphs, start.lettered) is some(hyphen) and missing.first() == hyphen {
      _ = own.add(start.lettered)
      missing = missing[1..]
    }

    if hyphen_before(glyphs, end.lettered) is some(hyphen) and missing.last() == hyphen {
      _ = own.add(end.lettered)
    }
  }

  var settled = List<Glyph>()
  for at, glyph in glyphs {
    if glyph.hyphen is some(hyphen) and own.has(at) {
      settled.append(breaks.unbroken([hyphen, glyph.char]))
    } else {
      settled.push(glyph)
    }
  }

  settled
}

fn hyphen_before(glyphs: [Glyph], at: Size) -> Char? { (try glyphs.get(at)).hyphen }

fn differing_words(
  glyphs: [Glyph],
  share: Share,
  is_in_lettered_word: fn(Size) -> Bool,
) -> List<Difference> {
  words = common_stretches(breaks.without_breaks(glyphs), share)
    .filter_map(common => whole_words(common, share.line, is_in_lettered_word))

  var found = List<Difference>(), start = Point { lettered: 0, wanted: share.start }
  for common in words + [Common { lettered: glyphs.size, wanted: share.end, size: 0 }] {
    end = Point { lettered: common.lettered, wanted: common.wanted }
    if start != end { found.push(Difference { start, end }) }
    start = Point { lettered: end.lettered + common.size, wanted: end.wanted + common.size }
  }

  found
}

fn common_stretches(lettered: [Char], share: Share) -> List<Common> {
  var stretches = List<Common>(), is_in_stretch = false
  for change in diff.items(lettered, share.line.chars[share.start..share.end]) {
    if change is :same(before, after) {
      if not is_in_stretch {
        stretches.push(Common { lettered: before, wanted: share.start + after, size: 0 })
      }

      stretches[stretches.size - 1].size += 1
    }

    is_in_stretch = change is :same(_, _)
  }

  stretches
}

// "le[f]t" is harder to take in than "[left]", so a change in a spelled word covers all of it.
fn whole_words(common: Common, line: Wording, is_in_lettered_word: fn(Size) -> Bool) -> Common? {
  word_ends = List.filled_by(common.size + 1, offset => offset).filter(offset => {
    not is_in_lettered_word(common.lettered + offset)
      and not edges.is_inside_compared_word(line, common.wanted + offset)
  })

  [first, .., last] = word_ends else return none
  Common { lettered: common.lettered + first, wanted: common.wanted + first, size: last - first }
}

// Shows `start..end` of `source`, with brackets around each of these stretches.
fn bracketed(source: Wording, start: Size, end: Size, stretches: [(Size, Size)]) -> Text {
  var text = "", done = start
  for (from, to) in stretches {
    add(edit text, source, done, from, is_changed: false)
    add(edit text, source, from, to, is_changed: true)
    done = to
  }

  add(edit text, source, done, end, is_changed: false)
  text
}

fn add(edit text: Text, source: Wording, start: Size, end: Size, is_changed: Bool) {
  if start < end and not text.is_empty() and source.shows_space_before(start) { text.push(' ') }
  shown = source.show(start, end)
  text.add(if is_changed { "[{shown}]" } else { shown })
}
