// A letterer may break a word with a hyphen at the end of a row. But a row may also end with one of
// the script's own hyphens, as in "well-known", and only the script can tell which it is. So a
// balloon is compared as glyphs, which say a text with or without each such hyphen.
import ./wording { Wording }

// A character of a balloon, and any hyphen just before it that could be a break.
pub data Glyph { char: Char, hyphen: Char? = none }
  where hyphen is not some(mark) or (is_hyphen(mark) and not is_hyphen(char))

// A Wording has already turned the full-width hyphen into the first of these.
pub fn is_hyphen(char: Char) -> Bool { char is '-' | '\u{2010}' }

pub fn could_be_break(lettered: Wording, at: Size) -> Bool {
  is_hyphen(lettered.chars[at]) and lettered.ends_row_between_letters(at)
}

pub fn find(lettered: Wording) -> List<Glyph> {
  var glyphs = List<Glyph>(), hyphen: Char? = none
  for at, char in lettered.chars {
    if could_be_break(lettered, at) {
      hyphen = char
    } else {
      glyphs.push(Glyph { char, hyphen })
      hyphen = none
    }
  }

  glyphs
}

pub fn unbroken(text: [Char]) -> List<Glyph> { text.map(char => Glyph { char }) }

// What the glyphs say if every hyphen that could be a break is one.
pub fn joined(glyphs: [Glyph]) -> List<Char> { glyphs.map(glyph => glyph.char) }

// How many characters they say if none is.
pub fn full_size(glyphs: [Glyph]) -> Size {
  glyphs.size + glyphs.count(glyph => glyph.hyphen is not none)
}

// Whether the glyphs say just this text.
pub fn says(glyphs: [Glyph], text: [Char]) -> Bool { end_in(glyphs, text) == some(text.size) }

// Where the glyphs end in `text`, if they say the start of it.
pub fn end_in(glyphs: [Glyph], text: [Char]) -> Size? {
  var at = 0
  for glyph in glyphs {
    if glyph.hyphen is not none and text.get(at) == glyph.hyphen { at += 1 }
    if text.get(at) != some(glyph.char) { return none }
    at += 1
  }

  at
}

// Whether some choice of which hyphens are breaks gives this text.
pub spec fn reads_as(glyphs: [Glyph], text: [Char]) -> Bool {
  last = glyphs.last() else return text.is_empty()
  if text.last() != some(last.char) { return false }
  earlier = glyphs[..glyphs.size - 1]
  before = text[..text.size - 1]
  reads_as(earlier, before)
    or (last.hyphen is not none
      and before.last() == last.hyphen
      and reads_as(earlier, before[..before.size - 1]))
}
