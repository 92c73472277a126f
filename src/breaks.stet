// A letterer may break a word with a hyphen at the end of a row. But a row may also end with one of
// the script's own hyphens, as in "well-known", and only the script can tell which it is. So a
// balloon is compared as glyphs, which say a text with or without each such hyphen.
import ./wording { Wording }

// What a balloon says: as it's shown, with every hyphen, and as it's compared.
pub type BalloonText { pub readonly wording: Wording, pub readonly glyphs: List<Glyph> }
  // A row may end with the script's own hyphen, so a balloon always says just what's typed in it.
  claim reads_as(@glyphs, @wording.chars)

pub fn BalloonText.new(take lettered: Wording) -> BalloonText {
  claim result.wording == lettered

  glyphs = find(lettered)
  BalloonText { wording: lettered, glyphs }
}

// A character of a balloon, and any hyphen just before it that could be a break.
pub data Glyph { char: Char, hyphen: Char? = none }
  where hyphen is not some(typed) or (is_hyphen(typed) and not is_hyphen(char))

// A Wording has already turned the full-width hyphen into the first of these.
pub fn is_hyphen(char: Char) -> Bool { char is '-' | '\u{2010}' }

// A hyphen that ends a row straight after a letter with case, if the next row begins with another.
fn could_be_break(lettered: Wording, at: Size) -> Bool {
  is_hyphen(lettered.chars[at])
    and at + 1 < lettered.size()
    and lettered.spacing_before(at) == :nothing
    and lettered.spacing_before(at + 1) == :line_break
    and wording.last_base(lettered.chars[..at]) is some(before)
    and wording.has_case(before)
    and wording.has_case(lettered.chars[at + 1])
}

fn find(lettered: Wording) -> List<Glyph> {
  claim reads_as(result, lettered.chars)

  var glyphs = List<Glyph>(), hyphen: Char? = none
  spec var done = 0
  for at, char in lettered.chars {
    invariant 0 <= done <= at and reads_as(glyphs, lettered.chars[..done])
    invariant if hyphen is some(typed) {
      done == at - 1
        and typed == lettered.chars[done]
        and at < lettered.chars.size
        and not is_hyphen(lettered.chars[at])
    } else {
      done == at
    }

    if could_be_break(lettered, at) {
      hyphen = char
    } else {
      proof reads_on(
        glyphs,
        lettered.chars[..done],
        [Glyph { char, hyphen }],
        lettered.chars[done..at + 1],
      )
      spec done = at + 1
      glyphs.push(Glyph { char, hyphen })
      hyphen = none
    }
  }

  glyphs
}

pub fn unbroken(text: [Char]) -> List<Glyph> { text.map(char => Glyph { char }) }

// What the glyphs say if every hyphen that could be a break is one.
pub fn without_breaks(glyphs: [Glyph]) -> List<Char> { glyphs.map(glyph => glyph.char) }

// How many characters they say if none is.
pub fn full_size(glyphs: [Glyph]) -> Size {
  glyphs.size + glyphs.count(glyph => glyph.hyphen is not none)
}

// Where each glyph's character is in the wording, which has every hyphen, and then where that ends.
pub fn offsets(glyphs: [Glyph]) -> List<Size> {
  var found = List<Size>(), at = 0
  for glyph in glyphs {
    if glyph.hyphen is not none { at += 1 }
    found.push(at)
    at += 1
  }

  found.push(at)
  found
}

// Whether the glyphs say just this text.
pub fn says(glyphs: [Glyph], text: [Char]) -> Bool {
  claim result == reads_as(glyphs, text)

  end_in(glyphs, text) == some(text.size)
}

// Whether they say just the start of this text. A blank balloon says no part of it.
pub fn says_start(glyphs: [Glyph], text: [Char]) -> Bool {
  not glyphs.is_empty() and end_in(glyphs, text) is not none
}

pub fn says_end(glyphs: [Glyph], text: [Char]) -> Bool {
  for size in glyphs.size..=full_size(glyphs) {
    if size > 0 and says(glyphs, text.last_items(size)) { return true }
  }

  false
}

// Where the glyphs end in `text`, if they say the start of it.
pub fn end_in(glyphs: [Glyph], text: [Char]) -> Size? {
  claim reads_as(glyphs, text) == (result == some(text.size))

  var at = 0
  for done, glyph in glyphs {
    invariant 0 <= at <= text.size
      and reads_as(glyphs, text) == reads_as(glyphs[done..], text[at..])

    if glyph.hyphen is not none and text.get(at) == glyph.hyphen { at += 1 }
    if text.get(at) != some(glyph.char) { return none }
    at += 1
  }

  at
}

// Whether some choice of which hyphens are breaks gives this text.
pub spec fn reads_as(glyphs: [Glyph], text: [Char]) -> Bool {
  first = glyphs.first() else return text.is_empty()
  (text.get(0) == some(first.char) and reads_as(glyphs[1..], text[1..]))
    or (text.get(1) == some(first.char)
      and text.get(0) == first.hyphen
      and reads_as(glyphs[1..], text[2..]))
}

spec fn without_hyphens(text: [Char]) -> [Char] {
  text.filter(char => char != '-' and char != '\u{2010}')
}

// A balloon never passes with a wrong, missing or added character, other than a hyphen.
pub proof fn breaks_hide_no_letter(lettered: BalloonText, text: [Char]) {
  claim if says(lettered.glyphs, text) {
    without_hyphens(lettered.wording.chars) == without_hyphens(text)
  }

  keeps_letters(lettered.glyphs, lettered.wording.chars)
  keeps_letters(lettered.glyphs, text)  // So both have the letters of the same glyphs.
}

proof fn keeps_letters(glyphs: [Glyph], text: [Char]) {
  claim if reads_as(glyphs, text) {
    without_hyphens(text) == without_hyphens(glyphs.map(glyph => glyph.char))
  }

  if glyphs.size > 0 and text.size > 0 { keeps_letters(glyphs[1..], text[1..]) }
  if glyphs.size > 0 and text.size > 1 { keeps_letters(glyphs[1..], text[2..]) }
}

// Glyphs that say a text still say it with any number of breaks added.
pub proof fn breaks_never_count(glyphs: [Glyph], broken: [Glyph], text: [Char]) {
  require broken.size == glyphs.size
  require every at, glyph in glyphs {
    broken[at].char == glyph.char and (glyph.hyphen is none or broken[at].hyphen == glyph.hyphen)
  }

  claim if reads_as(glyphs, text) { reads_as(broken, text) }

  if glyphs.size > 0 and text.size > 0 { breaks_never_count(glyphs[1..], broken[1..], text[1..]) }
  if glyphs.size > 0 and text.size > 1 { breaks_never_count(glyphs[1..], broken[1..], text[2..]) }
}

pub proof fn reads_on(glyphs: [Glyph], text: [Char], more: [Glyph], rest: [Char]) {
  claim if reads_as(glyphs, text) and reads_as(more, rest) { reads_as(glyphs + more, text + rest) }

  if glyphs.size > 0 and text.size > 0 { reads_on(glyphs[1..], text[1..], more, rest) }
  if glyphs.size > 0 and text.size > 1 { reads_on(glyphs[1..], text[2..], more, rest) }
}
