// Where words end. That depends on what it's asked for.
//
// To compare two texts, a word is just a run of letters, so that a difference is kept small.
// "didn't" is then two words, and "well-liked" differs from "well-known" only in its second.
//
// To divide a line among balloons, a word has its digits and signs too, since nobody would letter
// "didn'" in one balloon and "t" in the next.
import unicode
import ./wording { Wording }

// Japanese has no case, so it's compared a character at a time.
pub fn is_inside_compared_word(text: Wording, at: Size) -> Bool {
  0 < at < text.size()
    and not text.shows_space_before(at)
    and text.chars[at - 1..at + 1].all(char => unicode.is_upper(char) or unicode.is_lower(char))
}

// Of two cuts that are otherwise as good, one at a space or a pause in the speech is preferred.
// This only breaks ties, and doesn't say that a line may be divided there.
pub fn is_preferred_cut(line: Wording, at: Size) -> Bool {
  if at == 0 or at == line.size() { return false }
  line.shows_space_before(at)
    or (line.chars[at - 1] is '、' | '。' | ',' | '.' | '!' | '?' | '…'
      and unicode.is_letter(line.chars[at]))
}

// Whether one balloon could end at some place in a line, and the next begin.
pub type Edge =
  | visible    // After a space, a line break or punctuation.
  | hidden     // In Japanese, where a word may end or may not.
  | forbidden  // Inside a word, or between a word and a sign that belongs with it.

// The edge between the character at `at` and the one before it.
pub fn for_dividing(line: Wording, at: Size) -> Edge {
  require 0 < at < line.chars.size

  (previous, next) = (line.chars[at - 1], line.chars[at])
  if is_opening(previous) or trails(line, at) { return :forbidden }
  if is_spaced(line, at) { return :visible }

  // These may be part of the word after them, as in "didn't" and "$5".
  could_lead = previous is '\'' | '’' | '"' or unicode.category(previous) == :currency_symbol
  if not is_sign(previous) or could_lead {
    return if is_japanese(previous) or is_japanese(next) { :hidden } else { :forbidden }
  }

  if is_japanese(next) or signs_end_word(line, at) { :visible } else { :forbidden }
}

pub fn is_sign(char: Char) -> Bool { unicode.is_punctuation_or_symbol(char) }

fn is_spaced(line: Wording, at: Size) -> Bool { line.spacing_before(at) != :nothing }

// Whether the character at `at` belongs with what comes before it.
fn trails(line: Wording, at: Size) -> Bool {
  char = line.chars[at]
  wording.is_accent(char) or (is_sign(char) and not is_opening(char) and not signs_lead(line, at))
}

// Whether the signs from `at` on open a word, as in `Get 'em`, `No. ...Yes.` or `いや。……はい`.
fn signs_lead(line: Wording, at: Size) -> Bool {
  char = line.chars[at]
  is_apart = is_spaced(line, at) or (is_closing(line.chars[at - 1]) and char is '…' | '‥' | '―')
  is_ellipsis = char == '.' and line.chars.get(at + 1) == some(char)
  if not is_apart or (is_closing(char) and not is_ellipsis) { return false }

  for next in at + 1..line.size() {
    if is_spaced(line, next) { break }
    if not is_sign(line.chars[next]) { return true }
  }

  false
}

// Whether the signs just before `at` end a word, as in `Wait—what`, but not `...and` or `1,000`.
fn signs_end_word(line: Wording, at: Size) -> Bool {
  for last in reverse 0..at - 1 {
    if is_spaced(line, last + 1) { break }
    if not is_sign(line.chars[last]) {
      return is_japanese(line.chars[last]) or last < at - 2 or ends_word_alone(line.chars[at - 1])
    }
  }

  false
}

// Any other single sign between two letters or digits joins them, as in `well-known`.
fn ends_word_alone(sign: Char) -> Bool {
  sign is '!' | '?' | '…' | '—' | '―' or unicode.char_width(sign) == 2
}

fn is_opening(char: Char) -> Bool {
  unicode.category(char) is :open_punctuation | :initial_punctuation or char is '¿' | '¡'
}

fn is_closing(char: Char) -> Bool {
  unicode.category(char) is :close_punctuation | :final_punctuation
    or char is '.' | ',' | '!' | '?' | ':' | ';' | '、' | '。' | '､' | '｡' | '‼' | '⁇' | '⁈' | '⁉'
}

fn is_japanese(char: Char) -> Bool {
  unicode.script(char) is :han | :hiragana | :katakana or char is 'ー' | '〆'
}
