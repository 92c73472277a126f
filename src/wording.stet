// What a piece of dialogue says, apart from how it's set on the page.
import unicode

const guide_start: Char = '《'
const guide_end: Char = '》'

// `chars` is what gets compared. `written` has the same characters as they were typed, for showing.
pub type Wording { pub readonly chars: List<Char>, written: List<Letter> }
  where chars.size == written.size

data Letter { char: Char, spacing: Spacing }

// What was typed between a character and the one before it.
pub type Spacing = nothing | space | line_break

const needs_word = "a guide in 《…》 must follow a kanji, a letter with case or a digit:"
  + " put ｜ before its word, or use 〈…〉 for a quotation"

pub table GuideError | message: Str {
  unclosed           | "a pronunciation guide has no closing 》"
  unopened           | "there's a 》 with no 《 before it"
  without_word       | needs_word
}

pub fn Wording.read(text: Str) -> Wording {
  claim if succeeds {
    result.chars == composed(spoken(text.char_list())).map(half_width)
  }

  typed = scan(text.char_list())
  chars = composed(typed.chars)
  Wording { chars: chars.map(half_width), written: with_spacing(chars, typed) }
}

// This way, が is one character even if an editor saved it as か and a voicing mark.
fn composed(chars: [Char]) -> List<Char> { unicode.nfc(Text.from_chars(chars)).char_list() }

// `chars` are the typed ones, composed. The two line up when both are taken apart.
fn with_spacing(chars: [Char], typed: Scanned) -> List<Letter> {
  var spacings = List<Spacing>(), parts = List<Int>(), letters = List<Letter>()
  for at, char in typed.chars {
    spacings.push(typed.spacings[at])
    unicode.push_nfd_codes(edit parts, char)
    spacings.grow_to(parts.size, :nothing)
  }

  parts.clear()
  for char in chars {
    letters.push(Letter { char, spacing: spacings[parts.size] })
    unicode.push_nfd_codes(edit parts, char)
  }

  letters
}

// The characters that are wording, and the spacing before each.
data Scanned { chars: List<Char>, spacings: List<Spacing> }

fn scan(text: [Char]) -> Scanned {
  claim if succeeds { result.chars == spoken(text) }

  // Words in 《》 go unchecked only as the guide of some word, and no such guide is refused.
  claim succeeds
    == (not ends_in_guide(text) and every at, char in text { may_follow(text[..at], char) })

  var chars = List<Char>(), spacings = List<Spacing>()
  var spacing = Spacing.nothing, is_in_guide = false

  // The positions in `chars` of the last guide, and of the first bar after it.
  var last_guide = 0, bar: Size? = none
  for at, char in text {
    invariant chars == spoken(text[..at]) and is_in_guide == ends_in_guide(text[..at])
    invariant last_guide <= chars.size and if bar is some(start) { start <= chars.size }
    invariant if is_in_guide {
      bar is none and last_guide == chars.size
    } else {
      has_unused_bar(text[..at]) == (bar is not none)
        and awaits_guide(text[..at])
          == ((bar is some(start) and start < chars.size) or ends_in_word(chars[last_guide..]))
    }

    if char == guide_start {
      if is_in_guide { fail GuideError.unclosed }
      has_bar = bar is some(start) and start < chars.size
      if not has_bar and not ends_in_word(chars[last_guide..]) { fail GuideError.without_word }
      is_in_guide = true
      last_guide = chars.size
      bar = none
    } else if char == guide_end {
      if not is_in_guide { fail GuideError.unopened }
      is_in_guide = false
    } else if is_in_guide {
      continue
    } else if char.is_space() {
      spacing = if char == '\n' or spacing == :line_break { :line_break } else { :space }
    } else if is_bar(char) {
      bar = bar else chars.size
    } else if not is_unprinted(char) {
      chars.push(char)
      spacings.push(spacing)
      spacing = :nothing
    }
  }

  if is_in_guide { fail GuideError.unclosed }
  Scanned { chars, spacings }
}

fn ends_in_word(chars: [Char]) -> Bool {
  last_base(chars) is some(last) and takes_guide(half_width(last))
}

// A kanji, a letter that has case or a digit. After anything else, 《…》 is likelier a quotation.
fn takes_guide(char: Char) -> Bool {
  // Unicode doesn't count 〆 among the kanji, as it does 々 and 〇.
  unicode.script(char) == :han or char is '〆' | '0'..='9' or has_case(char)
}

pub fn has_case(char: Char) -> Bool {
  unicode.category(char) is :uppercase_letter | :lowercase_letter | :titlecase_letter
}

// An accent or a voicing mark is part of the character before it.
pub fn is_accent(char: Char) -> Bool { unicode.category(char) == :nonspacing_mark }

// The last character, apart from its accents.
pub fn last_base(chars: [Char]) -> Char? { chars.last_where(char => not is_accent(char)) }

// A bar marks where a guide's word begins.
fn is_bar(char: Char) -> Bool { char is '｜' | '|' }

// Bars, soft hyphens, zero-width spaces and such.
fn is_unprinted(char: Char) -> Bool { is_bar(char) or unicode.is_default_ignorable(char) }

// Typesetters swap "！" for "!" and "２" for "2" to fit a column, which changes no words.
fn half_width(char: Char) -> Char {
  match char {
    '！'..='～' => Char(u8(Int(char) - 0xfee0))
    '｟' => '⦅'
    '｠' => '⦆'
    '￠' => '¢'
    '￡' => '£'
    '￢' => '¬'
    '￣' => '¯'
    '￤' => '¦'
    '￥' => '¥'
    '￦' => '₩'
    else => char
  }
}

pub fn Wording.size(self) -> Size { @chars.size }

// The characters in `start..end` on one row, with their spaces and without their guides.
pub fn Wording.show(self, start: Size, end: Size) -> Text {
  var text = ""
  for at in start..end {
    if at > start and @shows_space_before(at) { text.push(' ') }
    text.push_char(@written[at].char)
  }

  text
}

pub fn Wording.show_all(self) -> Text { @show(0, @size()) }

pub fn Wording.spacing_before(self, at: Size) -> Spacing { @written[at].spacing }

// A line break stands for a space between English words, and for nothing in Japanese.
pub fn Wording.shows_space_before(self, at: Size) -> Bool {
  if at == 0 or at == @size() { return false }
  match @written[at].spacing {
    :nothing => false
    :space => true
    :line_break => @written[at - 1..at + 1].all(letter => unicode.char_width(letter.char) < 2)
  }
}

spec fn ends_in_guide(text: [Char]) -> Bool {
  last = text.last() else return false
  last == '《' or (last != '》' and ends_in_guide(text[..text.size - 1]))
}

spec fn may_follow(before: [Char], char: Char) -> Bool {
  match char {
    '《' => not ends_in_guide(before) and awaits_guide(before)
    '》' => ends_in_guide(before)
    else => true
  }
}

// Whether the text ends in a word that may have a guide, and has none yet.
spec fn awaits_guide(text: [Char]) -> Bool {
  last = text.last() else return false
  before = text[..text.size - 1]
  if last == '》' { return false }
  if last.is_space() or is_unprinted(last) { return awaits_guide(before) }
  if has_unused_bar(before) { return true }
  if is_accent(last) { awaits_guide(before) } else { takes_guide(half_width(last)) }
}

spec fn has_unused_bar(text: [Char]) -> Bool {
  last = text.last() else return false
  is_bar(last) or (last != '》' and has_unused_bar(text[..text.size - 1]))
}

spec fn spoken(text: [Char]) -> [Char] {
  last = text.last() else return []
  before = spoken(text[..text.size - 1])
  is_silent = ends_in_guide(text) or last == '》' or last.is_space() or is_unprinted(last)
  if is_silent { before } else { before + [last] }
}

// A line break can go anywhere without changing the wording.
pub proof fn line_breaks_never_count(before: [Char], after: [Char]) {
  claim spoken(before + ['\n'] + after) == spoken(before + after)

  same_from_here(before + ['\n'], before, after)
}

// So can a guide, whatever it says.
pub proof fn guides_never_count(before: [Char], reading: [Char], after: [Char]) {
  require not ends_in_guide(before), not reading.has('》')
  claim spoken(before + ['《'] + reading + ['》'] + after) == spoken(before + after)

  open_guide_is_silent(before, reading)
  same_from_here(before + ['《'] + reading + ['》'], before, after)
}

proof fn open_guide_is_silent(before: [Char], reading: [Char]) {
  require not reading.has('》')
  claim ends_in_guide(before + ['《'] + reading)
  claim spoken(before + ['《'] + reading) == spoken(before)

  if reading.size > 0 { open_guide_is_silent(before, reading[..reading.size - 1]) }
}

proof fn same_from_here(a: [Char], b: [Char], rest: [Char]) {
  require spoken(a) == spoken(b), ends_in_guide(a) == ends_in_guide(b)
  claim spoken(a + rest) == spoken(b + rest)
  claim ends_in_guide(a + rest) == ends_in_guide(b + rest)

  if rest.size > 0 { same_from_here(a, b, rest[..rest.size - 1]) }
}
