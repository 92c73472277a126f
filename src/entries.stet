// What the script and the lettering list have in common: entries that may take several rows, and
// the way that a speaker and their words are written.
import unicode
import ./wording { Wording }

// A row of a file, and the indented rows below it. Rows are numbered from 1.
pub data Entry { row: Int, text: Text }

// Something in a file that can't be understood.
pub data Mistake { row: Int, message: Text }

pub data Speech { speaker: Speaker, wording: Wording }

// `name` is for showing, and `key` is the same for every way of typing it.
pub type Speaker { pub readonly name: Text, pub readonly key: Text }

const after_comment = "an indented row can't follow a # row: begin it with # too, or move the # row"

pub fn split(file: Str) -> List<Entry> {
  var entries = List<Entry>(), follows_comment = false
  for index, text in rows(file) {
    row = index + 1
    trimmed = unicode.trim(text)
    if trimmed.is_empty() { continue }
    if text.starts_with("#") {
      follows_comment = true
    } else if text.starts_with(trimmed) {
      entries.push(Entry { row, text: trimmed })
      follows_comment = false
    } else if follows_comment {
      // It may be the rest of a line that was cut, but skipping it could hide dialogue.
      fail Mistake { row, message: after_comment }
    } else if entries.is_empty() {
      fail Mistake { row, message: "an indented row continues the one above, but there is none" }
    } else {
      entries[entries.size - 1].text.add("\n{trimmed}")
    }
  }

  entries
}

// A CR alone only ends rows in a file that has no other row ends. Elsewhere it's a line break.
// Files that were joined may each have begun with a byte order mark.
fn rows(file: Str) -> List<Str> {
  lines = file.lines()
  found = if lines is [only] { only.split('\r').list() } else { lines }
  found.map(row => row.trim_prefix("\u{feff}"))
}

// Reads `NAME: words`, `NAME：words` or `NAME「words」`.
pub fn read_speech(row: Int, text: Str) -> Speech {
  (name, rest) = unicode.split_prefix_where(text, char => char is not ':' | '：' | '「')
  words = rest.strip_prefix(":")
    else rest.strip_prefix("：")
    else quoted(rest)
    else fail Mistake { row, message: "expected NAME: words, or NAME「words」" }

  if rest.starts_with("「") and has_second_speech(rest) {
    fail Mistake { row, message: "each NAME「words」 needs a row of its own, with no indent" }
  }

  speaker = read_wording(row, name)
  if speaker.size() == 0 {
    fail Mistake { row, message: "the speaker's name is missing" }
  }

  var key = ""
  for char in speaker.chars { key.push_char(char) }
  Speech {
    speaker: Speaker { name: speaker.show_all(), key: unicode.name_key(key) },
    wording: read_wording(row, words),
  }
}

fn quoted(text: Str) -> Str? { (try text.strip_prefix("「")).strip_suffix("」") }

// Whether the bracket that opens `text` is closed, and then another is opened.
fn has_second_speech(text: Str) -> Bool {
  var depth = 0, is_closed = false
  for char in text.chars {
    if char == '「' {
      if is_closed { return true }
      depth += 1
    } else if char == '」' {
      depth -= 1
      is_closed = is_closed or depth == 0
    }
  }

  false
}

fn read_wording(row: Int, text: Str) -> Wording {
  Wording.read(text) catch e { fail Mistake { row, message: e.message } }
}
