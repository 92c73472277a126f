fn summary(file: Str) -> List<Text> {
  read(file).map(line => "{line.row} {line.speaker.name}/{line.wording.show_all()}")
}

test "a line can be written in three ways" {
  expect summary("Old Man: Be here at 9:00.\nハル：はい\nミオ「「はい」って何？」")
    == ["1 Old Man/Be here at 9:00.", "2 ハル/はい", "3 ミオ/「はい」って何？"]
}

test "comments and blank rows are skipped, and indented rows continue a line" {
  expect summary("\u{feff}# Page 1\r\n\r\nA: We're\r\n  #1!\r\nハル「今日は\n　晴れ」\n")
    == ["3 A/We're #1!", "5 ハル/今日は晴れ"]
  expect summary("").is_empty()
}

test "only a # at the start of a row stops a line from continuing" {
  expect summary("A: We're\n  #1\n  now!") == ["1 A/We're #1 now!"]
  expect read("# Page 1\n \n\t# Night") fails Mistake { row: 3, .. }
}

test "a speaker's name is the same whatever its case, spaces and guides" {
  lines = read("Old Man: a\nＯＬＤ　ＭＡＮ: a\n春《はる》: a\n春: a")
  expect lines[0].speaker.key == lines[1].speaker.key
  expect lines[2].speaker.key == lines[3].speaker.key
  expect lines[0].speaker.key != lines[2].speaker.key
}

test "a row that isn't dialogue is refused, and never dropped" {
  expect read("A: Hi\nShe leaves.") fails Mistake { row: 2, .. }
  expect read("ハル「はい") fails Mistake { row: 1, .. }
  expect read("\n: Hi") fails Mistake { row: 2, message: "the speaker's name is missing" }
  expect read("A:") fails Mistake { row: 1, message: "this line has no words" }
  expect read("  A: Hi") fails Mistake { row: 1, .. }
  expect read("A: 本《ほん") fails Mistake {
    row: 1,
    message: "a pronunciation guide has no closing 》",
  }
}

test "two speeches in one entry are refused, and never read as one" {
  expect read("ハル「はい」\n　ミオ「いいえ」") fails Mistake { row: 1, .. }
  expect read("ハル「はい」ミオ「いいえ」") fails Mistake { row: 1, .. }
  expect read("ハル「待って」「行かないで」") fails Mistake { row: 1, .. }
}

// A word, or some words that are quoted.
type Phrase = word | quoted(List<Phrase>)

fn typed(phrases: [Phrase]) -> Text {
  phrases
    .map(phrase => match phrase {
      :word => Text("あ")
      :quoted(inner) => "「{typed(inner)}」"
    })
    .join("")
}

test "whatever a speech quotes, it's one line, and no other can join it" (
  first: List<Phrase>,
  second: List<Phrase>,
) {
  speech = "ハル「え{typed(first)}」"
  expect summary(speech) == ["1 ハル/え{typed(first)}"]
  for between in ["", "ミオ", "\n ", "\n　ミオ"] {
    expect read("{speech}{between}「{typed(second)}」") fails Mistake { row: 1, .. }
  }
}

test "rows may end with CR alone, and joined files may each have a byte order mark" {
  expect summary("# 第1話\rA: はい\rB: いいえ\r") == ["2 A/はい", "3 B/いいえ"]
  expect summary("\u{feff}A: はい\r\n\u{feff}# 第2話: 夜\r\nB: いいえ")
    == ["1 A/はい", "3 B/いいえ"]
}

test "in a file whose rows end with LF, a CR is a line break" {
  expect summary("A: Wait\rfor me\nB: No") == ["1 A/Wait for me", "2 B/No"]
}
