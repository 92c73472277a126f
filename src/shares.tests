import random { Rng }
import unicode
import server/scenarios { CommandResult }
import ./main { check_files, with_tool }
import ./samples

// A slash separates the balloons, both in `lettered` and in the result.
fn divide(line: Str, lettered: Str) -> Text {
  wanted = Wording.read(line)
  found = cuts(wanted, lettered.split('/').map(piece => samples.glyphs(piece)))
  List.filled_by(found.size - 1, at => wanted.show(found[at], found[at + 1])).join("/")
}

test "a line that's lettered exactly is cut where the letterer cut it" {
  expect divide("今日は、いい天気", "今日/は、い/い天気") == "今日/は、い/い天気"
}

test "a change stays in the balloon that it's in" {
  expect divide("明日は、いい天気", "今日/は、い/い天気") == "明日/は、い/い天気"
  expect divide("Wait. Stop it.", "Wait./Come back.") == "Wait./Stop it."
  expect divide("Forget it. Come back.", "No way./Come back.") == "Forget it./Come back."
}

test "missing words between two balloons go to just one of them" {
  expect divide("Hello there! How are you?", "Hello there/How are you?")
    == "Hello there!/How are you?"
  expect divide("待って、ねえ、お願い、行かないで", "待って、/行かないで")
    == "待って、ねえ、お願い、/行かないで"
}

test "a line that's wholly rewritten is cut at a pause" {
  expect divide("そうか、わかった", "あ/い") == "そうか、/わかった"
}

test "a balloon whose words were dropped gets nothing" {
  expect divide("待って、行かないで", "待って、/ねえ/行かないで") == "待って、//行かないで"
}

test "a word is only broken where the letterer broke it" {
  expect divide("Ink before the sun comes up.", "Ink by dawn./Where's my script?")
    == "Ink before/the sun comes up."
  expect divide("Unbelievable?", "Unbe/lievable!") == "Unbe/lievable?"
}

test "a hyphen at the end of a row moves no cut" {
  expect divide("Unbelievable?", "Un-\nbe/liev-\nable!") == "Unbe/lievable?"
  expect divide("Mother-in-law", "Mother-\ni/n-\nlaw") == "Mother-i/n-law"
  expect divide("Mother-in-law", "Father-\ni/n-\nlaw") == "Mother-i/n-law"
}

test "a rewritten line isn't cut at an apostrophe, or before its last sign" {
  expect divide("She didn't come.", "This is bad./That's not what I meant.") == "She didn't/come."
  expect divide("Who's there? Don't touch that!", "Did you hear that?/No way!")
    == "Who's there? Don't touch/that!"
}

test "Japanese is only cut in a phrase where a balloon keeps its end, or else not at all" {
  expect divide("明日は晴れるね", "今日は/雨だね") == "明日は/晴れるね"
  expect divide("明日は晴れるね", "今日も/晴れたね") == "明日は/晴れるね"
  expect divide("明日は\n晴れるね", "今日も/曇れるね") == "明日は/晴れるね"
  expect divide("明日は晴れるね", "今日も/曇れるね") == "/明日は晴れるね"
}

test "each balloon that changes gets some words, if there are enough" {
  expect divide("Go home now.", "Go home!/X/Y") == "Go/home/now."
  expect divide("Wait. Go home.", "/Go home!") == "Wait./Go home."
  expect divide("……そうか、わかった", "……え/そうか、わかる") == "……そうか、/わかった"
  expect divide("……そうか、わかった", "………/そうか、わかる") == "……/そうか、わかった"
}

test "a balloon that says its share keeps it, however that leaves the others" {
  expect divide("Don't go!", "Don'/t stay!") == "Don'/t go!"
  expect divide("Go home.", "Go home./Now!") == "Go home./"
  expect divide("今日は晴れ、明日は雨", "あ/い/晴れ、明日は雨") == "今日は//晴れ、明日は雨"
  expect divide("はい、先生、どうぞ", "ええ/、先生/、これ") == "はい/、先生/、どうぞ"
}

// A line may be divided between any two of these.
const english: List<Text> = [
  "She ", "didn't ", "won’t ", "come. ", "that?! ", "\"No,\" ", "(well) ", "'em ", "goin' ", "a\n",
  "well-known ", "1,000 ", "$3.50 ", "...and ", "so... ", "Quoi ? ", "“Go!” ", "아버지가 ",
]

const japanese: List<Text> = [
  "ちょっと待って。", "すぐ戻る！？", "ごめん、", "行ってくる\n", "「はい。」", "待て……",
  "コーヒー　",
]

fn any_parts(edit rng: Rng, parts: [Text], most: Size) -> List<Text> {
  List.filled_by(rng.between(1, most), _ => parts[rng.below(parts.size)])
}

fn expect_good_division(edit rng: Rng, is_japanese: Bool) {
  language = if is_japanese { japanese } else { english }
  parts = any_parts(edit rng, language, 5)
  line = Wording.read(parts.join(""))
  edges = List.filled_by(parts.size + 1, count => Wording.read(parts[..count].join("")).size())
  pieces = List.filled_by(rng.between(2, 4), _ => {
    samples.glyphs(any_parts(edit rng, language, 3).join(""))
  })

  found = cuts(line, pieces)
  right = List
    .filled_by(pieces.size, at => at)
    .filter(at => breaks.says(pieces[at], line.chars[found[at]..found[at + 1]]))
  kept_ends = List.filled_by(pieces.size - 1, at => at + 1).filter(at => {
    line.chars.get(found[at] - 1) == pieces[at - 1].last()?.char
      or line.chars.get(found[at]) == pieces[at][0].char
  })

  for cut in found {
    expect edges.has(cut)
      or right.any(at => found[at..at + 2].has(cut))
      or (is_japanese
        and kept_ends.any(at => found[at] == cut)
        and not "。!?、」…".contains("{line.chars[cut]}"))
  }

  // If there are words enough and every balloon has to change, each gets some.
  if right.is_empty() and parts.size >= pieces.size {
    for at in 0..pieces.size {
      expect line.chars[found[at]..found[at + 1]].any(
        char => unicode.is_letter(char) or char.is_digit()
      )
    }
  }
}

test "whatever the balloons say, a line is divided where it could be lettered" (seed: u32) {
  var rng = random.new(seed)
  for round in 0..20 { expect_good_division(edit rng, is_japanese: round % 2 == 0) }
}

test "a rewritten line is divided where it could be lettered" with scenarios {
  pages = samples.lettering_file("ミオ: ごめん。/ミオ: 行ってくる。")
  expected = """
    Page 1
      wording    balloon 1 differs from script row 1
                   lettered: [ごめん]。
                   script:   [ちょっと待って]。
      wording    balloon 2 differs from script row 1
                   lettered: [行ってく]る。
                   script:   [すぐ戻]る。

    1 script line: 1 lettered, 0 lost. 2 corrections.

    """
  with_tool(() => {
    expect check_files("ミオ: ちょっと待って。すぐ戻る。", pages)
      == CommandResult { exit_code: 1, stdout: expected }
  })
}

test "an English word is kept whole, and a Japanese balloon keeps its first character" {
  lines = """
    Mio: She didn't come.
    ハル「締切は今夜だよ」
    """
  pages = """
    page 1
    panel A 0 0 1200 600
    balloon 1 1020 40 150 300 Mio: This is bad.
    balloon 2 820 40 150 300 Mio: That's not what I meant.
    balloon 3 620 40 150 300 ハル: 締切が
    balloon 4 420 40 150 300 ハル: 今晩だよ
    """
  expected = """
    Page 1
      wording    balloon 1 differs from script row 1
                   lettered: [This is bad.]
                   script:   [She didn't]
      wording    balloon 2 differs from script row 1
                   lettered: [That's not what I meant].
                   script:   [come].
      wording    balloon 3 differs from script row 2
                   lettered: 締切[が]
                   script:   締切[は]
      wording    balloon 4 differs from script row 2
                   lettered: 今[晩]だよ
                   script:   今[夜]だよ

    2 script lines: 2 lettered, 0 lost. 4 corrections.

    """
  expect samples.printed(lines, pages) == expected
}
