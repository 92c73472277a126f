import random { Rng }
import server/scenarios { CommandResult }
import ./lettering
import ./main { check_files, with_tool }
import ./samples

// For each line, the names of its balloons, or a dash if it has none.
fn paired(script_lines: Str, pages: Str) -> Text {
  stops = reading.follow(lettering.read(samples.lettering_file(pages))).stops
  pairing = pair(script.read(samples.script_file(script_lines)), stops)
  pairing.pieces
    .map(balloons => {
      if balloons.is_empty() { "-" } else { balloons.map(at => stops[at].balloon.name).join("+") }
    })
    .join(" ")
}

test "a line may span balloons and pages" {
  expect paired("A:おはよう、元気？/B:うん", "A:おはよう、//A:元気？/B:うん") == "1+2 3"
  expect paired("A:はい/A:はいはい/A:はい", "A:はい/A:はい/A:はい/A:はい") == "1 2+3 4"
}

test "a lost line and an extra balloon stay unpaired" {
  expect paired("A:おはよう/B:遅いよ/A:ごめん", "A:おはよう/A:ごめん/C:にゃあ") == "1 - 2"
  expect paired("A:おはよう", "") == "-"
  expect paired("", "A:おはよう") == ""
}

test "the speaker settles which of two equal lines is lost" {
  expect paired("A:え？/B:え？", "B:え？") == "- 1"
  expect paired("A:え？/B:え？", "A:え？") == "1 -"
}

test "a line is found despite small changes or a wrong speaker" {
  expect paired("A:明日は晴れるといいね/B:そうだね", "B:今日は/A:晴れるといいね/C:そうだね")
    == "1+2 3"
  expect paired("A:明日は晴れるといいね", "A:明日も/A:晴れると良いね") == "1+2"
}

test "a rewritten line or a blank balloon is found by its place and its speaker" {
  expect paired("A:おはよう/B:遅いよ/A:ごめん", "A:おはよう/B:待ったぞ/A:ごめん") == "1 2 3"
  expect paired("A:おはよう/B:遅いよ/A:ごめん", "A:おはよう/B:/A:ごめん") == "1 2 3"
  expect paired("A:おはよう/B:遅いよ/A:ごめん", "A:おはよう/C:待ったぞ/A:ごめん") == "1 - 3"
  expect paired("B:遅いよ/A:ごめん", "A:ごめん/B:待ったぞ") == "- 1"
}

test "a balloon with two lines in it pairs with one" {
  expect paired("A:おはようございます/A:元気？", "A:おはようございます元気？") == "1 -"
}

test "its other line is lost, but a missing balloon's words go to the one beside it" {
  lines = """
    ハル「おはようございます」
    ハル「元気？」
    ミオ「ずっと前から描いてた、本当に」
    """
  pages = """
    page 1
    panel A 0 0 1200 600
    balloon 1 1020 40 150 300 ハル: おはようございます元気？
    balloon 2 820 40 150 300 ミオ: ずっと前から描いてた、
    """
  expected = """
    Page 1
      wording    balloon 1 differs from script row 1
                   lettered: おはようございます[元気？]
                   script:   おはようございます[]
      lost       script row 2 has no balloon, and belongs after balloon 1 and before balloon 2
                   ハル: 元気？
      wording    balloon 2 differs from script row 3
                   lettered: ずっと前から描いてた、[]
                   script:   ずっと前から描いてた、[本当に]

    3 script lines: 2 lettered, 1 lost. 3 corrections.

    """
  expect samples.printed(lines, pages) == expected
}

test "a balloon that interrupts a line isn't part of it" {
  expect paired("A:ずっと前から、好きでした", "A:ずっと前から、/B:え/A:好きでした") == "1+3"
}

test "swapped lines are found, even if they're nearly the same" {
  expect paired("A:右へ行け/A:左へ行け", "A:左へ行け/A:右へ行け") == "2 1"
  expect paired(
    "A:次の角を右へ曲がれ/A:次の角を左へ曲がれ",
    "A:次の角を左へ曲がれ/A:次の角を右へ曲がれ",
  ) == "2 1"
}

const middle = "C:むかしむかしあるところに/C:おじいさんが住んでいた/C:ある日のことでした"
const middle_pages = "C:むかしむかしあるところに//C:おじいさんが住んでいた//C:ある日のことでした"

test "a long line is found pages away, even if it's changed and split" {
  expect paired("A:明日は晴れるといいね/{middle}", "{middle_pages}/A:明日も/A:晴れるといいね")
    == "4+5 1 2 3"
}

test "a short line is only looked for within a page of its place" {
  expect paired("A:はい/{middle}", "{middle_pages}/A:はい") == "- 1 2 3"
  expect paired("A:はい/{middle}", middle_pages.replace("いた", "いた/A:はい")) == "3 1 2 4"
}

test "farther off it's lost and its balloon extra, while a long line is moved back" {
  lines = """
    ミオ「はい」
    編集「原稿はどうなっていますか」
    ハル「締切は今夜だよ」
    先生「差し入れを持ってきた」
    ハル「ありがとうございます」
    先生「食べたら続きだぞ」
    """
  pages = """
    page 1
    panel A 0 0 1200 600
    balloon 1 1020 40 150 300 ハル: 締切は今夜だよ
    page 2
    panel A 0 0 1200 600
    balloon 1 1020 40 150 300 先生: 差し入れを持ってきた
    page 3
    panel A 0 0 1200 600
    balloon 1 1020 40 150 300 ハル: ありがとうございます
    page 4
    panel A 0 0 1200 600
    balloon 1 1020 40 150 300 先生: 食べたら続きだぞ
    balloon 2 820 40 150 300 ミオ: はい
    balloon 3 620 40 150 300 編集: 原稿はどうなっていますか
    """
  expected = """
    Page 1
      lost       script row 1 has no balloon, and belongs before balloon 1
                   ミオ: はい

    Page 4
      extra      balloon 2 pairs with no script line
                   ミオ: はい
      order      balloon 3 is read too late, and belongs before balloon 1 on page 1
                   編集: 原稿はどうなっていますか
                   put it just after script row 1

    6 script lines: 5 lettered, 1 lost. 3 corrections.

    """
  expect samples.printed(lines, pages) == expected
}

test "a lost line doesn't take a piece of a longer one" {
  expect paired("A:ずっと前から/A:ずっと前から好きでした", "A:ずっと前から/A:好きでした") == "- 1+2"
}

test "a lost line doesn't take another speaker's balloon from the line in that place" {
  lost = "A:ありがとうございます/{middle}"
  expect paired("{lost}/B:ありがとうございました", "{middle_pages}/B:ありがとうございます")
    == "- 1 2 3 4"
  expect paired(
    "{lost}/B:ありがとうございます、先生！",
    "{middle_pages}/B:ありがとうございます/B:、先生？",
  ) == "- 1 2 3 4+5"
}

test "repeated lines get their balloons in order" {
  expect paired("A:え/B:おじいさんが住んでいた/A:え", "B:おじいさんが住んでいた/A:え/A:え")
    == "2 1 3"
}

test "a repeated line that's moved leaves the other repeats with their own balloons" {
  expect paired(
    "A:え？/B:おはよう/B:元気かな/A:え？/B:今日は雨/B:傘がない/A:え？/B:帰ろうか/B:もう遅い",
    "B:おはよう/B:元気かな/A:え？/B:今日は雨/B:傘がない/A:え？/B:帰ろうか/B:もう遅い/A:え？",
  ) == "9 1 2 3 4 5 6 7 8"
}

test "a line's pieces are gathered when they're interrupted or swapped" {
  line = "A:ずっと前から、好きでした"
  expect paired("{line}/B:なんだって急に", "A:ずっと前から、/B:なんだって急に/A:好きでした")
    == "1+3 2"
  expect paired(line, "A:好きでした/A:ずっと前から、") == "2+1"
  expect paired(line, "A:でした/A:前から、好き/A:ずっと") == "3+2+1"
  expect paired(line, "A:好きでしたよ/A:ずっと前から、") == "2+1"
}

const vocabulary: List<Text> = [
  "Wait!", "He's", "a", "famous", "editor.", "man!", "The", "deadline", "is", "tonight.", "not",
  "today,", "tomorrow.", "No!", "I", "never", "said", "that.",
]

fn any_words(edit rng: Rng, count: Size) -> List<Text> {
  List.filled_by(count, _ => vocabulary[rng.below(vocabulary.size)])
}

// One line, in balloons that may be reworded or out of order.
fn expect_ends_keep_their_places(edit rng: Rng) {
  var parts = List.filled_by(rng.between(2, 4), _ => any_words(edit rng, rng.between(1, 4)))
  lines = script.read("A:{parts.flat_map(words => words).join(" ")}")
  for edit words in parts {
    if rng.chance(0.4) { words[rng.below(words.size)] = any_words(edit rng, 1)[0] }
  }

  if rng.chance(0.3) { rng.shuffle(edit parts) }
  file = samples.lettering_file(parts.map(words => "A:{words.join(" ")}").join("/"))
  stops = reading.follow(lettering.read(file)).stops
  pieces = pair(lines, stops).pieces[0]
  said = stops.map(stop => Text.from_chars(stop.balloon.text.wording.chars))
  line = Text.from_chars(lines[0].wording.chars)
  if pieces.map(at => said[at]).join("") == line { return }

  if pieces.min() is some(first) and line.starts_with(said[first]) {
    expect pieces.first() == first
  }

  if pieces.max() is some(last) and line.ends_with(said[last]) { expect pieces.last() == last }
}

test "a line's first and last balloons keep their places if they say its ends" (seed: u32) {
  var rng = random.new(seed)
  for _ in 0..20 { expect_ends_keep_their_places(edit rng) }
}

test "so they do if their words are broken" {
  expect paired("A:Wait! He's a famous editor.", "A:Wa-\n it!/A:He's a famous man!") == "1+2"
  expect paired("A:Editor, he's a famous X-ray", "A:Man! he's a famous/A:X-\n ra-\n y") == "1+2"
}

test "they don't if another order spells the line" {
  expect paired("A:No! I never said that. No!", "A:No!/A:No! I never said that.") == "2+1"
  expect paired("A:No! I never said that. No!", "A:I never said that. No!/A:No!") == "2+1"
}

test "a reworded piece doesn't push a correct one out of the middle of its line" {
  expect paired(
    "A:Oh, hello? Who's drawing this background?",
    "A:Oh,/A:hello?/A:Who's drawing this editor.",
  ) == "1+2+3"
}

test "one outdated word doesn't move the correct balloon beside it" with scenarios {
  pages = samples.lettering_file("Haru: Wait!/Haru: He's a famous man!")
  expected = """
    Page 1
      wording    balloon 2 differs from script row 1
                   lettered: He's a famous [man!]
                   script:   He's a famous [editor.]

    1 script line: 1 lettered, 0 lost. 1 correction.

    """
  with_tool(() => {
    expect check_files("Haru: Wait! He's a famous editor.", pages)
      == CommandResult { exit_code: 1, stdout: expected }
  })
}

test "one outdated word never reorders a line's balloons" {
  phrases = ["Oh,", "Hello?", "Wait!", "Who's drawing this background?", "Then why are you asleep?"]
  picks = [each(0..5), each(0..5), each(0..5)]
  if Set.of(picks).size < 3 { return }

  parts = picks.map(at => phrases[at].words().map(word => Text(word)))
  line = "A:{parts.flat_map(words => words).join(" ")}"
  for part, words in parts {
    for at in 0..words.size {
      for word in vocabulary {
        var lettered = copy parts
        lettered[part][at] = word
        found = paired(line, lettered.map(said => "A:{said.join(" ")}").join("/"))
        expect found.split('+').list().is_sorted()
      }
    }
  }
}

test "a piece may be rewritten or blank" {
  line = "A:ずっと前から、好きでした"
  expect paired(line, "A:ずっと前から、/A:愛してる") == "1+2"
  expect paired(line, "A:/A:好きでした") == "1+2"
}

test "an extra balloon beside a line isn't taken for a piece of it" {
  expect paired("A:おはようございます！", "A:おはようございます/A:いい天気だ") == "1"
  expect paired("A:ずっと前から、好きでした", "A:ずっと前から、/B:愛してる") == "1"
  expect paired("A:I never said that I would come along.", "A:I never said that/B:No.") == "1"
}

test "an interruption isn't taken for a reworded piece, though English shares many letters" {
  expect paired(
    "A:You'll never make it in time. Nobody ever has, not in forty years./B:Watch me.",
    "A:You'll never make it./B:Watch me./A:Nobody has, not in thirty years.",
  ) == "1+3 2"
}

test "a reworded piece is found beyond an interruption" {
  expect paired(
    "A:I said, watch me! I'll ink all twenty pages before the sun comes up./B:Huh?",
    "A:I said, watch me!/B:Huh?/A:I'll finish all twenty pages by dawn.",
  ) == "1+3 2"
}

test "a line is found however often its words are broken" {
  expect paired("A:Help/B:Where are you?", "B:Where are you?/C:H-\n e-\n l-\n d") == "2 1"
  expect paired("A:I-I-I-I/B:Where are you?", "B:Where are you?/C:I-\n I-\n I-\n A") == "2 1"
}

test "breaks don't make a short piece distinctive" {
  // This is too much for one run to span.
  between = "B:{"ん".repeat(100)}//B:はい"
  piece = each("Immediately!", "I-\n m-\n m-\n e-\n d-\n i-\n ately!")
  expect paired("A:Put down that pen. Immediately!", "A:Put down that pen.//{between}//A:{piece}")
    == "1"
}

test "its place settles which line a balloon says, if its hyphen could be a break or not" {
  lines = "A:I will resign tomorrow morning./A:I will re-sign tomorrow morning."
  first = each("resign", "re-\n sign")
  second = each("re-sign", "re-\n sign")
  expect paired(lines, "A:I will {first} tomorrow morning./A:I will {second} tomorrow morning.")
    == "1 2"
}

test "so it does when the other line is lost" {
  lines = "A:I will resign tomorrow morning./B:No!/A:I will re-sign tomorrow morning."
  expect paired(lines, "A:I will re-\n sign tomorrow morning./B:No!") == "1 2 -"
  expect paired(lines, "B:No!/A:I will re-\n sign tomorrow morning.") == "- 1 2"
}
