fn is_same(a: Str, b: Str) -> Bool { Wording.read(a).chars == Wording.read(b).chars }

test "line breaks, spaces and guides aren't wording" {
  expect is_same("今日は\nいい天気", "今日はいい\r\n天気")
  expect is_same("Wait for\nme!", "Wait\nfor me!")
  expect is_same("え？　なに", "え？なに")
  expect is_same("｜本気《マジ》で", "本気《ほん\nき》で")
  expect is_same("|本《ほん》気《き》で", "本気で")
}

test "the same character may be typed in several ways" {
  expect is_same("２人！？", "2人!?")
  expect is_same("￥５００", "¥500")
  expect is_same("か\u{3099}", "が")
  expect is_same("unbe\u{ad}\nlievable", "unbelievable")
}

test "every full-width form is the same as the character that Unicode makes it from" {
  for code in 0xff01..=0xffe6 {
    // These are half-width Japanese and Korean.
    if 0xff61 <= code < 0xffe0 { continue }

    wide = "{Char.of(u32(code)) else panic("it's a character")}"

    // NFKC goes on to take the macron apart.
    expect is_same(wide, if wide == "￣" { "¯" } else { unicode.nfkc(wide) })
  }
}

test "every other difference is wording" {
  expect not is_same("行くよ", "行くよ。")
  expect not is_same("はし", "ばし")
  expect not is_same("あ", "ア")
  expect not is_same("Stop", "STOP")
  expect not is_same("本当（うそ）", "本当")
  expect Wording.read("Ａ漢《かん》 字!").chars == "A漢字!".char_list()
}

test "a broken guide is refused, since it could hide words" {
  expect Wording.read("本気《マジで") fails :unclosed
  expect Wording.read("本《ほん気《き》") fails :unclosed
  expect Wording.read("本気マジ》で") fails :unopened
  expect Wording.read("《聞こえるか》") fails :without_word
}

test "so is a guide that follows a sentence or another guide, since it has no word" {
  expect Wording.read("逃げろ！《聞こえるか》") fails :without_word
  expect Wording.read("待って、\n《応答せよ》") fails :without_word
  expect Wording.read("本気《マジ》《聞こえるか》") fails :without_word
}

test "a sign or an abbreviation may have a guide, and so may anything after a bar" {
  expect is_same("100％《パーセント》のDr.《ドクター》と○○《まるまる》", "100%のDr.と○○")
  expect is_same("「魔王」《まおう》と本気\n《マジ》", "「魔王」と本気")
  expect is_same("え｜！？《びっくり》", "え！？")
}

test "wording is shown on one row, as it was typed" {
  expect Wording.read(" Wait for \n me！ ").show_all() == "Wait for me！"
  expect Wording.read("｜今日《きょう》は\n晴れ").show_all() == "今日は晴れ"
  expect Wording.read("Wait for me").show(4, 9) == "for me"
}

// A piece of typed dialogue.
table Typed | text: Str  | is_word: Bool {
  kanji     | "本"       | true
  kana      | "あ"       | true
  latin     | "A"        | true
  digit     | "２"       | true
  comma     | "、"       | false
  full_stop | "。"       | false
  shout     | "！"       | false
  question  | "?"        | false
  ellipsis  | "…"        | false
  bracket   | "「"       | false
  bar       | "｜"       | false
  new_row   | "\n"       | false
  guide     | "《よみ》" | false
}

test "text is read just when each guide has a word of its own" (pieces: List<Typed>) {
  for size in 0..=pieces.size {
    // What comes between each guide and the one before it.
    typed = pieces[..size].filter(piece => piece != :new_row)
    stretches = typed.split_where(piece => piece == :guide).list()
    have_words = stretches[..stretches.size - 1].all(stretch => {
      printed = stretch.filter(piece => piece != :bar)
      is_marked = stretch.find(:bar) is some(at) and stretch[at..].any(piece => piece != :bar)
      is_marked or (printed.last() is some(last) and last.is_word)
    })

    text = pieces[..size].map(piece => piece.text).join("")
    if have_words {
      expect Wording.read(text) succeeds
    } else {
      expect Wording.read(text) fails :without_word
    }
  }
}
