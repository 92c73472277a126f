fn is_same(a: Str, b: Str) -> Bool { Wording.read(a).chars == Wording.read(b).chars }

test "line breaks, spaces and guides aren't wording" {
  expect is_same("今日は\nいい天気", "今日はいい\r\n天気")
  expect is_same("Wait for\nme!", "Wait\nfor me!")
  expect is_same("え？　なに", "え？なに")
  expect is_same("｜本気《マジ》で", "本気《ほん\nき》で")
  expect is_same("|本《ほん》気《き》で", "本気で")
}

test "the same character may be typed in several ways" {
  expect is_same("２人！？", "2人!?")
  expect is_same("￥５００", "¥500")
  expect is_same("か\u{3099}", "が")
  expect is_same("unbe\u{ad}\nlievable", "unbelievable")
}

test "a line break or a guide may come between a letter and its mark" {
  expect is_same("ありか\n\u{3099}とう", "ありがとう")
  expect is_same("cafe《カフェ》\u{301}", "café")
  expect Wording.read("de\n\u{301}ja\u{300} vu\nà 한 국").show_all() == "déjà vu à 한 국"
}

test "every full-width form is the same as the character that Unicode makes it from" {
  for code in 0xff01..=0xffe6 {
    // These are half-width Japanese and Korean.
    if 0xff61 <= code < 0xffe0 { continue }

    wide = "{Char.of(u32(code)) else panic("it's a character")}"

    // NFKC goes on to take the macron apart.
    expect is_same(wide, if wide == "￣" { "¯" } else { unicode.nfkc(wide) })
  }
}

test "every other difference is wording" {
  expect not is_same("行くよ", "行くよ。")
  expect not is_same("はし", "ばし")
  expect not is_same("あ", "ア")
  expect not is_same("Stop", "STOP")
  expect not is_same("本当（うそ）", "本当")
  expect not is_same("no-\nwhere", "nowhere")
  expect not is_same("ﾀﾞﾒ", "ダメ")
  expect Wording.read("Ａ漢《かん》 字!").chars == "A漢字!".char_list()
}

test "a broken guide is refused, since it could hide words" {
  expect Wording.read("本気《マジで") fails :unclosed
  expect Wording.read("本《ほん気《き》") fails :unclosed
  expect Wording.read("本気マジ》で") fails :unopened
  expect Wording.read("《聞こえるか》") fails :without_word
}

test "so is a guide that follows a sentence or another guide, since it has no word" {
  expect Wording.read("逃げろ！《聞こえるか》") fails :without_word
  expect Wording.read("待って、\n《応答せよ》") fails :without_word
  expect Wording.read("本気《マジ》《聞こえるか》") fails :without_word
}

test "a sign or an abbreviation may have a guide only after a bar" {
  expect Wording.read(
    each("100％《パーセント》", "Dr.《ドクター》", "○○《まるまる》", "「魔王」《まおう》")
  ) fails :without_word
  expect is_same("｜100％《パーセント》の｜Dr.《ドクター》と｜○○《まるまる》", "100%のDr.と○○")
  expect is_same("｜「魔王」《まおう》と本気\n《マジ》", "「魔王」と本気")
  expect is_same("え｜！？《びっくり》", "え！？")
}

test "wording is shown on one row, as it was typed" {
  expect Wording.read(" Wait for \n me！ ").show_all() == "Wait for me！"
  expect Wording.read("｜今日《きょう》は\n晴れ").show_all() == "今日は晴れ"
  expect Wording.read("Wait for me").show(4, 9) == "for me"
}

// What a piece of typed dialogue is to a guide that follows it.
type Role = word | other | unseen | accent | bar | guide

table Typed       | text: Str   | role: Role {
  kanji           | "本"        | :word
  rare_kanji      | "𠮷"        | :word
  variant_kanji   | "﨑"        | :word
  repeat_mark     | "々"        | :word
  closing_mark    | "〆"        | :word
  kanji_zero      | "〇"        | :word
  latin           | "A"         | :word
  wide_latin      | "ｚ"        | :word
  accented        | "é"         | :word
  sharp_s         | "ß"         | :word
  title_case      | "ǅ"         | :word
  greek           | "Ω"         | :word
  digit           | "0"         | :word
  wide_digit      | "２"        | :word
  kana            | "あ"        | :other
  voiced_kana     | "ガ"        | :other
  long_vowel      | "ー"        | :other
  hangul          | "한"        | :other
  arabic_digit    | "٣"         | :other
  circled_digit   | "①"         | :other
  circled_letter  | "Ⓐ"         | :other
  roman_numeral   | "Ⅷ"         | :other
  circle          | "○"         | :other
  percent         | "％"        | :other
  period          | "."         | :other
  dash            | "―"         | :other
  comma           | "、"        | :other
  full_stop       | "。"        | :other
  shout           | "！"        | :other
  question        | "?"         | :other
  ellipsis        | "…"         | :other
  bracket         | "「"        | :other
  closing_bracket | "」"        | :other
  space           | "\u{3000}"  | :unseen
  new_row         | "\n"        | :unseen
  zero_width      | "\u{200b}"  | :unseen
  glyph_selector  | "\u{e0100}" | :unseen
  accent          | "\u{301}"   | :accent
  bar             | "｜"        | :bar
  narrow_bar      | "|"         | :bar
  guide           | "《よみ》"  | :guide
}

fn expect_read_just_if_guides_have_words(pieces: [Typed]) {
  // What comes between each guide and the one before it.
  roles = pieces.map(piece => piece.role).filter(role => role != :unseen)
  stretches = roles.split_where(role => role == :guide).list()
  have_words = stretches[..stretches.size - 1].all(stretch => {
    is_marked = stretch.find(:bar) is some(at) and stretch[at..].any(role => role != :bar)
    is_marked or stretch.last_where(role => role is :word | :other) is some(:word)
  })

  text = pieces.map(piece => piece.text).join("")
  if have_words {
    expect Wording.read(text) succeeds
  } else {
    expect Wording.read(text) fails :without_word
  }
}

test "text is read just when each guide has a word of its own" (pieces: List<Typed>) {
  for size in 0..=pieces.size {
    expect_read_just_if_guides_have_words(pieces[..size])
    expect_read_just_if_guides_have_words(pieces[..size] + [Typed.guide])
  }
}

test "so it is for a guide after any two pieces" {
  for first in Typed.all {
    for second in Typed.all {
      expect_read_just_if_guides_have_words([first, second, :guide])
      expect_read_just_if_guides_have_words([:bar, :kana, :guide, first, second, :guide])
    }
  }
}

// Characters that join or change places when they're next to one another.
table Joining | char: Char {
  latin       | 'e'
  accented    | 'ǖ'
  acute       | '\u{301}'
  dot_below   | '\u{323}'
  kana        | 'か'
  voicing     | '\u{3099}'
  consonant   | '\u{1112}'
  vowel       | '\u{1161}'
}

test "wherever a line break or a guide is added, the wording is the same" (pieces: List<Joining>) {
  chars = pieces.map(piece => piece.char)
  for at in 1..=chars.size {
    before = Text.from_chars(chars[..at])
    after = Text.from_chars(chars[at..])
    expect is_same("{before}\n{after}", before + after)
    expect is_same("｜{before}《よみ》{after}", before + after)
  }
}
