fn highlighted(lettered: Str, line: Str) -> Text {
  wanted = Wording.read(line)
  both = differences(BalloonText(Wording.read(lettered)), wanted, 0, wanted.size())
  "{both.lettered} / {both.wanted}"
}

test "Japanese is marked by the character" {
  expect highlighted("今日は晴れ", "明日は晴れ！") == "[今]日は晴れ[] / [明]日は晴れ[！]"
  expect highlighted("", "はい") == "[] / [はい]"
  expect highlighted("はい", "うん") == "[はい] / [うん]"
}

test "English is marked by the word" {
  expect highlighted("Turn left at the gate.", "Turn right at the gates.")
    == "Turn [left] at the [gate]. / Turn [right] at the [gates]."
}

test "line breaks and guides are never marked" {
  expect highlighted("今日《きょう》は\n晴れだ", "今日は晴《は》れよ")
    == "今日は晴れ[だ] / 今日は晴れ[よ]"
}

test "only the balloon's share of the line is shown" {
  expect differences(
    BalloonText(Wording.read("Go home.")),
    Wording.read("Wait. Go back. Now."),
    5,
    12,
  ) == Highlighted { lettered: "Go [home].", wanted: "Go [back]." }
}

test "a broken word that differs is marked whole" {
  expect highlighted("It's un-\nbe-\nleivable!", "It's unbelievable!")
    == "It's [un- be- leivable]! / It's [unbelievable]!"
  expect highlighted("the dead-\nline", "the dead") == "the [dead- line] / the [dead]"
  expect highlighted("a dead-\nline", "a line") == "a [dead- line] / a [line]"
  expect highlighted("ＩＭＰＯＳ－\nＩＢＬＥ！", "IMPOSSIBLE!")
    == "[ＩＭＰＯＳ－ＩＢＬＥ]！ / [IMPOSSIBLE]!"
}

test "the script's own hyphen ends a word, even at the end of a row" {
  expect highlighted("well-\nliked", "well-known") == "well- [liked] / well-[known]"
  expect highlighted("half-\nkno-\nwn", "well-known") == "[half]- kno- wn / [well]-known"
  expect highlighted("we-\nll-\nkno-\nwn?", "well-known!") == "we- ll- kno- wn[?] / well-known[!]"
  expect highlighted("re-\nsign or re-\nsign?", "resign or re-sign!")
    == "re- sign or re- sign[?] / resign or re-sign[!]"
}

test "a break isn't taken for a hyphen that the script has nearby" {
  expect highlighted("wel-\nlknown", "well-known") == "[wel- lknown] / [well-known]"
  expect highlighted("ca-\nrt", "x-ray") == "[ca- rt] / [x-ray]"
  expect highlighted("mother-\ns-in-law", "mother-in-law") == "[mother- s]-in-law / [mother]-in-law"
}

type Typed = a | b | broken_a | broken_b | space | comma

fn typed(pieces: [Typed], word_break: Str) -> Text {
  var text = "a"
  for piece in pieces {
    if piece is :broken_a | :broken_b and text[text.size - 1].is_letter() { text.add(word_break) }
    text.push(match piece {
      :a | :broken_a => 'a'
      :b | :broken_b => 'b'
      :space => ' '
      :comma => ','
    })
  }

  text
}

test "breaks move no brackets" (lettered: List<Typed>, wanted: List<Typed>) {
  line = typed(wanted, "")
  expect highlighted(typed(lettered, "-\n"), line).replace("- ", "")
    == highlighted(typed(lettered, ""), line)
}
