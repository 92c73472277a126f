fn marked(lettered: Str, line: Str) -> Text {
  wanted = Wording.read(line)
  both = differences(Wording.read(lettered), wanted, 0, wanted.size())
  "{both.lettered} / {both.wanted}"
}

test "Japanese is marked by the character" {
  expect marked("今日は晴れ", "明日は晴れ！") == "[今]日は晴れ[] / [明]日は晴れ[！]"
  expect marked("", "はい") == "[] / [はい]"
  expect marked("はい", "うん") == "[はい] / [うん]"
}

test "English is marked by the word" {
  expect marked("Turn left at the gate.", "Turn right at the gates.")
    == "Turn [left] at the [gate]. / Turn [right] at the [gates]."
}

test "line breaks and guides are never marked" {
  expect marked("今日《きょう》は\n晴れだ", "今日は晴《は》れよ")
    == "今日は晴れ[だ] / 今日は晴れ[よ]"
}

test "only the balloon's share of the line is shown" {
  expect differences(Wording.read("Go home."), Wording.read("Wait. Go back. Now."), 5, 12)
    == Highlighted { lettered: "Go [home].", wanted: "Go [back]." }
}
