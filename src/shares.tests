// A slash separates the balloons, both in `lettered` and in the result.
fn divide(line: Str, lettered: Str) -> Text {
  wanted = Wording.read(line)
  found = cuts(wanted, lettered.split('/').map(piece => breaks.find(Wording.read(piece))))
  List.filled_by(found.size - 1, at => wanted.show(found[at], found[at + 1])).join("/")
}

test "a line that's lettered exactly is cut where the letterer cut it" {
  expect divide("今日は、いい天気", "今日/は、い/い天気") == "今日/は、い/い天気"
}

test "a change stays in the balloon that it's in" {
  expect divide("明日は、いい天気", "今日/は、い/い天気") == "明日/は、い/い天気"
  expect divide("Wait. Stop it.", "Wait./Come back.") == "Wait./Stop it."
  expect divide("Forget it. Come back.", "No way./Come back.") == "Forget it./Come back."
}

test "missing words between two balloons go to just one of them" {
  expect divide("Hello there! How are you?", "Hello there/How are you?")
    == "Hello there!/How are you?"
  expect divide("待って、ねえ、お願い、行かないで", "待って、/行かないで")
    == "待って、ねえ、お願い、/行かないで"
}

test "a line that's wholly rewritten is cut at a pause" {
  expect divide("そうか、わかった", "あ/い") == "そうか、/わかった"
}

test "a balloon whose words were dropped gets nothing" {
  expect divide("待って、行かないで", "待って、/ねえ/行かないで") == "待って、//行かないで"
}

test "a word is only broken where the letterer broke it" {
  expect divide("Ink before the sun comes up.", "Ink by dawn./Where's my script?")
    == "Ink before/the sun comes up."
  expect divide("Unbelievable?", "Unbe/lievable!") == "Unbe/lievable?"
}

test "a hyphen at the end of a row moves no cut" {
  expect divide("Unbelievable?", "Un-\nbe/liev-\nable!") == "Unbe/lievable?"
  expect divide("Mother-in-law", "Mother-\ni/n-\nlaw") == "Mother-i/n-law"
  expect divide("Mother-in-law", "Father-\ni/n-\nlaw") == "Mother-i/n-law"
}

test "a rewritten line isn't cut at an apostrophe, or before its last sign" {
  expect divide("She didn't come.", "This is bad./That's not what I meant.") == "She/didn't come."
  expect divide("Who's there? Don't touch that!", "Did you hear that?/No way!")
    == "Who's there? Don't touch/that!"
}
