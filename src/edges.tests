// The line without its spaces, with a slash at each visible edge and a plus at each hidden one.
fn with_edges(text: Str) -> Text {
  line = Wording.read(text)
  var shown = ""
  for at, char in line.chars {
    if at > 0 and for_dividing(line, at) == :visible { shown.push('/') }
    if at > 0 and for_dividing(line, at) == :hidden { shown.push('+') }
    shown.push_char(char)
  }

  shown
}

test "a spelled word or a number is whole, with the signs that are in it" {
  expect with_edges("She didn't, won’t") == "She/didn't,/won’t"
  expect with_edges("well-known U.S. 1,000 $3.50") == "well-known/U.S./1,000/$3.50"
  expect with_edges("아버지가\n방에") == "아버지가/방에"
}

test "signs stay with the word that they open or close" {
  expect with_edges("Get 'em goin' \"now!\" (Go.)") == "Get/'em/goin'/\"now!\"/(Go.)"
  expect with_edges("Quoi ? No ,no\n!") == "Quoi?/No,no!"
  expect with_edges("No. ...Yes ... ¿Qué?") == "No./...Yes.../¿Qué?"
}

test "a dash or an ellipsis ends a word without a space" {
  expect with_edges("Wait—what...no--go") == "Wait—/what.../no--/go"
}

test "Japanese only shows an edge after a space, a line break or punctuation" {
  expect with_edges("あ　い\nう、え，Ａ！？お") == "あ/い/う、/え,/A!?/お"
  expect with_edges("彼は「ルー。」とDNAを") == "彼+は+「ル+ー。」/と+DNA+を"
  expect with_edges("え。……あ♪ね\n。") == "え。/……/あ♪/ね。"
}

test "an apostrophe or a hyphen ends a word for comparing, but not for dividing" {
  line = Wording.read(each("didn't", "well-known"))
  expect is_inside_compared_word(line, 3)
  for at in [4, 5] {
    expect not is_inside_compared_word(line, at) and for_dividing(line, at) == :forbidden
  }
}
