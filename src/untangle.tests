import ./lettering
import ./samples

// Each balloon gets a panel of its own, and the panels all overlap. They're named 0, 1, 2 and so
// on.
fn order(script_lines: Str, balloons: [Str]) -> Text {
  var file = "page 1\npanel behind 0 0 9000 9\n"
  for at, balloon in balloons {
    rect = "{8000 - 10 * at} 0 9 9"
    file.add("panel {at} {rect}\nballoon {at} {rect} {balloon}\n")
  }

  stops = reading.follow(lettering.read(file)).stops
  by_script(script.read(samples.script_file(script_lines)), stops).stops
    .map(stop => stop.balloon.name)
    .join(" ")
}

test "panels are put in the order of the script's words and speakers" {
  expect order("A:え？/B:え？/A:おはよう", ["A:よう", "B:え？", "A:おは", "A:え？"]) == "3 1 2 0"
  expect order("C:前の頁/A:あいあ", ["A:あ", "A:あい"]) == "1 0"
}

test "if no order fits, the closest is taken" {
  expect order("A:一/A:二", ["A:二", "A:壱"]) == "1 0"
  expect order("A:え？/A:おはよう/B:え？", ["B:え？", "A:おはよお", "A:え？"]) == "2 1 0"
  expect order("A:え？/C:この行は抜けている/B:え？", ["B:え？", "A:え？"]) == "1 0"
}

test "a panel with a slip isn't put off, though the others are nearly the same" {
  lines = List.filled_by(12, n => "A:{n}番目の台詞は、これで{n}回目です")
  balloons = lines.reversed().map(line => line.replace("0番目の台詞", "0番目の言葉"))
  expect order(lines.join("/"), balloons.map(balloon => balloon[..])) == "11 10 9 8 7 6 5 4 3 2 1 0"
}

test "the closest order is found far from where the tangle was expected" {
  lost = "C:この場面は抜けている/".repeat(100)
  expect order("{lost}A:え？/A:おはよう/B:元気？", ["B:元気！", "A:おはよう", "A:え？"]) == "2 1 0"
}

test "the guess stands if no order is closer" {
  expect order("A:一/A:二", ["A:弐", "A:壱"]) == "0 1"
  expect order("", ["A:二", "A:一"]) == "0 1"
}

test "many equal panels don't keep the search going" {
  balloons = List.filled<Str>(30, "A:あ") + ["A:ん"]
  expect order("A:{"あ".repeat(40)}", balloons).ends_with("29 30")
}

test "nor do panels that are too long to compare" {
  long = "あ".repeat(2000)
  expect order("A:一{long}/A:二{long}", ["A:弐{long}", "A:一{long}"]) == "0 1"
}

test "a hyphen at the end of a row may be a break or the script's own" {
  last = each("A:Now!", "A:Now?")
  expect order("A:re-sign/A:resign/A:Now!", ["A:resign", "A:re-\n sign", last]) == "1 0 2"
  expect order("A:resign/A:re-sign/A:Now!", ["A:re-sign", "A:re-\n sign", last]) == "1 0 2"
}
