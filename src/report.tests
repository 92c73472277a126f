import random
import ./books { Layout, Outcome }
import ./samples { printed }

const scene: List<Text> = [
  "ハル: 締切は今夜だよ",
  "ミオ: 夢の中で描いてた",
  "先生: 差し入れを持ってきた",
  "ハル: ありがとうございます",
  "先生: 食べたら続きだぞ",
  "ミオ: もう朝になっちゃった",
  "ハル: 編集さんに電話しなきゃ",
]

// These rows of the scene, which are numbered from 1.
fn rows(numbers: [Int]) -> Text { numbers.map(number => scene[number - 1]).join("/") }

test "balloons that move to one spot are told their order" {
  expected = """
    Page 1
      order      balloon 1 is read too early, and belongs after balloon 3
                   先生: 差し入れを持ってきた
                   put it just after balloon 2
      order      balloon 2 is read too early, and belongs after balloon 3
                   ミオ: 夢の中で描いてた
                   put it just before balloon 1

    3 script lines: 3 lettered, 0 lost. 2 corrections.

    """
  expect printed(rows([1, 2, 3]), samples.lettering_file(rows([3, 2, 1]))) == expected
}

test "a neighbor that's now on another page is named with that page" {
  pages = samples.lettering_file(rows([4, 5, 6, 7, 2, 1]))
    + "page 2\npanel A 0 0 250 600\nballoon 1 50 50 120 300 {rows([3])}"
  expected = """
    Page 1
      order      balloon 5 is read too late, and belongs before balloon 1
                   ミオ: 夢の中で描いてた
                   put it just after balloon 6 and just before balloon 1 on page 2
      order      balloon 6 is read too late, and belongs before balloon 1
                   ハル: 締切は今夜だよ
                   put it just before balloon 5

    Page 2
      order      balloon 1 is read too late, and belongs before balloon 1 on page 1
                   先生: 差し入れを持ってきた
                   put it just after balloon 5 on page 1

    7 script lines: 7 lettered, 0 lost. 3 corrections.

    """
  expect printed(scene.join("/"), pages) == expected
}

test "a balloon that moves next to a lost line is told which side of it to go" {
  pages = samples.lettering_file(rows([4, 1, 2, 3, 6]))
  expected = """
    Page 1
      order      balloon 1 is read too early, and belongs after balloon 4
                   ハル: ありがとうございます
                   put it just before script row 5
      lost       script row 5 has no balloon, and belongs after balloon 4 and before balloon 5
                   先生: 食べたら続きだぞ

    6 script lines: 5 lettered, 1 lost. 2 corrections.

    """
  expect printed(scene[..6].join("/"), pages) == expected
  expect printed("# 第1話//{scene[..6].join("/")}", pages) == expected.replace("row 5", "row 7")
}

test "a line's balloons are put in the order of its words" {
  others =
    "Ann: The deadline is tonight./Ben: I was drawing in my sleep./Cy: I brought some dinner."
  pages = samples.lettering_file("Ann: We were all starving here./Ann: Thank you so much./{others}")
  expected = """
    Page 1
      order      balloon 1 is read too early, and belongs after balloon 5
                   Ann: We were all starving here.
                   put it just after balloon 2
      order      balloon 2 is read too early, and belongs after balloon 5
                   Ann: Thank you so much.
                   put it just before balloon 1

    4 script lines: 4 lettered, 0 lost. 2 corrections.

    """
  expect printed("{others}/Ann: Thank you so much. We were all starving here.", pages) == expected
}

test "balloons that move to different spots are told no more" {
  expected = """
    Page 1
      order      balloon 1 is read too early, and belongs after balloon 7
                   ハル: 編集さんに電話しなきゃ
      order      balloon 2 is read too early, and belongs after balloon 5
                   ハル: ありがとうございます

    7 script lines: 7 lettered, 0 lost. 2 corrections.

    """
  expect printed(scene.join("/"), samples.lettering_file(rows([7, 4, 1, 2, 3, 5, 6]))) == expected
}

test "balloons that leave unclear panels are told their order, which skips an extra one" {
  pages = samples.lettering_file(rows([4, 5, 6, 7])) + """
    page 2
    panel big 0 0 900 900
    panel inset 100 600 200 200
    balloon a 800 0 50 50 {rows([2])}
    balloon b 700 0 50 50 猫: にゃあ
    balloon c 150 650 50 50 {rows([3])}
    """
  expected = """
    Page 1
      lost       script row 1 has no balloon, and belongs before balloon 1
                   ハル: 締切は今夜だよ

    Page 2
      layout     panels big, inset have no clear reading order
                   check by eye that their balloons read as a, c
      order      balloon a is read too late, and belongs before balloon 1 on page 1
                   ミオ: 夢の中で描いてた
                   put it just after script row 1 and just before balloon c
      extra      balloon b pairs with no script line
                   猫: にゃあ
      order      balloon c is read too late, and belongs before balloon 1 on page 1
                   先生: 差し入れを持ってきた
                   put it just after balloon a

    7 script lines: 6 lettered, 1 lost. 5 corrections.

    """
  expect printed(scene.join("/"), pages) == expected
}

test "a balloon is shown with its breaks" {
  lines = "Haru: Where's the manuscript?/Mio: Underneath the cat./Haru: Then move the cat."
  balloons = "Mio: Where's the manu-\n  script?/Mio: Under-\n  neath the cat."
  expected = """
    Page 1
      speaker    balloon 1 should be spoken by Haru (script row 1)
                   Mio: Where's the manu- script?
      lost       script row 3 has no balloon, and belongs after balloon 2
                   Haru: Then move the cat.

    3 script lines: 2 lettered, 1 lost. 2 corrections.

    """
  expect printed(lines, samples.lettering_file(balloons)) == expected
}

test "a hyphen or a dash that isn't a break is corrected" {
  lines = "Haru: We sold 1020 copies./Mio: Wait for me here./Haru: Then draw faster."
    + "/Mio: I can do that./ハル「締切は今夜だよ」"
  balloons =
    "Haru: We sold 10-\n  20 copies./Mio: Wait--\n  for me here./Haru: Then -\n  draw faster."
      + "/Mio: I can—\n  do that./ハル: 締切は-\n  今夜だよ"
  expected = """
    Page 1
      wording    balloon 1 differs from script row 1
                   lettered: We sold 10[-] 20 copies.
                   script:   We sold 10[]20 copies.
      wording    balloon 2 differs from script row 2
                   lettered: Wait[--] for me here.
                   script:   Wait[] for me here.
      wording    balloon 3 differs from script row 3
                   lettered: Then [-] draw faster.
                   script:   Then[] draw faster.
      wording    balloon 4 differs from script row 4
                   lettered: I can[—] do that.
                   script:   I can[] do that.
      wording    balloon 5 differs from script row 5
                   lettered: 締切は[-]今夜だよ
                   script:   締切は[]今夜だよ

    5 script lines: 5 lettered, 0 lost. 5 corrections.

    """
  expect printed(lines, samples.lettering_file(balloons)) == expected
}

test "a word that differs is bracketed whole, and a break alone isn't" {
  lines = "Haru: The manuscript needs three pages./Mio: That's unbelievable!"
  balloons = "Haru: The manu-\n  script needs\n  two pages./Mio: That's umbe-\n  leivable!"
  expected = """
    Page 1
      wording    balloon 1 differs from script row 1
                   lettered: The manu- script needs [two] pages.
                   script:   The manuscript needs [three] pages.
      wording    balloon 2 differs from script row 2
                   lettered: That's [umbe- leivable]!
                   script:   That's [unbelievable]!

    2 script lines: 2 lettered, 0 lost. 2 corrections.

    """
  expect printed(lines, samples.lettering_file(balloons)) == expected
}

test "a hyphen in the middle of a row or at the end of a balloon is corrected" {
  lines = "Haru: The deadline is tonight./Mio: That's impossible!"
  balloons = "Haru: The dead-line\n  is to-\n  night./Mio: That's impos-/Mio: sible!"
  expected = """
    Page 1
      wording    balloon 1 differs from script row 1
                   lettered: The [dead-line] is to- night.
                   script:   The [deadline] is tonight.
      wording    balloon 2 differs from script row 2
                   lettered: That's [impos-]
                   script:   That's [impos]

    2 script lines: 2 lettered, 0 lost. 2 corrections.

    """
  expect printed(lines, samples.lettering_file(balloons)) == expected
}

test "the script's own hyphen at the end of a row stays outside the brackets" {
  lines = """
    Haru: She's a well-known editor.
    Mio: Our teacher is well-known too.
    """
  pages = """
    page 1
    panel A 0 0 1200 600
    balloon 1 1020 40 150 300 Haru: She's a well-
      known edi-
      tor.
    balloon 2 820 40 150 300 Mio: Our teacher is well-
      liked too.
    """
  expected = """
    Page 1
      wording    balloon 2 differs from script row 2
                   lettered: Our teacher is well- [liked] too.
                   script:   Our teacher is well-[known] too.

    2 script lines: 2 lettered, 0 lost. 1 correction.

    """
  expect printed(lines, pages) == expected
}

test "a blank balloon is given its line, or else is extra" {
  lines = """
    Haru: Good morning.
    Mio: Sorry I'm late.
    Haru: Sit down.
    """
  pages = """
    page 1
    panel A 0 0 1200 600
    balloon 1 1020 40 150 300 Haru: Good morning.
    balloon 2 820 40 150 300 Mio:
    balloon 3 620 40 150 300 Haru: Sit down.
    balloon 4 100 700 150 300 Cat:
    """
  expected = """
    Page 1
      wording    balloon 2 differs from script row 2
                   lettered: []
                   script:   [Sorry I'm late.]
      placement  balloon 4 isn't in any panel
                   Cat: (blank)
      extra      balloon 4 pairs with no script line
                   Cat: (blank)

    3 script lines: 3 lettered, 0 lost. 3 corrections.

    """
  expect printed(lines, pages) == expected
}

// How a correction about one balloon begins, and that balloon's position in the list.
fn Outcome.headline(self, problem: review.Problem) -> (Text, Size)? {
  (label, balloon, rest): (Str, Size, Str) = match problem {
    :extra(extra) => ("extra     ", extra, "pairs with no")
    :wrong_speaker(wrong, _) => ("speaker   ", wrong, "should be spoken")
    :outdated(outdated, _, _, _) => ("wording   ", outdated, "differs from")
    :out_of_order(:too_early(mover, _), _) => ("order     ", mover.balloon, "is read too early")
    :out_of_order(:too_late(mover, _), _) => ("order     ", mover.balloon, "is read too late")
    :lost(_, _) | :unclear_layout(_) | :unclear_placement(_) => return none
  }

  ("  {label} balloon {@listed[balloon]} {rest}", @listed[balloon])
}

test "each correction is printed once, with its balloon's name and under its page" (
  seed: u32,
  layout: Layout,
) {
  var rng = random.new(seed)
  lines = books.muddled_lines(edit rng)
  outcome = books.check(edit rng, lines, books.letter_carelessly(edit rng, lines), layout)

  var headings = List<Str>(), printed = List<(Str, Str)>()
  for row in outcome.printed.lines() {
    if row.starts_with("Page ") { headings.push(row) }
    if row.starts_with("  ") and not row.starts_with("   ") {
      printed.push((headings[headings.size - 1], row))
    }
  }

  expect headings.is_sorted()
    and Set.of(headings.map(heading => Text(heading))).size == headings.size
  expect printed.size == outcome.problems.size
  for at, (heading, row) in printed {
    problem = outcome.problems[at]
    expect row.starts_with("  lost ") == (problem is :lost(_, _))
    expect row.starts_with("  layout ") == (problem is :unclear_layout(_))
    if outcome.headline(problem) is some((start, balloon)) {
      expect row.starts_with(start) and heading == "Page {balloon / 8 + 1}"
    }
  }
}
