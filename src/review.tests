import ./samples

// Each correction's page number and problem.
fn problems(script_lines: Str, lettering_file: Str) -> List<(Int, Problem)> {
  lines = script.read(samples.script_file(script_lines))
  pages = lettering.read(lettering_file)
  check(lines, pages).corrections.map(each => (pages[each.page].number, each.problem))
}

test "corrections come by page, in reading order" {
  expect problems(
    "A:おはよう/B:遅いよ/A:ごめんね/B:行こうか",
    samples.lettering_file("C:にゃあ/B:おはよう//A:ごめんな/B:行こうか"),
  )
    == [
      (1, :extra(0)),
      (1, :wrong_speaker(1, 0)),
      (1, :lost(1, Neighbors { previous: 1, next: 2 })),
      (2, :outdated(2, 2, 0, 4)),
    ]
}

test "a lost line is placed by the balloons that stay" {
  found = problems("A:一/A:二/A:三/A:四", samples.lettering_file("A:三/A:一/A:二"))
  expect found
    is [(1, :out_of_order(_, _)), (1, :lost(3, Neighbors { previous: some(2), next: none }))]

  expect problems("A:一/B:二", samples.lettering_file("//B:二"))
    == [(2, :lost(0, Neighbors { previous: none, next: 0 }))]
  expect problems("A:一", "page 7") == [(7, :lost(0, Neighbors { previous: none, next: none }))]
}

const inset_page = """
  page 1
  panel top 0 0 900 90
  panel big 0 100 900 800
  panel inset 100 600 200 200
  balloon a 800 0 50 50 A:一
  balloon b 700 0 50 50 A:二
  balloon c 800 200 50 50 A:三
  balloon d 150 650 50 50 A:四
  """

test "either order of an unclear layout gets only the flag" {
  for script_lines in ["A:一/A:二/A:三/A:四", "A:一/A:二/A:四/A:三"] {
    expect problems(script_lines, inset_page) is [(1, :unclear_layout(_))]
  }
}

test "a line that's said twice isn't paired crosswise because of an unclear layout" {
  pages = inset_page.replace("A:三", "A:え").replace("A:四", "A:え？")
    + "\npage 2\npanel A 0 0 900 900\nballoon e 0 0 50 50 A:？"
  expect problems("A:一/A:二/A:え？/A:え？", pages) is [(1, :unclear_layout(_))]
}

test "dialogue that's misplaced however the layout is read comes after the flag" {
  expect problems("A:四/A:一/A:二/A:三", inset_page) is [
    (1, :unclear_layout(_)),
    (1, :out_of_order(:too_late(RankedBalloon { balloon: 3, .. }, _), _)),
  ]
}

test "so does a swap inside one of the unclear panels" {
  pages = inset_page + "\nballoon e 600 200 50 50 A:五"
  for script_lines in ["A:一/A:二/A:五/A:三/A:四", "A:一/A:二/A:四/A:五/A:三"] {
    expect problems(script_lines, pages) is [(1, :unclear_layout(_)), (1, :out_of_order(_, _))]
  }
}

test "a swap inside an unclear panel isn't hidden by the same words in another" {
  pages = """
    page 1
    panel big 0 0 900 900
    panel inset 100 600 400 200
    balloon a 800 0 50 50 B:おはよう
    balloon b 700 0 50 50 A:え？
    balloon c 400 650 50 50 A:え？
    balloon d 150 650 50 50 B:遅いよ
    """
  expect problems("A:え？/B:おはよう/A:え？/B:遅いよ", pages)
    is [(1, :unclear_layout(_)), (1, :out_of_order(_, _))]
  expect problems("B:おはよう/A:え？/B:遅いよ/A:え？", pages)
    is [(1, :unclear_layout(_)), (1, :out_of_order(_, _))]
}

test "a wrong speaker in an unclear panel isn't blamed on the same words on the next page" {
  pages = """
    page 1
    panel big 0 0 900 900
    panel inset 100 600 400 200
    balloon a 800 0 50 50 C:え？
    balloon b 700 0 50 50 C:ありがとうございます
    balloon c 400 650 50 50 A:明日も晴れるといいね
    balloon d 150 650 50 50 B:なんだって！？
    page 2
    panel A 0 0 900 900
    balloon e 800 0 50 50 C:ありがとうございます
    balloon f 700 0 50 50 B:ちょっと待って
    """
  script_lines = "C:え？/A:ありがとうございます/A:明日も晴れるといいね/B:なんだって！？"
    + "/C:ありがとうございます/B:ちょっと待って"
  expect problems(script_lines, pages) is [(1, :unclear_layout(_)), (1, :wrong_speaker(1, 1))]
}

test "a balloon that may be in an unclear panel isn't called out of order against the others" {
  // b is read with the inset, which may come first, or with panel L, which comes last.
  page = """
    page 1
    panel R 600 0 400 600
    panel inset 510 300 200 200
    panel L 0 0 490 600
    balloon a 900 0 50 50 A:一
    balloon b 435 400 120 50 A:二
    """
  expect problems("A:二/A:一", page) is [(1, :unclear_layout(_)), (1, :unclear_placement(_))]
}

test "a balloon outside the panels is out of order if it's on the wrong page" {
  file = samples.lettering_file("A:二/A:三//A:四") + "balloon stray 0 500 9 9 A:一"
  expect problems("A:一/A:二/A:三/A:四", file) is [
    (2, :unclear_placement(3)),
    (
      2,
      :out_of_order(
        :too_late(RankedBalloon { balloon: 3, .. }, RankedBalloon { balloon: 0, .. }),
        _,
      ),
    ),
  ]
}

test "a balloon outside the panels is flagged, and makes no other look out of order" {
  file = samples.lettering_file("A:一") + "balloon stray 0 500 9 9 A:二"
  expect problems("A:二/A:一", file) == [(1, :unclear_placement(1))]
}
