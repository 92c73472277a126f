import ./samples { printed, refusal }

// A mark that's added to this is on row 6.
const two_panels = """
  page 1
  panel R 510 0 490 600
  panel L 0 0 490 600
  balloon a 900 250 50 100 A: One
  balloon b 0 250 50 100 A: Two

  """

test "an unscripted balloon is counted, and a line that only it says is lost" {
  script_lines = "ハル「締切は今夜だよ」/ミオ「知ってる」/ハル「じゃあ何で寝てるの？」"
  page = """
    page 1
    panel A 0 0 1000 600
    balloon 1 820 40 140 260 ハル: 締切は今夜だよ
    balloon 2 620 40 140 260 ミオ: 知ってる
    balloon 3 420 40 140 260 ハル: じゃあ何で寝てるの？
    balloon 4 220 40 140 260 猫: ニャー
    balloon se 1020 40 100 100 効果音: ドン
    unscripted se 2
    """
  expected = """
    Page 1
      lost       script row 2 has no balloon, and belongs after balloon 1 and before balloon 3
                   ミオ: 知ってる
      extra      balloon 4 pairs with no script line
                   猫: ニャー

    3 script lines: 2 lettered, 1 lost. 2 unscripted balloons. 2 corrections.

    """
  expect printed(script_lines, page) == expected
}

test "a mark belongs to the page above it, and may come before what it names" {
  other_page = "page 2\nunscripted a\nballoon a 0 0 9 9 SFX: Bang\n"
  expect printed("A: One/A: Two", each(other_page + two_panels, two_panels + other_page))
    == "2 script lines: 2 lettered, 0 lost. 1 unscripted balloon. No corrections.\n"
  expect printed("A: One", "{two_panels}unscripted b\n{other_page}")
    == "1 script line: 1 lettered, 0 lost. 2 unscripted balloons. No corrections.\n"
}

test "a mark's names may follow full-width spaces, or go on to an indented row" {
  expect lettering.read("{two_panels}unscripted　a\n  b")[0].unscripted == 2
}

test "a bad unscripted row is refused" {
  expect refusal("unscripted a\n{two_panels}") == "1: a mark needs a page above it"
  expect refusal("{two_panels}unscripted") == "6: expected unscripted BALLOON …"
  expect refusal("{two_panels}unscripted a B") == "6: page 1 has no balloon B"
  expect refusal("{two_panels}unscripted R") == "6: page 1 has no balloon R"
  expect refusal("{two_panels}page 2\nunscripted a") == "7: page 2 has no balloon a"
  expect refusal("{two_panels}unscripted a b a") == "6: balloon a is marked twice"
  expect refusal("{two_panels}unscripted a\nunscripted b a") == "7: balloon a is marked twice"
}

test "an unscripted balloon's own row must still be valid" {
  expect refusal("page 1\nunscripted a\nballoon a 0 0 9 9 Bang")
    == "3: expected NAME: words, or NAME「words」"
  expect refusal("{two_panels}unscripted a\nballoon a 0 0 9 9 SFX: Bang")
    == "7: page 1 already has a balloon a"
}

test "an attached balloon is judged for order with its panel's" {
  script_lines = "ハル「締切は今夜だよ」/ミオ「夢の中で描いてた」/先生「差し入れだ」"
    + "/ハル「ありがとうございます」/先生「食べたら続きだぞ」"
  page = """
    page 1
    panel A 510 0 490 600
    panel B 0 0 490 600
    panel C 0 620 1000 600
    attach 2 C
    balloon 1 820 40 140 260 ハル: 締切は今夜だよ
    balloon 2 600 490 140 220 ミオ: 夢の中で描いてた
    balloon 3 320 40 140 260 先生: 差し入れだ
    balloon 4 60 40 140 260 ハル: ありがとうございます
    balloon 5 100 660 140 260 先生: 食べたら続きだぞ
    """
  expected = """
    Page 1
      order      balloon 2 is read too late, and belongs before balloon 3
                   ミオ: 夢の中で描いてた

    5 script lines: 5 lettered, 0 lost. 1 correction.

    """
  expect printed(script_lines, page) == expected
  expect printed(script_lines, page.replace("attach 2 C", "attach 2 A"))
    == "5 script lines: 5 lettered, 0 lost. No corrections.\n"
}

test "a bad attach row is refused" {
  expect refusal("attach a R\n{two_panels}") == "1: a mark needs a page above it"
  expect refusal(two_panels + each("attach", "attach a", "attach a R L"))
    == "6: expected attach BALLOON PANEL"
  expect refusal("{two_panels}attach R a") == "6: page 1 has no balloon R"
  expect refusal("{two_panels}attach a r") == "6: page 1 has no panel r"
  expect refusal("{two_panels}page 2\nballoon a 0 0 9 9 A: Hi\nattach a R")
    == "8: page 2 has no panel R"
}

test "a balloon takes only one mark" {
  first = each("attach a R", "unscripted a")
  second = each("attach a R", "unscripted a")
  expect refusal("{two_panels}{first}\n{second}") == "7: balloon a is marked twice"
}

fn attaching_to_right(rect: Str) -> Text {
  refusal("{two_panels}attach x R\npanel low 0 620 1000 300\nballoon x {rect} A: Hi")
}

test "a balloon that's in any panel must be partly in the one that it's attached to" {
  expect attaching_to_right("460 0 50 50")
    == "6: balloon x lies in panel L, and no part of it is in R"
  expect attaching_to_right("460 0 50.001 50") == "accepted"
  expect attaching_to_right("0 919.999 50 50")
    == "6: balloon x lies in panel low, and no part of it is in R"
  expect attaching_to_right("0 920 50 50") == "accepted"
}

test "the script doesn't override the order that a read row gives" {
  script_lines = """
    Haru: The deadline is tonight.
    Editor: Is anyone still awake?
    Mio: Hide the last three pages!
    Haru: Under the kotatsu, quick.
    Editor: I can hear you both.
    """
  page = """
    page 1
    panel top 0 0 1000 300
    panel A 0 320 1000 700
    panel inset 50 680 300 300
    panel bottom 0 1040 1000 300
    read A inset
    balloon 1 800 20 140 200 Haru: The deadline is tonight.
    balloon 2 800 340 140 200 Mio: Hide the last three pages!
    balloon 3 600 340 140 200 Haru: Under the kotatsu, quick.
    balloon 4 100 700 140 200 Editor: Is anyone still awake?
    balloon 5 800 1060 140 200 Editor: I can hear you both.
    """
  expected = """
    Page 1
      order      balloon 4 is read too late, and belongs before balloon 2
                   Editor: Is anyone still awake?

    5 script lines: 5 lettered, 0 lost. 1 correction.

    """
  expect printed(script_lines, page) == expected
}

test "ordered panels are judged for placement, and another unclear group is still flagged" {
  script_lines = """
    Haru: The deadline is tonight.
    Mio: I was drawing in my dreams.
    Haru: That doesn't count.
    Sensei: I brought snacks.
    Haru: We finally finished.
    Mio: Look, it's morning.
    """
  page = """
    page 1
    panel A 300 0 600 300
    panel B 0 0 300 600
    panel C 600 300 300 600
    panel D 0 600 600 300
    panel E 0 920 900 600
    panel inset 50 1200 300 280
    read A B C D
    balloon 1 760 20 120 150 Haru: The deadline is tonight.
    balloon 2 620 190 100 200 Mio: I was drawing in my dreams.
    balloon 3 100 100 120 200 Haru: That doesn't count.
    balloon 4 200 650 120 200 Sensei: I brought snacks.
    balloon 5 700 950 120 200 Haru: We finally finished.
    balloon 6 100 1230 120 200 Mio: Look, it's morning.
    """
  expected = """
    Page 1
      layout     panels E, inset have no clear reading order
                   check by eye that their balloons read as 5, 6
      placement  balloon 2 could be read as part of panel A or panel C
                   Mio: I was drawing in my dreams.

    6 script lines: 6 lettered, 0 lost. 2 corrections.

    """
  expect printed(script_lines, page) == expected
}

// With no marks, it's read as R1, L1, R2, L2, and then A and its two insets. A mark that's added to
// this is on row 9.
const strips = """
  page 1
  panel R1 510 0 490 300
  panel R2 510 320 490 300
  panel L1 0 0 490 300
  panel L2 0 320 490 300
  panel A 0 1000 1000 1000
  panel clock 600 1100 300 300
  panel window 100 1600 300 300

  """

test "a bad read row is refused" {
  expect refusal("read R1 L1\n{strips}") == "1: a mark needs a page above it"
  expect refusal(strips + each("read", "read R1")) == "9: expected read PANEL PANEL …"
  expect refusal("{strips}read R1 L１") == "9: page 1 has no panel L１"

  twice = "is named twice among this page's read rows"
  expect refusal("{strips}read R1 R1") == "9: panel R1 {twice}"
  expect refusal("{strips}read L1 R1\nread R2 L1") == "10: panel L1 {twice}"
}

test "a read row that leaves panels out is told all that it has to add" {
  add = "a read row can't skip a panel, or name only part of an unclear group: add"
  expect refusal("{strips}read clock A") == "9: {add} window"
  expect refusal("{strips}read R1 R2") == "9: {add} L1"
  expect refusal("{strips}read clock L1") == "9: {add} R2, L2, A, window"
  expect refusal("{strips}read R2 L1\nread R1 L2") == "10: {add} L1, R2"
  expect refusal("{strips}read R2 L1\nread window L2 A clock") == "accepted"
}
