// What the command prints for panels that could be read as either tiers or columns.
import server/scenarios { CommandResult }
import ./main { check_files, with_tool }

// R1 and R2 say "one" and "two", and L1 and L2 say "three" and "four".
fn four_panels(panels: [Str], top: Int) -> Text {
  """
    page 1
    {panels.map(panel => "panel {panel}").join("\n")}
    balloon 1 700 {top + 100} 100 100 A: one
    balloon 2 700 {top + 700} 100 100 A: two
    balloon 3 100 {top + 100} 100 100 A: three
    balloon 4 100 {top + 700} 100 100 A: four
    """
}

const by_columns = "A: one\nA: two\nA: three\nA: four\n"
const by_tiers = "A: one\nA: three\nA: two\nA: four\n"

fn expect_only_flag(pages: Str) {
  expected = """
    Page 1
      layout     panels R1, L1, R2, L2 have no clear reading order
                   check by eye that their balloons read as 1, 2, 3, 4

    4 script lines: 4 lettered, 0 lost. 1 correction.

    """
  with_tool(() => {
    expect check_files(by_columns, pages) == CommandResult { exit_code: 1, stdout: expected }
    expect check_files(by_tiers, pages)
      == CommandResult { exit_code: 1, stdout: expected.replace("2, 3", "3, 2") }
  })
}

test "staggered panels are flagged, though their columns' gutter is slanted" with scenarios {
  panels = ["R1 480 0 520 540", "R2 480 560 520 440", "L1 0 0 520 460", "L2 0 480 520 520"]
  expect_only_flag(four_panels(panels, top: 0))
}

test "staggered panels are flagged, though a wide panel overlaps them" with scenarios {
  panels = [
    "T 0 0 1000 330",
    "R1 510 300 490 540",
    "R2 510 860 490 440",
    "L1 0 300 490 460",
    "L2 0 780 490 520",
  ]
  expect_only_flag(four_panels(panels, top: 300))
}

test "straight tiers are clear among slanted gutters" with scenarios {
  panels = [
    "T 0 0 1000 330",
    "R1 480 300 520 460",
    "R2 480 780 520 520",
    "L1 0 300 520 460",
    "L2 0 780 520 520",
  ]
  with_tool(() => {
    expect check_files(by_tiers, four_panels(panels, top: 300))
      == CommandResult { stdout: "4 script lines: 4 lettered, 0 lost. No corrections.\n" }
  })
}

// On page 2, the tall balloon has the other two read from the right.
test "a read row settles a wide panel that overlaps them by more than a fifth" with scenarios {
  pages = """
    page 1
    panel T 0 0 1000 420
    panel R1 510 300 490 540
    panel R2 510 860 490 440
    panel L1 0 300 490 460
    panel L2 0 780 490 520
    read T R1 R2 L1 L2
    balloon 1 700 500 100 100 A: one
    balloon 2 700 1000 100 100 A: two
    balloon 3 100 500 100 100 A: three
    balloon 4 100 1000 100 100 A: four
    page 2
    panel A 0 0 1000 600
    balloon 1 800 320 150 250 A: five
    balloon 2 450 50 100 500 A: six
    balloon 3 50 40 150 250 A: seven
    """
  with_tool(() => {
    expect check_files(by_columns + "A: five\nA: six\nA: seven\n", pages)
      == CommandResult { stdout: "7 script lines: 7 lettered, 0 lost. No corrections.\n" }
  })
}
