// Short ways for a test to write the two files, and to see what the program makes of them.
import ./breaks { BalloonText, Glyph }
import ./lettering
import ./report
import ./review
import ./script
import ./wording { Wording }

// A slash separates the lines.
pub fn script_file(lines: Str) -> Text { lines.replace("/", "\n") }

// A slash separates the balloons, and two separate the pages. Each page has one panel, with its
// balloons in a row. They're named 1, 2, 3 and so on, through the whole book.
pub fn lettering_file(pages: Str) -> Text {
  var file = "", count = 0
  for at, page in pages.split_text("//").list() {
    file.add("page {at + 1}\npanel A 0 0 100000 100\n")
    for balloon in page.split('/') {
      if balloon.is_empty() { continue }
      count += 1
      file.add("balloon {count} {100_000 - 10 * count} 0 9 50 {balloon}\n")
    }
  }

  file
}

pub fn glyphs(lettered: Str) -> List<Glyph> { BalloonText(Wording.read(lettered)).glyphs }

// What the program prints. A slash or a new row separates the script's lines.
pub fn printed(script_lines: Str, lettering_list: Str) -> Text {
  lines = script.read(script_file(script_lines))
  pages = lettering.read(lettering_list)
  report.corrections(review.check(lines, pages))
}

// The row and the message that a lettering list is refused with, or else "accepted".
pub fn refusal(lettering_list: Str) -> Text {
  _ = lettering.read(lettering_list) catch e { return "{e.row}: {e.message}" }
  "accepted"
}
