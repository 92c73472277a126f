// The lettering list: each page's panels, balloons and marks, in any order.
import unicode
import ./breaks { BalloonText }
import ./entries { Mistake, Speaker }
import ./gutters { Group }
import ./marks { Mark, MarkRow }
import ./rects { Length, Position, Rect }

pub data Page {
  number: Int,
  panels: List<Panel> = [],
  balloons: List<Balloon> = [],
  read_rows: List<Group> = [],  // The positions of the panels that each names, in its order.
  unscripted: Size = 0,  // How many more balloons it has, which aren't meant to be in the script.
}

pub data Panel { name: Text, rect: Rect }

pub data Balloon {
  name: Text,
  rect: Rect,
  speaker: Speaker,
  text: BalloonText,
  attached_to: Size? = none,  // The position of the panel that its `attach` row names.
}

// Returns the pages in the order of their numbers.
pub fn read(file: Str) -> List<Page> {
  var pages = List<Page>(), mark_rows = List<MarkRow>()
  for entry in entries.split(file) {
    var fields = Fields { row: entry.row, rest: entry.text }
    keyword = fields.word()
    if keyword == "page" {
      if edit pages.last() is some(above) { marks.apply(edit above, mark_rows) }
      mark_rows.clear()
      number = fields.page_number()
      if pages.any(page => page.number == number) {
        fail fields.mistake("page {number} is listed twice")
      }

      pages.push(Page { number })
      continue
    }

    if keyword is not "panel" | "balloon" {
      mark_rows.push(MarkRow { row: entry.row, mark: fields.mark(keyword) })
      if pages.is_empty() { fail fields.mistake("a mark needs a page above it") }
      continue
    }

    edit page = pages.last() else fail fields.mistake("a {keyword} needs a page above it")
    if keyword == "panel" { page.add_panel(edit fields) } else { page.add_balloon(edit fields) }
  }

  edit last = pages.last() else fail Mistake { row: 1, message: "there are no pages" }
  marks.apply(edit last, mark_rows)
  pages.sort_by(page => page.number)
  pages
}

fn Page.add_panel(edit self, edit fields: Fields) {
  name = fields.word()
  rect = fields.rect()
  fields.end()
  if @panels.any(panel => panel.name == name) {
    fail fields.mistake("page {@number} already has a panel {name}")
  }

  @panels.push(Panel { name, rect })
}

fn Page.add_balloon(edit self, edit fields: Fields) {
  name = fields.word()
  rect = fields.rect()
  speech = entries.read_speech(fields.row, fields.rest)
  if @balloons.any(balloon => balloon.name == name) {
    fail fields.mistake("page {@number} already has a balloon {name}")
  }

  text = BalloonText(speech.wording)
  @balloons.push(Balloon { name, rect, speaker: speech.speaker, text })
}

// The part of an entry that hasn't been read yet.
type Fields { row: Int, rest: Str }

fn Fields.mistake(self, message: Str) -> Mistake { Mistake { row: @row, message } }

fn Fields.word(edit self) -> Text {
  (word, rest) = unicode.split_prefix_where(unicode.trim(@rest), char => not char.is_space())
  @rest = rest
  word
}

fn Fields.end(self) {
  extra = unicode.trim(@rest)
  if not extra.is_empty() { fail @mistake("didn't expect \"{extra}\"") }
}

fn Fields.mark(edit self, keyword: Str) -> Mark {
  var names = List<Text>()
  while not unicode.trim(@rest).is_empty() { names.push(@word()) }
  match keyword {
    "read" => {
      if names.size < 2 { fail @mistake("expected read PANEL PANEL …") }
      :read(names)
    }
    "attach" => {
      [balloon, panel] = names else fail @mistake("expected attach BALLOON PANEL")
      :attach(balloon, panel)
    }
    "unscripted" => {
      if names.is_empty() { fail @mistake("expected unscripted BALLOON …") }
      :unscripted(names)
    }
    else => fail @mistake("expected page, panel or balloon, or a mark: read, attach or unscripted")
  }
}

// A Japanese keyboard may type full-width digits.
fn Fields.numeral(edit self) -> Text { unicode.nfkc(@word()) }

fn Fields.page_number(edit self) -> Int {
  digits = @numeral()
  number = digits.to_int() else fail @mistake("expected a page number")
  if number < 0 { fail @mistake("a page number can't be negative") }
  @end()
  number
}

fn Fields.rect(edit self) -> Rect {
  left = @position()
  top = @position()
  width = @length()
  height = @length()
  Rect { left, top, width, height }
}

fn Fields.position(edit self) -> Position {
  digits = @numeral()
  units = digits.to_float() else fail @mistake("expected a name, and then X Y WIDTH HEIGHT")
  steps = (units * F64(rects.steps_per_unit)).round().to_int()
  if steps is some(whole) and Position.of(whole) is some(position) { return position }
  fail @mistake("{digits} is more than {rects.max_units.with_commas()} away from 0")
}

fn Fields.length(edit self) -> Length {
  steps = @position()
  Length.of(steps) else fail @mistake("a width or a height must be at least 0.001")
}
