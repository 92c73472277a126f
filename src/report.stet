// Words the corrections for the people who will make them.
import printf
import ./highlight
import ./misplacement { Misplaced }
import ./pairing { Item }
import ./reading { Tangle }
import ./review { Companions, Correction, Neighbors, Review }

// A correction as it's printed: a label, a sentence, and any rows below that.
data Note { label: Str, headline: Text, details: List<Text> = [] }

const label_width = 11

pub fn corrections(book: Review) -> Text {
  var text = ""
  for on_page in book.corrections.chunks_by(each => each.page) {
    add_row(edit text, "Page {book.pages[on_page[0].page].number}")
    for correction in on_page {
      note = describe(book, correction)
      add_row(edit text, "  {note.label.pad_end(label_width)}{note.headline}")
      for detail in note.details { add_row(edit text, "    {" ".repeat(label_width)}{detail}") }
    }

    add_row(edit text, "")
  }

  add_row(edit text, summary(book))
  text
}

// Names and dialogue come from the files, so they mustn't be able to control the terminal.
fn add_row(edit text: Text, row: Str) { text.add("{printf.replace_control_chars(row)}\n") }

fn summary(book: Review) -> Text {
  lost = book.pairing.pieces.count(pieces => pieces.is_empty())
  lines = book.lines.size.with_noun("script line", "script lines")
  count = book.corrections.size
  verdict = if count == 0 { "No corrections" } else { count.with_noun("correction", "corrections") }
  unscripted = book.pages.sum(page => page.unscripted)
  var text =
    "{lines}: {(book.lines.size - lost).with_commas()} lettered, {lost.with_commas()} lost."
  if unscripted > 0 {
    text.add(" {unscripted.with_noun("unscripted balloon", "unscripted balloons")}.")
  }

  "{text} {verdict}."
}

fn describe(book: Review, correction: Correction) -> Note {
  page = correction.page
  match correction.problem {
    :unclear_layout(tangle) => layout_note(book, tangle)
    :unclear_placement(balloon) => placement_note(book, balloon)
    :out_of_order(misplaced, companions) => order_note(book, page, misplaced, companions)
    :lost(line, around) => lost_note(book, page, line, around)
    :wrong_speaker(balloon, line) => speaker_note(book, balloon, line)
    :outdated(balloon, line, start, end) => wording_note(book, balloon, line, start, end)
    :extra(balloon) => Note {
      label: "extra",
      headline: "{name(book, balloon)} pairs with no script line",
      details: [speech(book, balloon)],
    }
  }
}

fn layout_note(book: Review, tangle: Tangle) -> Note {
  var wanted = List<Text>()
  for balloon in book.pairing.pieces.flat_map(pieces => pieces) {
    stop = book.stops[balloon]
    if stop.page == tangle.page and stop.group == tangle.group { wanted.push(stop.balloon.name) }
  }

  names = tangle.panels.map(at => book.pages[tangle.page].panels[at].name)
  Note {
    label: "layout",
    headline: "panels {names.join(", ")} have no clear reading order",
    details: if wanted.size < 2 {
      []
    } else {
      ["check by eye that their balloons read as {wanted.join(", ")}"]
    },
  }
}

fn placement_note(book: Review, balloon: Size) -> Note {
  problem: Text = match book.stops[balloon].placement {
    :astride(panel, other) => "could be read as part of panel {panel} or panel {other}"
    :outside => "isn't in any panel"
    :inside(_) | :in_tangle => panic("only a misleading placement is corrected")
  }

  Note {
    label: "placement",
    headline: "{name(book, balloon)} {problem}",
    details: [speech(book, balloon)],
  }
}

fn order_note(book: Review, page: Size, misplaced: Misplaced, companions: Companions) -> Note {
  balloon = misplaced.mover().balloon
  problem = match misplaced {
    :too_early(_, after) => "too early, and belongs after {name_from(book, page, after.balloon)}"
    :too_late(_, before) => "too late, and belongs before {name_from(book, page, before.balloon)}"
  }

  var sides = List<Text>(), details: List<Text> = [speech(book, balloon)]
  if companions.previous is some(item) { sides.push("just after {item_from(book, page, item)}") }
  if companions.next is some(item) { sides.push("just before {item_from(book, page, item)}") }
  if not sides.is_empty() { details.push("put it {sides.join(" and ")}") }
  Note { label: "order", headline: "{name(book, balloon)} is read {problem}", details }
}

fn lost_note(book: Review, page: Size, line: Size, around: Neighbors) -> Note {
  var sides = List<Text>()
  if around.previous is some(previous) { sides.push("after {name_from(book, page, previous)}") }
  if around.next is some(next) { sides.push("before {name_from(book, page, next)}") }
  place: Text = if sides.is_empty() { "" } else { ", and belongs {sides.join(" and ")}" }
  wanted = book.lines[line]
  Note {
    label: "lost",
    headline: "script row {wanted.row} has no balloon{place}",
    details: ["{wanted.speaker.name}: {wanted.wording.show_all()}"],
  }
}

fn speaker_note(book: Review, balloon: Size, line: Size) -> Note {
  wanted = book.lines[line]
  Note {
    label: "speaker",
    headline: "{name(book, balloon)} should be spoken by {wanted.speaker.name} (script row {wanted.row})",
    details: [speech(book, balloon)],
  }
}

fn wording_note(book: Review, balloon: Size, line: Size, start: Size, end: Size) -> Note {
  wanted = book.lines[line]
  shown = highlight.differences(book.stops[balloon].balloon.text, wanted.wording, start, end)
  Note {
    label: "wording",
    headline: "{name(book, balloon)} differs from script row {wanted.row}",
    details: ["lettered: {shown.lettered}", "script:   {shown.wanted}"],
  }
}

fn name(book: Review, balloon: Size) -> Text { "balloon {book.stops[balloon].balloon.name}" }

// Names a balloon in a note that's listed under `page`.
fn name_from(book: Review, page: Size, balloon: Size) -> Text {
  own_page = book.stops[balloon].page
  if own_page == page { return name(book, balloon) }
  "{name(book, balloon)} on page {book.pages[own_page].number}"
}

fn item_from(book: Review, page: Size, item: Item) -> Text {
  match item {
    :balloon(balloon) => name_from(book, page, balloon)
    :lost(line) => "script row {book.lines[line].row}"
  }
}

fn speech(book: Review, balloon: Size) -> Text {
  lettered = book.stops[balloon].balloon
  wording = lettered.text.wording
  words: Text = if wording.size() == 0 { "(blank)" } else { wording.show_all() }
  "{lettered.speaker.name}: {words}"
}
