// A letterer who has never seen the script, and does just what the printed corrections say.
import random
import ./books { Said, heard }
import ./samples

// Balloons and lost lines go by their full names, "balloon 2 on page 1" and "script row 5".
type Letterer {
  said: Map<Text, Said> = Map(),
  staying: List<Text> = [],  // in reading order
  places: List<Place> = [],
  joins: List<Place> = [],
}

// A place is by a balloon that stays, and others may be put in between. A join lets none between.
data Place { name: Text, is_after: Bool, other: Text }

// Reads "after balloon 1 and before balloon 2", or either half, with or without "just".
fn read_places(name: Str, page: Str, sides: Str) -> List<Place> {
  sides.split_text(" and ").map(side => {
    (word, some(other)) = side.trim_prefix("just ").cut(' ') else panic("a side names something")
    Place { name, is_after: word == "after", other: full_name(other, page) }
  })
}

fn full_name(name: Str, page: Str) -> Text {
  if name.starts_with("script row") or name.contains(" on page ") { return name }
  "{name} on page {page}"
}

fn Letterer.read(edit self, printed: Str) {
  var page = "", label = "", name = ""
  for row in printed.lines() {
    if row.strip_prefix("Page ") is some(number) {
      page = number
    } else if row.starts_with("   ") {
      @read_detail(label, name, page, row.trim())
    } else if row.starts_with("  ") {
      words = row.words().list()
      label = words[0]
      name = full_name(words[1..if label == "lost" { 4 } else { 3 }].join(" "), page)
      if label is "order" | "extra" { @staying.retain(other => other != name) }
      if label == "extra" { _ = @said.swap_remove(name) }
      if words is [_, _, _, "should", "be", "spoken", "by", speaker, ..] {
        @said[name].speaker = speaker
      }

      if row.cut_text(" belongs ") is (_, some(sides)) {
        @places.append(read_places(name, page, sides))
      }
    }
  }
}

fn Letterer.read_detail(edit self, label: Str, name: Str, page: Str, detail: Str) {
  if detail.strip_prefix("put it ") is some(sides) {
    @joins.append(read_places(name, page, sides))
  } else if detail.strip_prefix("script:") is some(marked) {
    @said[name].words = marked.char_list().filter(char => char is not ' ' | '[' | ']')
  } else if label == "lost" and detail.cut_text(": ") is (speaker, some(words)) {
    @said[name] = Said { speaker, words: words.char_list() }
  }
}

// How many of the balloons that stay come before this place.
fn Letterer.spot(self, place: Place) -> Size {
  at = @staying.find(place.other) else panic("a place is by a balloon that stays")
  if place.is_after { at + 1 } else { at }
}

fn Letterer.sent_to(self, spot: Size) -> List<Text> {
  @said.keys().filter(name => {
    not @staying.has(name) and @places.all(place => place.name != name or @spot(place) == spot)
  })
}

// Whether the joins let these be read one after the other. "" is either end of their spot.
fn Letterer.may_meet(self, first: Str, second: Str) -> Bool {
  @joins.all(join => {
    (earlier, later) = if join.is_after { (join.other, join.name) } else { (join.name, join.other) }
    (first == earlier) == (second == later)
  })
}

// The orders in which `rest` may follow `last`. It stops looking once it has several.
fn Letterer.orders(self, last: Str, rest: [Text]) -> List<List<Text>> {
  if rest.is_empty() and @may_meet(last, "") { return [[]] }

  var found = List<List<Text>>()
  for next in rest {
    // Lost lines that are neighbors go in the order of their rows.
    skips_row =
      next.strip_prefix("script row ")?.to_int() is some(row) and rest.has("script row {row - 1}")
    if found.size > 1 or skips_row or not @may_meet(last, next) { continue }
    for order in @orders(next, rest.filter(name => name != next)) { found.push([next] + order) }
  }

  found
}

// Each page has one panel, and names its balloons from 1 again.
fn Letterer.letter(edit self, balloons: [Said]) -> Text {
  var file = "page 0\n"
  for page, on_page in balloons.chunks(6).list() {
    file.add("page {page + 1}\npanel A 0 0 100 100\n")
    for at, said in on_page {
      file.add("balloon {at + 1} {90 - 10 * at} 0 9 50 {said.typed()}\n")
      name = "balloon {at + 1} on page {page + 1}"
      @said[name] = said
      @staying.push(name)
    }
  }

  file
}

test "there's one way to obey the printed corrections, and it gives the script" (
  seed: u32,
  is_muddled: Bool,
) {
  var rng = random.new(seed)
  lines = if is_muddled { books.muddled_lines(edit rng) } else { books.natural_lines(edit rng) }
  var balloons = books.letter_carelessly(edit rng, lines.filter(_ => rng.chance(0.8)))
  rng.shuffle(edit balloons[rng.below(balloons.size + 1)..])

  var letterer = Letterer {}
  pages = letterer.letter(balloons)
  letterer.read(samples.printed(books.script_of(lines), pages))

  var names = List<Text>()
  for spot in 0..=letterer.staying.size {
    orders = letterer.orders("", letterer.sent_to(spot))
    expect orders is [_]
    names.extend(orders[0] + letterer.staying[spot..].first_items(1))
  }

  expect heard(names.map(name => letterer.said[name])) == heard(lines)
}
