// Pages with panels and balloons anywhere, made up from a seed, and a plain model of their marks.
// The model takes only the unmarked order of rectangles from the program.
import random { Rng }
import ./books { Said, heard }
import ./gutters { Group }
import ./lettering
import ./rects { Rect }
import ./samples

// Panels are named by their positions.
data Sketch { panels: List<Rect>, balloons: List<Drawn> = [], read_rows: List<Group> = [] }
data Drawn { name: Size, rect: Rect, said: Said, mark: ModelMark = :unmarked }
type ModelMark = unmarked | attached(panel: Size) | unscripted

fn numbers(count: Size) -> Group { List.filled_by(count, at => at) }

// A coarse grid gives a mix of clear panels, insets and overlaps.
fn Sketch.new(edit rng: Rng) -> Sketch {
  panels = List.filled_by(rng.between(1, 7), _ => Rect {
    left: 100 * rng.below(4),
    top: 100 * rng.below(6),
    width: 100 * rng.between(1, 3),
    height: 100 * rng.between(1, 2),
  })

  Sketch { panels }
}

// Reorders runs of the page's groups. Each run has this chance of a row.
fn Sketch.add_read_rows(edit self, edit rng: Rng, chance: F64) {
  for run in gutters.reading_order(@panels).chunks(rng.between(1, 3)) {
    var named = run.flat_map(group => group)
    rng.shuffle(edit named)
    if named.size > 1 and rng.chance(chance) { @read_rows.push(named) }
  }
}

// Some are unscripted, and each of the rest has this chance of being attached.
fn Sketch.add_balloons(edit self, edit rng: Rng, dialogue: [Said], chance: F64) {
  for name, said in dialogue {
    // No two are the same height, so the order of the rows makes no difference.
    rect = Rect { left: 25 * rng.below(20), top: 25 * rng.below(28), width: 50, height: 50 + name }
    touched = numbers(@panels.size).filter(at => @panels[at].shared_area(rect) > 0)
    mark: ModelMark = if rng.chance(0.2) {
      :unscripted
    } else if rng.chance(chance) {
      :attached(rng.choice(touched) else rng.below(@panels.size))
    } else {
      :unmarked
    }

    @balloons.push(Drawn { name, rect, said, mark })
  }
}

fn measures(rect: Rect) -> Text { "{rect.left} {rect.top} {rect.width} {rect.height}" }
fn read_row(named: Group) -> Text { "read {named.map(at => "{at}").join(" ")}" }

fn Sketch.file(self, edit rng: Rng) -> Text {
  var rows = @read_rows.map(named => read_row(named))
  for Drawn { name, rect, said, mark } in @balloons {
    rows.push("balloon {name} {measures(rect)} {said.typed()}")
    match mark {
      :unmarked => {}
      :attached(panel) => rows.push("attach {name} {panel}")
      :unscripted => rows.push("unscripted {name}")
    }
  }

  // A flag lists panels that have the same rectangle in the order of their rows, so those keep it.
  rng.shuffle(edit rows)
  first = rng.below(rows.size + 1)
  for at, rect in @panels { rows.insert(first + at, "panel {at} {measures(rect)}") }
  "page 1\n{rows.join("\n")}\n"
}

fn Sketch.printed(self, edit rng: Rng, dialogue: [Said]) -> Text {
  samples.printed(books.script_of(dialogue), @file(edit rng))
}

// Each row's panels are dealt into the places that they held.
fn Sketch.panel_order(self) -> Group {
  var order = gutters.reading_order(@panels).flat_map(group => group)
  for named in @read_rows {
    places = numbers(order.size).filter(at => named.has(order[at]))
    for turn, place in places { order[place] = named[turn] }
  }

  order
}

fn Sketch.home(self, balloon: Drawn) -> Size {
  if balloon.mark is :attached(panel) { return panel }
  rect = balloon.rect
  @panels.find_min_by(panel => (-panel.shared_area(rect), panel.distance(rect), panel.area()))
    else panic("a sketch has a panel")
}

fn Sketch.read_as_marked(self) -> List<Drawn> {
  @panel_order().flat_map(panel => {
    held = @balloons.filter(balloon => balloon.mark != :unscripted and @home(balloon) == panel)
    order = gutters.reading_order(held.map(balloon => balloon.rect), :likely)
    order.flat_map(group => group).map(at => held[at])
  })
}

// Whether a balloon needs a placement correction, on a page with no unclear panels left.
fn Sketch.is_astray(self, balloon: Drawn) -> Bool {
  if balloon.mark != :unmarked { return false }
  home = @panels[@home(balloon)]
  held = home.shared_area(balloon.rect)
  for at, rival in @panels {
    is_split = 60 * rival.shared_area(balloon.rect) > 40 * held
    is_around = home.area() < rival.area() and 2 * home.shared_area(rival) > home.area()
    if not is_split or is_around { continue }

    var other = copy self
    other.balloons[balloon.name].mark = :attached(at)
    if other.read_as_marked().map(each => each.name) != @read_as_marked().map(each => each.name) {
      return true
    }
  }

  held == 0
}

// Adds panels to a read row until it breaks neither rule.
fn Sketch.completed(self, named: Group) -> Group {
  groups = gutters.reading_order(@panels)
  order = groups.flat_map(group => group)
  for turn, panel in order {
    is_between = order[..turn].any(at => named.has(at)) and order[turn..].any(at => named.has(at))
    shares_group = groups.any(group => group.has(panel) and group.any(at => named.has(at)))
    if not named.has(panel) and (is_between or shares_group) { return @completed(named + [panel]) }
  }

  named
}

// Reads a list of panels such as "2, 0", and sorts it.
fn listed(names: Str) -> Group {
  names.split_text(", ").map(name => Size(name.to_int() else panic("it's a position"))).sorted()
}

fn ends(dialogue: [Said]) -> List<Int> {
  numbers(dialogue.size).map(at => dialogue[..at + 1].sum(said => said.words.size))
}

// A line may span balloons, but a balloon can't span lines.
fn follows(balloons: [Said], lines: [Said]) -> Bool {
  heard(balloons) == heard(lines) and ends(lines).all(end => ends(balloons).has(end))
}

test "a read row is refused just when it needs more panels, and is told which" (seed: u32) {
  var rng = random.new(seed)
  sketch = Sketch(edit rng)
  var named = numbers(sketch.panels.size).filter(_ => rng.chance(0.7))
  if named.size < 2 { return }

  rng.shuffle(edit named)
  missing = sketch.completed(named)[named.size..].sorted()
  _ = lettering.read(sketch.file(edit rng) + read_row(named)) catch e {
    expect e.row == sketch.panels.size + 2
    expect e.message.cut_text(": add ") is (_, some(names)) and listed(names) == missing
    return
  }

  expect missing.is_empty()
}

test "an unclear group is either flagged or ordered by a read row" (seed: u32) {
  var rng = random.new(seed), sketch = Sketch(edit rng)
  sketch.add_read_rows(edit rng, 0.5)
  printed = sketch.printed(edit rng, [])
  flagged = printed.lines().filter_map(row => {
    listed((try row.strip_prefix("  layout     panels ")).cut_text(" have ").0)
  })

  unordered = gutters.reading_order(sketch.panels)
    .filter(group => group.size > 1 and not sketch.read_rows.any(named => named.has(group[0])))
  expect flagged == unordered.map(group => group.sorted())
}

test "marking balloons unscripted gives the same corrections as deleting them" (seed: u32) {
  var rng = random.new(seed), sketch = Sketch(edit rng)
  lines = books.muddled_lines(edit rng)
  sketch.add_read_rows(edit rng, 0.5)
  sketch.add_balloons(edit rng, books.letter_carelessly(edit rng, lines), 0.3)
  marked = sketch.printed(edit rng, lines)

  count = sketch.balloons.count(balloon => balloon.mark == :unscripted)
  sketch.balloons.retain(balloon => balloon.mark != :unscripted)
  counted: Text = match count {
    0 => ""
    1 => " 1 unscripted balloon."
    else => " {count} unscripted balloons."
  }

  expect marked == sketch.printed(edit rng, lines).replace(" lost.", " lost.{counted}")
}

test "placement is judged with all of the page's marks applied" (seed: u32) {
  var rng = random.new(seed), sketch = Sketch(edit rng)
  lines = books.natural_lines(edit rng)
  sketch.add_read_rows(edit rng, 1.0)
  sketch.add_balloons(edit rng, lines, 0.4)
  printed = sketch.printed(edit rng, lines)
  for balloon in sketch.balloons {
    expect printed.contains("placement  balloon {balloon.name} ") == sketch.is_astray(balloon)
  }
}

test "an ordered page passes just when nothing is astray, and it reads as the script" (
  seed: u32,
  is_muddled: Bool,
) {
  var rng = random.new(seed), sketch = Sketch(edit rng)
  dialogue = if is_muddled { books.muddled_lines(edit rng) } else { books.natural_lines(edit rng) }
  sketch.add_read_rows(edit rng, 1.0)
  sketch.add_balloons(edit rng, dialogue, 0.95)
  lines = sketch.read_as_marked().map(balloon => balloon.said)

  // The script follows these rows at first, and then another order of their panels.
  for _ in 0..2 {
    is_right = follows(sketch.read_as_marked().map(balloon => balloon.said), lines)
      and not sketch.balloons.any(balloon => sketch.is_astray(balloon))
    expect sketch.printed(edit rng, lines).ends_with("No corrections.\n") == is_right
    for edit named in sketch.read_rows { rng.shuffle(edit named) }
  }
}
