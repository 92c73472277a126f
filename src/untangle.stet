// The panels of a tangle can be read in any order, so this picks the one that the script has in
// mind. With a wrong guess, a line that's said twice could be paired with the other's balloons, and
// lettering that's right would get corrections.
import ./lettering { Balloon }
import ./reading { Stop }
import ./script { Line }

// Panels with nearly the same text can fit in very many orders. After trying this many panels, the
// search leaves the tangle as it was guessed, and matching looks for its lines as for any that
// moved.
const max_tries = 100_000

// Reorders the panels of each tangle whose balloons can be read as a stretch of the script. No
// balloon's turn changes.
pub fn by_script(lines: [Line], stops: [Stop]) -> List<Stop> {
  spots = lines_as_spots(lines)
  var ordered = List<Stop>(), expected = 0
  for in_turn in stops.chunks_by(stop => stop.turn) {
    panels = in_turn.chunks_by(stop => stop.panel).map(panel => copy panel)
    var search = Search { lines, spots, panels }
    if panels.size > 1 and search.nearest_start(expected) is some(start) {
      for panel in search.order { ordered.extend(panels[panel]) }
      expected = start
    } else {
      ordered.extend(in_turn)
    }

    expected += in_turn.sum(stop => stop.balloon.wording.size())
  }

  ordered
}

// One character of the script.
data Spot { line: Size, offset: Size }

fn lines_as_spots(lines: [Line]) -> List<Spot> {
  var spots = List<Spot>()
  for line, each in lines {
    for offset in 0..each.wording.size() { spots.push(Spot { line, offset }) }
  }

  spots
}

type Search {
  lines: [Line],
  spots: [Spot],
  panels: [List<Stop>],
  order: List<Size> = [],
  tries: Int = 0,
}

// The spot nearest to `expected` from which all the panels can be read. Leaves their order in
// `order`.
fn Search.nearest_start(edit self, expected: Int) -> Int? {
  for distance in 0..=max(expected, @spots.size - expected) {
    if @can_finish(expected + distance) { return expected + distance }
    if 0 < distance <= expected and @can_finish(expected - distance) { return expected - distance }
  }

  none
}

fn Search.can_finish(edit self, start: Size) -> Bool {
  if @order.size == @panels.size { return true }
  for panel in 0..@panels.size {
    if @tries == max_tries { return false }
    end = @end_of(@panels[panel], start) else continue
    if @order.has(panel) { continue }

    @tries += 1
    @order.push(panel)
    if @can_finish(end) { return true }
    _ = @order.pop()
  }

  false
}

// Where a panel's dialogue ends, if the script has just that from `start` on.
fn Search.end_of(self, panel: [Stop], start: Size) -> Size? {
  var at = start
  for stop in panel {
    spot = try @spots.get(at)
    line = @lines[spot.line]
    chars = stop.balloon.wording.chars
    if line.wording.chars[spot.offset..].first_items(chars.size) != chars { return none }
    if line.speaker.key != stop.balloon.speaker.key { return none }
    at += chars.size
  }

  at
}
