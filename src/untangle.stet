// The panels of a tangle can be read in any order, so this picks the one that the script has in
// mind. With a wrong guess, a line that's said twice could be paired with the other's balloons, and
// lettering that's right would get corrections.
import ./breaks
import ./closest { Fit, Sound, Sounds }
import ./lettering { Balloon }
import ./reading { GroupId, Stop }
import ./script { Line }

// Panels with nearly the same text can fit in very many orders. After trying this many panels, the
// search for an exact fit gives up.
const max_tries = 100_000

// How many balloons before a tangle are compared along with it, to show where it begins.
const lead_in_balloons = 4

// And how many after it, to show where it ends.
const lead_out_balloons = 2

// `guessed` has the tangles that couldn't be compared with the script (crowded.stet).
pub data Untangled { stops: List<Stop>, guessed: Set<GroupId> }

// Reorders the panels of each tangle so that they're read as a stretch of the script, or as nearly
// as they can be. Each panel's balloons stay in their order.
pub fn by_script(lines: [Line], stops: [Stop]) -> Untangled {
  claim is_permutation(result.stops, stops)

  spots = lines_as_spots(lines)
  groups = stops.chunks_by(stop => stop.group_id())
  var ordered = List<Stop>(), guessed = Set<GroupId>(), expected = 0
  for done, in_group in groups {
    invariant is_permutation(ordered, groups[..done].flat_map(group => group))

    panels = in_group.chunks_by(stop => stop.panel).map(panel => copy panel)
    var search = Search { lines, spots, panels, lead_outs: openings(groups.get(done + 1) else []) }
    if panels.size > 1
        and search.best_fit(expected, ordered.last_items(lead_in_balloons)) is some(fit) {
      order = fit.order.map(at => panels[at][0].panel)
      ordered.append(
        in_group.sorted_by(stop => order.find(stop.panel) else panic("a fit has every panel"))
      )
      expected = fit.end
    } else {
      if panels.size > 1 { _ = guessed.add(in_group[0].group_id()) }
      ordered.extend(in_group)
      expected = search.end_of(in_group, expected) else (expected + char_count(in_group))
    }
  }

  Untangled { stops: ordered, guessed }
}

// How each of a group's panels begins. In a tangle, any of them may be read first.
fn openings(group: [Stop]) -> List<[Stop]> {
  group.chunks_by(stop => stop.panel).map(panel => panel.first_items(lead_out_balloons))
}

// This leaves out the hyphens that could be breaks, so the script may have a few more.
fn char_count(stops: [Stop]) -> Size { stops.sum(stop => stop.balloon.text.glyphs.size) }

// One character of the script.
data Spot { line: Size, offset: Size }

fn lines_as_spots(lines: [Line]) -> List<Spot> {
  var spots = List<Spot>()
  for line, each in lines {
    for offset in 0..each.wording.size() { spots.push(Spot { line, offset }) }
  }

  spots
}

type Search {
  lines: [Line],
  spots: [Spot],
  panels: [List<Stop>],
  lead_outs: List<[Stop]> = [],
  order: List<Size> = [],
  tries: Int = 0,
}

fn Search.best_fit(edit self, expected: Int, lead_in: [Stop]) -> Fit? {
  start =
    @nearest_start(expected) else return @closest_fit(@landmark(expected) else expected, lead_in)
  var end = start
  for panel in @order {
    end = @end_of(@panels[panel], end) else panic("the order fits")
  }

  exact = Fit { order: @order, end, cost: 0 }

  // An exact fit may be a coincidence, unless it carries on from the dialogue before it.
  if @leads_to(lead_in, start) { exact } else { @closest_fit(start, lead_in) else exact }
}

fn Search.leads_to(self, lead_in: [Stop], start: Int) -> Bool {
  if lead_in.is_empty() { return start == 0 }
  longest = lead_in.sum(stop => breaks.full_size(stop.balloon.text.glyphs))
  for size in char_count(lead_in)..=min(longest, start) {
    if @end_of(lead_in, start - size) == start { return true }
  }

  false
}

fn Search.char_count(self) -> Size { @panels.sum(panel => char_count(panel)) }

// The dialogue may be on either side of `middle`, and lost lines make it longer in the script.
fn Search.closest_fit(self, middle: Int, lead_in: [Stop]) -> Fit? {
  reach = 2 * @char_count() + char_count(lead_in) + 100
  start = max(middle - reach, 0)
  first = try @spots.get(start)
  last = @spots[min(middle + reach, @spots.size - 1)]
  script = @lines[first.line..last.line + 1].map(line => line_sounds(line))
  fit = try closest.fit(
    script,
    sounds_of(lead_in),
    @panels.map(panel => sounds_of(panel)),
    @lead_outs.map(lead_out => sounds_of(lead_out)),
  )
  Fit { ..fit, end: start - first.offset + fit.end }
}

fn line_sounds(line: Line) -> Sounds {
  var found = Sounds()
  for char in line.wording.chars { found.push(Sound { char, speaker: line.speaker.key }) }
  found
}

fn balloon_sounds(balloon: Balloon) -> Sounds {
  speaker: Str = balloon.speaker.key
  var found = Sounds()
  for glyph in balloon.text.glyphs {
    if glyph.hyphen is some(char) { found.push(Sound { char, speaker, is_optional: true }) }
    found.push(Sound { char: glyph.char, speaker })
  }

  found
}

fn sounds_of(stops: [Stop]) -> List<Sounds> { stops.map(stop => balloon_sounds(stop.balloon)) }

// Where the script has the longest balloon that it has at all. Slips on earlier pages may have put
// `expected` far out.
fn Search.landmark(self, expected: Int) -> Int? {
  stops = @panels.flat_map(panel => panel)
  for stop in stops.sorted_by(stop => -stop.balloon.text.wording.size()) {
    panels: List<List<Stop>> = [[stop]]
    var alone = Search { lines: @lines, spots: @spots, panels }
    if alone.nearest_start(expected) is some(start) { return start }
  }

  none
}

// The spot nearest to `expected` from which all the panels can be read. Leaves their order in
// `order`.
fn Search.nearest_start(edit self, expected: Int) -> Int? {
  for distance in 0..=max(expected, @spots.size - expected) {
    if @can_finish(expected + distance) { return expected + distance }
    if 0 < distance <= expected and @can_finish(expected - distance) { return expected - distance }
  }

  none
}

fn Search.can_finish(edit self, start: Size) -> Bool {
  if @order.size == @panels.size { return true }
  for panel in 0..@panels.size {
    if @tries == max_tries { return false }
    end = @end_of(@panels[panel], start) else continue
    if @order.has(panel) { continue }

    @tries += 1
    @order.push(panel)
    if @can_finish(end) { return true }
    _ = @order.pop()
  }

  false
}

// Where a panel's dialogue ends, if the script has just that from `start` on.
fn Search.end_of(self, panel: [Stop], start: Size) -> Size? {
  var at = start
  for stop in panel {
    spot = try @spots.get(at)
    line = @lines[spot.line]
    size = try breaks.end_in(stop.balloon.text.glyphs, line.wording.chars[spot.offset..])
    if line.speaker.key != stop.balloon.speaker.key { return none }
    at += size
  }

  at
}
