// Follows a reader's eye through the lettered pages, from balloon to balloon.
import ./gutters { Group, members }
import ./lettering { Balloon, Page }
import ./orders
import ./rects { Rect }
import ./read_rows
import ./turns { Turn }

pub data Reading { stops: List<Stop> = [], tangles: List<Tangle> = [] }

// A balloon, at its place in the reading order. `page` and `panel` are positions in their lists,
// `group` is a position in the page's order of panels, and `position` is one among the group's
// balloons. In a tangle, the order of the panels is a guess.
pub data Stop {
  page: Size,
  group: Size,
  panel: Size?,
  position: Size,
  balloon: Balloon,
  placement: Placement,
}

// Tells a group of panels from every other in the book.
pub data GroupId { page: Size, group: Size }

pub fn Stop.group_id(self) -> GroupId { GroupId { page: @page, group: @group } }

pub type Placement =
  | inside(panel: Text)
  | in_tangle                          // split between two of its panels, so its flag covers this
  | astride(panel: Text, other: Text)  // and its place in the order depends on which
  | outside

pub fn Placement.is_misleading(self) -> Bool { self is :astride(_, _) | :outside }

pub fn Stop.turn(self) -> Turn {
  Turn {
    page: @page,
    group: if @placement.is_misleading() { none } else { @group },
    panel: if @placement is :inside(_) { @panel } else { none },
    position: @position,
  }
}

// A group of panels that have no clear reading order among themselves.
pub data Tangle { page: Size, group: Size, panels: Group }

pub fn follow(pages: [Page]) -> Reading {
  claim reads_each_once(pages, result.stops)
  claim every stop in result.stops { obeys_attach_row(stop) }
  claim every at, page in pages { obeys_read_rows(result.stops, at, page) }

  // The tangles are just the groups of two panels or more.
  claim every at, page in pages {
    every panels in panel_groups(page) {
      if panels.size > 1 {
        result.tangles.any(tangle => tangle.page == at and tangle.panels == panels)
      }
    }
  }

  claim every tangle in result.tangles {
    tangle.page < pages.size
      and tangle.panels.size > 1
      and panel_groups(pages[tangle.page]).has(tangle.panels)
  }

  claim every tangle in result.tangles {
    every stop in result.stops {
      if is_in(tangle, stop) { stop.group == tangle.group }
    }
  }

  // A group that's unclear as drawn is a tangle unless a row names it all, and no row names a
  // tangle.
  claim every at, page in pages {
    every panels in drawn_groups(page) {
      if panels.size > 1 {
        result.tangles.any(tangle => tangle.page == at and tangle.panels == panels)
          or any named in page.read_rows { read_rows.names_all(named, panels) }
      }
    }
  }

  claim every tangle in result.tangles {
    tangle.page < pages.size
      and every named in pages[tangle.page].read_rows { read_rows.names_none(named, tangle.panels) }
  }

  var reading = Reading {}
  for page_at, page in pages {
    invariant every stop in reading.stops { stop.page < page_at }
    invariant every done in 0..page_at {
      is_permutation(balloons_on(reading.stops, done), pages[done].balloons)
    }

    panel_order = panel_groups(page)
    reading.stops.append(stops_on(page_at, page, panel_order))
    reading.tangles.append(tangles_on(page_at, panel_order))
  }

  reading
}

// The page's panels in reading order. Those with no clear order among themselves share a group.
pub fn panel_groups(page: Page) -> List<Group> {
  claim is_permutation(members(result), range_list(0, page.panels.size))
  claim read_rows.settles_whole_groups(drawn_groups(page), page.read_rows, result)
  claim every named in page.read_rows { read_rows.follows(result, named) }

  read_rows.reorder(drawn_groups(page), page.read_rows)
}

// The order that they have with no marks.
pub fn drawn_groups(page: Page) -> List<Group> {
  gutters.reading_order(page.panels.map(panel => panel.rect))
}

fn tangles_on(page: Size, panel_order: [Group]) -> List<Tangle> {
  claim every tangle in result {
    tangle.page == page
      and tangle.panels.size > 1
      and tangle.group < panel_order.size
      and tangle.panels == panel_order[tangle.group]
  }

  claim every panels in panel_order {
    if panels.size > 1 { result.any(tangle => tangle.panels == panels) }
  }

  var tangles = List<Tangle>()
  for group, panels in panel_order {
    if panels.size > 1 { tangles.push(Tangle { page, group, panels }) }
  }

  tangles
}

pub spec fn is_in(tangle: Tangle, stop: Stop) -> Bool {
  stop.page == tangle.page and stop.panel is some(panel) and tangle.panels.has(panel)
}

// Each of the pages' balloons has exactly one stop, on its own page, and there are no others.
pub spec fn reads_each_once(pages: [Page], stops: [Stop]) -> Bool {
  (every stop in stops { stop.page < pages.size })
    and every at, page in pages { is_permutation(balloons_on(stops, at), page.balloons) }
}

pub spec fn balloons_on(stops: [Stop], page: Int) -> [Balloon] {
  stops.filter(stop => stop.page == page).map(stop => stop.balloon)
}

// An attached balloon is read in the panel that's named, and is neither outside nor split.
pub spec fn obeys_attach_row(stop: Stop) -> Bool {
  stop.balloon.attached_to is none
    or (stop.panel == stop.balloon.attached_to and stop.placement is :inside(_))
}

// The balloons on this page are read in the order that its `read` rows give their panels.
pub spec fn obeys_read_rows(stops: [Stop], at: Int, page: Page) -> Bool {
  every first in stops {
    every second in stops {
      if is_marked_before(at, page, first, second) { first.group < second.group }
    }
  }
}

pub spec fn is_marked_before(at: Int, page: Page, first: Stop, second: Stop) -> Bool {
  first.page == at
    and second.page == at
    and first.panel is some(one)
    and second.panel is some(other)
    and any named in page.read_rows { read_rows.puts_before(named, one, other) }
}

pub proof fn reordering_reads_each_once(pages: [Page], stops: [Stop], reordered: [Stop]) {
  require reads_each_once(pages, stops), is_permutation(reordered, stops)
  claim reads_each_once(pages, reordered)

  prove every at, page in pages { is_permutation(balloons_on(reordered, at), page.balloons) } by {
    permutation_map(
      reordered.filter(stop => stop.page == at),
      stops.filter(stop => stop.page == at),
      stop => stop.balloon,
    )
  }
}

fn stops_on(page_at: Size, page: Page, panel_order: [Group]) -> List<Stop> {
  require every balloon in page.balloons {
    if balloon.attached_to is some(panel) { panel < page.panels.size }
  }

  proved require is_permutation(members(panel_order), range_list(0, page.panels.size))
  claim every stop in result { stop.page == page_at }
  claim every stop in result {
    every group, panels in panel_order {
      if stop.panel is some(panel) and panels.has(panel) { stop.group == group }
    }
  }

  claim is_permutation(result.map(stop => stop.balloon), page.balloons)
  claim every stop in result { obeys_attach_row(stop) }
  claim every stop in result {
    if stop.panel is some(panel) {
      stop.group < panel_order.size and panel_order[stop.group].has(panel)
    }
  }

  homes = page.balloons.map(balloon => balloon.attached_to else drawn_home(page, balloon))
  groups = balloons_by_group(page, panel_order, homes)
  proof orders.range_has_each_once(page.panels.size)
  prove every home in homes {
    if home is some(panel) { panel < page.panels.size } else { page.panels.is_empty() }
  }

  prove every panel in 0..page.panels.size { members(panel_order).count_of(panel) == 1 }
  proof orders.has_each_once(members(groups), page.balloons.size)
  proof orders.keeps_items(page.balloons, members(groups))

  proof gutters.one_group_each(panel_order)
  prove every group, balloons in groups {
    every at in balloons {
      if homes[at] is some(panel) { group < panel_order.size and panel_order[group].has(panel) }
    }
  }

  var stops = List<Stop>()
  for group, balloons in groups {
    invariant stops.map(stop => stop.balloon)
      == members(groups[..group]).map(at => page.balloons[at])
    invariant every stop in stops { obeys_attach_row(stop) }

    for position, at in balloons {
      invariant stops.map(stop => stop.balloon)
        == (members(groups[..group]) + balloons[..position]).map(each => page.balloons[each])
      invariant every stop in stops { obeys_attach_row(stop) }

      stops.push(Stop {
        page: page_at,
        group,
        panel: homes[at],
        position,
        balloon: page.balloons[at],
        placement: placement_of(page, panel_order, homes, at),
      })
    }
  }

  stops
}

// Unless it's attached, a balloon belongs to the panel that holds most of it, or else to the
// nearest. If an inset holds as much as the panel around it, the inset wins. There's no home on a
// page without panels.
pub fn drawn_home(page: Page, balloon: Balloon) -> Size? {
  rect = balloon.rect
  page.panels.find_min_by(panel => {
    (-panel.rect.shared_area(rect), panel.rect.distance(rect), panel.rect.area(), panel.name[..])
  })
}

// The balloons of each panel or tangle, in order. A page without panels has one group.
fn balloons_by_group(page: Page, panel_order: [Group], homes: [Size?]) -> List<Group> {
  claim every at in members(result) { at < homes.size }
  claim every at, home in homes {
    members(result).count_of(at) == match home {
      some(panel) => if page.panels.is_empty() { 0 } else { members(panel_order).count_of(panel) }
      none => if page.panels.is_empty() { 1 } else { 0 }
    }
  }

  claim if not page.panels.is_empty() {
    result.size == panel_order.size
      and every group, balloons in result { lists_balloons_of(balloons, panel_order[group], homes) }
  }

  if page.panels.is_empty() { return [balloons_in(page, homes, none)] }

  var groups = List<Group>()
  for done, panels in panel_order {
    invariant lists_balloons_of(members(groups), members(panel_order[..done]), homes)

    groups.push(balloons_of(page, homes, panels))
  }

  groups
}

fn balloons_of(page: Page, homes: [Size?], panels: Group) -> Group {
  claim lists_balloons_of(result, panels, homes)

  var balloons = Group()
  for panel in panels { balloons.append(balloons_in(page, homes, panel)) }

  balloons
}

// Each balloon is listed as often as its panel is.
spec fn lists_balloons_of(balloons: [Size], panels: [Size], homes: [Size?]) -> Bool {
  (every at in balloons { at < homes.size }) and every at, home in homes {
    balloons.count_of(at) == if home is some(panel) { panels.count_of(panel) } else { 0 }
  }
}

// Balloons often overlap, so where no gutter divides them, they're taken in the likeliest order.
fn balloons_in(page: Page, homes: [Size?], home: Size?) -> Group {
  claim every at in result { at < homes.size }
  claim every at in 0..homes.size {
    result.count_of(at) == if homes[at] == home { 1 } else { 0 }
  }

  var held = Group()
  for at, each_home in homes {
    invariant every each in held { each < at }
    invariant every each in 0..homes.size {
      held.count_of(each) == if each < at and homes[each] == home { 1 } else { 0 }
    }

    if each_home == home { held.push(at) }
  }

  order = gutters.reading_order(held.map(at => page.balloons[at].rect), :likely)
  proof orders.keeps_items(held, members(order))
  order.flat_map(group => group).map(at => held[at])
}

fn placement_of(page: Page, panel_order: [Group], homes: [Size?], balloon: Size) -> Placement {
  claim if homes[balloon] is not none and page.balloons[balloon].attached_to is not none {
    result is :inside(_)
  }

  rect = page.balloons[balloon].rect
  home = homes[balloon] else return :outside
  if page.balloons[balloon].attached_to is not none { return :inside(page.panels[home].name) }
  held = page.panels[home].rect.shared_area(rect)
  if held == 0 { return :outside }

  // Readers may take a balloon for either panel's when it's split more evenly than 60 to 40.
  var placement = Placement.inside(page.panels[home].name)
  for group in panel_order {
    for rival in group {
      if rival == home or 3 * page.panels[rival].rect.shared_area(rect) <= 2 * held { continue }
      if is_inset(page.panels[home].rect, page.panels[rival].rect) { continue }
      if group.has(home) {
        placement = :in_tangle
      } else if shares_tangle(group, homes, rival)
          or changes_order(page, panel_order, homes, balloon, rival) {
        return :astride(page.panels[home].name, page.panels[rival].name)
      }
    }
  }

  placement
}

// An inset is drawn over the larger panel, so that one has no claim on its balloons.
fn is_inset(panel: Rect, around: Rect) -> Bool {
  panel.area() < around.area() and 2 * panel.shared_area(around) > panel.area()
}

// Whether another panel in the group has balloons, which may be read before this one's or after.
fn shares_tangle(group: Group, homes: [Size?], panel: Size) -> Bool {
  group.any(other => other != panel and homes.has(other))
}

// A balloon that bridges two panels, as the last of one and the first of the next, misleads nobody.
fn changes_order(
  page: Page,
  panel_order: [Group],
  homes: [Size?],
  balloon: Size,
  rival: Size,
) -> Bool {
  var other_homes = copy homes
  other_homes[balloon] = rival
  balloons_by_group(page, panel_order, homes).flat_map(group => group)
    != balloons_by_group(page, panel_order, other_homes).flat_map(group => group)
}
