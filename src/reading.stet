// Follows a reader's eye through the lettered pages, from balloon to balloon.
import ./gutters { Group }
import ./lettering { Balloon, Page }
import ./rects { Rect }
import ./turns { Turn }

pub data Reading { stops: List<Stop> = [], tangles: List<Tangle> = [] }

// A balloon, at its place in the reading order. `page` and `panel` are positions in their lists,
// `group` is a position in the page's order of panels, and `position` is one among the group's
// balloons. In a tangle, the order of the panels is a guess.
pub data Stop {
  page: Size,
  group: Size,
  panel: Size?,
  position: Size,
  balloon: Balloon,
  placement: Placement,
}

pub type Placement =
  | inside(panel: Text)
  | in_tangle                          // split between two of its panels, so its flag covers this
  | astride(panel: Text, other: Text)  // and its place in the order depends on which
  | outside

pub fn Placement.is_misleading(self) -> Bool { self is :astride(_, _) | :outside }

pub fn Stop.turn(self) -> Turn {
  Turn {
    page: @page,
    group: if @placement.is_misleading() { none } else { @group },
    panel: if @placement is :inside(_) { @panel } else { none },
    position: @position,
  }
}

// A group of panels that have no clear reading order among themselves.
pub data Tangle { page: Size, group: Size, panels: List<Text> }

pub fn follow(pages: [Page]) -> Reading {
  var reading = Reading {}
  for page_at, page in pages {
    panel_order = gutters.reading_order(page.panels.map(panel => panel.rect))
    homes = page.balloons.map(balloon => home_of(page, balloon))
    for group, step in steps(page, panel_order, homes) {
      if step.panels.size > 1 {
        panels = step.panels.map(at => page.panels[at].name)
        reading.tangles.push(Tangle { page: page_at, group, panels })
      }

      for position, at in step.balloons {
        reading.stops.push(Stop {
          page: page_at,
          group,
          panel: homes[at],
          position,
          balloon: page.balloons[at],
          placement: placement_of(page, panel_order, homes, at),
        })
      }
    }
  }

  reading
}

// A balloon belongs to the panel that holds most of it, or else to the nearest. If an inset holds
// as much as the panel around it, the inset wins. There's no home on a page without panels.
fn home_of(page: Page, balloon: Balloon) -> Size? {
  rect = balloon.rect
  page.panels.find_min_by(panel => {
    (-panel.rect.shared_area(rect), panel.rect.distance(rect), panel.rect.area(), panel.name[..])
  })
}

// A panel or a tangle of them, with its balloons in order.
data Step { panels: Group, balloons: Group }

fn steps(page: Page, panel_order: [Group], homes: [Size?]) -> List<Step> {
  if panel_order.is_empty() {
    return [Step { panels: [], balloons: balloons_in(page, homes, none) }]
  }

  panel_order.map(panels => {
    Step { panels, balloons: panels.flat_map(panel => balloons_in(page, homes, panel)) }
  })
}

// Balloons often overlap, so where no gutter divides them, the one nearer the top right goes first.
fn balloons_in(page: Page, homes: [Size?], home: Size?) -> Group {
  var members = Group()
  for at, each_home in homes {
    if each_home == home { members.push(at) }
  }

  order = gutters.reading_order(members.map(at => page.balloons[at].rect))
  order.flat_map(group => group.map(member => members[member]))
}

fn placement_of(page: Page, panel_order: [Group], homes: [Size?], balloon: Size) -> Placement {
  rect = page.balloons[balloon].rect
  home = homes[balloon] else return :outside
  held = page.panels[home].rect.shared_area(rect)
  if held == 0 { return :outside }

  // Readers may take a balloon for either panel's when it's split more evenly than 60 to 40.
  var placement = Placement.inside(page.panels[home].name)
  for group in panel_order {
    for rival in group {
      if rival == home or 3 * page.panels[rival].rect.shared_area(rect) <= 2 * held { continue }
      if group.has(home) {
        if not is_inset(page.panels[home].rect, page.panels[rival].rect) { placement = :in_tangle }
      } else if shares_tangle(group, homes, rival)
          or changes_order(page, panel_order, homes, balloon, rival) {
        return :astride(page.panels[home].name, page.panels[rival].name)
      }
    }
  }

  placement
}

// An inset is drawn over the larger panel, so that one has no claim on its balloons.
fn is_inset(panel: Rect, around: Rect) -> Bool {
  panel.area() < around.area() and 2 * panel.shared_area(around) > panel.area()
}

// Whether another panel in the group has balloons, which may be read before this one's or after.
fn shares_tangle(group: Group, homes: [Size?], panel: Size) -> Bool {
  group.any(other => other != panel and homes.has(other))
}

// A balloon that bridges two panels, as the last of one and the first of the next, misleads nobody.
fn changes_order(
  page: Page,
  panel_order: [Group],
  homes: [Size?],
  balloon: Size,
  rival: Size,
) -> Bool {
  var other_homes = copy homes
  other_homes[balloon] = rival
  steps(page, panel_order, homes).flat_map(step => step.balloons)
    != steps(page, panel_order, other_homes).flat_map(step => step.balloons)
}
