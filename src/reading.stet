// Follows a reader's eye through the lettered pages, from balloon to balloon.
import ./gutters { Group }
import ./lettering { Balloon, Page }

pub data Reading { stops: List<Stop> = [], tangles: List<Tangle> = [] }

// A balloon, at its place in the reading order. `page` and `panel` are positions in their lists.
//
// One balloon is surely read before another if its `turn` is lower. Those in a tangle share a turn,
// and their order among the stops is a guess.
pub data Stop { page: Size, panel: Size?, balloon: Balloon, placement: Placement, turn: Int }

pub type Placement =
  | inside(panel: Text)
  | astride(panel: Text, other: Text)  // and its place in the order depends on which
  | outside

// Panels that have no clear reading order among themselves.
pub data Tangle { page: Size, panels: List<Text>, turn: Int }

pub fn follow(pages: [Page]) -> Reading {
  var reading = Reading {}, turn = 0
  for page_at, page in pages {
    panel_order = gutters.reading_order(page.panels.map(panel => panel.rect))
    homes = page.balloons.map(balloon => home_of(page, balloon))
    for step in steps(page, panel_order, homes) {
      is_tangle = step.panels.size > 1
      if is_tangle {
        panels = step.panels.map(at => page.panels[at].name)
        reading.tangles.push(Tangle { page: page_at, panels, turn })
      }

      for at in step.balloons {
        placement = placement_of(page, panel_order, homes, at)
        reading.stops.push(Stop {
          page: page_at,
          panel: homes[at],
          balloon: page.balloons[at],
          placement,
          turn,
        })

        if not is_tangle { turn += 1 }
      }

      turn += 1
    }
  }

  reading
}

// A balloon belongs to the panel that holds most of it, or else to the nearest. If an inset holds
// as much as the panel around it, the inset wins. There's no home on a page without panels.
fn home_of(page: Page, balloon: Balloon) -> Size? {
  rect = balloon.rect
  page.panels.find_min_by(panel => {
    (-panel.rect.shared_area(rect), panel.rect.distance(rect), panel.rect.area(), panel.name[..])
  })
}

// A panel or a tangle of them, with its balloons in order.
data Step { panels: Group, balloons: Group }

fn steps(page: Page, panel_order: [Group], homes: [Size?]) -> List<Step> {
  if panel_order.is_empty() {
    return [Step { panels: [], balloons: balloons_in(page, homes, none) }]
  }

  panel_order.map(panels => {
    Step { panels, balloons: panels.flat_map(panel => balloons_in(page, homes, panel)) }
  })
}

// Balloons often overlap, so where no gutter divides them, the one nearer the top right goes first.
fn balloons_in(page: Page, homes: [Size?], home: Size?) -> Group {
  var members = Group()
  for at, each_home in homes {
    if each_home == home { members.push(at) }
  }

  order = gutters.reading_order(members.map(at => page.balloons[at].rect))
  order.flat_map(group => group.map(member => members[member]))
}

fn placement_of(page: Page, panel_order: [Group], homes: [Size?], balloon: Size) -> Placement {
  rect = page.balloons[balloon].rect
  home = homes[balloon] else return :outside
  held = page.panels[home].rect.shared_area(rect)
  if held == 0 { return :outside }

  for group in panel_order.filter(group => not group.has(home)) {
    for rival in group {
      // Readers may take a balloon for either panel's when it's split more evenly than 60 to 40.
      is_split = 3 * page.panels[rival].rect.shared_area(rect) > 2 * held
      if is_split and changes_order(page, panel_order, homes, balloon, rival) {
        return :astride(page.panels[home].name, page.panels[rival].name)
      }
    }
  }

  :inside(page.panels[home].name)
}

// A balloon that bridges two panels, as the last of one and the first of the next, misleads nobody.
fn changes_order(
  page: Page,
  panel_order: [Group],
  homes: [Size?],
  balloon: Size,
  rival: Size,
) -> Bool {
  var other_homes = copy homes
  other_homes[balloon] = rival
  steps(page, panel_order, homes).flat_map(step => step.balloons)
    != steps(page, panel_order, other_homes).flat_map(step => step.balloons)
}
