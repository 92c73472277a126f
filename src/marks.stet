// The rows of the lettering list that record what was settled by eye. A mark may come before what
// it names, so it's only checked once its whole page has been read.
import ./entries { Mistake }
import ./gutters { Group }
import ./lettering { Balloon, Page }
import ./reading
import ./read_rows

pub data MarkRow { row: Int, mark: Mark }

pub type Mark =
  | read(panels: List<Text>)
  | attach(balloon: Text, panel: Text)
  | unscripted(balloons: List<Text>)

// Unscripted balloons are taken off the page, so that they can't affect any correction.
pub fn apply(edit page: Page, rows: [MarkRow]) {
  // A balloon stays just when no row calls it unscripted, and each of the others is counted.
  claim if succeeds {
    every balloon in page.balloons { not is_unscripted(rows, balloon.name) }
  }

  claim every balloon in (old page).balloons {
    is_unscripted(rows, balloon.name) or page.balloons.any(kept => kept.name == balloon.name)
  }

  claim page.balloons.size + page.unscripted == (old page).balloons.size + (old page).unscripted

  if rows.is_empty() { return }

  drawn = reading.drawn_groups(page)
  var marked = Set<Size>(), unscripted = Set<Text>()
  for done, MarkRow { row, mark } in rows {
    invariant every name: Text { unscripted.has(name) == is_unscripted(rows[..done], name) }
    invariant page.balloons.size == (old page).balloons.size
      and every at, balloon in page.balloons { balloon.name == (old page).balloons[at].name }

    match mark {
      :read(panels) => page.read_rows.push(panels_to_read(page, drawn, row, panels))
      :attach(balloon, panel) => {
        at = mark_balloon(page, edit marked, row, balloon)
        page.balloons[at].attached_to = panel_to_attach(page, row, page.balloons[at], panel)
      }
      :unscripted(balloons) => {
        for name in balloons { _ = mark_balloon(page, edit marked, row, name) }
        unscripted.extend(balloons)
      }
    }
  }

  page.unscripted += page.balloons.count(balloon => unscripted.has(balloon.name))
  page.balloons.retain(balloon => not unscripted.has(balloon.name))
}

spec fn is_unscripted(rows: [MarkRow], name: Text) -> Bool {
  rows.any(each => each.mark is :unscripted(names) and names.has(name))
}

// `drawn` is the order that the page has with no marks.
fn panels_to_read(page: Page, drawn: [Group], row: Int, names: [Text]) -> Group {
  var named = Group()
  for name in names {
    panel = find_panel(page, row, name)
    if named.has(panel) or page.read_rows.any(earlier => earlier.has(panel)) {
      fail Mistake { row, message: "panel {name} is named twice among this page's read rows" }
    }

    named.push(panel)
  }

  missing = read_rows.left_out(drawn, named).map(panel => page.panels[panel].name)
  if not missing.is_empty() {
    rule = "a read row can't skip a panel, or name only part of an unclear group"
    fail Mistake { row, message: "{rule}: add {missing.join(", ")}" }
  }

  named
}

// A balloon that lies only in other panels has probably been moved since it was marked.
fn panel_to_attach(page: Page, row: Int, balloon: Balloon, name: Str) -> Size {
  panel = find_panel(page, row, name)
  home = page.panels[reading.drawn_home(page, balloon) else panic("the page has a panel")]
  if home.rect.shared_area(balloon.rect) > 0
      and page.panels[panel].rect.shared_area(balloon.rect) == 0 {
    message = "balloon {balloon.name} lies in panel {home.name}, and no part of it is in {name}"
    fail Mistake { row, message }
  }

  panel
}

fn find_panel(page: Page, row: Int, name: Str) -> Size {
  page.panels.find_where(panel => panel.name == name)
    else fail Mistake { row, message: "page {page.number} has no panel {name}" }
}

// Finds a balloon that isn't among the `marked` ones yet, and adds it to them.
fn mark_balloon(page: Page, edit marked: Set<Size>, row: Int, name: Str) -> Size {
  at = page.balloons.find_where(balloon => balloon.name == name)
    else fail Mistake { row, message: "page {page.number} has no balloon {name}" }

  if not marked.add(at) {
    fail Mistake { row, message: "balloon {name} is marked twice" }
  }

  at
}
