// The rows of the lettering list that record what was settled by eye. A mark may come before what
// it names, so it's only checked once its whole page has been read.
import ./entries { Mistake }
import ./lettering { Page }

pub data MarkRow { row: Int, mark: Mark }

pub type Mark = unscripted(balloons: List<Text>)

// Unscripted balloons are taken off the page, so that they can't affect any correction.
pub fn apply(edit page: Page, rows: [MarkRow]) {
  var marked = Set<Size>(), unscripted = Set<Text>()
  for MarkRow { row, mark } in rows {
    match mark {
      :unscripted(balloons) => {
        for name in balloons { _ = mark_balloon(page, edit marked, row, name) }
        unscripted.extend(balloons)
      }
    }
  }

  page.unscripted = page.balloons.count(balloon => unscripted.has(balloon.name))
  page.balloons.retain(balloon => not unscripted.has(balloon.name))
}

// Finds a balloon that isn't among the `marked` ones yet, and adds it to them.
fn mark_balloon(page: Page, edit marked: Set<Size>, row: Int, name: Str) -> Size {
  at = page.balloons.find_where(balloon => balloon.name == name)
    else fail Mistake { row, message: "page {page.number} has no balloon {name}" }

  if not marked.add(at) {
    fail Mistake { row, message: "balloon {name} is marked twice" }
  }

  at
}
