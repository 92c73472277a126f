// Finds the balloons that will be read out of order.
import ./rising

// A paired balloon, with its turn in the reading and its rank in the script.
pub data Mark { balloon: Size, turn: Int, rank: Int }

// Each case holds the balloon to move, and the one to move it past.
pub type Misplaced = too_early(balloon: Mark, after: Mark) | too_late(balloon: Mark, before: Mark)

pub fn Misplaced.mark(self) -> Mark {
  match self {
    :too_early(mark, _) | :too_late(mark, _) => mark
  }
}

// Blames as few balloons as it can, so that one stray balloon doesn't make a whole page wrong.
pub fn find(marks: [Mark]) -> List<Misplaced> {
  // Every report is true, however the panels that share a turn are read.
  claim every each in result {
    match each {
      :too_early(mark, after) => marks.has(mark) and marks.has(after) and jumps_ahead(mark, after)
      :too_late(mark, before) => marks.has(mark) and marks.has(before) and jumps_ahead(before, mark)
    }
  }

  // Of any two balloons that are read the wrong way round, at least one is reported.
  claim every first in marks {
    every second in marks {
      if jumps_ahead(first, second) {
        result.any(each => each.mark() == first or each.mark() == second)
      }
    }
  }

  staying = most_in_order(marks)
  stays = Set.of(staying)
  var found = List<Misplaced>()
  for at, mark in marks {
    invariant every done in marks[..at] {
      staying.has(done) or found.any(each => each.mark() == done)
    }

    if stays.has(mark) { continue }
    if staying.last_where(other => other.turn > mark.turn and other.rank < mark.rank)
        is some(after) {
      found.push(:too_early(mark, after))
    } else {
      before = staying.first_where(other => other.turn < mark.turn and other.rank > mark.rank)
        else panic("a balloon that's in order with all that stay would stay too")
      found.push(:too_late(mark, before))
    }
  }

  found
}

spec fn jumps_ahead(first: Mark, second: Mark) -> Bool {
  first.turn < second.turn and first.rank > second.rank
}

// Balloons that share a turn get the benefit of the doubt, and are taken in the script's order.
fn most_in_order(marks: [Mark]) -> List<Mark> {
  claim every mark in result { marks.has(mark) }
  claim every first in result {
    every second in result { not jumps_ahead(first, second) }
  }

  sorted = marks.sorted_by(mark => (mark.turn, mark.rank))
  rising.longest(sorted.map(mark => mark.rank)).map(at => sorted[at])
}
