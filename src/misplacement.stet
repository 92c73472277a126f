// Finds the balloons that will be read out of order.
import ./staying
import ./turns { Turn }

// A paired balloon, with its turn in the reading and its rank in the script.
pub data Mark { balloon: Size, turn: Turn, rank: Int }

// Each case holds the balloon to move, and the one to move it past.
pub type Misplaced = too_early(balloon: Mark, after: Mark) | too_late(balloon: Mark, before: Mark)

pub fn Misplaced.mark(self) -> Mark {
  match self {
    :too_early(mark, _) | :too_late(mark, _) => mark
  }
}

// Blames as few balloons as it can, so that one stray balloon doesn't make a whole page wrong.
pub fn find(marks: [Mark]) -> List<Misplaced> {
  // Every report is true, however the unclear panels are read.
  claim every each in result {
    match each {
      :too_early(mark, after) => marks.has(mark) and marks.has(after) and jumps_ahead(mark, after)
      :too_late(mark, before) => marks.has(mark) and marks.has(before) and jumps_ahead(before, mark)
    }
  }

  // Of any two balloons that are read the wrong way round, at least one is reported.
  claim every first in marks {
    every second in marks {
      if jumps_ahead(first, second) {
        result.any(each => each.mark() == first or each.mark() == second)
      }
    }
  }

  kept = most_in_order(marks)
  stays = Set.of(kept)
  var found = List<Misplaced>()
  for at, mark in marks {
    invariant every done in marks[..at] { kept.has(done) or found.any(each => each.mark() == done) }

    if stays.has(mark) { continue }
    if kept.last_where(other => other.rank < mark.rank and mark.turn.is_before(other.turn))
        is some(after) {
      found.push(:too_early(mark, after))
    } else {
      before = kept.first_where(other => other.rank > mark.rank and other.turn.is_before(mark.turn))
        else panic("a balloon that's in order with all that stay would stay too")
      found.push(:too_late(mark, before))
    }
  }

  found
}

spec fn jumps_ahead(first: Mark, second: Mark) -> Bool {
  first.turn.is_before(second.turn) and first.rank > second.rank
}

// Returns them in the script's order. The search only proposes, so a slip in it couldn't hide a
// balloon that's out of order.
fn most_in_order(marks: [Mark]) -> List<Mark> {
  claim every mark in result { marks.has(mark) }
  claim every first in result {
    every second in result { not jumps_ahead(first, second) }
  }

  proposed = Set.of(staying.most(marks).map(mark => mark.balloon))
  var kept = List<Mark>()
  in_script_order = marks.filter(mark => proposed.has(mark.balloon)).sorted_by(mark => mark.rank)
  for at, mark in in_script_order {
    invariant every each in kept {
      every later in in_script_order[at..] { each.rank <= later.rank }
    }

    invariant every later in 0..kept.size {
      every earlier in 0..later { kept[earlier].turn.page <= kept[later].turn.page }
    }

    earlier_pages = kept.find_last_where(other => other.turn.page < mark.turn.page) else 0
    if not kept[earlier_pages..].any(other => mark.turn.is_before(other.turn)) { kept.push(mark) }
  }

  kept
}
