// Finds the balloons that will be read out of order.
import ./staying
import ./turns { Turn }

// A paired balloon, with its turn in the reading and its rank in the script.
pub data RankedBalloon { balloon: Size, turn: Turn, rank: Int }

// Each case holds the balloon to move, and the one to move it past.
pub type Misplaced =
  | too_early(mover: RankedBalloon, after: RankedBalloon)
  | too_late(mover: RankedBalloon, before: RankedBalloon)

pub fn Misplaced.mover(self) -> RankedBalloon {
  match self {
    :too_early(mover, _) | :too_late(mover, _) => mover
  }
}

// Blames as few balloons as it can, so that one stray balloon doesn't make a whole page wrong.
pub fn find(balloons: [RankedBalloon]) -> List<Misplaced> {
  // Every report is true, however the unclear panels are read.
  claim every each in result {
    match each {
      :too_early(mover, after) =>
        balloons.has(mover) and balloons.has(after) and jumps_ahead(mover, after)
      :too_late(mover, before) =>
        balloons.has(mover) and balloons.has(before) and jumps_ahead(before, mover)
    }
  }

  // Of any two balloons that are read the wrong way round, at least one is reported.
  claim every first in balloons {
    every second in balloons {
      if jumps_ahead(first, second) {
        result.any(each => each.mover() == first or each.mover() == second)
      }
    }
  }

  kept = most_in_order(balloons)
  stays = Set.of(kept)
  var found = List<Misplaced>()
  for at, ranked in balloons {
    invariant every done in balloons[..at] {
      kept.has(done) or found.any(each => each.mover() == done)
    }

    if stays.has(ranked) { continue }
    if kept.last_where(other => other.rank < ranked.rank and ranked.turn.is_before(other.turn))
        is some(after) {
      found.push(:too_early(ranked, after))
    } else {
      before = kept.first_where(
        other => other.rank > ranked.rank and other.turn.is_before(ranked.turn)
      ) else panic("a balloon that's in order with all that stay would stay too")
      found.push(:too_late(ranked, before))
    }
  }

  found
}

spec fn jumps_ahead(first: RankedBalloon, second: RankedBalloon) -> Bool {
  first.turn.is_before(second.turn) and first.rank > second.rank
}

// Returns them in the script's order. The search only proposes, so a slip in it couldn't hide a
// balloon that's out of order.
fn most_in_order(balloons: [RankedBalloon]) -> List<RankedBalloon> {
  claim every ranked in result { balloons.has(ranked) }
  claim every first in result {
    every second in result { not jumps_ahead(first, second) }
  }

  proposed = Set.of(staying.most(balloons).map(ranked => ranked.balloon))
  var kept = List<RankedBalloon>()
  in_script_order =
    balloons.filter(ranked => proposed.has(ranked.balloon)).sorted_by(ranked => ranked.rank)
  for at, ranked in in_script_order {
    invariant every each in kept {
      every later in in_script_order[at..] { each.rank <= later.rank }
    }

    invariant every later in 0..kept.size {
      every earlier in 0..later { kept[earlier].turn.page <= kept[later].turn.page }
    }

    earlier_pages = kept.find_last_where(other => other.turn.page < ranked.turn.page) else 0
    if not kept[earlier_pages..].any(other => ranked.turn.is_before(other.turn)) {
      kept.push(ranked)
    }
  }

  kept
}
