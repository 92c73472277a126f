// Checks a whole book, and gathers its corrections by page.
import ./faults { Fault }
import ./lettering { Balloon, Page }
import ./matching
import ./misplacement { Mark, Misplaced }
import ./pairing { Pairing }
import ./reading { Stop, Tangle }
import ./script { Line }
import ./untangle

// Lines, pages and balloons are known by their positions in `lines`, `pages` and `stops`.
pub data Review {
  lines: [Line],
  pages: [Page],
  stops: List<Stop>,
  pairing: Pairing,
  corrections: List<Correction>,
}

// `after` is how many balloons are read before the spot to correct.
pub data Correction { page: Size, after: Size, problem: Problem }

pub type Problem =
  | unclear_layout(Tangle)
  | unclear_placement(balloon: Size)
  | out_of_order(Misplaced)
  | lost(line: Size, Neighbors)
  | wrong_speaker(balloon: Size, line: Size)
  | outdated(balloon: Size, line: Size, start: Size, end: Size)
  | extra(balloon: Size)

// The nearest balloons, among those that stay where they are, to a line that has none.
pub data Neighbors { previous: Size?, next: Size? }

pub fn check(lines: [Line], pages: [Page]) -> Review {
  require pages.size > 0

  // Every balloon in the lettering list is read exactly once, on its own page.
  claim reading.reads_each_once(pages, result.stops)

  // Every line of the script has a balloon, or is among the corrections as lost.
  claim every line in 0..lines.size {
    not result.pairing.pieces[line].is_empty() or reports_lost(result.corrections, line)
  }

  followed = reading.follow(pages)
  stops = untangle.by_script(lines, followed.stops)
  proof reading.reordering_reads_each_once(pages, followed.stops, stops)
  pairing = matching.pair(lines, stops)
  misplaced = misplacement.find(marks(stops, pairing))

  var found = followed.tangles.map(tangle => {
    Correction { page: tangle.page, after: 0, problem: :unclear_layout(tangle) }
  })

  for balloon, stop in stops {
    if stop.placement.is_misleading() {
      found.push(at(stops, balloon, :unclear_placement(balloon)))
    }

    if pairing.is_free(balloon) { found.push(at(stops, balloon, :extra(balloon))) }
  }

  for each in misplaced {
    found.push(at(stops, each.mark().balloon, :out_of_order(each)))
  }

  around = neighbors(pairing, misplaced)
  for line in 0..lines.size {
    invariant every done in 0..line {
      done < pairing.pieces.size
        and (not pairing.pieces[done].is_empty() or reports_lost(found, done))
    }

    pieces = pairing.pieces[line]
    of_line = faults.of_line(lines[line], pieces.map(balloon => stops[balloon].balloon))
    found.append(of_line.map(fault => locate(stops, line, pieces, around[line], fault)))
  }

  Review { lines, pages, stops, pairing, corrections: by_page(found) }
}

spec fn reports_lost(corrections: [Correction], line: Int) -> Bool {
  corrections.any(each => each.problem is :lost(lost, _) and lost == line)
}

fn marks(stops: [Stop], pairing: Pairing) -> List<Mark> {
  var found = List<Mark>()
  for balloon, script_rank in pairing.script_ranks() {
    if script_rank is some(rank) {
      found.push(Mark { balloon, turn: stops[balloon].turn(), rank })
    }
  }

  found
}

fn neighbors(pairing: Pairing, misplaced: [Misplaced]) -> List<Neighbors> {
  moving = Set.of(misplaced.map(each => each.mark().balloon))
  staying = pairing.pieces.map(pieces => pieces.filter(balloon => not moving.has(balloon)))
  var found = List<Neighbors>(), previous: Size? = none, next: Size? = none
  for pieces in staying {
    found.push(Neighbors { previous, next: none })
    previous = pieces.last() else previous
  }

  for line, pieces in reverse staying {
    found[line].next = next
    next = pieces.first() else next
  }

  found
}

fn locate(
  stops: [Stop],
  line: Size,
  pieces: [Size],
  around: Neighbors,
  fault: Fault,
) -> Correction {
  match fault {
    :wrong_speaker(piece) => at(stops, pieces[piece], :wrong_speaker(pieces[piece], line))
    :outdated(piece, start, end) =>
      at(stops, pieces[piece], :outdated(pieces[piece], line, start, end))
    :lost => match (around.previous, around.next) {
      (some(previous), _) => Correction {
        page: stops[previous].page,
        after: previous + 1,
        problem: :lost(line, around),
      }
      (none, some(next)) => at(stops, next, :lost(line, around))
      (none, none) => Correction { page: 0, after: 0, problem: :lost(line, around) }
    }
  }
}

fn at(stops: [Stop], balloon: Size, take problem: Problem) -> Correction {
  Correction { page: stops[balloon].page, after: balloon, problem }
}

fn by_page(corrections: [Correction]) -> List<Correction> {
  claim is_permutation(result, corrections)

  // An unclear layout comes before everything else on its page.
  claim every later in 0..result.size {
    every earlier in 0..later {
      if result[later].problem is :unclear_layout(_)
          and result[earlier].page == result[later].page {
        result[earlier].problem is :unclear_layout(_)
      }
    }
  }

  corrections.sorted_by(each => (each.page, each.problem is not :unclear_layout(_), each.after))
}
