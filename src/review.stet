// Checks a whole book, and gathers its corrections by page.
import ./faults { Fault }
import ./lettering { Balloon, Page }
import ./matching
import ./misplacement { RankedBalloon, Misplaced }
import ./pairing { Item, Pairing }
import ./reading { Stop, Tangle }
import ./rules
import ./script { Line }
import ./untangle { Untangled }

// Lines, pages and balloons are known by their positions in `lines`, `pages` and `stops`.
pub data Review {
  lines: [Line],
  pages: [Page],
  stops: List<Stop>,
  pairing: Pairing,
  corrections: List<Correction>,
}

// `after` is how many balloons are read before the spot to correct.
pub data Correction { page: Size, after: Size, problem: Problem }

pub type Problem =
  | unclear_layout(Tangle)
  | unclear_placement(balloon: Size)
  | out_of_order(Misplaced, Companions)
  | lost(line: Size, Neighbors)
  | wrong_speaker(balloon: Size, line: Size)
  | outdated(balloon: Size, line: Size, start: Size, end: Size)
  | extra(balloon: Size)

// The nearest balloons, among those that stay where they are, to a line that has none.
pub data Neighbors { previous: Size?, next: Size? }

// What the script has just before and just after a balloon that moves, if that has to be put in the
// same spot.
pub data Companions { previous: Item?, next: Item? }

pub fn check(lines: [Line], pages: [Page]) -> Review {
  require pages.size > 0

  // Every balloon but the unscripted ones is read exactly once, on its own page.
  claim reading.reads_each_once(pages, result.stops)

  // They're read as they're marked, whatever the script says.
  claim every stop in result.stops { reading.obeys_attach_row(stop) }
  claim every at, page in pages { reading.obeys_read_rows(result.stops, at, page) }

  claim result.pairing.pieces.size == lines.size
    and result.pairing.line_of.size == result.stops.size

  // Every correction is true, and is under the page of its balloon.
  claim every each in result.corrections {
    rules.is_true(lines, result.stops, result.pairing, each)
  }

  // A line passes without a correction only if it has balloons, with its words and its speaker.
  claim every at, line in lines {
    rules.covers_line(result.corrections, result.stops, at, line, result.pairing.pieces[at])
  }

  // A balloon passes only if it's paired and clearly placed.
  claim every at, stop in result.stops {
    rules.covers_balloon(result.corrections, at, stop, result.pairing.line_of[at])
  }

  // Of any two balloons that are surely read the wrong way round, at least one is reported.
  claim rules.covers_order(result.corrections, result.stops, result.pairing)

  // No book passes if its script goes against a `read` row.
  claim if result.corrections.is_empty() {
    every at, page in pages {
      rules.agrees_with_read_rows(result.stops, result.pairing, at, page)
    }
  }

  // Every group of panels that the marks leave with no clear order is flagged, and no other.
  claim every at, page in pages {
    every panels in reading.panel_groups(page) {
      if panels.size > 1 {
        result.corrections.any(
          each => each.page == at
            and each.problem is :unclear_layout(tangle)
            and tangle.panels == panels
        )
      }
    }
  }

  claim every each in result.corrections {
    if each.problem is :unclear_layout(tangle) {
      each.page < pages.size
        and tangle.panels.size > 1
        and reading.panel_groups(pages[each.page]).has(tangle.panels)
    }
  }

  // A group that's unclear as drawn is either flagged or wholly ordered by a row, and never both.
  claim every at, page in pages {
    every panels in reading.drawn_groups(page) {
      if panels.size > 1 {
        rules.is_flagged_or_ordered(result.corrections, at, page, panels)
      }
    }
  }

  // Its flag comes before any dialogue on its page is called misplaced.
  claim rules.flags_come_first(result.corrections)

  // And balloons in its different panels are never called out of order against one another.
  claim every flag in result.corrections {
    every each in result.corrections {
      if flag.problem is :unclear_layout(tangle) and each.problem is :out_of_order(misplaced, _) {
        not rules.crosses(tangle, result.stops, misplaced)
      }
    }
  }

  followed = reading.follow(pages)
  Untangled { stops, guessed } = untangle.by_script(lines, followed.stops)
  proof reading.reordering_reads_each_once(pages, followed.stops, stops)
  pairing = matching.pair(lines, stops, guessed)
  corrections = gather(lines, stops, pairing, followed.tangles)
  Review { lines, pages, stops, pairing, corrections }
}

fn gather(lines: [Line], stops: [Stop], pairing: Pairing, tangles: [Tangle]) -> List<Correction> {
  proved require pairing.pieces.size == lines.size and pairing.line_of.size == stops.size
  claim every each in result { rules.is_true(lines, stops, pairing, each) }
  claim every at, line in lines {
    rules.covers_line(result, stops, at, line, pairing.pieces[at])
  }

  claim every at, stop in stops { rules.covers_balloon(result, at, stop, pairing.line_of[at]) }
  claim rules.covers_order(result, stops, pairing)
  claim every tangle in tangles { rules.flags(result, tangle) }
  claim every each in result {
    if each.problem is :unclear_layout(tangle) { tangles.has(tangle) }
  }

  claim rules.flags_come_first(result)

  misplaced = find_misplaced(stops, pairing)
  layouts = tangles.map(tangle => {
    Correction { page: tangle.page, after: 0, problem: :unclear_layout(tangle) }
  })

  items = pairing.items()
  moving = Set.of(misplaced.map(each => each.mover().balloon))
  orders = misplaced.map(each => {
    balloon = each.mover().balloon
    at_balloon(stops, balloon, :out_of_order(each, companions(items, moving, balloon)))
  })

  found = by_page(
    layouts
      + of_balloons(lines, stops, pairing)
      + orders
      + of_lines(lines, stops, pairing, neighbors(pairing, moving))
  )

  prove every each in misplaced { rules.moves(found, each.mover().balloon) }
  found
}

fn of_balloons(lines: [Line], stops: [Stop], pairing: Pairing) -> List<Correction> {
  proved require pairing.line_of.size == stops.size
  claim every each in result {
    rules.is_true(lines, stops, pairing, each) and each.problem is not :unclear_layout(_)
  }

  claim every at, stop in stops { rules.covers_balloon(result, at, stop, pairing.line_of[at]) }

  var found = List<Correction>()
  for balloon, stop in stops {
    if stop.placement.is_misleading() {
      found.push(at_balloon(stops, balloon, :unclear_placement(balloon)))
    }

    if pairing.is_free(balloon) { found.push(at_balloon(stops, balloon, :extra(balloon))) }
  }

  found
}

fn of_lines(
  lines: [Line],
  stops: [Stop],
  pairing: Pairing,
  around: [Neighbors],
) -> List<Correction> {
  proved require pairing.pieces.size == lines.size and pairing.line_of.size == stops.size
  claim every each in result {
    rules.is_true(lines, stops, pairing, each) and each.problem is not :unclear_layout(_)
  }

  claim every at, line in lines {
    rules.covers_line(result, stops, at, line, pairing.pieces[at])
  }

  var found = List<Correction>()
  for line in 0..lines.size {
    invariant every done in 0..line {
      rules.covers_line(found, stops, done, lines[done], pairing.pieces[done])
    }

    found.append(of_line(lines, stops, pairing, line, around[line]))
  }

  found
}

fn of_line(
  lines: [Line],
  stops: [Stop],
  pairing: Pairing,
  line: Size,
  around: Neighbors,
) -> List<Correction> {
  proved require line < lines.size
    and pairing.pieces.size == lines.size
    and pairing.line_of.size == stops.size
  claim every each in result {
    rules.is_true(lines, stops, pairing, each) and each.problem is not :unclear_layout(_)
  }

  claim rules.covers_line(result, stops, line, lines[line], pairing.pieces[line])

  pieces = pairing.pieces[line]
  balloons = pieces.map(balloon => stops[balloon].balloon)
  prove balloons.map(balloon => balloon.text.glyphs) == pieces.map(at => rules.words(stops, at))
  line_faults = faults.of_line(lines[line], balloons)
  found = line_faults.map(fault => locate(stops, line, pieces, around, fault))
  prove every cuts: List<Size> {
    if faults.corrects_shares(
      line_faults,
      lines[line],
      balloons.map(balloon => balloon.text.glyphs),
      cuts,
    ) {
      rules.restores_by(cuts, found, stops, line, lines[line], pieces)
    }
  }

  found
}

fn find_misplaced(stops: [Stop], pairing: Pairing) -> List<Misplaced> {
  proved require pairing.line_of.size == stops.size
  claim every each in result { rules.is_misplaced(stops, pairing, each) }
  claim every first in 0..stops.size {
    every second in 0..stops.size {
      if rules.is_reversed(stops, pairing, first, second) {
        result.any(each => each.mover().balloon == first or each.mover().balloon == second)
      }
    }
  }

  misplacement.find(ranked_balloons(stops, pairing))
}

fn ranked_balloons(stops: [Stop], pairing: Pairing) -> List<RankedBalloon> {
  proved require pairing.line_of.size == stops.size
  claim every ranked in result {
    ranked.balloon < stops.size
      and ranked.turn == stops[ranked.balloon].turn()
      and pairing.rank(ranked.balloon) == some(ranked.rank)
  }

  claim every balloon in 0..stops.size {
    pairing.rank(balloon) is none or result.any(ranked => ranked.balloon == balloon)
  }

  var found = List<RankedBalloon>()
  for balloon, script_rank in pairing.script_ranks() {
    if script_rank is some(rank) {
      found.push(RankedBalloon { balloon, turn: stops[balloon].turn(), rank })
    }
  }

  found
}

fn companions(items: [Item], moving: Set<Size>, balloon: Size) -> Companions {
  at = items.find(:balloon(balloon)) else panic("only a paired balloon moves")
  Companions {
    previous: unless_staying(items.get(at - 1), moving),
    next: unless_staying(items.get(at + 1), moving),
  }
}

fn unless_staying(item: Item?, moving: Set<Size>) -> Item? {
  if item is some(:balloon(balloon)) and not moving.has(balloon) { none } else { item }
}

fn neighbors(pairing: Pairing, moving: Set<Size>) -> List<Neighbors> {
  staying = pairing.pieces.map(pieces => pieces.filter(balloon => not moving.has(balloon)))
  var found = List<Neighbors>(), previous: Size? = none, next: Size? = none
  for pieces in staying {
    found.push(Neighbors { previous, next: none })
    previous = pieces.last() else previous
  }

  for line, pieces in reverse staying {
    found[line].next = next
    next = pieces.first() else next
  }

  found
}

fn locate(
  stops: [Stop],
  line: Size,
  pieces: [Size],
  around: Neighbors,
  fault: Fault,
) -> Correction {
  match fault {
    :wrong_speaker(piece) => at_balloon(stops, pieces[piece], :wrong_speaker(pieces[piece], line))
    :outdated(piece, start, end) =>
      at_balloon(stops, pieces[piece], :outdated(pieces[piece], line, start, end))
    :lost => match (around.previous, around.next) {
      (some(previous), _) => Correction {
        page: stops[previous].page,
        after: previous + 1,
        problem: :lost(line, around),
      }
      (none, some(next)) => at_balloon(stops, next, :lost(line, around))
      (none, none) => Correction { page: 0, after: 0, problem: :lost(line, around) }
    }
  }
}

fn at_balloon(stops: [Stop], balloon: Size, take problem: Problem) -> Correction {
  Correction { page: stops[balloon].page, after: balloon, problem }
}

fn by_page(corrections: [Correction]) -> List<Correction> {
  claim is_permutation(result, corrections)
  claim rules.flags_come_first(result)

  corrections.sorted_by(each => (each.page, each.problem is not :unclear_layout(_), each.after))
}
