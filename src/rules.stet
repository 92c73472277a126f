// What a review's corrections have to say, in the terms that the claims on review.check use. This
// is written apart from the code that finds them, and is never built.
import ./breaks { Glyph }
import ./gutters { Group }
import ./lettering { Page }
import ./misplacement { Misplaced }
import ./pairing { Pairing }
import ./reading { Stop, Tangle }
import ./review { Correction }
import ./script { Line }
import ./read_rows

// Whether a correction says something that's so, under the right page.
pub spec fn is_true(
  lines: [Line],
  stops: [Stop],
  pairing: Pairing,
  correction: Correction,
) -> Bool {
  page = correction.page
  match correction.problem {
    :unclear_layout(tangle) => tangle.page == page
    :out_of_order(misplaced, _) =>
      is_on(stops, misplaced.mover().balloon, page) and is_misplaced(stops, pairing, misplaced)
    :unclear_placement(balloon) => is_on(stops, balloon, page) and is_astray(stops[balloon])
    :extra(balloon) => is_on(stops, balloon, page) and pairing.line_of.get(balloon) is some(none)
    :lost(line, _) => line < pairing.pieces.size and pairing.pieces[line].is_empty()
    :wrong_speaker(balloon, line) => is_on(stops, balloon, page)
      and letters(lines, pairing, balloon, line)
      and stops[balloon].balloon.speaker.key != lines[line].speaker.key
    :outdated(balloon, line, start, end) => is_on(stops, balloon, page)
      and letters(lines, pairing, balloon, line)
      and not spells(stops, pairing.pieces[line], lines[line])
      and start <= end <= lines[line].wording.chars.size
      and not breaks.reads_as(words(stops, balloon), lines[line].wording.chars[start..end])
  }
}

// Whether all that's wrong with a line and its balloons is among the corrections.
pub spec fn covers_line(
  corrections: [Correction],
  stops: [Stop],
  at: Int,
  line: Line,
  balloons: [Size],
) -> Bool {
  if balloons.is_empty() {
    return corrections.any(each => each.problem is :lost(lost, _) and lost == at)
  }

  speakers_are_covered = every balloon in balloons {
    balloon < stops.size
      and (stops[balloon].balloon.speaker.key == line.speaker.key
        or corrections.any(each => each.problem is :wrong_speaker(wrong, _) and wrong == balloon))
  }

  words_are_covered = spells(stops, balloons, line)
    or (corrections.any(each => each.problem is :outdated(_, outdated, _, _) and outdated == at)
      and any cuts: List<Size> { restores_by(cuts, corrections, stops, at, line, balloons) })

  speakers_are_covered and words_are_covered
}

// Whether `cuts` divide the line among its balloons, and each balloon either says its share or is
// corrected to say it. Then making the corrections gives the line.
pub spec fn restores_by(
  cuts: [Size],
  corrections: [Correction],
  stops: [Stop],
  at: Int,
  line: Line,
  balloons: [Size],
) -> Bool {
  chars = line.wording.chars
  cuts.size == balloons.size + 1
    and cuts[0] == 0
    and cuts[balloons.size] == chars.size
    and every piece, balloon in balloons {
      cuts[piece] <= cuts[piece + 1] <= chars.size
        and (breaks.reads_as(words(stops, balloon), chars[cuts[piece]..cuts[piece + 1]])
          or corrections.any(
            each => each.problem is :outdated(outdated, of, start, end)
              and outdated == balloon
              and of == at
              and start == cuts[piece]
              and end == cuts[piece + 1]
          ))
    }
}

// Whether a balloon is among the corrections if it's unpaired, and if it's astray.
pub spec fn covers_balloon(corrections: [Correction], at: Int, stop: Stop, line: Size?) -> Bool {
  (line is not none or corrections.any(each => each.problem is :extra(balloon) and balloon == at))
    and (not is_astray(stop)
      or corrections.any(each => each.problem is :unclear_placement(balloon) and balloon == at))
}

// Whether one of any two balloons that are read the wrong way round is told to move.
pub spec fn covers_order(corrections: [Correction], stops: [Stop], pairing: Pairing) -> Bool {
  every first in 0..stops.size {
    every second in 0..stops.size {
      if is_reversed(stops, pairing, first, second) {
        moves(corrections, first) or moves(corrections, second)
      }
    }
  }
}

// Whether the script has this page's balloons in the order that its `read` rows give them.
pub spec fn agrees_with_read_rows(stops: [Stop], pairing: Pairing, at: Int, page: Page) -> Bool {
  every first in 0..stops.size {
    every second in 0..stops.size {
      if reading.is_marked_before(at, page, stops[first], stops[second]) {
        pairing.rank(first) is some(first_rank)
          and pairing.rank(second) is some(second_rank)
          and first_rank <= second_rank
      }
    }
  }
}

pub spec fn moves(corrections: [Correction], balloon: Int) -> Bool {
  corrections.any(
    each => each.problem is :out_of_order(misplaced, _) and misplaced.mover().balloon == balloon
  )
}

pub spec fn is_misplaced(stops: [Stop], pairing: Pairing, misplaced: Misplaced) -> Bool {
  match misplaced {
    :too_early(mover, after) => is_reversed(stops, pairing, mover.balloon, after.balloon)
    :too_late(mover, before) => is_reversed(stops, pairing, before.balloon, mover.balloon)
  }
}

// Whether the balloon to move and the one to move it past are in different panels of the tangle.
pub spec fn crosses(tangle: Tangle, stops: [Stop], misplaced: Misplaced) -> Bool {
  match misplaced {
    :too_early(mover, other) | :too_late(mover, other) => stops.get(mover.balloon) is some(first)
      and stops.get(other.balloon) is some(second)
      and reading.is_in(tangle, first)
      and reading.is_in(tangle, second)
      and first.panel != second.panel
  }
}

// Whether each page's layout flags come before all its other corrections.
pub spec fn flags_come_first(corrections: [Correction]) -> Bool {
  every later in 0..corrections.size {
    every earlier in 0..later {
      if corrections[later].problem is :unclear_layout(_)
          and corrections[earlier].page == corrections[later].page {
        corrections[earlier].problem is :unclear_layout(_)
      }
    }
  }
}

pub spec fn flags(corrections: [Correction], tangle: Tangle) -> Bool {
  corrections.any(each => each.problem is :unclear_layout(flagged) and flagged == tangle)
}

pub spec fn is_flagged_or_ordered(
  corrections: [Correction],
  at: Int,
  page: Page,
  panels: Group,
) -> Bool {
  is_flagged = corrections.any(
    each => each.page == at and each.problem is :unclear_layout(tangle) and tangle.panels == panels
  )

  if is_flagged {
    every named in page.read_rows { read_rows.names_none(named, panels) }
  } else {
    any named in page.read_rows { read_rows.names_all(named, panels) }
  }
}

// Whether `first` is surely read before `second`, though the script has it after.
pub spec fn is_reversed(stops: [Stop], pairing: Pairing, first: Int, second: Int) -> Bool {
  0 <= first < stops.size
    and 0 <= second < stops.size
    and surely_precedes(stops[first], stops[second])
    and pairing.rank(first) is some(first_rank)
    and pairing.rank(second) is some(second_rank)
    and first_rank > second_rank
}

// It's on an earlier page, in an earlier group of panels, or earlier in the same panel.
pub spec fn surely_precedes(first: Stop, second: Stop) -> Bool {
  share_page = first.page == second.page and not is_astray(first) and not is_astray(second)
  share_panel = first.group == second.group
    and first.panel is not none
    and first.panel == second.panel
    and first.placement is :inside(_)
    and second.placement is :inside(_)

  first.page < second.page
    or (share_page and first.group < second.group)
    or (share_page and share_panel and first.position < second.position)
}

spec fn is_on(stops: [Stop], balloon: Size, page: Size) -> Bool {
  balloon < stops.size and stops[balloon].page == page
}

spec fn is_astray(stop: Stop) -> Bool { stop.placement is :outside | :astride(_, _) }

spec fn letters(lines: [Line], pairing: Pairing, balloon: Size, line: Size) -> Bool {
  line < lines.size and line < pairing.pieces.size and pairing.pieces[line].has(balloon)
}

// Whether these balloons, one after another, have just the line's words.
pub spec fn spells(stops: [Stop], balloons: [Size], line: Line) -> Bool {
  lettered = balloons.map(at => words(stops, at)).flat_map(glyphs => glyphs)
  breaks.reads_as(lettered, line.wording.chars)
}

pub spec fn words(stops: [Stop], balloon: Size) -> [Glyph] {
  if balloon < stops.size { stops[balloon].balloon.text.glyphs } else { [] }
}
