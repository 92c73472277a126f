// Works out which balloons letter which script line. Each pass pairs some of what the passes before
// it left, so the surest evidence goes first.
part runs, homes, unique, in_order, moves, crowded, pieces, piece_order, repeats

import ./breaks { Glyph }
import ./likeness { Comparison, Likeness }
import ./pairing { Pairing }
import ./reading { GroupId, Stop }
import ./rising
import ./script { Line }
import ./shares

// `guessed` has the groups of panels whose order among the stops is only a guess.
pub fn pair(lines: [Line], stops: [Stop], guessed: Set<GroupId> = Set()) -> Pairing {
  claim result.pieces.size == lines.size and result.line_of.size == stops.size

  var matcher = Matcher { lines, stops, pairing: Pairing(lines.size, stops.size) }

  // This settles most lines, and leaves gaps between them for the next pass.
  matcher.pair_unique()

  // This pairs close runs within each gap, and leaves the lines that have none in their own place.
  matcher.pair_in_order(:close)

  // This looks for those elsewhere. It leaves any balloons of a line that are outside its one run.
  matcher.pair_moved_or_guessed(guessed)

  // Adding a line's other balloons can push a correct one off its end, so that's then put back.
  matcher.gather_pieces(:close)
  matcher.keep_ends_in_place()

  // The balloons that are still free have to go by their places and speakers too, so no moves are
  // looked for. After these, a line with no balloon is lost, and a free balloon is extra.
  matcher.pair_in_order(:rewritten)
  matcher.gather_pieces(:rewritten)
  matcher.keep_ends_in_place()

  // This pairs nothing new. It only trades balloons between lines that are the same.
  matcher.uncross_repeats()
  take matcher.pairing
}

type Matcher { lines: [Line], stops: [Stop], pairing: Pairing }

fn Matcher.is_unpaired(self, line: Size) -> Bool { @pairing.pieces[line].is_empty() }

fn Matcher.glyphs(self, balloon: Size) -> [Glyph] { @stops[balloon].balloon.text.glyphs }

fn Matcher.has_speaker(self, line: Size, balloon: Size) -> Bool {
  @lines[line].speaker.key == @stops[balloon].balloon.speaker.key
}

fn Matcher.spells(self, line: Size, balloons: [Size]) -> Bool {
  breaks.says(balloons.flat_map(balloon => copy @glyphs(balloon)), @lines[line].wording.chars)
}

// How like these balloons the comparison's line is.
fn Matcher.compare(self, edit comparison: Comparison, balloons: [Size]) -> Likeness {
  comparison.restart()
  for balloon in balloons { comparison.add(@glyphs(balloon)) }
  comparison.likeness()
}

// Six Japanese characters or about four English words. Anything shorter may well be said twice.
const distinctive_bytes = 18

fn is_distinctive(chars: [Char]) -> Bool {
  chars.sum(char => char.utf8_size()) >= distinctive_bytes
}

fn Matcher.has_distinctive_text(self, balloon: Size) -> Bool {
  @glyphs(balloon).sum(glyph => glyph.char.utf8_size()) >= distinctive_bytes
}

fn numbers(start: Size, end: Size) -> List<Size> { List.filled_by(end - start, n => start + n) }
