// Compares a script line with the balloons that it's paired with.
import ./breaks { Glyph }
import ./lettering { Balloon }
import ./script { Line }
import ./shares

// `piece` is a position among the line's balloons.
pub type Fault =
  | lost
  | wrong_speaker(piece: Size)
  | outdated(piece: Size, start: Size, end: Size)  // It should say this stretch of the line.

// `balloons` are in the order of the line's words.
pub fn of_line(line: Line, balloons: [Balloon]) -> List<Fault> {
  // A line is reported lost just when it has no balloon.
  claim result.has(:lost) == balloons.is_empty()

  // Every balloon with another speaker is reported, and no other.
  claim every piece, balloon in balloons {
    result.has(:wrong_speaker(piece)) == (balloon.speaker.key != line.speaker.key)
  }

  // Wording is corrected just when the balloons, read one after another, don't spell the line.
  claim if not balloons.is_empty() {
    result.any(fault => fault is :outdated(_, _, _)) == not breaks.reads_as(
      balloons.map(balloon => balloon.text.glyphs).flat_map(glyphs => glyphs),
      line.wording.chars,
    )
  }

  // A fault is in one of the balloons, and never asks it to say what it says already.
  claim every fault in result {
    match fault {
      :lost => true
      :wrong_speaker(piece) => piece < balloons.size
      :outdated(piece, start, end) =>
        piece < balloons.size and differs(line, start, end, balloons[piece].text.glyphs)
    }
  }

  // Each balloon that doesn't say its share of the line is told to say just that.
  claim if result.any(fault => fault is :outdated(_, _, _)) {
    any cuts: List<Size> {
      corrects_shares(result, line, balloons.map(balloon => balloon.text.glyphs), cuts)
    }
  }

  if balloons.is_empty() { return [:lost] }
  speaker_faults(line, balloons)
    + wording_faults(line, balloons.map(balloon => balloon.text.glyphs))
}

spec fn differs(line: Line, start: Size, end: Size, lettered: [Glyph]) -> Bool {
  start <= end <= line.wording.chars.size
    and not breaks.reads_as(lettered, line.wording.chars[start..end])
}

pub spec fn corrects_shares(
  faults: [Fault],
  line: Line,
  pieces: [List<Glyph>],
  cuts: [Size],
) -> Bool {
  cuts.size == pieces.size + 1
    and cuts[0] == 0
    and cuts[pieces.size] == line.wording.chars.size
    and (every piece in 0..pieces.size {
      cuts[piece] <= cuts[piece + 1] <= line.wording.chars.size
    })
    and every piece, glyphs in pieces {
      not differs(line, cuts[piece], cuts[piece + 1], glyphs)
        or faults.has(:outdated(piece, cuts[piece], cuts[piece + 1]))
    }
}

fn speaker_faults(line: Line, balloons: [Balloon]) -> List<Fault> {
  claim every fault in result {
    fault is :wrong_speaker(piece)
      and piece < balloons.size
      and balloons[piece].speaker.key != line.speaker.key
  }

  claim every piece, balloon in balloons {
    if balloon.speaker.key != line.speaker.key { result.has(:wrong_speaker(piece)) }
  }

  var faults = List<Fault>()
  for piece, balloon in balloons {
    if balloon.speaker.key != line.speaker.key { faults.push(:wrong_speaker(piece)) }
  }

  faults
}

fn wording_faults(line: Line, pieces: [List<Glyph>]) -> List<Fault> {
  require pieces.size > 0
  claim every fault in result {
    fault is :outdated(piece, start, end)
      and piece < pieces.size
      and differs(line, start, end, pieces[piece])
  }

  claim result.is_empty() == breaks.reads_as(pieces.flat_map(piece => piece), line.wording.chars)
  claim if not result.is_empty() {
    any cuts: List<Size> { corrects_shares(result, line, pieces, cuts) }
  }

  var faults = List<Fault>()
  if breaks.says(pieces.flat_map(piece => piece), line.wording.chars) { return faults }

  cuts = shares.cuts(line.wording, pieces)
  for piece, glyphs in pieces {
    invariant every done in 0..piece {
      not differs(line, cuts[done], cuts[done + 1], pieces[done])
        or faults.has(:outdated(done, cuts[done], cuts[done + 1]))
    }

    invariant if faults.is_empty() {
      breaks.reads_as(pieces[..piece].flat_map(each => each), line.wording.chars[..cuts[piece]])
    }

    start = cuts[piece]
    end = cuts[piece + 1]
    proof breaks.reads_on(
      pieces[..piece].flat_map(each => each),
      line.wording.chars[..start],
      glyphs,
      line.wording.chars[start..end],
    )
    if not breaks.says(glyphs, line.wording.chars[start..end]) {
      faults.push(:outdated(piece, start, end))
    }
  }

  faults
}
