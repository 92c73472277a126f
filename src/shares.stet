// Divides a line among the balloons that it spans, so that each can be told what it should say.
import ./breaks { Glyph }
import ./likeness
import ./wording { Wording }

// Returns one more cut than there are pieces. Piece n should say the characters of the line from
// cut n to cut n + 1. The cuts keep as many of the lettered characters as can be kept without
// breaking a word that the letterer left whole.
pub fn cuts(line: Wording, pieces: [List<Glyph>]) -> List<Size> {
  require pieces.size > 0

  // Every character of the line goes to exactly one piece.
  claim result.size == pieces.size + 1 and result[0] == 0 and result[pieces.size] == line.chars.size
  claim every at in 0..pieces.size { result[at] <= result[at + 1] <= line.chars.size }

  lettered = pieces.flat_map(piece => piece)
  var found: List<Size> = [0], done = 0
  for at in 0..pieces.size - 1 {
    piece = pieces[at]
    done += piece.size
    found.push(best_cut(line, found[at], piece, lettered[done..]))
  }

  found.push(line.chars.size)
  found
}

// Where the share of `piece` should end, if it begins at `start` and `rest` is lettered after it.
fn best_cut(line: Wording, start: Size, piece: [Glyph], rest: [Glyph]) -> Size {
  claim start <= result <= line.chars.size

  remaining = line.chars[start..]
  kept_before = likeness.common_by_prefix(remaining, breaks.joined(piece))
  kept_after =
    likeness.common_by_prefix(remaining.reversed(), breaks.joined(rest).reversed()).reversed()
  piece_end = breaks.end_in(piece, remaining)
  longest_rest = breaks.full_size(rest)

  // Words that are missing between two balloons could go in either. So prefer the cut that leaves
  // one side as it is, then one at a pause, and then the latest.
  size = List.filled_by(remaining.size + 1, size => size).find_max_by(size => {
    leaves_one_side = piece_end == size
      or (rest.size <= remaining.size - size <= longest_rest
        and breaks.says(rest, remaining[size..]))
    breaks_word = line.is_inside_word(start + size) and not leaves_one_side
    (
      not breaks_word,
      kept_before[size] + kept_after[size],
      leaves_one_side,
      line.is_pause(start + size),
      size,
    )
  })

  start + (size else panic("there's always a cut to choose"))
}
