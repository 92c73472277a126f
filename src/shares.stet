// Divides a line among the balloons that it spans, so that each can be told what it should say.
import ./likeness
import ./wording { Wording }

// Returns one more cut than there are pieces. Piece n should say the characters of the line from
// cut n to cut n + 1. The cuts keep as many of the lettered characters as can be kept without
// breaking a word that the letterer left whole.
pub fn cuts(line: Wording, pieces: [List<Char>]) -> List<Size> {
  require pieces.size > 0

  // Every character of the line goes to exactly one piece.
  claim result.size == pieces.size + 1 and result[0] == 0 and result[pieces.size] == line.chars.size
  claim every at in 0..pieces.size { result[at] <= result[at + 1] <= line.chars.size }

  lettered = pieces.flat_map(piece => piece)
  var found: List<Size> = [0], done = 0
  for at in 0..pieces.size - 1 {
    piece = pieces[at]
    done += piece.size
    found.push(best_cut(line, found[at], piece, lettered[done..]))
  }

  found.push(line.chars.size)
  found
}

// Where the share of `piece` should end, if it begins at `start` and `rest` is lettered after it.
fn best_cut(line: Wording, start: Size, piece: [Char], rest: [Char]) -> Size {
  claim start <= result <= line.chars.size

  remaining = line.chars[start..]
  kept_before = likeness.common_by_prefix(remaining, piece)
  kept_after = likeness.common_by_prefix(remaining.reversed(), rest.reversed()).reversed()

  // Words that are missing between two balloons could go in either. So prefer the cut that leaves
  // one side as it is, then one at a pause, and then the latest.
  size = List.filled_by(remaining.size + 1, size => size).find_max_by(size => {
    leaves_one_side = remaining[..size] == piece or remaining[size..] == rest
    breaks_word = line.is_inside_word(start + size) and not leaves_one_side
    (
      not breaks_word,
      kept_before[size] + kept_after[size],
      leaves_one_side,
      line.is_pause(start + size),
      size,
    )
  })

  start + (size else panic("there's always a cut to choose"))
}
