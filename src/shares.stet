// Divides a line among the balloons that it spans, so that each can be told what it should say.
// `closest_cuts` compares the balloons with the line, and `cuts` mends its answer for the letterer,
// so each ends words in its own way (edges.stet).
import ./breaks { Glyph }
import ./edges
import ./likeness
import ./wording { Wording }

// Returns one more cut than there are pieces. Piece n should say the characters of the line from
// cut n to cut n + 1. A piece that says its closest share keeps it, and what lies between such
// pieces is divided where a letterer could divide it.
pub fn cuts(line: Wording, pieces: [List<Glyph>]) -> List<Size> {
  require pieces.size > 0

  // Every character of the line goes to exactly one piece.
  claim result.size == pieces.size + 1 and result[0] == 0 and result[pieces.size] == line.chars.size
  claim every at in 0..pieces.size { result[at] <= result[at + 1] <= line.chars.size }

  closest = closest_cuts(line, pieces)
  is_right = List.filled_by(pieces.size, at => {
    not pieces[at].is_empty() and breaks.says(pieces[at], line.chars[closest[at]..closest[at + 1]])
  })

  var found: List<Size> = [0]
  for end in 1..=pieces.size {
    invariant 0 < found.size <= end and found[0] == 0 and found[found.size - 1] <= closest[end - 1]
    invariant found.is_sorted()

    if end < pieces.size and not is_right[end - 1] and not is_right[end] { continue }
    for at in found.size - 1..end - 1 {
      invariant found.size == at + 1 and found[at] <= closest[end] and found.is_sorted()

      found.push(neatest_cut(line, found[at], closest[end], pieces[at..end]))
    }

    found.push(closest[end])
  }

  found
}

// How well a cut suits the letterer. Each field outranks those below it, and more is better.
data Neatness {
  both_sides_have_words: Bool,
  every_balloon_has_words: Bool,
  kept: Int,               // How many lettered characters stay.
  spares_a_balloon: Bool,  // One of the two beside the cut could stay as it is.
  is_preferred: Bool,
  cut: Size,  // Words that could go in either balloon go in the first.
}

Neatness is Ordered

// Where the first piece's share should end, if they all have to change to say `start..end`.
fn neatest_cut(line: Wording, start: Size, end: Size, pieces: [List<Glyph>]) -> Size {
  require start <= end
  claim start <= result <= end

  rest = pieces[1..].flat_map(piece => piece)
  kept = kept_by_cut(line.chars[start..end], pieces[0], rest)
  latest = latest_cut(line, start, end, pieces)
  choices = List.filled_by<Size>(end - start + 1, size => start + size)
    .filter(cut => cut == start or cut == end or may_divide(line, cut, pieces[0], pieces[1]))

  best = choices.max_by(cut => {
    (share, left) = (line.chars[start..cut], line.chars[cut..end])
    both_sides_have_words = is_enough(share, pieces[0]) and is_enough(left, rest)
    Neatness {
      both_sides_have_words,
      every_balloon_has_words: both_sides_have_words and cut <= latest,
      kept: kept[cut - start],
      spares_a_balloon: breaks.says(pieces[0], share) or breaks.says_start(pieces[1], left),
      is_preferred: edges.is_preferred_cut(line, cut),
      cut,
    }
  })

  best else panic("there's always a cut to choose")
}

// The last cut after the first piece that leaves words for each of the others, or else `start`.
fn latest_cut(line: Wording, start: Size, end: Size, pieces: [List<Glyph>]) -> Size {
  var cut = end
  for next in reverse 1..pieces.size {
    share_end = cut
    while cut > start
        and not (is_enough(line.chars[cut..share_end], pieces[next])
          and may_divide(line, cut, pieces[next - 1], pieces[next])) {
      cut -= 1
    }
  }

  cut
}

fn may_divide(line: Wording, cut: Size, before: [Glyph], after: [Glyph]) -> Bool {
  match edges.for_dividing(line, cut) {
    :visible => true
    :forbidden => false
    // The letterer has already ended or begun a balloon with that character.
    :hidden => before.last()?.char == line.chars[cut - 1] or after.first()?.char == line.chars[cut]
  }
}

// A share needs words, except that signs will do for a balloon that has only signs now.
fn is_enough(share: [Char], lettered: [Glyph]) -> Bool {
  share.any(char => not edges.is_sign(char))
    or (share.size > 0 and lettered.size > 0 and lettered.all(glyph => edges.is_sign(glyph.char)))
}

// The cuts that keep as many of the lettered characters as can be kept without breaking a word that
// the letterer left whole. They show how like the line each piece is, but may not suit lettering.
pub fn closest_cuts(line: Wording, pieces: [List<Glyph>]) -> List<Size> {
  require pieces.size > 0

  // Every character of the line goes to exactly one piece.
  claim result.size == pieces.size + 1 and result[0] == 0 and result[pieces.size] == line.chars.size
  claim every at in 0..pieces.size { result[at] <= result[at + 1] <= line.chars.size }

  lettered = pieces.flat_map(piece => piece)
  var found: List<Size> = [0], done = 0
  for at in 0..pieces.size - 1 {
    piece = pieces[at]
    done += piece.size
    found.push(closest_cut(line, found[at], piece, lettered[done..]))
  }

  found.push(line.chars.size)
  found
}

// How close a cut is to the lettering. Each field outranks those below it, and more is better. The
// last three decide where words go that are missing between two balloons.
data Closeness {
  keeps_words_whole: Bool,  // Or it splits one just where the letterer did.
  kept: Int,                // How many lettered characters stay.
  leaves_one_side: Bool,    // All that's before the cut, or all that's after it, is right as it is.
  is_preferred: Bool,
  cut: Size,
}

Closeness is Ordered

// Where the share of `piece` should end, if it begins at `start` and `rest` is lettered after it.
fn closest_cut(line: Wording, start: Size, piece: [Glyph], rest: [Glyph]) -> Size {
  claim start <= result <= line.chars.size

  remaining = line.chars[start..]
  kept = kept_by_cut(remaining, piece, rest)
  piece_end = breaks.end_in(piece, remaining)
  longest_rest = breaks.full_size(rest)

  size = List.filled_by(remaining.size + 1, size => size).find_max_by(size => {
    leaves_one_side = piece_end == size
      or (rest.size <= remaining.size - size <= longest_rest
        and breaks.says(rest, remaining[size..]))
    cut = start + size
    Closeness {
      keeps_words_whole: leaves_one_side or not edges.is_inside_compared_word(line, cut),
      kept: kept[size],
      leaves_one_side,
      is_preferred: edges.is_preferred_cut(line, cut),
      cut,
    }
  })

  start + (size else panic("there's always a cut to choose"))
}

// Item n is how many lettered characters stay if `piece` is to say `text[..n]`, and `rest` the
// rest.
fn kept_by_cut(text: [Char], piece: [Glyph], rest: [Glyph]) -> List<Int> {
  before = likeness.common_by_prefix(text, breaks.without_breaks(piece))
  after = likeness.common_by_prefix(text.reversed(), breaks.without_breaks(rest).reversed())
  List.filled_by(text.size + 1, size => before[size] + after[text.size - size])
}
