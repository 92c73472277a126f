// Gathers the pieces of a line that aren't in one run, because another balloon interrupts them,
// they're swapped, or one of them was rewritten.
part of matching

// A free balloon, and where it would go among a line's pieces. Lower demerits are better.
data Piece { balloon: Size, position: Size, demerits: (Int, Int, Int) }

fn Matcher.gather_pieces(edit self, standard: Standard) {
  homes = @homes()
  free = numbers(0, @stops.size).filter(balloon => @pairing.is_free(balloon))
  for line in 0..@lines.size {
    while @best_piece(line, homes[line], free, standard) is some(piece) {
      @pairing.insert(line, @position_for(line, piece), piece.balloon)
    }

    @keep_ends_in_place(line)
  }
}

// A reworded piece may be more like its share on the wrong side of a correct one, just because the
// share is smaller there. So it goes where it's read, unless that has less in common with the line.
fn Matcher.position_for(self, line: Size, piece: Piece) -> Size {
  pieces = @pairing.pieces[line]
  as_read = pieces.count(other => other < piece.balloon)
  if as_read == piece.position or not pieces.is_sorted() { return piece.position }

  var comparison = Comparison(@lines[line].wording.chars)
  if_left = @compare(edit comparison, with_piece(pieces, as_read, piece.balloon))
  if_moved = @compare(edit comparison, with_piece(pieces, piece.position, piece.balloon))
  if if_left.common < if_moved.common { piece.position } else { as_read }
}

fn with_piece(pieces: [Size], position: Size, balloon: Size) -> List<Size> {
  pieces[..position] + [balloon] + pieces[position..]
}

// Unless the pieces spell the line, the one that's read first stays first if it says the line's
// start, and likewise the last.
fn Matcher.keep_ends_in_place(edit self, line: Size) {
  wanted = @lines[line].wording.chars
  pieces = @pairing.pieces[line]
  [first, .., last] = pieces.sorted() else return
  if @spells(line, pieces) { return }

  opens = breaks.says_start(@glyphs(first), wanted)
  closes = breaks.says_end(@glyphs(last), wanted)
  in_order = pieces.sorted_by(piece => (not (opens and piece == first), closes and piece == last))
  @pairing.release(line)
  @pairing.append(line, in_order)
}

fn Matcher.best_piece(self, line: Size, home: Home, free: [Size], standard: Standard) -> Piece? {
  pieces = @pairing.pieces[line]
  var comparison = Comparison(@lines[line].wording.chars), best: Piece? = none
  so_far = @compare(edit comparison, pieces)
  if so_far.common == so_far.line_size { return none }

  for balloon in free {
    if not @pairing.is_free(balloon) { continue }
    is_likely = @is_likely_piece(line, home, balloon)
    if not is_likely and not @has_distinctive_text(balloon) { continue }

    needed_percent = if is_likely and standard == :rewritten {
      rewritten_percent
    } else {
      close_percent
    }

    for position in 0..=pieces.size {
      extended = with_piece(pieces, position, balloon)
      gain = @compare(edit comparison, extended).common - so_far.common
      fits = @adds_words(line, extended, position, gain, needed_percent)
        or (standard == :rewritten and @fills_room(line, extended, position, so_far))
      if not fits { continue }

      inversions = pieces[..position].count(other => other > balloon)
        + pieces[position..].count(other => other < balloon)
      demerits = (-gain, inversions, home.distance(balloon))
      if best is not some(rival) or demerits < rival.demerits {
        best = Piece { balloon, position, demerits }
      }
    }
  }

  best
}

// A few characters prove little, unless the balloon's place or its speaker backs them up.
fn Matcher.is_likely_piece(self, line: Size, home: Home, balloon: Size) -> Bool {
  (@has_speaker(line, balloon) and @is_near(home, balloon))
    or @pairing.pieces[line].any(piece => (piece - balloon).abs() == 1)
}

// Whether the new piece at `position`, which adds `gain` common characters, has words that the line
// was missing.
fn Matcher.adds_words(
  self,
  line: Size,
  pieces: [Size],
  position: Size,
  gain: Int,
  needed_percent: Int,
) -> Bool {
  wanted = @lines[line].wording
  glyphs = @glyphs(pieces[position])
  if gain == 0 or 2 * gain < glyphs.size { return false }

  is_quoted = gain >= glyphs.size and has_part(wanted.chars, glyphs)
  if pieces.size == 1 {
    return is_quoted and (3 * gain >= wanted.size() or @has_distinctive_text(pieces[position]))
  }

  if is_quoted { return true }

  likeness.of(@shares_of(line, pieces)[position], glyphs).percent() >= needed_percent
}

// Whether the new piece could be an outdated part of the line: the same speaker says it right
// beside another piece, and the line is longer than its other pieces by about that much.
fn Matcher.fills_room(self, line: Size, pieces: [Size], position: Size, others: Likeness) -> Bool {
  balloon = pieces[position]
  is_beside = (position > 0 and pieces[position - 1] == balloon - 1)
    or (position + 1 < pieces.size and pieces[position + 1] == balloon + 1)
  room = others.line_size - others.lettered_size
  is_beside and @has_speaker(line, balloon) and room > 0 and 2 * room >= @glyphs(balloon).size
}
