// Gathers the pieces of a line that aren't in one run, because another balloon interrupts them,
// they're swapped, or one of them was rewritten.
part of matching

// A free balloon that could join a line, with a slot for each position among the line's pieces.
// Lower demerits are better.
data Piece { balloon: Size, slots: List<Slot>, demerits: (Int, Int, Int) }

data Slot {
  position: Size,
  gain: Int,        // How many more characters the pieces would have in common with the line.
  inversions: Int,  // How many of them would be on the other side of it from where they're read.
  fits: Bool,       // Whether it would look like a part of the line there.
}

fn Matcher.gather_pieces(edit self, standard: Standard) {
  homes = @homes()
  free = numbers(0, @stops.size).filter(balloon => @pairing.is_free(balloon))
  for line in 0..@lines.size {
    while @best_piece(line, homes[line], free, standard) is some(piece) {
      @pairing.insert(line, piece.position_among(@pairing.pieces[line]), piece.balloon)
    }
  }
}

// The balloon that fits the line best in any slot. piece_order.stet decides where it goes.
fn Matcher.best_piece(self, line: Size, home: Home, free: [Size], standard: Standard) -> Piece? {
  var comparison = Comparison(@lines[line].wording.chars), best: Piece? = none
  so_far = @compare(edit comparison, @pairing.pieces[line])
  if so_far.common == so_far.line_size { return none }

  var slots = List<Slot>()
  for balloon in free {
    if not @pairing.is_free(balloon) { continue }
    is_likely = @is_likely_piece(line, home, balloon)
    if not is_likely and not @has_distinctive_text(balloon) { continue }

    needed_percent = if is_likely and standard == :rewritten {
      rewritten_percent
    } else {
      close_percent
    }

    slots.clear()
    var pieces = [balloon] + @pairing.pieces[line]
    for position in 0..pieces.size {
      if position > 0 { pieces.swap(position - 1, position) }
      gain = @compare(edit comparison, pieces).common - so_far.common
      fits = @adds_words(line, pieces, position, gain, needed_percent)
        or (standard == :rewritten and @fills_room(line, pieces, position, so_far))
      slots.push(Slot { position, gain, inversions: inversions(pieces, position), fits })
    }

    slot = best_slot(slots, each => each.fits) else continue
    demerits = (-slot.gain, slot.inversions, home.distance(balloon))
    if best is not some(rival) or demerits < rival.demerits {
      best = Piece { balloon, slots, demerits }
    }
  }

  best
}

fn inversions(pieces: [Size], position: Size) -> Int {
  balloon = pieces[position]
  pieces[..position].count(other => other > balloon)
    + pieces[position..].count(other => other < balloon)
}

fn best_slot(slots: [Slot], is_allowed: fn(Slot) -> Bool) -> Slot? {
  slots.filter(is_allowed).min_by(slot => (-slot.gain, slot.inversions))
}

// A few characters prove little, unless the balloon's place or its speaker backs them up.
fn Matcher.is_likely_piece(self, line: Size, home: Home, balloon: Size) -> Bool {
  (@has_speaker(line, balloon) and @is_near(home, balloon))
    or @pairing.pieces[line].any(piece => (piece - balloon).abs() == 1)
}

// Whether the new piece at `position`, which adds `gain` common characters, has words that the line
// was missing.
fn Matcher.adds_words(
  self,
  line: Size,
  pieces: [Size],
  position: Size,
  gain: Int,
  needed_percent: Int,
) -> Bool {
  wanted = @lines[line].wording
  glyphs = @glyphs(pieces[position])
  if gain == 0 or 2 * gain < glyphs.size { return false }

  is_quoted = gain >= glyphs.size and has_part(wanted.chars, glyphs)
  if pieces.size == 1 {
    return is_quoted and (3 * gain >= wanted.size() or @has_distinctive_text(pieces[position]))
  }

  if is_quoted { return true }

  likeness.of(@shares_of(line, pieces)[position], glyphs).percent() >= needed_percent
}

// Whether the new piece could be an outdated part of the line: the same speaker says it right
// beside another piece, and the line is longer than its other pieces by about that much.
fn Matcher.fills_room(self, line: Size, pieces: [Size], position: Size, others: Likeness) -> Bool {
  balloon = pieces[position]
  is_beside = (position > 0 and pieces[position - 1] == balloon - 1)
    or (position + 1 < pieces.size and pieces[position + 1] == balloon + 1)
  room = others.line_size - others.lettered_size
  is_beside and @has_speaker(line, balloon) and room > 0 and 2 * room >= @glyphs(balloon).size
}
