// Puts a line's gathered pieces in the order of its words. Any that end up out of their reading
// order get an order correction, so both rules here favor that order.
part of matching

// A reworded piece may only fit on the wrong side of a correct one, just because its share is
// smaller there. So while the pieces are in their reading order, it may also go where it's read.
fn Piece.position_among(self, pieces: [Size]) -> Size {
  best = best_slot(@slots, slot => slot.fits or (slot.inversions == 0 and pieces.is_sorted()))
    else panic("a piece fits somewhere")
  best.position
}

// Unless a line's pieces spell it, the one that's read first stays first if it says the line's
// start, and likewise the last. That can only be judged once they've all been gathered.
fn Matcher.keep_ends_in_place(edit self) {
  for line in 0..@lines.size {
    wanted = @lines[line].wording.chars
    pieces = @pairing.pieces[line]
    [first, .., last] = pieces.sorted() else continue
    if @spells(line, pieces) { continue }

    opens = breaks.says_start(@glyphs(first), wanted)
    closes = breaks.says_end(@glyphs(last), wanted)
    in_order = pieces.sorted_by(piece => (not (opens and piece == first), closes and piece == last))
    @pairing.release(line)
    @pairing.append(line, in_order)
  }
}
