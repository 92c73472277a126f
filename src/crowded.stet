// The rule for unclear panels that are too crowded to compare with the script, so that their order
// is only a guess. A guessed place is no reason to settle for another speaker or other words. So a
// line that did is paired again as though it had moved, and a balloon there is offered to its own
// speaker's lines first.
part of matching

// If nothing was guessed, this just pairs the lines that have moved, the best match first.
fn Matcher.pair_moved_or_guessed(edit self, guessed: Set<GroupId>) {
  for line in 0..@lines.size {
    if @settled_for_guess(line, guessed) { @pairing.release(line) }
  }

  var put_off = List<Move>()
  for hoped in @moves() {
    // A better match may have taken its balloons since.
    move = @best_move(hoped.line, hoped.home) else continue
    if @gives_way(move, guessed) { put_off.push(move) } else { @pair_move(move) }
  }

  for hoped in put_off {
    if @best_move(hoped.line, hoped.home) is some(move) { @pair_move(move) }
  }
}

fn Matcher.settled_for_guess(self, line: Size, guessed: Set<GroupId>) -> Bool {
  pieces = @pairing.pieces[line]
  pieces.any(piece => guessed.has(@stops[piece].group_id()))
    and not (@spells(line, pieces) and pieces.all(piece => @has_speaker(line, piece)))
}

// Whether the move wants a balloon whose own speaker hasn't had first choice of it.
fn Matcher.gives_way(self, move: Move, guessed: Set<GroupId>) -> Bool {
  move.balloons.any(balloon => {
    guessed.has(@stops[balloon].group_id()) and not @has_speaker(move.line, balloon)
  })
}
