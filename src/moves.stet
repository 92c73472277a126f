// Pairs lines with balloons wherever those are, so that a line in the wrong place isn't taken for a
// lost one.
part of matching

fn Matcher.has_guessed_place(self, balloon: Size) -> Bool {
  @guessed.has((@stops[balloon].page, @stops[balloon].group))
}

// A place that's only a guess is no reason to settle for another speaker or other words. So a line
// that did so starts again, as though it had moved.
fn Matcher.release_guesses(edit self) {
  for line in 0..@lines.size {
    pieces = @pairing.pieces[line]
    if not pieces.any(piece => @has_guessed_place(piece)) { continue }
    is_faithful = @spells(line, pieces) and pieces.all(piece => @has_speaker(line, piece))
    if not is_faithful { @pairing.release(line) }
  }
}

// Pairs the lines that are left with close runs anywhere, the best match first.
fn Matcher.pair_moved(edit self) {
  homes = @homes()
  var candidates = List<(Size, Move)>()
  for line in 0..@lines.size {
    if @is_unpaired(line) and @best_move(line, homes[line]) is some(move) {
      candidates.push((line, move))
    }
  }

  var waiting = List<Size>()
  for (line, _) in candidates.sorted_by(((_, move)) => move.demerits) {
    // A better match may have taken its balloons since.
    move = @best_move(line, homes[line]) else continue

    // Where places are guessed, a balloon's own speaker hasn't had first choice of it yet.
    if move.balloons.any(
      balloon => @has_guessed_place(balloon) and not @has_speaker(line, balloon)
    ) {
      waiting.push(line)
    } else {
      @pair_run(line, move.balloons, :close)
    }
  }

  for line in waiting {
    if @best_move(line, homes[line]) is some(move) { @pair_run(line, move.balloons, :close) }
  }
}

// The lower the demerits, the better the match.
data Move { balloons: List<Size>, demerits: (Int, Int) }

fn Matcher.best_move(self, line: Size, home: Home) -> Move? {
  wanted = @lines[line].wording.chars
  may_be_far = is_distinctive(wanted)
  var comparison = Comparison(wanted), best: Move? = none
  for first in 0..@stops.size {
    if not may_be_far and not @is_near(home, first) { continue }
    @each_run(line, edit comparison, first, run => {
      if Standard.close.score(run) is some(score) {
        demerits = (-score, home.distance(first))
        if best is not some(rival) or demerits < rival.demerits {
          best = Move { balloons: numbers(first, first + run.count), demerits }
        }
      }
    })
  }

  best
}
