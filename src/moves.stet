// Looks for a line's balloons wherever they are, so that a line in the wrong place isn't taken for
// a lost one.
part of matching

// A close run for a line that has none at its home. The lower the demerits, the better the match.
data Move { line: Size, home: Home, balloons: List<Size>, demerits: (Int, Int) }

// The best move for each unpaired line that has one, the best match first. Several may want the
// same balloons.
fn Matcher.moves(self) -> List<Move> {
  var moves = List<Move>()
  for line, home in @homes() {
    if @is_unpaired(line) and @best_move(line, home) is some(move) { moves.push(move) }
  }

  moves.sort_by(move => move.demerits)
  moves
}

fn Matcher.pair_move(edit self, move: Move) { @pair_run(move.line, move.balloons, :close) }

// It only considers balloons that are still free.
fn Matcher.best_move(self, line: Size, home: Home) -> Move? {
  wanted = @lines[line].wording.chars
  may_be_far = is_distinctive(wanted)
  var comparison = Comparison(wanted), best: Move? = none
  for first in 0..@stops.size {
    if not may_be_far and not @is_near(home, first) { continue }
    @each_run(line, edit comparison, first, run => {
      if Standard.close.score(run) is some(score) {
        demerits = (-score, home.distance(first))
        if best is not some(rival) or demerits < rival.demerits {
          best = Move { line, home, balloons: numbers(first, first + run.count), demerits }
        }
      }
    })
  }

  best
}
