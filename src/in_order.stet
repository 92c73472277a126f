// Pairs lines with balloons that come in the same order as they do.
part of matching

// The lines and the balloons between two balloons that are already paired and in order.
data Gap { first_line: Size, end_line: Size, first_balloon: Size, end_balloon: Size }

fn Matcher.pair_in_order(edit self, standard: Standard) {
  for gap in @gaps() {
    for (line, run) in @best_alignment(gap, standard) { @pair_run(line, run, standard) }
  }
}

// Only the gaps that have lines in them.
fn Matcher.gaps(self) -> List<Gap> {
  var gaps = List<Gap>(), first_line = 0, first_balloon = 0
  for balloon in @pairing.most_in_order(numbers(0, @stops.size)) {
    line = @pairing.line_of[balloon] else panic("a balloon that's in order is paired")
    gaps.push(Gap { first_line, end_line: line, first_balloon, end_balloon: balloon })
    first_line = line + 1
    first_balloon = balloon + 1
  }

  gaps.push(Gap { first_line, end_line: @lines.size, first_balloon, end_balloon: @stops.size })
  gaps.filter(gap => gap.first_line < gap.end_line)
}

// How the best alignment of some lines with some balloons ends.
type Ending = skip_line | skip_balloon | run_of(u32)

// The runs with the highest total score, among those that keep the order of the lines.
fn Matcher.best_alignment(self, gap: Gap, standard: Standard) -> List<(Size, List<Size>)> {
  lines = numbers(gap.first_line, gap.end_line).filter(line => @is_unpaired(line))
  width = gap.end_balloon - gap.first_balloon

  // `scores[n]` is the best total for the lines so far and the gap's first n balloons.
  var scores = List.filled(width + 1, 0), endings = List<List<Ending>>()
  for line in lines {
    var comparison = Comparison(@lines[line].wording.chars)
    var next = copy scores, ending = List.filled(width + 1, Ending.skip_line)
    for start in 0..width {
      @each_run(line, edit comparison, gap.first_balloon + start, run => {
        end = start + run.count
        if standard.score(run) is some(score) and scores[start] + score > next[end] {
          next[end] = scores[start] + score
          ending[end] = :run_of(u32(run.count))
        }
      })

      if next[start] >= next[start + 1] and next[start] > scores[start + 1] {
        next[start + 1] = next[start]
        ending[start + 1] = :skip_balloon
      }
    }

    scores = next
    endings.push(ending)
  }

  var found = List<(Size, List<Size>)>(), end = width
  for at, line in reverse lines {
    while endings[at][end] is :skip_balloon { end -= 1 }
    if endings[at][end] is :run_of(count) {
      end -= count
      found.push((line, numbers(gap.first_balloon + end, gap.first_balloon + end + count)))
    }
  }

  found
}
