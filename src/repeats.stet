// Lines with the same speaker and words can trade balloons. This hands them out so that none looks
// out of order just because of which pass found it.
part of matching

// `heir` could have the balloons that `owner` has now. They may be the same line.
data Trade { owner: Size, heir: Size }

fn Matcher.uncross_repeats(edit self) {
  repeats = @repeats()
  var heir_of = Map<Size, Size>(), taken = Set<Size>()
  for trade in @trades_in_order(repeats) {
    if not heir_of.has(trade.owner) and taken.add(trade.heir) { heir_of[trade.owner] = trade.heir }
  }

  for lines in repeats {
    owners = lines.sorted_by(line => @pairing.pieces[line][0])

    // The rest have to move whichever lines they go to, so they're handed out in reading order.
    left = lines.filter(line => not taken.has(line))
    for at, owner in owners.filter(owner => not heir_of.has(owner)) { heir_of[owner] = left[at] }

    heirs = @sorted_within_tangles(owners.map(owner => Trade { owner, heir: heir_of[owner] }))
    pieces = owners.map(owner => copy @pairing.pieces[owner])
    for line in lines { @pairing.release(line) }
    for at, heir in heirs { @pairing.append(heir, pieces[at]) }
  }
}

// The heirs of some trades that are in reading order. Unclear panels aren't judged against one
// another, so repeats that crossed between them could hide a swap.
fn Matcher.sorted_within_tangles(self, trades: [Trade]) -> List<Size> {
  trades.chunks_by(trade => @first_stop(trade.owner).group_id()).flat_map(in_group => {
    heirs = in_group.map(trade => trade.heir)
    panels = Set.of(in_group.map(trade => @first_stop(trade.owner).panel))
    if panels.size > 1 { heirs.sorted() } else { heirs }
  })
}

fn Matcher.first_stop(self, line: Size) -> read Stop { @stops[@pairing.pieces[line][0]] }

// The paired lines, grouped by their speaker and words.
fn Matcher.repeats(self) -> List<List<Size>> {
  var groups = Map<(Text, List<Char>), List<Size>>()
  for at, line in @lines {
    if @is_unpaired(at) { continue }
    groups.get_or_insert((line.speaker.key, line.wording.chars), []).push(at)
  }

  groups.values()
}

// The trades that leave the most balloons in order. Each balloon offers every rank that a trade
// could give it, from the highest down, so a rising subsequence takes at most one of them.
fn Matcher.trades_in_order(self, repeats: [List<Size>]) -> List<Trade> {
  var group_of = Map<Size, Size>()
  for group, lines in repeats {
    for line in lines { group_of[line] = group }
  }

  var trades = List<Trade>(), ranks = List<Int>()
  for balloon, line in @pairing.line_of {
    owner = line else continue
    piece = @pairing.pieces[owner].find(balloon) else panic("a line lists its balloons")
    for _, heir in reverse repeats[group_of[owner]] {
      trades.push(Trade { owner, heir })
      ranks.push(heir * @stops.size + piece)
    }
  }

  rising.longest(ranks).map(at => trades[at])
}
