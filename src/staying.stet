// Chooses the most balloons that can stay where they are. Where the whole order is sure, they're a
// longest rising subsequence of the ranks, and this search extends the one in rising.stet.
//
// The balloons divide into *blocks*, which are surely read one after another. A block with several
// balloons divides into *strands*, which may be read in any order, and each of those into blocks.
import ./misplacement { RankedBalloon }

pub fn most(balloons: [RankedBalloon]) -> List<RankedBalloon> {
  most_of_sorted(balloons.sorted_by(ranked => {
    turn = ranked.turn
    (turn.page, turn.group else -1, turn.panel else -1, turn.position)
  }))
}

fn most_of_sorted(balloons: [RankedBalloon]) -> List<RankedBalloon> {
  blocks = blocks_of(balloons)
  search = Search(blocks)
  var kept = List<RankedBalloon>(), next: Size? = search.ends.last()
  while next is some(at) {
    choice = search.choices[at]
    block = blocks[choice.block]
    if block.size == 1 {
      kept.extend(block)
    } else {
      for strand in strands_of(block) {
        kept.append(
          most_of_sorted(strand.filter(ranked => choice.low <= ranked.rank <= choice.high))
        )
      }
    }

    next = choice.previous
  }

  kept
}

// A block is a page that has a stray balloon, a tangle of panels, or just one balloon.
fn blocks_of(balloons: [RankedBalloon]) -> List<[RankedBalloon]> {
  var blocks = List<[RankedBalloon]>()
  for on_page in balloons.chunks_by(ranked => ranked.turn.page) {
    if on_page.any(ranked => ranked.turn.group is none) {
      blocks.push(on_page)
      continue
    }

    for in_group in on_page.chunks_by(ranked => ranked.turn.group) {
      panel = in_group[0].turn.panel
      if panel is none or in_group.any(ranked => ranked.turn.panel != panel) {
        blocks.push(in_group)
      } else {
        blocks.append(in_group.chunks(1).list())
      }
    }
  }

  blocks
}

// A balloon whose place is unsure is a strand by itself. Those are sorted first.
fn strands_of(block: [RankedBalloon]) -> List<[RankedBalloon]> {
  strays = block.count(ranked => ranked.turn.group is none)
  if strays > 0 { return block[..strays].chunks(1).list() + [block[strays..]] }

  split = block.count(ranked => ranked.turn.panel is none)
  block[..split].chunks(1).list() + block[split..].chunks_by(ranked => ranked.turn.panel)
}

// To keep all that can be kept of a block's ranks from `low` to `high`, after an earlier choice.
data Choice { block: Size, low: Int, high: Int, previous: Size? }

// `ends[n]` is the choice that keeps n + 1 balloons with the lowest last rank.
type Search { choices: List<Choice> = [], ends: List<Size> = [] }

fn Search.new(blocks: [[RankedBalloon]]) -> Search {
  var search = Search {}
  for at, block in blocks { search.add(at, block) }
  search
}

fn Search.add(edit self, block_at: Size, block: [RankedBalloon]) {
  var starts = block.map(ranked => (@most_below(ranked.rank), ranked.rank))
  starts.sort()
  starts.dedup_by(((size, _)) => size)

  // The longest goes first, since it leaves the ends that the shorter ones build on as they were.
  for _, (size, low) in reverse starts {
    previous: Size? = if size == 0 { none } else { @ends[size - 1] }
    for added, high in last_ranks(block, low) {
      @offer(size + added, Choice { block: block_at, low, high, previous })
    }
  }
}

fn Search.most_below(self, rank: Int) -> Size {
  @ends.partition_point(end => @choices[end].high < rank)
}

fn Search.offer(edit self, end: Size, choice: Choice) {
  if end == @ends.size {
    @ends.push(@choices.size)
  } else if choice.high < @choices[@ends[end]].high {
    @ends[end] = @choices.size
  } else {
    return
  }

  @choices.push(choice)
}

// Item n is the lowest last rank of n + 1 balloons in the block that can stay, with none below
// `low`.
fn last_ranks(block: [RankedBalloon], low: Int) -> List<Int> {
  if block is [only] { return [only.rank] }

  strands_of(block)
    .flat_map(strand => {
      balloons = strand.filter(ranked => ranked.rank >= low)
      search = Search(blocks_of(balloons))
      search.ends.map(end => search.choices[end].high)
    })
    .sorted()
}
