// Puts rectangles in reading order by cutting along the gutters between them: into tiers from top
// to bottom, and each tier from right to left.
import ./rects { Rect, Span }

// The positions of some of the rectangles in their list.
pub type Group = List<Size>

// A gutter may be narrower than nothing, by `percent` of the smaller neighbor. That allows for
// sloppy measuring, or for the boxes around two panels that have a slanted gutter between them. The
// rest give no clear order, and only serve to find the likeliest.
table Gutter | percent: Int {
  straight   | 2
  slanted    | 20
  overlapped | 40
  sunken     | 60
  buried     | 80
}

// Tiers that overlap a little may be staggered columns instead, which rectangles can't show.
pub type Aim =
  | sure    // Any of them that could be are unclear. That's for panels, which can be flagged.
  | likely  // They're taken for tiers, unless a straight gutter runs down through them all.

// Returns every rectangle once, in reading order. Each is in a group of its own, except that those
// with no clear order among themselves share one, where they're in the likeliest order.
pub fn reading_order(boxes: [Rect], aim: Aim = :sure) -> List<Group> {
  claim is_permutation(members(result), range_list(0, boxes.size))

  var order = List<Group>()
  if not boxes.is_empty() {
    add_in_order(edit order, boxes, List.filled_by(boxes.size, at => at), aim)
  }

  order
}

pub spec fn members(groups: [Group]) -> [Size] { groups.flat_map(group => group) }

pub proof fn one_group_each(groups: [Group]) {
  require every at in members(groups) { members(groups).count_of(at) == 1 }
  claim every later in 0..groups.size {
    every earlier in 0..later {
      every at in groups[earlier] { not groups[later].has(at) }
    }
  }

  if groups.size > 0 { one_group_each(groups[..groups.size - 1]) }
}

fn add_in_order(edit order: List<Group>, boxes: [Rect], group: Group, aim: Aim) {
  claim is_permutation(members(order), members(old order) + group)

  parts = divide(boxes, group, aim)
  if parts.size == 1 {
    order.push(likeliest_order(boxes, group))
  } else {
    add_parts(edit order, boxes, parts, aim)
  }
}

fn add_parts(edit order: List<Group>, boxes: [Rect], parts: [Group], aim: Aim) {
  claim is_permutation(members(order), members(old order) + members(parts))

  for at, part in parts {
    invariant is_permutation(members(order), members(old order) + members(parts[..at]))

    add_in_order(edit order, boxes, part, aim)
  }
}

// Cuts a group that has no clear order where it overlaps least. If that doesn't settle it, the one
// that begins nearest the top right goes first.
fn likeliest_order(boxes: [Rect], group: Group) -> Group {
  claim is_permutation(result, group)

  for gutter in [Gutter.slanted, :overlapped, :sunken, :buried] {
    across = tiers(boxes, group, gutter)
    down = columns(boxes, group, gutter)
    if across.size > 1 and down.size > 1 and disagree(across, down) { break }
    parts = if across.size > 1 { across } else { down }
    if parts.size > 1 {
      var order = List<Group>()
      add_parts(edit order, boxes, parts, :likely)
      return order.flat_map(each => each)
    }
  }

  group.sorted_by(at => boxes[at].from_top_right())
}

// Returns the group whole if there's no clear place to cut it.
fn divide(boxes: [Rect], group: Group, aim: Aim) -> List<Group> {
  claim is_permutation(members(result), group)

  straight_tiers = tiers(boxes, group, :straight)
  if straight_tiers.size > 1 { return straight_tiers }

  slanted_tiers = tiers(boxes, group, :slanted)
  if slanted_tiers.size == 1 { return join_grids(boxes, columns(boxes, group, :slanted)) }

  match aim {
    :sure => join_staggered(boxes, slanted_tiers)
    :likely if disagree(slanted_tiers, columns(boxes, group, :straight)) => [group]
    :likely => slanted_tiers
  }
}

// Joins each run of tiers that would be read in another order if it were columns.
fn join_staggered(boxes: [Rect], all_tiers: [Group]) -> List<Group> {
  claim members(result) == members(all_tiers)

  var blocks = List<Group>(), block_end = 0
  for at, tier in all_tiers {
    invariant members(blocks) == members(all_tiers[..at])

    if edit blocks.last() is some(block) and at < block_end {
      block.extend(tier)
    } else {
      blocks.push(tier)
      block_end = at + 1
    }

    for end in reverse block_end + 1..=all_tiers.size {
      run = all_tiers[at..end]
      if disagree(run, columns(boxes, run.flat_map(each => each), :slanted)) {
        block_end = end
        break
      }
    }
  }

  blocks
}

// A grid beside a tall panel is still read a tier at a time, so its columns have to stay together.
fn join_grids(boxes: [Rect], all_columns: [Group]) -> List<Group> {
  claim members(result) == members(all_columns)

  var blocks = List<Group>()
  for at, column in all_columns {
    invariant members(blocks) == members(all_columns[..at])

    if edit blocks.last() is some(block) and tiers(boxes, block + column, :slanted).size > 1 {
      block.extend(column)
    } else {
      blocks.push(column)
    }
  }

  blocks
}

// Whether some rectangle comes before another in one division, and after it in the other.
fn disagree(first: [Group], second: [Group]) -> Bool {
  var part_in_second = Map<Size, Size>()
  for number, part in second {
    for at in part { part_in_second[at] = number }
  }

  not first.flat_map(part => part.map(at => part_in_second[at]).sorted()).is_sorted()
}

fn tiers(boxes: [Rect], group: Group, gutter: Gutter) -> List<Group> {
  cut(group, gutter, at => boxes[at].downward())
}

fn columns(boxes: [Rect], group: Group, gutter: Gutter) -> List<Group> {
  cut(group, gutter, at => boxes[at].leftward())
}

// Cuts wherever a gutter runs all the way across the group.
fn cut(group: Group, gutter: Gutter, span_of: fn(Size) -> Span) -> List<Group> {
  claim is_permutation(members(result), group)

  sorted = group.sorted_by(at => span_of(at).double_middle())
  spans = sorted.map(at => span_of(at))
  var parts = List<Group>(), start = 0, reach = 0
  for at, span in spans {
    invariant start <= at and members(parts) == sorted[..start]
    invariant reach <= max(spans.size - 1, 0) and (start == at or reach >= at)

    // No cut can come between this span and the last one that it isn't clear of.
    last_touched = spans.find_last_where(other => not is_clear_before(span, other, gutter))
    reach = max(reach, last_touched else panic("a span isn't clear of itself"))
    if reach == at {
      parts.push(sorted[start..at + 1])
      start = at + 1
    }
  }

  parts
}

fn is_clear_before(first: Span, second: Span, gutter: Gutter) -> Bool {
  100 * (first.end - second.start) <= gutter.percent * min(first.length(), second.length())
}
