// A `read` row gives a new order to one stretch of a page's panels. The stretch runs from the first
// group that it names a panel of to the last.
import ./gutters { Group, members }
import ./orders

// The panels that a row has to name, besides the ones that it does.
pub fn left_out(order: [Group], named: Group) -> List<Size> {
  (start, end) = stretch_of(order, named)
  order[start..end].flat_map(group => group).filter(panel => not named.has(panel))
}

// Each panel that a row names gets a group of its own.
pub fn reorder(drawn: [Group], rows: [Group]) -> List<Group> {
  require every later, named in rows {
    every earlier in 0..later {
      every panel in rows[earlier] { not named.has(panel) }
    }
  }

  proved require every panel in members(drawn) { members(drawn).count_of(panel) == 1 }
  claim is_permutation(members(result), members(drawn))
  claim settles_whole_groups(drawn, rows, result)
  claim every named in rows { follows(result, named) }

  var order = copy drawn
  for done, named in rows {
    // Each claim holds of the rows so far, since no later row names their panels.
    invariant is_permutation(members(order), members(drawn))
    invariant settles_whole_groups(drawn, rows[..done], order)  // A row takes its groups whole.
    invariant every earlier in 0..done { follows(order, rows[earlier]) }

    order = reorder_one(order, named)
  }

  order
}

// Of any two panels that a row names, the first is in an earlier group.
pub spec fn follows(order: [Group], named: Group) -> Bool {
  every one in 0..order.size {
    every other in 0..order.size {
      every first in order[one] {
        every second in order[other] {
          if puts_before(named, first, second) { one < other }
        }
      }
    }
  }
}

pub spec fn puts_before(named: Group, first: Size, second: Size) -> Bool {
  named.find(first) is some(earlier) and named.find(second) is some(later) and earlier < later
}

// Each unclear group is either left alone and named by no row, or wholly named by one.
pub spec fn settles_whole_groups(drawn: [Group], rows: [Group], order: [Group]) -> Bool {
  (every group in order {
    if group.size > 1 {
      drawn.has(group) and every named in rows { names_none(named, group) }
    }
  })
    and every group in drawn {
      order.has(group) or any named in rows { names_all(named, group) }
    }
}

pub spec fn names_all(named: Group, group: Group) -> Bool {
  every panel in group { named.has(panel) }
}

pub spec fn names_none(named: Group, group: Group) -> Bool {
  every panel in group { not named.has(panel) }
}

fn reorder_one(order: [Group], named: Group) -> List<Group> {
  proved require every panel in members(order) { members(order).count_of(panel) == 1 }
  claim is_permutation(members(result), members(order))
  claim every group in result {
    if group.size > 1 { order.has(group) and names_none(named, group) }
  }

  claim every group in order { result.has(group) or names_all(named, group) }
  claim follows(result, named)
  claim every other: Group {
    if names_none(named, other) and follows(order, other) { follows(result, other) }
  }

  (start, end) = stretch_of(order, named)
  if order[start..end].flat_map(group => group).sorted() != named.sorted() {
    panic("a row is refused unless it names each panel of its stretch once")
  }

  prove members(order)
    == members(order[..start]) + members(order[start..end]) + members(order[end..])
  prove is_permutation(members(order[start..end]), named)
  prove every panel in named { named.count_of(panel) == 1 }
  proof orders.found_in_place(named)
  order[..start] + one_by_one(named) + order[end..]
}

fn one_by_one(panels: Group) -> List<Group> {
  claim members(result) == panels
  claim result.size == panels.size and every at, group in result { group == [panels[at]] }

  var groups = List<Group>()
  for panel in panels { groups.push([panel]) }

  groups
}

fn stretch_of(order: [Group], named: Group) -> (Size, Size) {
  claim result.0 < result.1 <= order.size
  claim every at, group in order { result.0 <= at < result.1 or names_none(named, group) }

  is_named = order.map(group => group.any(panel => named.has(panel)))
  (some(first), some(last)) = (is_named.find(true), is_named.find_last_where(each => each))
    else panic("a row names panels of its page")

  (first, last + 1)
}
