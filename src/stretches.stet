// A `read` row gives a new order to one stretch of a page's panels. The stretch runs from the first
// group that it names a panel of to the last.
import ./gutters { Group }

// The panels that a row has to name, besides the ones that it does.
pub fn left_out(order: [Group], named: Group) -> List<Size> {
  (start, end) = stretch_of(order, named)
  order[start..end].flat_map(group => group).filter(panel => not named.has(panel))
}

// Each panel that a row names gets a group of its own.
pub fn reorder(take drawn: List<Group>, rows: [Group]) -> List<Group> {
  var order = drawn
  for named in rows { order = reorder_one(order, named) }
  order
}

fn reorder_one(order: [Group], named: Group) -> List<Group> {
  (start, end) = stretch_of(order, named)
  if order[start..end].flat_map(group => group).sorted() != named.sorted() {
    panic("a row that doesn't name each panel of its stretch once was refused")
  }

  order[..start] + named.map(panel => List.filled(1, panel)) + order[end..]
}

fn stretch_of(order: [Group], named: Group) -> (Size, Size) {
  is_named = order.map(group => group.any(panel => named.has(panel)))
  (some(first), some(last)) = (is_named.find(true), is_named.find_last_where(each => each))
    else panic("a row names panels of its page")

  (first, last + 1)
}
