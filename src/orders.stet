// Lemmas about an order, which is a list that has each of another list's positions once.

pub proof fn keeps_items<T: Exact>(items: [T], order: [Size]) {
  require is_permutation(order, range_list(0, items.size))
  claim every at in order { at < items.size }
  claim is_permutation(order.map(at => items[at]), items)
}

pub proof fn range_has_each_once(count: Int) {
  claim every at in 0..count { range_list(0, count).count_of(at) == 1 }
}

pub proof fn has_each_once(order: [Int], count: Int) {
  require every at in order { 0 <= at < count }
  require every at in 0..count { order.count_of(at) == 1 }
  claim is_permutation(order, range_list(0, count))

  range_has_each_once(count)
}

pub proof fn found_in_place(order: [Size]) {
  require every at in order { order.count_of(at) == 1 }
  claim every place, at in order { order.find_where(each => each == at) == some(place) }

  if order.size > 0 { found_in_place(order[..order.size - 1]) }
}
