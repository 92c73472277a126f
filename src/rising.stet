// Finds the most items that can stay where they are, if a list has to be put in order.

// Returns the positions of a longest subsequence whose values strictly rise.
pub fn longest(values: [Int]) -> List<Size> {
  claim every at in result { at < values.size }
  claim every later in 0..result.size {
    every earlier in 0..later {
      result[earlier] < result[later] and values[result[earlier]] < values[result[later]]
    }
  }

  // `ends[n]` is where the subsequence of n + 1 items with the lowest last value ends.
  var ends = List<Size>(), previous = List<Size?>()
  for at, value in values {
    invariant previous.size == at and every end in ends { end < at }
    invariant every later, link in previous {
      if link is some(earlier) { earlier < later and values[earlier] < values[later] }
    }

    size = ends.partition_point(end => values[end] < value)
    previous.push(if size == 0 { none } else { ends[size - 1] })
    if size == ends.size { ends.push(at) } else { ends[size] = at }
  }

  var positions = List<Size>(), next: Size? = ends.last()
  while next is some(at) {
    invariant every later in positions { later < values.size }
    invariant if next is some(earlier) {
      earlier < values.size
        and every later in positions { earlier < later and values[earlier] < values[later] }
    }

    positions.push(at)
    next = previous[at]
  }

  positions.reversed()
}

expect longest([0, 5, 1, 2, 4, 3]) == [0, 2, 3, 5]

test "no rising subsequence is longer" (values: List<Int>) {
  var sizes = List<Int>()
  for value in values {
    var best = 0
    for at, size in sizes {
      if values[at] < value { best = max(best, size) }
    }

    sizes.push(best + 1)
  }

  found = longest(values)
  expect found.size == (sizes.max() else 0)
  for n in 1..found.size {
    expect found[n - 1] < found[n] and values[found[n - 1]] < values[found[n]]
  }
}
