const sample: List<Group> = [[5], [3, 4], [2], [0, 1], [6]]

test left_out {
  sample, [4, 3]    => []
  sample, [2, 3, 4] => []
  sample, [5, 3]    => [4]
  sample, [2, 5]    => [3, 4]
  sample, [0, 4]    => [3, 2, 1]
}

test reorder {
  sample, []                     => sample
  sample, [[2, 4, 3]]            => [[5], [2], [4], [3], [0, 1], [6]]
  sample, [[0, 6, 1], [4, 5, 3]] => [[4], [5], [3], [2], [0], [6], [1]]
}
