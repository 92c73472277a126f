// The balloons are given by their turns, in the script's order.
fn reports(turns: [Int]) -> List<Text> {
  marks = List.filled_by(turns.size, at => Mark { balloon: at, turn: turns[at], rank: at })
  find(marks).map(each => match each {
    :too_early(mark, after) => "{mark.balloon} after {after.balloon}"
    :too_late(mark, before) => "{mark.balloon} before {before.balloon}"
  })
}

test "only the stray balloon is blamed, and it's sent to its place" {
  expect reports([1, 2, 3, 0, 4]) == ["3 after 2"]
  expect reports([0, 4, 1, 2, 3]) == ["1 before 2"]
}

test "balloons that share a turn are only out of order against others" {
  expect reports([0, 1, 1, 1, 2]).is_empty()
  expect reports([0, 2, 1, 1, 2]) == ["1 before 2"]
}

type Turn = Int where 0 <= it <= 5

test "any turns can be judged" (turns: List<Turn>) {
  expect reports(turns.map(turn => Int(turn))).is_empty() == turns.is_sorted()
}
