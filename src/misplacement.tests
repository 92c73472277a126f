import random { Rng }

// The balloons are given by their turns, in the script's order.
fn ranked_at(turns: [Turn]) -> List<RankedBalloon> {
  List.filled_by(turns.size, at => RankedBalloon { balloon: at, turn: turns[at], rank: at })
}

// Each balloon is in a panel of its own, and is given by that panel's group.
fn reports(groups: [Size]) -> List<Text> {
  turns =
    List.filled_by(groups.size, at => Turn { page: 0, group: groups[at], panel: at, position: 0 })
  find(ranked_at(turns)).map(each => match each {
    :too_early(mover, after) => "{mover.balloon} after {after.balloon}"
    :too_late(mover, before) => "{mover.balloon} before {before.balloon}"
  })
}

test "only the stray balloon is blamed, and it's sent to its place" {
  expect reports([1, 2, 3, 0, 4]) == ["3 after 2"]
  expect reports([0, 4, 1, 2, 3]) == ["1 before 2"]
}

test "the panels of a tangle are only out of order against others" {
  expect reports([0, 1, 1, 1, 2]).is_empty()
  expect reports([0, 2, 1, 1, 2]) == ["1 before 2"]
}

type GroupNumber = Int where 0 <= it <= 5

test "any groups can be judged" (groups: List<GroupNumber>) {
  expect reports(groups.map(group => Size(group))).is_empty() == groups.is_sorted()
}

// Up to ten balloons, on two pages of two tangles of two panels.
fn random_balloons(edit rng: Rng) -> List<RankedBalloon> {
  var positions = List.filled_by<Size>(rng.below(11), at => at)
  rng.shuffle(edit positions)
  page_count = rng.between(1, 2)
  ranked_at(positions.map(position => {
    group: Size? = if rng.chance(0.15) { none } else { rng.below(2) }
    panel: Size? = if group is none or rng.chance(0.15) { none } else { rng.below(2) }
    Turn { page: rng.below(page_count), group, panel, position }
  }))
}

// Tries it with and without each balloon.
fn most_that_can_stay(balloons: [RankedBalloon]) -> Int {
  first = balloons.first() else return 0
  compatible = balloons[1..].filter(later => not later.turn.is_before(first.turn))
  max(most_that_can_stay(balloons[1..]), 1 + most_that_can_stay(compatible))
}

test "no fewer balloons could be blamed" (seed: u32) {
  var rng = random.new(seed)
  for _ in 0..20 {
    balloons = random_balloons(edit rng)
    expect find(balloons).size == balloons.size - most_that_can_stay(balloons)
  }
}
