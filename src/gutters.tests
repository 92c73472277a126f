import random { Rng }

// Each letter in a picture marks the cells of one rectangle, with "a" as the first. Returns the
// letters in reading order, with brackets around those whose order is unclear.
fn order_of(picture: Str) -> Text {
  var cells = Map<u8, List<(Int, Int)>>()
  for y, row in picture.split('/').list() {
    for x, letter in row.bytes { cells.get_or_insert(letter, []).push((x, y)) }
  }

  spell(cells.keys().sorted().map(letter => {
    (left, top) = cells[letter][0]
    (right, bottom) = cells[letter][cells[letter].size - 1]
    box(left * 100, top * 100, (right - left) * 100 + 90, (bottom - top) * 100 + 90)
  }))
}

fn spell(boxes: [Rect]) -> Text {
  reading_order(boxes)
    .map(group => {
      letters = group.map(at => "{Char(u8(97 + at))}").join("")
      if group.size == 1 { letters } else { "[{letters}]" }
    })
    .join("")
}

fn box(left: Int, top: Int, width: Int, height: Int) -> Rect { Rect { left, top, width, height } }

test "tiers are read from the top, and each from the right" {
  expect spell([]) == ""
  expect order_of("a") == "a"
  expect order_of("abc") == "cba"
  expect order_of("ab/cd") == "badc"
  expect order_of("aab/ccc/dee") == "baced"
}

test "a stack beside a tall panel is read to its end" {
  expect order_of("ab/ac") == "bca"
  expect order_of("ab/cb") == "bac"
  expect order_of("ab/ac/dc") == "bcad"
}

test "a grid beside a tall panel is read a tier at a time" {
  expect order_of("abc/dec") == "cbaed"
  expect order_of("abc/ade") == "cbeda"
}

test "a pinwheel and an inset have no clear order, and the rest of their page has" {
  expect order_of("aab/ceb/cdd/ggf") == "[baedc]fg"
  expect spell([box(0, 0, 900, 900), box(600, 100, 200, 200), box(0, 910, 900, 90)]) == "[ab]c"
  expect spell([box(0, 0, 9, 9), box(0, 0, 9, 9)]) == "[ab]"
}

test "boxes may overlap by a fifth across a slanted gutter" {
  expect spell([box(0, 0, 500, 100), box(400, 0, 600, 100)]) == "ba"
  expect spell([box(0, 0, 501, 100), box(400, 0, 600, 100)]) == "[ba]"
  expect spell([box(0, 0, 900, 550), box(0, 450, 900, 550)]) == "ab"
}

fn grid_with_left_gutter_at(y: Int) -> Text {
  right = [box(500, 0, 490, 490), box(500, 500, 490, 490)]
  spell([right[0], right[1], box(0, 0, 490, y - 10), box(0, y, 490, 990 - y)])
}

test "a gutter that nearly lines up could be read across or down" {
  expect grid_with_left_gutter_at(515) == "acbd"
  expect grid_with_left_gutter_at(560) == "[abcd]"
  expect grid_with_left_gutter_at(700) == "abcd"
}

// By how much the boxes on either side of a gutter overlap, if they're 1000 across.
fn any_overlap(edit rng: Rng) -> Int {
  if rng.chance(0.3) { -10 } else { rng.below(160) }
}

// A grid, a tier at a time. Every other column has its inner gutters `miss` lower down.
fn grid(edit rng: Rng, width: Size, height: Size, miss: Int) -> List<Rect> {
  overlaps = List.filled_by(width, column => if column == 0 { 0 } else { any_overlap(edit rng) })
  List.filled_by(width * height, at => {
    (tier, column) = (at / width, at % width)
    top = if tier == 0 { 0 } else { 1000 * tier + column % 2 * miss }
    bottom = 1000 * (tier + 1) + if tier == height - 1 { 0 } else { column % 2 * miss }
    box(1000 * (width - 1 - column), top, 1000 + overlaps[column], bottom - top)
  })
}

type Side = above | right | below | left

// A panel all along one side of `area`, and the area that they cover together.
fn beside(area: Rect, side: Side, overlap: Int) -> (Rect, Rect) {
  added = 1000 - overlap
  both = match side {
    :above => Rect { ..area, top: area.top - added, height: area.height + added }
    :right => Rect { ..area, width: area.width + added }
    :below => Rect { ..area, height: area.height + added }
    :left => Rect { ..area, left: area.left - added, width: area.width + added }
  }

  panel = match side {
    :above => Rect { ..both, height: 1000 }
    :right => Rect { ..both, left: both.right() - 1000, width: 1000 }
    :below => Rect { ..both, top: both.bottom() - 1000, height: 1000 }
    :left => Rect { ..both, width: 1000 }
  }

  (panel, both)
}

test "a grid is unclear just when it's staggered, whatever slants within or around it" (seed: u32) {
  var rng = random.new(seed)
  for miss in [0, rng.between(30, 150), -rng.between(30, 150)] {
    (width, height) = (rng.between(2, 4), rng.between(2, 4))
    var boxes = grid(edit rng, width, height, miss), area = box(0, 0, 1000 * width, 1000 * height)
    in_grid = List.filled_by<Size>(boxes.size, at => at)
    var expected: List<Group> = if miss == 0 { in_grid.map(at => [at]) } else { [in_grid] }
    for _ in 0..rng.below(5) {
      side = Side.all[rng.below(4)]
      (panel, both) = beside(area, side, any_overlap(edit rng))
      expected.insert(if side is :above | :right { 0 } else { expected.size }, [boxes.size])
      boxes.push(panel)
      area = both
    }

    expect reading_order(boxes).map(group => group.sorted()) == expected
  }
}

type Cell = Int where 0 <= it <= 9
data Cells { left: Cell, top: Cell, extra_width: Cell, extra_height: Cell }

test "any rectangles are each read once, and never against both directions" (
  drawn: List<Cells>,
  seed: u8,
  aim: Aim,
) {
  boxes = drawn.map(it => box(it.left * 3, it.top * 3, it.extra_width + 1, it.extra_height + 1))
  groups = reading_order(boxes, aim)
  expect groups.flat_map(group => group).sorted() == List.filled_by<Size>(boxes.size, at => at)

  for turn, group in groups {
    for earlier in group.map(at => boxes[at]) {
      for later in groups[turn + 1..].flat_map(rest => rest.map(at => boxes[at])) {
        expect earlier.top < later.top or earlier.left > later.left
      }
    }
  }

  // The order of the list makes no difference.
  var shuffled = copy boxes, rng = random.new(seed)
  rng.shuffle(edit shuffled)
  again = reading_order(shuffled, aim)
  expect again.size == groups.size
  for turn, group in groups {
    expect group.all(at => again[turn].any(to => shuffled[to] == boxes[at]))
  }
}

fn first_of(one: Rect, other: Rect, aim: Aim) -> Rect {
  if reading_order([one, other], aim)[0][0] == 0 { one } else { other }
}

test "whatever their sizes, none is read after one that begins below it and to its left" (
  drawn: List<Cells>,
  seed: u8,
  aim: Aim,
) {
  boxes = drawn.map(it => box(it.left, it.top, it.extra_width + 1, it.extra_height + 1))
  in_order = reading_order(boxes, aim).flat_map(group => group.map(at => boxes[at]))
  for turn, earlier in in_order {
    for later in in_order[turn + 1..] {
      expect earlier.top < later.top
        or earlier.right() > later.right()
        or (earlier.top, earlier.right()) == (later.top, later.right())
    }
  }

  // The order of the list makes no difference, even where no gutter divides them.
  var shuffled = copy boxes, rng = random.new(seed)
  rng.shuffle(edit shuffled)
  expect reading_order(shuffled, aim).flat_map(group => group.map(at => shuffled[at])) == in_order
}

test "two that are side by side or stacked keep their order when they're pushed together" (
  seed: u32,
  aim: Aim,
) {
  var rng = random.new(seed)
  (first, second) = (rng.between(50, 400), rng.between(50, 400))
  overlap = rng.below(min(first, second) * 3 / 4)

  // In the other direction, either may be the larger, and the smaller is anywhere along it.
  small = rng.between(50, 400)
  var extents = [(rng.below(200), small), (0, small + 200)]
  rng.shuffle(edit extents)
  [(start, size), (other_start, other_size)] = extents

  right = box(second - overlap, start, first, size)
  expect first_of(box(0, other_start, second, other_size), right, aim) == right

  upper = box(start, 0, size, first)
  expect first_of(box(other_start, first - overlap, other_size, second), upper, aim) == upper
}
