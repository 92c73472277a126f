const two_panels = "page 1\npanel L 0 0 490 600\npanel R 510 0 490 600"

// Each balloon is given as its name and its rectangle.
fn read_page(panels: Str, balloons: [Str]) -> Reading {
  follow(lettering.read(panels + balloons.map(balloon => "\nballoon {balloon} A: Hi").join("")))
}

fn Reading.names(self) -> Text { @stops.map(stop => stop.balloon.name).join(" ") }

// Each two balloons of which the first is surely read before the second.
fn Reading.sure_pairs(self) -> Text {
  @stops
    .flat_map(first => {
      later = @stops.filter(second => first.turn().is_before(second.turn()))
      later.map(second => first.balloon.name + second.balloon.name)
    })
    .join(" ")
}

test "a panel's balloons are all read before the next panel's" {
  reading = read_page(two_panels, [
    "d 300 0 90 200", "c 800 380 90 200", "b 550 0 90 200", "a 850 90 90 200",
  ])
  expect reading.names() == "a b c d"
  expect reading.sure_pairs() == "ab ac ad bc bd cd"
  expect reading.stops[2].placement == :inside("R")
  expect reading.tangles.is_empty()
}

test "overlapping balloons are read from the top right" {
  expect read_page(two_panels, ["b 700 60 150 200", "a 780 0 150 200"]).names() == "a b"
}

test "of two joined balloons, the right one is first even if it's taller" {
  expect read_page(two_panels, ["b 700 40 140 160", "a 800 40 140 400"]).names() == "a b"
  expect read_page(two_panels, ["b 650 40 80 120", "a 680 40 300 500"]).names() == "a b"
}

test "a small balloon that's joined to the top of a wide one is first" {
  expect read_page(two_panels, ["b 600 100 320 160", "a 700 40 120 80"]).names() == "a b"
}

test "two balloons that are equally near the top right are read the same way however they're listed" {
  balloons: List<Str> = ["a 800 80 140 200", "b 760 40 140 200"]
  expect read_page(two_panels, balloons).names() == "a b"
  expect read_page(two_panels, balloons.reversed()).names() == "a b"
}

test "staggered balloons are read in tiers, though such panels would be unclear" {
  expect read_page(two_panels, ["a 520 0 200 100", "b 700 90 200 100"]).names() == "a b"
  under_wide = ["a 520 0 420 100", "b 520 90 200 100", "c 740 180 200 100"]
  expect read_page(two_panels, under_wide).names() == "a b c"
}

test "taking out a tall balloon can reverse the two beside it" {
  panel = "page 1\npanel A 0 0 1000 600"
  balloons = ["1 800 320 150 250", "se 450 50 100 500", "2 50 40 150 250"]
  expect read_page(panel, balloons).names() == "1 se 2"
  expect read_page("{panel}\nunscripted se", balloons).names() == "2 1"
}

test "pages are read in the order of their numbers" {
  reading =
    read_page("page 2\npanel A 0 0 9 9\nballoon b 0 0 9 9 A: Hi\n{two_panels}", ["a 0 0 9 9"])
  expect reading.names() == "a b"
  expect reading.stops.map(stop => stop.page) == [0, 1]
  expect reading.sure_pairs() == "ab"
}

const with_inset = two_panels + "\npanel inset 600 300 200 200"

test "the balloons in a tangle have a sure order only within each panel" {
  reading = read_page(with_inset, ["a 900 0 50 50", "b 650 350 50 50", "c 0 0 50 50"])
  expect reading.tangles == [Tangle { page: 0, group: 0, panels: [1, 2] }]  // R and the inset
  expect reading.sure_pairs() == "ac bc"
  expect reading.stops[1].placement == :inside("inset")

  two_each = ["a 900 0 50 50", "b 600 0 50 50", "c 740 350 50 50", "d 610 350 50 50"]
  expect read_page(with_inset, two_each).sure_pairs() == "ab cd"
}

test "a balloon that's split between two panels of a tangle is only sure to be in the tangle" {
  expect read_page(with_inset, ["a 900 0 50 50", "b 650 290 50 50", "c 0 0 50 50"]).sure_pairs()
    == "ac bc"
  expect read_page(with_inset, ["a 900 0 50 50", "b 650 260 50 50"]).sure_pairs() == "ab"

  overlapping = "page 1\npanel R 350 0 650 600\npanel L 0 0 600 600"
  expect read_page(overlapping, ["a 400 0 50 50", "b 0 0 50 50"]).sure_pairs() == ""

  // Neither of two equal panels is an inset.
  equal = "page 1\npanel R 100 0 600 600\npanel L 0 0 600 600"
  expect read_page(equal, ["a 400 0 50 50", "b 0 0 50 50"]).sure_pairs() == ""
}

test "a balloon outside the panels is only sure of its page" {
  pages = "page 2\npanel A 0 0 9 9\nballoon c 0 0 9 9 A: Hi\n{two_panels}"
  expect read_page(pages, ["a 900 0 50 50", "b 0 700 50 50"]).sure_pairs() == "ac bc"
}

fn placement_at(rect: Str, more_rows: Str = "") -> Placement {
  reading = read_page(two_panels + more_rows, ["a 900 250 50 100", "b 0 250 50 100", "x {rect}"])
  (reading.stops.first_where(stop => stop.balloon.name == "x") else panic("x is read")).placement
}

test "a balloon across a gutter is flagged if that makes its order unclear" {
  expect placement_at("445 0 120 100") == :astride("R", "L")
  expect placement_at("450 0 120 100") == :inside("R")
  expect placement_at("445 250 120 100") == :inside("R")
}

test "a balloon that touches no panel is outside" {
  expect placement_at("0 600 50 50") == :outside
  expect placement_at("0 599 50 50") == :inside("L")

  reading = read_page("page 1", ["b 0 0 9 9", "a 20 0 9 9"])
  expect reading.names() == "a b"
  expect reading.stops.all(stop => stop.placement == :outside)
}

test "an attached balloon is never outside or split, and its rectangle gives its turn" {
  split: List<Str> = ["a 900 250 50 100", "b 0 250 50 100", "x 445 0 120 100"]
  expect read_page("{two_panels}\nattach x R", split).sure_pairs() == "xa xb ab"
  expect read_page("{two_panels}\nattach x L", split).sure_pairs() == "ax ab xb"

  below: List<Str> = ["a 900 250 50 100", "b 0 250 50 100", "x 0 700 50 50"]
  expect read_page("{two_panels}\nattach x R", below).sure_pairs() == "ax ab xb"
  expect read_page("{two_panels}\nattach x L", below).sure_pairs() == "ab ax bx"
}

test "a balloon may be attached to a panel that's still unclear" {
  balloons: List<Str> = ["a 900 0 50 50", "b 650 290 50 50", "c 650 400 50 50"]
  expect read_page("{with_inset}\nattach b R", balloons).sure_pairs() == "ab"

  reading = read_page("{with_inset}\nattach b inset", balloons)
  expect reading.sure_pairs() == "bc"
  expect reading.tangles.size == 1
}

test "whether a split changes the order depends on the other balloons' marks" {
  // y is outside. It's nearest to R, where it's read after x.
  with_y = "\nballoon y 900 700 50 50 A: Hi"
  expect placement_at("445 250 120 100", with_y) == :astride("R", "L")
  expect placement_at("445 250 120 100", "{with_y}\nattach y R") == :astride("R", "L")
  expect placement_at("445 250 120 100", "{with_y}\nattach y L") == :inside("R")
  expect placement_at("445 250 120 100", "{with_y}\nunscripted y") == :inside("R")
}

test "a read row's panels are read in its order, in the stretch that they held" {
  balloons: List<Str> = ["a 900 0 50 50", "b 650 350 50 50", "c 0 0 50 50"]
  expect read_page("{with_inset}\nread R inset", balloons).sure_pairs() == "ab ac bc"
  expect read_page("{with_inset}\nread inset R", balloons).sure_pairs() == "ba bc ac"

  reading = read_page("{with_inset}\nread inset L R", balloons)
  expect reading.sure_pairs() == "bc ba ca"
  expect reading.tangles.is_empty()
}

test "once an inset is ordered, its own balloons aren't split, but one that sticks out may be" {
  inset_first = "\npanel inset 600 300 200 200\nread inset R"
  expect placement_at("650 350 50 50", inset_first) == :inside("inset")
  expect placement_at("650 290 50 50", inset_first) == :astride("R", "inset")
  expect placement_at("650 290 50 50", inset_first.replace("inset R", "R inset")) == :inside("R")
}

test "whether a split changes the order depends on the page's read rows" {
  expect placement_at("445 250 120 100", "\nread R L") == :inside("R")
  expect placement_at("445 250 120 100", "\nread L R") == :astride("R", "L")
}
