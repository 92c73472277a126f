// Where each line is expected, going by what has been paired so far.
part of matching

// From one balloon to another, by their positions in the reading order.
data Home { first: Size, last: Size }

fn Home.distance(self, balloon: Size) -> Int { max(max(@first - balloon, balloon - @last), 0) }

// A paired line is at home with its balloons, and any other between those of its neighbors.
fn Matcher.homes(self) -> List<Home> {
  last_balloon = max(@stops.size - 1, 0)
  var homes = @pairing.pieces.map(balloons => {
    Home { first: balloons.min() else 0, last: balloons.max() else last_balloon }
  })

  for gap in @gaps() {
    between = Home {
      first: max(gap.first_balloon - 1, 0),
      last: min(gap.end_balloon, last_balloon),
    }

    for line in gap.first_line..gap.end_line {
      if @is_unpaired(line) { homes[line] = between }
    }
  }

  homes
}

// On the home's pages, or the page on either side.
fn Matcher.is_near(self, home: Home, balloon: Size) -> Bool {
  @stops[home.first].page - 1 <= @stops[balloon].page <= @stops[home.last].page + 1
}
