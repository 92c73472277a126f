// Which balloons letter which script line. Lines and balloons are known by their positions in the
// script and in the reading order.
import ./rising

pub type Pairing {
  pub readonly pieces: List<List<Size>>,  // For each line, its balloons in the order of its words.
  pub readonly line_of: List<Size?>,      // For each balloon, its line.
}
  // A balloon is listed only under its own line, so it's never paired with two.
  claim every line, balloons in @pieces {
    every balloon in balloons { balloon < @line_of.size and @line_of[balloon] == some(line) }
  }

  // And it's listed there just once.
  claim every balloon, owner in @line_of {
    if owner is some(line) { line < @pieces.size and @pieces[line].count_of(balloon) == 1 }
  }

// A piece of the script's dialogue: a paired balloon, or a line that has none.
pub type Item = balloon(Size) | lost(line: Size)

pub fn Pairing.new(line_count: Size, balloon_count: Size) -> Pairing {
  Pairing {
    pieces: List.filled(line_count, List<Size>()),
    line_of: List.filled<Size?>(balloon_count, none),
  }
}

pub fn Pairing.is_free(self, balloon: Size) -> Bool { @line_of[balloon] is none }

pub fn Pairing.insert(edit self, line: Size, position: Size, balloon: Size) {
  require @is_free(balloon)

  @pieces[line].insert(position, balloon)
  @line_of[balloon] = line
}

pub fn Pairing.append(edit self, line: Size, balloons: [Size]) {
  for balloon in balloons { @insert(line, @pieces[line].size, balloon) }
}

// Frees all of a line's balloons.
pub fn Pairing.release(edit self, line: Size) {
  for at, balloon in @pieces[line] {
    invariant every other, owner in @line_of {
      owner == if @pieces[line][..at].has(other) { none } else { (old @line_of)[other] }
    }

    @line_of[balloon] = none
  }

  @pieces[line] = []
}

// The paired balloons and the lost lines, in the script's order.
pub fn Pairing.items(self) -> List<Item> {
  var items = List<Item>()
  for line, balloons in @pieces {
    if balloons.is_empty() { items.push(:lost(line)) }
    for balloon in balloons { items.push(:balloon(balloon)) }
  }

  items
}

// How many balloons the script has before this one, if it's paired.
pub spec fn Pairing.rank(self, balloon: Int) -> Int? {
  line = try (try @line_of.get(balloon))
  @pieces[..line].sum(balloons => balloons.size)
    + try @pieces[line].find_where(each => each == balloon)
}

// For each paired balloon, how many others should be read before it.
pub fn Pairing.script_ranks(self) -> List<Int?> {
  claim result.size == @line_of.size and every balloon, rank in result { rank == @rank(balloon) }

  var ranks = List<Int?>(), starts: List<Int> = [0]
  for line, balloons in @pieces {
    invariant starts.size == line + 1
      and every done in 0..=line { starts[done] == @pieces[..done].sum(each => each.size) }

    starts.push(starts[line] + balloons.size)
  }

  for balloon, owner in @line_of {
    invariant ranks.size == balloon and every done, rank in ranks { rank == @rank(done) }

    ranks.push(
      owner.map(
        line => starts[line] + (@pieces[line].find(balloon) else panic("a line lists its balloons"))
      )
    )
  }

  ranks
}

// As many of these balloons as can be read in the order given without departing from the script.
pub fn Pairing.most_in_order(self, balloons: [Size]) -> List<Size> {
  ranks = @script_ranks()
  paired = balloons.filter(balloon => not @is_free(balloon))
  rising.longest(paired.filter_map(balloon => ranks[balloon])).map(at => paired[at])
}

test "a balloon that's released from one line can go to another" {
  var pairing = Pairing(2, 4)
  pairing.append(0, [3, 1])
  pairing.release(0)
  pairing.append(0, [1])
  pairing.insert(0, 0, 0)
  pairing.append(1, [3])
  expect pairing.pieces == [[0, 1], [3]]
  expect pairing.line_of == [0, 0, none, 1]
  expect pairing.script_ranks() == [0, 1, none, 2]
  expect pairing.most_in_order([3, 0, 2, 1]) == [0, 1]
}
