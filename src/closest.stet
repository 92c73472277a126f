// Finds the order of some panels that departs least from the script, for when a slip in them means
// that no order spells it. It's an edit distance, which also knows of lost lines, wrong speakers
// and swapped balloons.

// One character of dialogue, and its speaker's key. A hyphen that could be a break is optional.
pub data Sound { char: Char, speaker: Str, is_optional: Bool = false }

// A script line or a balloon.
pub type Sounds = List<Sound>

// `order` has positions in the list of panels, and `end` is where their dialogue ends in the
// script.
pub data Fit { order: List<Size>, end: Size, cost: Int }

// A lost line is one slip however long it is, so no short balloon should be made to stand for it.
// Nor should an extra balloon stand for missing words, so a change costs more than an addition.
const lost_line_cost = 2
const swap_cost = 3
const speaker_cost = 3
const unmatched_cost = 4  // for a character that only one side has
const change_cost = 5

// After comparing this many pairs of characters, the search settles for the best order so far.
// It takes a few hundredths of a second, and a page with a slip or two needs far fewer.
const max_comparisons = 10_000_000

// `script` is some lines, with room to spare on both sides, and `lead_in` is the dialogue that's
// read just before the panels. Any one of `lead_outs` may be read just after them. There's no fit
// if they're too many or too long to try even one order.
pub fn fit(
  script: [Sounds],
  lead_in: [Sounds],
  panels: [List<Sounds>],
  lead_outs: [List<Sounds>],
) -> Fit? {
  var search = Search { script, panels, closing: try closing_costs(script, lead_outs) }
  anywhere = no_costs(script)
  for panel in panels {
    search.own_costs.push(least(try search.read_on(anywhere, panel)))
  }

  start = if lead_in.is_empty() {
    opening_costs(script)
  } else {
    try search.read_on(anywhere, lead_in)
  }

  search.try_orders(start, search.own_costs.sum())
  take search.best
}

// When the panels open the book, any line that comes before them is lost.
fn opening_costs(script: [Sounds]) -> Costs {
  var costs = Costs()
  for lost, line in script {
    for offset in 0..line.size { costs.push(lost * lost_line_cost + offset * unmatched_cost) }
  }

  costs + [script.size * lost_line_cost]
}

// Item n is what it costs the dialogue after the panels if they end after n characters. Without
// that, an order could run on into the next page's lines, or stop short in the middle of one.
fn closing_costs(script: [Sounds], lead_outs: [List<Sounds>]) -> Costs? {
  if lead_outs.is_empty() {
    return [0] + script.flat_map(
      line => List.filled_by(line.size, at => (line.size - 1 - at) * unmatched_cost)
    )
  }

  backward_script = backward(script)
  var search = Search { script: backward_script }, each = List<Costs>()
  for lead_out in lead_outs {
    each.push((try search.read_on(no_costs(script), backward(lead_out))).reversed())
  }

  closing = List.filled_by(each[0].size, end => least(each.map(costs => costs[end])))
  unavoidable = least(closing)
  closing.map(cost => cost - unavoidable)
}

fn backward(dialogue: [Sounds]) -> List<Sounds> {
  dialogue.reversed().map(sounds => sounds.reversed())
}

fn no_costs(script: [Sounds]) -> Costs { List.filled(script.sum(line => line.size) + 1, 0) }

type Search {
  script: [Sounds],
  panels: [List<Sounds>] = [],
  closing: Costs = [],
  // What each panel costs where it fits best, and so at least in any order.
  own_costs: List<Int> = [],
  order: List<Size> = [],
  best: Fit? = none,
  comparisons: Int = 0,
}

// Item n is the least cost of the dialogue so far, if it ends after n characters of the script.
type Costs = List<Int>

fn least(costs: Costs) -> Int {
  costs.min() else panic("there's a cost for the script's start")
}

// Tries the ways to go on from `order`, the likeliest first. `to_come` is the own costs of the
// panels that are left. Without it, the search would put off every panel that has a slip.
fn Search.try_orders(edit self, costs: Costs, to_come: Int) {
  if @best is some(best) and best.cost <= least(costs) + to_come { return }
  if @order.size == @panels.size {
    totals = List.filled_by(costs.size, end => costs[end] + @closing[end])
    cost = least(totals)
    end = totals.find(cost) else panic("the least cost is one of them")
    if @best is not some(best) or cost < best.cost { @best = Fit { order: @order, end, cost } }
    return
  }

  var choices = List<(Size, Costs)>()
  for panel in 0..@panels.size {
    if @order.has(panel) { continue }
    next = @read_on(costs, @panels[panel]) else return
    choices.push((panel, next))
  }

  choices.sort_by(((panel, next)) => least(next) - @own_costs[panel])
  for (panel, next) in choices {
    @order.push(panel)
    @try_orders(next, to_come - @own_costs[panel])
    _ = @order.pop()
  }
}

// The costs once `balloons` are read as well, or none if the search has to stop.
fn Search.read_on(edit self, before: Costs, balloons: [Sounds]) -> Costs? {
  var after: List<Costs> = [before]
  for at, balloon in balloons {
    var costs = try @read_balloon(after[at], balloon)
    if at > 0 {
      swapped = try @read_balloon(try @read_balloon(after[at - 1], balloon), balloons[at - 1])
      for end, cost in swapped { costs[end] = min(costs[end], cost + swap_cost) }
    }

    after.push(costs)
  }

  after.pop()
}

fn Search.read_balloon(edit self, before: Costs, balloon: Sounds) -> Costs? {
  @comparisons += (balloon.count(sound => not sound.is_optional) + 1) * before.size
  if @comparisons > max_comparisons { return none }

  var costs = copy before
  for offset, sound in balloon {
    if sound.is_optional {
      @read_optional(edit costs, sound.char)
      continue
    }

    var diagonal = costs[0], at = 0
    costs[0] += unmatched_cost
    for line in @script {
      for wanted in line {
        at += 1
        paired = diagonal + difference(sound, wanted, opens_balloon: offset == 0)
        diagonal = costs[at]
        costs[at] = min(paired, min(diagonal, costs[at - 1]) + unmatched_cost)
      }

      costs[at] = min(costs[at], costs[at - line.size] + lost_line_cost)
    }
  }

  costs
}

// An optional character costs nothing, whether or not the script has it next.
fn Search.read_optional(self, edit costs: Costs, char: Char) {
  var at = costs.size - 1
  for _, line in reverse @script {
    for _, wanted in reverse line {
      if wanted.char == char { costs[at] = min(costs[at], costs[at - 1]) }
      at -= 1
    }
  }
}

// A wrong speaker is one slip too, so it only counts once for each balloon.
fn difference(sound: Sound, wanted: Sound, opens_balloon: Bool) -> Int {
  if sound.char != wanted.char { return change_cost }
  if opens_balloon and sound.speaker != wanted.speaker { speaker_cost } else { 0 }
}
