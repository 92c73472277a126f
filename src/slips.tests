// Generated books, lettered faithfully or with slips, and the corrections that they have to get.
import random { Rng }
import ./books { Layout, Outcome, Said, check, heard, muddled_lines, natural_lines, split }
import ./review { Problem }

// The order that each layout flag advises, for the pages that have two paired balloons or more.
fn Outcome.advice(self) -> List<List<Size>> {
  @printed.lines().filter_map(row => {
    names = try row.trim().strip_prefix("check by eye that their balloons read as ")
    names.split_text(", ").map(name => books.position(name))
  })
}

// Each flag has to advise an order that a reader can follow, a panel at a time, and that says what
// the intended order does. `extra` is a balloon that isn't in the script.
fn expect_good_advice(outcome: Outcome, balloons: [Said], layout: Layout, extra: Size? = none) {
  intended = List.filled_by<Size>(balloons.size, at => at).filter(at => some(at) != extra)
  pages = intended
    .chunks_by(at => at / 8)
    .filter(page => page.size > 1 and layout.is_tangled(page[0] / 8))
  advice = outcome.advice()
  expect advice.size == pages.size
  for number, order in advice {
    expect order.sorted() == pages[number]
    expect heard(order.map(at => balloons[at])) == heard(pages[number].map(at => balloons[at]))

    panels = order.chunks_by(at => at / 2)
    expect panels.size == pages[number].chunks_by(at => at / 2).size
    expect panels.all(panel => panel.is_sorted())
  }
}

test "lettering that follows the script gets no corrections" (seed: u32) {
  var rng = random.new(seed)
  lines = muddled_lines(edit rng)
  balloons = lines.flat_map(line => split(edit rng, line))
  expect check(edit rng, lines, balloons).problems == []
}

test "on pages with no clear order, it gets only their flags" (seed: u32, is_muddled: Bool) {
  var rng = random.new(seed)
  lines = if is_muddled { muddled_lines(edit rng) } else { natural_lines(edit rng) }
  balloons = lines.flat_map(line => split(edit rng, line))
  outcome = check(edit rng, lines, balloons, :tangled)
  expect outcome.besides_flags() == []
  expect outcome.problems.size == balloons.size.ceil_div(8)
  expect_good_advice(outcome, balloons, :tangled)
}

type Slip = lose_line | add_balloon | change_speaker | change_word | swap_balloons

// Lettering with one slip, in the line `victim` and at the balloon `at`.
data Slipped { balloons: List<Said>, victim: Size, at: Size }

fn letter_with(edit rng: Rng, lines: [Said], slip: Slip) -> Slipped? {
  var by_line = lines.map(line => split(edit rng, line))
  victim = try lines.find_where(line => line.words.size > 2 and rng.chance(0.3))
  first = by_line[..victim].sum(pieces => pieces.size)
  at = first + rng.below(by_line[victim].size)
  if slip == :lose_line { by_line[victim].clear() }

  var balloons = by_line.flat_map(pieces => pieces)
  match slip {
    :lose_line => {}
    :add_balloon => balloons.insert(at, Said { speaker: "S0", words: "にゃあ".char_list() })
    :change_speaker => balloons[at].speaker = "other"
    :change_word => balloons[at].words[0] = 'ぬ'
    :swap_balloons => balloons.swap(at, if at == 0 { 1 } else { at - 1 })
  }

  Slipped { balloons, victim, at }
}

fn Outcome.corrects(self, problem: Problem, slip: Slip, slipped: Slipped) -> Bool {
  at = slipped.at
  match (slip, problem) {
    (:lose_line, :lost(line, _)) => line == slipped.victim
    (:add_balloon, :extra(balloon)) => @listed[balloon] == at
    (:change_speaker, :wrong_speaker(balloon, line))
      | (:change_word, :outdated(balloon, line, _, _)) =>
        @listed[balloon] == at and line == slipped.victim
    (:swap_balloons, :out_of_order(misplaced, _)) =>
      (@listed[misplaced.mover().balloon] - at).abs() <= 1
    else => false
  }
}

test "one slip gets one correction, of its own kind" (seed: u32, slip: Slip) {
  var rng = random.new(seed)
  lines = natural_lines(edit rng)
  slipped = letter_with(edit rng, lines, slip) else return
  outcome = check(edit rng, lines, slipped.balloons)
  expect outcome.problems.size == 1
  expect outcome.corrects(outcome.problems[0], slip, slipped)
}

fn expect_one_slip_on_unclear_pages(seed: u32, slip: Slip, layout: Layout) {
  var rng = random.new(seed)
  lines = natural_lines(edit rng)
  slipped = letter_with(edit rng, lines, slip) else return
  outcome = check(edit rng, lines, slipped.balloons, layout)
  problems = outcome.besides_flags()
  expect problems.size == 1
  expect outcome.corrects(problems[0], slip, slipped)

  extra: Size? = if slip == :add_balloon { slipped.at } else { none }
  expect_good_advice(outcome, slipped.balloons, layout, extra)
}

const slips_in_place: List<Slip> = [:lose_line, :add_balloon, :change_speaker, :change_word]

test "on pages with no clear order, a slip gets one correction and changes no advice" (seed: u32) {
  for slip in slips_in_place {
    expect_one_slip_on_unclear_pages(seed, slip, :tangled)
    expect_one_slip_on_unclear_pages(seed, slip, :mixed)
  }
}

test "so it does in the books that once misled the search for the closest order" {
  expect_one_slip_on_unclear_pages(
    each(1, 2041, 2433, 2614, 6431, 6771, 14524, 19160, 19315, 61255, 2136285224),
    each(slips_in_place),
    :tangled,
  )
}

// Lines that are unlike one another, with the same long phrase between many of them.
fn lines_with_catchphrase(edit rng: Rng) -> List<Said> {
  natural_lines(edit rng).map(line => {
    is_repeat = line.words[0] == 'え' or rng.chance(0.2)
    if is_repeat { Said { ..line, words: "ありがとうございます".char_list() } } else { line }
  })
}

fn expect_wrong_speaker_among_repeats(seed: u32, layout: Layout) {
  var rng = random.new(seed)
  lines = lines_with_catchphrase(edit rng)
  var balloons = copy lines
  at = rng.below(balloons.size)
  balloons[at].speaker = if lines[at].speaker == "S0" { "S1" } else { "S0" }
  outcome = check(edit rng, lines, balloons, layout)
  expect outcome.besides_flags() is [:wrong_speaker(balloon, _)]
    and balloons[outcome.listed[balloon]] == balloons[at]
}

test "a wrong speaker gets one correction, though its words are said again" (seed: u32) {
  for layout in Layout.all { expect_wrong_speaker_among_repeats(seed, layout) }
}

fn expect_one_move_among_repeats(seed: u32) {
  var rng = random.new(seed)

  // With two speakers, a swap of the same words couldn't be told from two wrong speakers.
  lines = lines_with_catchphrase(edit rng).map(line => Said { ..line, speaker: "S0" })
  var balloons = copy lines
  from = rng.below(balloons.size)
  to = rng.below(lines.size)

  // A short line is only looked for within a page of its place.
  reach = if lines[from].words.size < 6 { 8 } else { lines.size }
  balloons.remove(from)
  balloons.insert(to.clamp(from - reach, from + reach), lines[from])
  problems = check(edit rng, lines, balloons).problems
  expect if balloons == lines { problems.is_empty() } else { problems is [:out_of_order(_, _)] }
}

test "one balloon that's moved gets one correction, however often its words are said" (seed: u32) {
  expect_one_move_among_repeats(seed)
}

fn expect_lost_line_with_outdated_twin(seed: u32, layout: Layout) {
  var rng = random.new(seed)
  var lines = natural_lines(edit rng)
  outdated = lines.find_where(line => line.words.size > 5 and rng.chance(0.3)) else return
  by_line = lines.map(line => split(edit rng, line))
  balloons = by_line.flat_map(pieces => pieces)

  // The script has been revised since: one line is longer, and a new one has its old words.
  added = Said { ..lines[outdated], speaker: "other" }
  lines[outdated].words.push('ね')
  lost = rng.below(lines.size + 1)
  lines.insert(lost, added)

  // If they can be read in the new line's place, they could as well be its, with the wrong speaker.
  between = by_line[min(lost, outdated + 1)..max(lost, outdated)].sum(pieces => pieces.size)
  if between < if layout == :clear { 1 } else { 8 } { return }

  problems = check(edit rng, lines, balloons, layout).besides_flags()
  expect problems.size == 2
  expect problems.any(problem => problem is :lost(line, _) and line == lost)
  expect problems.any(problem => problem is :outdated(_, _, _, _))
}

test "a lost line is reported, though another's outdated balloons have its words" (seed: u32) {
  for layout in Layout.all { expect_lost_line_with_outdated_twin(seed, layout) }
}

fn expect_change_at_end_of_page(seed: u32, layout: Layout) {
  var rng = random.new(seed)
  lines = natural_lines(edit rng).filter(line => line.words[0] != 'え')
  if lines.is_empty() { return }

  // Each line's last character has a balloon of its own, so nothing but its place can pair it.
  var balloons = lines.flat_map(line => {
    cut = line.words.size - 1
    split(edit rng, Said { ..line, words: line.words[..cut] })
      + [Said { ..line, words: line.words[cut..] }]
  })

  at = min(8 * rng.below(balloons.size.ceil_div(8)) + 7, balloons.size - 1)
  balloons[at].words[0] = 'ぬ'
  outcome = check(edit rng, lines, balloons, layout)
  expect outcome.besides_flags() is [:outdated(balloon, _, _, _)] and outcome.listed[balloon] == at
  expect_good_advice(outcome, balloons, layout)
}

test "a change in a page's last balloon gets one correction" (seed: u32) {
  for layout in Layout.all { expect_change_at_end_of_page(seed, layout) }
}

fn expect_swap_in_unclear_panel(seed: u32) {
  var rng = random.new(seed)
  lines = natural_lines(edit rng)
  var balloons = lines.flat_map(line => split(edit rng, line))
  first = 2 * rng.below(balloons.size / 2)
  balloons.swap(first, first + 1)

  // An interjection could be another one, from a panel that's read at some other time.
  if balloons[first..first + 2].any(balloon => balloon.words[0] is 'え' | '？') { return }

  outcome = check(edit rng, lines, balloons, :tangled)
  problems = outcome.besides_flags()
  expect problems is [:out_of_order(misplaced, _)]
    and outcome.listed[misplaced.mover().balloon] / 2 == first / 2
}

test "two balloons that are swapped in an unclear panel get one correction" (seed: u32) {
  expect_swap_in_unclear_panel(seed)
}

test "so they do in the books where another order of the panels once looked closer" {
  expect_swap_in_unclear_panel(each(9088, 12232, 12540, 645413197))
}

test "whatever was lettered, making the corrections gives the script" (seed: u32, layout: Layout) {
  var rng = random.new(seed)
  lines = muddled_lines(edit rng)
  var balloons = books.letter_carelessly(edit rng, lines)
  outcome = check(edit rng, lines, balloons, layout)
  listed = outcome.listed
  var lost = Set<Size>(), removed = List<Size>(), moved = Set<Size>()
  for problem in outcome.problems {
    match problem {
      :lost(line, _) => _ = lost.add(line)
      :extra(balloon) => removed.push(listed[balloon])
      :out_of_order(misplaced, _) => _ = moved.add(listed[misplaced.mover().balloon])
      :wrong_speaker(balloon, line) => balloons[listed[balloon]].speaker = lines[line].speaker
      :outdated(balloon, line, start, end) =>
        balloons[listed[balloon]].words = lines[line].words[start..end]
      :unclear_layout(tangle) => expect layout.is_tangled(tangle.page - 1)
      :unclear_placement(_) => panic("every balloon is inside its panel")
    }
  }

  for at, line in lines {
    pieces = outcome.pieces[at].map(piece => balloons[listed[piece]])
    expect lost.has(at) == pieces.is_empty()
    expect lost.has(at) or pieces.flat_map(piece => piece.words) == line.words
    expect pieces.all(piece => piece.speaker == line.speaker)
  }

  in_script_order = outcome.pieces.flat_map(pieces => pieces.map(piece => listed[piece]))
  expect (in_script_order + removed).sorted() == List.filled_by<Size>(balloons.size, at => at)
  staying = in_script_order.filter(balloon => not moved.has(balloon))
  for at, balloon in in_script_order {
    is_reversed = in_script_order[..at].any(
      other => staying.has(other) and layout.surely_reads(balloon, other)
    )
      or in_script_order[at..].any(
        other => staying.has(other) and layout.surely_reads(other, balloon)
      )
    expect moved.has(balloon) == is_reversed
  }
}
