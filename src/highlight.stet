// Marks what differs between a balloon and its share of the line, character by character.
import diff
import ./breaks
import ./wording { Wording }

pub data Highlighted { lettered: Text, wanted: Text }

// Characters that are the same in both texts, and where they start in each.
data Common { lettered: Size, wanted: Size, size: Size }

// Puts brackets around the differences between `lettered` and the stretch `start..end` of `line`.
pub fn differences(lettered: Wording, line: Wording, start: Size, end: Size) -> Highlighted {
  joined = join(lettered, find_breaks(lettered, line, start, end))
  places = joined.places
  stretches = common_stretches(joined.chars, line, start, end)
    .filter_map(common => { whole_words(common, line, at => joined.is_inside_word(at)) })

  var marked = Highlighted { lettered: "", wanted: "" }, from = 0, wanted_from = start
  for common in stretches + [Common { lettered: joined.chars.size, wanted: end, size: 0 }] {
    if from < common.lettered or wanted_from < common.wanted {
      add(edit marked.lettered, lettered, places[from], places[common.lettered], is_changed: true)
      add(edit marked.wanted, line, wanted_from, common.wanted, is_changed: true)
    }

    from = common.lettered + common.size
    wanted_from = common.wanted + common.size
    add(edit marked.lettered, lettered, places[common.lettered], places[from], is_changed: false)
    add(edit marked.wanted, line, common.wanted, wanted_from, is_changed: false)
  }

  marked
}

fn add(edit text: Text, source: Wording, start: Size, end: Size, is_changed: Bool) {
  if start < end and not text.is_empty() and source.has_space_before(start) { text.push(' ') }
  shown = source.show(start, end)
  text.add(if is_changed { "[{shown}]" } else { shown })
}

// A balloon's text without its breaks. `places` has where each of `chars` is in `source`, and then
// where that ends.
data Joined { source: read Wording, chars: List<Char>, places: List<Int> }

fn join(source: Wording, hyphens: Set<Int>) -> Joined {
  places = positions(source.size()).filter(at => not hyphens.has(at))
  Joined { source, chars: places.map(at => source.chars[at]), places: places + [source.size()] }
}

fn Joined.is_inside_word(self, at: Size) -> Bool {
  is_broken = at > 0 and @places[at] > @places[at - 1] + 1
  is_broken or @source.is_inside_word(@places[at])
}

// A hyphen that could be a break is one, unless the line needs it beside a word that both texts
// have.
fn find_breaks(lettered: Wording, line: Wording, start: Size, end: Size) -> Set<Int> {
  var found =
    Set.of<Int>(positions(lettered.size()).filter(at => breaks.could_be_break(lettered, at)))
  if found.is_empty() { return found }

  joined = join(lettered, found)
  words = common_stretches(joined.chars, line, start, end).filter_map(common => {
    whole_words(common, line, at => lettered.is_inside_word(joined.places[at]))
  })

  var from = 0, wanted_from = start
  for common in words + [Common { lettered: joined.chars.size, wanted: end, size: 0 }] {
    var missing = line.chars[wanted_from..common.wanted]
    first = joined.places[from] - 1
    last = joined.places[common.lettered] - 1
    if found.has(first) and missing.first() == lettered.chars[first] {
      _ = found.swap_remove(first)
      missing = missing[1..]
    }

    if found.has(last) and missing.last() == lettered.chars[last] { _ = found.swap_remove(last) }
    from = common.lettered + common.size
    wanted_from = common.wanted + common.size
  }

  found
}

fn common_stretches(lettered: [Char], line: Wording, start: Size, end: Size) -> List<Common> {
  var stretches = List<Common>(), is_in_stretch = false
  for change in diff.items(lettered, line.chars[start..end]) {
    if change is :same(before, after) {
      if not is_in_stretch {
        stretches.push(Common { lettered: before, wanted: start + after, size: 0 })
      }

      stretches[stretches.size - 1].size += 1
    }

    is_in_stretch = change is :same(_, _)
  }

  stretches
}

// "le[f]t" is harder to take in than "[left]", so a change in a spelled word covers all of it.
fn whole_words(common: Common, line: Wording, is_in_lettered_word: fn(Size) -> Bool) -> Common? {
  edges = positions(common.size + 1).filter(offset => {
    not is_in_lettered_word(common.lettered + offset)
      and not line.is_inside_word(common.wanted + offset)
  })

  [first, .., last] = edges else return none
  Common { lettered: common.lettered + first, wanted: common.wanted + first, size: last - first }
}

fn positions(count: Size) -> List<Int> { List.filled_by(count, at => at) }
