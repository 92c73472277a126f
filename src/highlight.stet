// Marks what differs between a balloon and its share of the line, character by character.
import diff
import ./wording { Wording }

pub data Highlighted { lettered: Text, wanted: Text }

// Characters that are the same in both texts, and where they start in each.
data Common { lettered: Size, wanted: Size, size: Size }

// Puts brackets around the differences between `lettered` and the stretch `start..end` of `line`.
pub fn differences(lettered: Wording, line: Wording, start: Size, end: Size) -> Highlighted {
  stretches = common_stretches(lettered, line, start, end)
  var marked = Highlighted { lettered: "", wanted: "" }, from = 0, wanted_from = start
  for common in stretches + [Common { lettered: lettered.size(), wanted: end, size: 0 }] {
    if from < common.lettered or wanted_from < common.wanted {
      add(edit marked.lettered, lettered, from, common.lettered, is_changed: true)
      add(edit marked.wanted, line, wanted_from, common.wanted, is_changed: true)
    }

    from = common.lettered + common.size
    wanted_from = common.wanted + common.size
    add(edit marked.lettered, lettered, common.lettered, from, is_changed: false)
    add(edit marked.wanted, line, common.wanted, wanted_from, is_changed: false)
  }

  marked
}

fn add(edit text: Text, source: Wording, start: Size, end: Size, is_changed: Bool) {
  if start < end and not text.is_empty() and source.has_space_before(start) { text.push(' ') }
  shown = source.show(start, end)
  text.add(if is_changed { "[{shown}]" } else { shown })
}

fn common_stretches(lettered: Wording, line: Wording, start: Size, end: Size) -> List<Common> {
  var stretches = List<Common>(), is_in_stretch = false
  for change in diff.items(lettered.chars, line.chars[start..end]) {
    if change is :same(before, after) {
      if not is_in_stretch {
        stretches.push(Common { lettered: before, wanted: start + after, size: 0 })
      }

      stretches[stretches.size - 1].size += 1
    }

    is_in_stretch = change is :same(_, _)
  }

  stretches.filter_map(common => whole_words(common, lettered, line))
}

// "le[f]t" is harder to take in than "[left]", so a change in a spelled word covers all of it.
fn whole_words(common: Common, lettered: Wording, line: Wording) -> Common? {
  edges = List.filled_by(common.size + 1, offset => offset).filter(offset => {
    not lettered.is_inside_word(common.lettered + offset)
      and not line.is_inside_word(common.wanted + offset)
  })

  [first, .., last] = edges else return none
  Common { lettered: common.lettered + first, wanted: common.wanted + first, size: last - first }
}
