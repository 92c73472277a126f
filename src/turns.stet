// What's sure about when a balloon is read. Unclear panels and stray balloons leave some of the
// order open, so there may be two balloons of which neither is surely first.

// `group` counts through the page's panels in reading order, taking a tangle of them as one, and
// `position` through the group's balloons. A balloon that a reader could take for another panel's
// has no `panel`, and no `group` unless that panel is in the same tangle.
pub data Turn { page: Size, group: Size?, panel: Size?, position: Size }

// Whether this turn comes first, however the pages are read.
pub fn Turn.is_before(self, other: Turn) -> Bool {
  if @page != other.page { return @page < other.page }
  (some(group), some(other_group)) = (@group, other.group) else return false
  if group != other_group { return group < other_group }
  @panel is not none and @panel == other.panel and @position < other.position
}
