// Rectangles on a page. x grows to the right and y grows downward.

// Positions are kept in thousandths of the lettering list's unit, so that comparing them is exact.
pub const steps_per_unit = 1000

// A million pixels is far more than any page, and keeps an area within an Int.
pub const max_units = 1_000_000
const max_steps = max_units * steps_per_unit

pub type Position = Int where -max_steps <= it <= max_steps
pub type Length = Int where 1 <= it <= max_steps

pub data Rect { left: Position, top: Position, width: Length, height: Length }

pub fn Rect.right(self) -> Int { @left + @width }
pub fn Rect.bottom(self) -> Int { @top + @height }

// A stretch along one direction of reading, which begins at `start`.
pub data Span { start: Int, end: Int }

pub fn Rect.downward(self) -> Span { Span { start: @top, end: @bottom() } }
pub fn Rect.leftward(self) -> Span { Span { start: -@right(), end: -@left } }

pub fn Span.length(self) -> Int { @end - @start }

// Twice the middle, which is always a whole number.
pub fn Span.double_middle(self) -> Int { @start + @end }

// A key that sorts by how near the top right corner is to the page's. Of two that are equally near,
// the smaller is first, and then the one on the right.
pub fn Rect.from_top_right(self) -> (Int, Int, Int, Int) {
  (@top - @right(), @width + @height, -@right(), @height)
}

pub fn Rect.area(self) -> Int { @width * @height }

pub fn Rect.shared_area(self, other: Rect) -> Int {
  max(@leftward().overlap(other.leftward()), 0) * max(@downward().overlap(other.downward()), 0)
}

// The gap across plus the gap down.
pub fn Rect.distance(self, other: Rect) -> Int {
  max(-@leftward().overlap(other.leftward()), 0) + max(-@downward().overlap(other.downward()), 0)
}

// Negative if there's a gap between them.
fn Span.overlap(self, other: Span) -> Int { min(@end, other.end) - max(@start, other.start) }
