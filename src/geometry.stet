// Plane geometry in whole thousandths, so that every test of which side a point is on is exact.

// This is ten times a surveyed coordinate's range, which leaves room for the mesh's frame.
pub const max_ordinate = 1_000_000_000_000
pub type Ordinate = Int where -max_ordinate <= it <= max_ordinate

pub data Position { x: Ordinate, y: Ordinate }
pub data Segment { start: Position, end: Position }

// Positive if `point` is to the left of the line from `start` to `end`, and zero if it's on it.
pub fn turn(start: Position, end: Position, point: Position) -> i128 {
  claim never panics

  i128(end.x - start.x) * (point.y - start.y) - i128(end.y - start.y) * (point.x - start.x)
}

// Positive if `a` and `b` are less than a right angle apart, as seen from `corner`.
pub fn dot(corner: Position, a: Position, b: Position) -> i128 {
  i128(a.x - corner.x) * (b.x - corner.x) + i128(a.y - corner.y) * (b.y - corner.y)
}

// An upright rectangle, including its edges.
pub data Bounds { low: Position, high: Position }

pub fn Bounds.has(self, point: Position) -> Bool {
  @low.x <= point.x <= @high.x and @low.y <= point.y <= @high.y
}

pub fn Bounds.overlaps(self, other: Bounds) -> Bool {
  @low.x <= other.high.x
    and other.low.x <= @high.x
    and @low.y <= other.high.y
    and other.low.y <= @high.y
}

pub fn Bounds.including(self, point: Position) -> Bounds {
  Bounds {
    low: Position { x: min(@low.x, point.x), y: min(@low.y, point.y) },
    high: Position { x: max(@high.x, point.x), y: max(@high.y, point.y) },
  }
}

pub fn Segment.bounds(self) -> Bounds { Bounds { low: @start, high: @start }.including(@end) }

// Whether the point is on the segment, which includes its ends.
pub fn Segment.has(self, point: Position) -> Bool {
  @bounds().has(point) and turn(@start, @end, point) == 0
}

// A key that usually sorts nearby positions together. It's the position's place along a Z-order
// curve through `bounds`.
pub fn Bounds.z_order(self, point: Position) -> Int {
  require @has(point)

  cell_size = (max(@high.x - @low.x, @high.y - @low.y) >> z_order_bits) + 1
  (column, row) = ((point.x - @low.x) / cell_size, (point.y - @low.y) / cell_size)
  var key = 0
  for bit in reverse 0..z_order_bits {
    key = key * 4 + ((row >> bit) & 1) * 2 + ((column >> bit) & 1)
  }

  key
}

const z_order_bits = 31
