// Draws contours through triangles.
import ./geometry { Ordinate, Position, Segment }

// An elevation, and the step between contours, in thousandths.
pub type Height = Int where -100_000_000 <= it <= 100_000_000
pub type Step = Int where 1 <= it <= 10_000_000

pub data Node { position: Position, height: Height }

// Its corners go counterclockwise.
pub data Triangle { a: Node, b: Node, c: Node }

pub fn Triangle.edges(self) -> List<Segment> {
  claim result.map(edge => edge.start) == [@a.position, @b.position, @c.position]
  claim result.map(edge => edge.end) == [@b.position, @c.position, @a.position]

  [
    Segment { start: @a.position, end: @b.position },
    Segment { start: @b.position, end: @c.position },
    Segment { start: @c.position, end: @a.position },
  ]
}

// A triangle's side that a contour passes through, from its lower end.
data Slope { low: Node, high: Node }

// A node that's exactly at a contour's level counts as above it. A contour then always leaves a
// triangle by one side, and never forks.
fn Node.is_below(self, level: Height) -> Bool { @height < level }

// A contour's segment, which runs from one side of a triangle to another, with the higher ground on
// its left.
data Cut { entry: Slope, exit: Slope }

spec fn is_side_through(slope: Slope, triangle: Triangle, level: Int) -> Bool {
  corners = [triangle.a, triangle.b, triangle.c]
  corners.has(slope.low)
    and corners.has(slope.high)
    and slope.low.height < level <= slope.high.height
}

fn Triangle.lowest(self) -> Height { min(@a.height, min(@b.height, @c.height)) }
fn Triangle.highest(self) -> Height { max(@a.height, max(@b.height, @c.height)) }

fn Triangle.cut(self, level: Height) -> Cut {
  require @lowest() < level <= @highest()
  claim is_side_through(result.entry, self, level) and is_side_through(result.exit, self, level)

  Cut { entry: Triangle { a: @c, b: @b, c: @a }.rising_side(level), exit: @rising_side(level) }
}

// The side that rises through the level, going around the corners in order.
fn Triangle.rising_side(self, level: Height) -> Slope {
  if @a.is_below(level) and not @b.is_below(level) { return Slope { low: @a, high: @b } }
  if @b.is_below(level) and not @c.is_below(level) { return Slope { low: @b, high: @c } }
  Slope { low: @c, high: @a }
}

// Where the slope reaches the level, to the nearest thousandth.
fn Slope.position_at(self, level: Height) -> Position {
  require @low.height < level <= @high.height
  claim is_nearest(
    result.x,
    @low.position.x,
    @high.position.x,
    level - @low.height,
    @high.height - @low.height,
  )
  claim is_nearest(
    result.y,
    @low.position.y,
    @high.position.y,
    level - @low.height,
    @high.height - @low.height,
  )

  (part, whole) = (level - @low.height, @high.height - @low.height)
  Position {
    x: part_way(@low.position.x, @high.position.x, part, whole),
    y: part_way(@low.position.y, @high.position.y, part, whole),
  }
}

// Whether `found` is within a half of the place that's `part / whole` of the way from `from` to
// `to`.
spec fn is_nearest(found: Int, from: Int, to: Int, part: Int, whole: Int) -> Bool {
  -whole <= 2 * ((found - from) * whole - (to - from) * part) <= whole
}

fn part_way(from: Ordinate, to: Ordinate, part: Int, whole: Int) -> Ordinate {
  require 0 < part <= whole
  claim is_nearest(result, from, to, part, whole)

  from + Int((2 * i128(to - from) * part + whole).floor_div(2 * i128(whole)))
}

// The levels that pass through the triangle are `step` times each number from the first of these
// through the second.
fn Triangle.level_range(self, step: Step) -> (Int, Int) {
  claim every n: Int {
    (result.0 <= n <= result.1) == (@lowest() < n * step <= @highest())
  }

  (@lowest().floor_div(step) + 1, @highest().floor_div(step))
}

// How many segments `draw` would work through.
pub fn segment_count(triangles: [Triangle], step: Step) -> Int {
  triangles.sum(triangle => {
    (first, last) = triangle.level_range(step)
    last - first + 1
  })
}

// One unbroken line. If it's a loop, it ends where it starts.
pub data Contour { level: Height, path: List<Position> }

// Returns the contours at each multiple of `step`, from the lowest up.
pub fn draw(triangles: [Triangle], step: Step) -> List<Contour> {
  var by_level = Map<Height, List<Size>>(), contours = List<Contour>()
  for at, triangle in triangles {
    (first, last) = triangle.level_range(step)
    for n in first..=last { by_level.get_or_insert(n * step, []).push(at) }
  }

  for level in by_level.keys().sorted() {
    contours.append(join(by_level[level].map(at => triangles[at].cut(level)), level))
  }

  contours
}

// Neighboring triangles share a side, so one's cut leaves by the slope that the next one's enters.
fn join(cuts: [Cut], level: Height) -> List<Contour> {
  var unused = Map.of(cuts, cut => (cut.entry, cut.exit)), contours = List<Contour>()
  exits = Set.of(cuts.map(cut => cut.exit))

  // Lines that start at the edge of the surface go first, so that only loops are left after them.
  for cut in cuts.filter(each => not exits.has(each.entry)) + cuts {
    var slope = cut.entry, path: List<Position> = [slope.position_at(level)]
    while unused.swap_remove(slope) is some(exit) {
      path.push(exit.position_at(level))
      slope = exit
    }

    // A contour through a node comes to it once in each triangle there.
    path.dedup()
    if path.size > 1 { contours.push(Contour { level, path }) }
  }

  contours
}
