// Draws contours through triangles.
part joining

import ./geometry { Ordinate, Position, Segment }

// An elevation, and the interval between contours, in thousandths.
pub type Height = Int where -100_000_000 <= it <= 100_000_000
pub type Spacing = Int where 1 <= it <= 10_000_000

pub data Node { position: Position, height: Height }

// Its corners go counterclockwise.
pub data Triangle { a: Node, b: Node, c: Node }

pub fn Triangle.edges(self) -> List<Segment> {
  claim result.map(edge => edge.start) == [@a.position, @b.position, @c.position]
  claim result.map(edge => edge.end) == [@b.position, @c.position, @a.position]

  [
    Segment { start: @a.position, end: @b.position },
    Segment { start: @b.position, end: @c.position },
    Segment { start: @c.position, end: @a.position },
  ]
}

// A triangle's side that a contour passes through, from its lower end.
data Slope { low: Node, high: Node }

// A node that's exactly at a contour's level counts as above it. A contour then always leaves a
// triangle by one side, and never forks.
fn Node.is_below(self, level: Height) -> Bool { @height < level }

// A contour's segment, which runs from one side of a triangle to another, with the higher ground on
// its left.
data Cut { entry: Slope, exit: Slope }

// Whether that's where the way from `low` up to `high` reaches the level, to the nearest
// thousandth.
spec fn reaches_at(low: Node, high: Node, level: Int, at: Position) -> Bool {
  opaque

  (part, whole) = (level - low.height, high.height - low.height)
  0 < part <= whole
    and is_nearest(at.x, low.position.x, high.position.x, part, whole)
    and is_nearest(at.y, low.position.y, high.position.y, part, whole)
}

// Whether the triangle's segment at the level runs between those positions. Going around its
// corners, that's from the side that falls through the level to the side that rises through it.
pub spec fn Triangle.has_segment(self, level: Int, start: Position, end: Position) -> Bool {
  (reaches_at(@b, @a, level, start)
      or reaches_at(@c, @b, level, start)
      or reaches_at(@a, @c, level, start))
    and (reaches_at(@a, @b, level, end)
      or reaches_at(@b, @c, level, end)
      or reaches_at(@c, @a, level, end))
}

pub spec fn Triangle.straddles(self, level: Int) -> Bool {
  (@a.height < level or @b.height < level or @c.height < level)
    and (level <= @a.height or level <= @b.height or level <= @c.height)
}

spec fn Cut.runs(self, level: Int, start: Position, end: Position) -> Bool {
  reaches_at(@entry.low, @entry.high, level, start)
    and reaches_at(@exit.low, @exit.high, level, end)
}

fn Triangle.lowest(self) -> Height { min(@a.height, min(@b.height, @c.height)) }
fn Triangle.highest(self) -> Height { max(@a.height, max(@b.height, @c.height)) }

fn Triangle.cut(self, level: Height) -> Cut {
  require @lowest() < level <= @highest()
  claim result.entry.low.height < level <= result.entry.high.height
  claim result.exit.low.height < level <= result.exit.high.height
  claim every start: Position {
    every end: Position {
      if result.runs(level, start, end) { @has_segment(level, start, end) }
    }
  }

  Cut { entry: Triangle { a: @c, b: @b, c: @a }.rising_side(level), exit: @rising_side(level) }
}

// The side that rises through the level, going around the corners in order.
fn Triangle.rising_side(self, level: Height) -> Slope {
  if @a.is_below(level) and not @b.is_below(level) { return Slope { low: @a, high: @b } }
  if @b.is_below(level) and not @c.is_below(level) { return Slope { low: @b, high: @c } }
  Slope { low: @c, high: @a }
}

// Where the slope reaches the level, to the nearest thousandth.
fn Slope.position_at(self, level: Height) -> Position {
  require @low.height < level <= @high.height
  claim reaches_at(@low, @high, level, result)

  (part, whole) = (level - @low.height, @high.height - @low.height)
  Position {
    x: part_way(@low.position.x, @high.position.x, part, whole),
    y: part_way(@low.position.y, @high.position.y, part, whole),
  }
}

// Whether `found` is within a half of the place that's `part / whole` of the way from `from` to
// `to`.
spec fn is_nearest(found: Int, from: Int, to: Int, part: Int, whole: Int) -> Bool {
  -whole <= 2 * ((found - from) * whole - (to - from) * part) <= whole
}

fn part_way(from: Ordinate, to: Ordinate, part: Int, whole: Int) -> Ordinate {
  require 0 < part <= whole
  claim is_nearest(result, from, to, part, whole)

  from + Int((2 * i128(to - from) * part + whole).floor_div(2 * i128(whole)))
}

// The levels that pass through the triangle are `spacing` times each number from the first of these
// through the second.
fn Triangle.level_range(self, spacing: Spacing) -> (Int, Int) {
  claim every n: Int { (result.0 <= n <= result.1) == @straddles(n * spacing) }

  (@lowest().floor_div(spacing) + 1, @highest().floor_div(spacing))
}

// How many segments `draw` would work through.
pub fn segment_count(triangles: [Triangle], spacing: Spacing) -> Int {
  triangles.sum(triangle => {
    (first, last) = triangle.level_range(spacing)
    last - first + 1
  })
}

// One unbroken line. If it's a loop, it ends where it starts.
pub data Contour { level: Height, path: List<Position> }

// Whether each of its segments is that of a triangle, at the contour's level.
pub spec fn Contour.lies_in(self, triangles: [Triangle]) -> Bool {
  @path.size > 1 and every i in 1..@path.size {
    any triangle in triangles {
      triangle.straddles(@level) and triangle.has_segment(@level, @path[i - 1], @path[i])
    }
  }
}

// Whether the triangle's segment at the level is part of a contour, or else has no length.
pub spec fn Triangle.is_drawn(self, level: Int, contours: [Contour]) -> Bool {
  (any at: Position { @has_segment(level, at, at) }) or any contour in contours {
    contour.level == level and any i in 1..contour.path.size {
      @has_segment(level, contour.path[i - 1], contour.path[i])
    }
  }
}

// Returns the contours at each multiple of `spacing`, from the lowest up.
pub fn draw(triangles: [Triangle], spacing: Spacing) -> List<Contour> {
  // They're made of the triangles' segments, and of all of them.
  claim every contour in result { contour.level % spacing == 0 and contour.lies_in(triangles) }
  claim every triangle in triangles {
    every n: Int {
      if triangle.straddles(n * spacing) { triangle.is_drawn(n * spacing, result) }
    }
  }

  by_level = triangles_by_level(triangles, spacing)
  levels = by_level.keys().sorted()
  var contours = List<Contour>()
  for done, level in levels {
    invariant every contour in contours {
      contour.level % spacing == 0 and contour.lies_in(triangles)
    }

    invariant every earlier in levels[..done] {
      by_level.get(earlier) is some(straddling) and every at in straddling {
        at < triangles.size and triangles[at].is_drawn(earlier, contours)
      }
    }

    contours.append(draw_level(triangles, by_level[level], level))
  }

  contours
}

// For each multiple of `spacing`, the indexes of the triangles that straddle it.
fn triangles_by_level(triangles: [Triangle], spacing: Spacing) -> Map<Height, List<Size>> {
  claim every level, straddling in result {
    level % spacing == 0 and every at in straddling { at < triangles.size }
  }

  claim every at, triangle in triangles {
    every n: Int {
      if triangle.straddles(n * spacing) { is_listed(result, n * spacing, at) }
    }
  }

  var by_level = Map<Height, List<Size>>()
  for at, triangle in triangles {
    invariant every level, straddling in by_level {
      level % spacing == 0 and every each in straddling { each < triangles.size }
    }

    invariant every done in 0..at {
      every n: Int {
        if triangles[done].straddles(n * spacing) { is_listed(by_level, n * spacing, done) }
      }
    }

    (first, last) = triangle.level_range(spacing)
    for n in first..last + 1 {
      invariant every level, straddling in by_level {
        level % spacing == 0 and every each in straddling { each < triangles.size }
      }

      invariant every done in 0..at {
        every m: Int {
          if triangles[done].straddles(m * spacing) { is_listed(by_level, m * spacing, done) }
        }
      }

      invariant every m in first..n { is_listed(by_level, m * spacing, at) }

      list_under(edit by_level, n * spacing, at)
    }
  }

  by_level
}

fn list_under(edit by_level: Map<Height, List<Size>>, level: Height, at: Size) {
  claim every other: Int {
    every each: Int {
      is_listed(by_level, other, each)
        == (is_listed(old by_level, other, each) or (other == level and each == at))
    }
  }

  by_level.get_or_insert(level, []).push(at)
}

spec fn is_listed(by_level: Map<Height, List<Size>>, level: Int, at: Int) -> Bool {
  any key, straddling in by_level {
    key == level and any each in straddling { each == at }
  }
}

fn draw_level(triangles: [Triangle], straddling: [Size], level: Height) -> List<Contour> {
  claim every contour in result { contour.level == level and contour.lies_in(triangles) }
  claim every at in straddling { triangles[at].is_drawn(level, result) }

  cuts = straddling.map(at => triangles[at].cut(level))
  join(cuts, level).map(path => Contour { level, path })
}
