// A Delaunay triangulation. It's built inside one huge triangle, the frame, so that every real
// point has triangles all around it.
import random
import ./geometry { Bounds, Position, dot, max_ordinate, turn }

// A position's index in the list that the mesh was made from.
pub type Vertex = Size

// One direction of an edge. Its triangle is the one on its left. An edge's two halves are numbered
// 2n and 2n + 1, and keep those numbers when it's flipped.
type Half = Size

fn twin(half: Half) -> Half { half ^ 1 }

pub type Mesh {
  positions: List<Position>,  // The frame's corners come last.
  leaving: List<Half>,  // For each vertex, any half that starts there.
  origin: List<Vertex> = [],  // For each half, where it starts.
  next: List<Half> = [],  // For each half, the one after it, counterclockwise around its triangle.
  is_fixed: List<Bool> = [],  // For each edge, whether it may never be flipped.
}

const frame: [Position; 3] = [
  Position { x: -max_ordinate, y: -max_ordinate },
  Position { x: max_ordinate, y: -max_ordinate },
  Position { x: 0, y: max_ordinate },
]

fn is_inside_frame(position: Position) -> Bool {
  max(position.x.abs(), position.y.abs()) < max_ordinate / 3
}

pub fn Mesh.new(positions: [Position]) -> Mesh {
  require positions.all(position => is_inside_frame(position))
  require Set.of(positions).size == positions.size

  var mesh = Mesh {
    positions: copy positions,
    leaving: List.filled(positions.size + frame.size, 0),
  }

  mesh.positions.extend(frame)
  sides = List.filled_by(3, i => mesh.add_edge(positions.size + i, positions.size + (i + 1) % 3))
  mesh.link(sides[0], sides[1], sides[2])
  mesh.link(twin(sides[2]), twin(sides[1]), twin(sides[0]))
  for side in sides { mesh.is_fixed[side / 2] = true }

  // The seed is fixed, so that the same points always give the same triangles.
  var rng = random.new(1), start = sides[0]
  for vertex in insertion_order(positions, edit rng) {
    mesh.insert(vertex, mesh.locate(positions[vertex], start, edit rng))
    start = mesh.leaving[vertex]
  }

  mesh
}

// Returns the corners of each triangle, counterclockwise.
pub fn Mesh.triangles(self) -> List<[Vertex; 3]> {
  var triangles = List<[Vertex; 3]>()
  for half in 0..@origin.size {
    (a, b, c) = (@origin[half], @target(half), @apex(half))
    if a < min(b, c) and max(b, c) < @positions.size - frame.size { triangles.push([a, b, c]) }
  }

  triangles
}

// A random order keeps the flips few, even for points in rows. Sorting each doubling of it by
// place keeps the walks between them short.
fn insertion_order(positions: [Position], edit rng: random.Rng) -> List<Vertex> {
  first = positions.first() else return []
  var bounds = Bounds { low: first, high: first }
  for position in positions { bounds = bounds.including(position) }
  keys = positions.map(position => bounds.z_order(position))

  var order: List<Vertex> = List.filled_by(positions.size, vertex => vertex), end = positions.size
  rng.shuffle(edit order)
  while end > 1 {
    order[end / 2..end].sort_by_int(vertex => keys[vertex])
    end /= 2
  }

  order
}

fn Mesh.target(self, half: Half) -> Vertex { @origin[twin(half)] }
fn Mesh.previous(self, half: Half) -> Half { @next[@next[half]] }

// The corner of the half's triangle that's opposite it.
fn Mesh.apex(self, half: Half) -> Vertex { @origin[@previous(half)] }

fn Mesh.add_edge(edit self, start: Vertex, end: Vertex) -> Half {
  half = @origin.size
  @origin.extend([start, end])
  @next.extend([twin(half), half])
  @is_fixed.push(false)
  half
}

// Makes a triangle of three halves.
fn Mesh.link(edit self, first: Half, second: Half, third: Half) {
  for (half, following) in [(first, second), (second, third), (third, first)] {
    @next[half] = following
    @leaving[@origin[half]] = half
  }
}

// Walks from `start` to a half whose triangle holds the position. It tries each triangle's sides in
// a random order, since a fixed one could go around in circles.
fn Mesh.locate(self, position: Position, start: Half, edit rng: random.Rng) -> Half {
  var half = start
  loop {
    sides = if rng.below(2) == 0 {
      [@next[half], @previous(half), half]
    } else {
      [@previous(half), @next[half], half]
    }

    exit = sides.first_where(
      side => turn(@positions[@origin[side]], @positions[@target(side)], position) < 0
    ) else return half
    half = twin(exit)
  }
}

// Joins the vertex to the corners of the triangle that holds it. If it's on a side, that makes a
// flat triangle, which is then always flipped away.
fn Mesh.insert(edit self, vertex: Vertex, holder: Half) {
  sides = [holder, @next[holder], @previous(holder)]
  var spokes: [Half; 3] = [0; 3]
  for i, side in sides { spokes[i] = @add_edge(vertex, @origin[side]) }
  for i, side in sides { @link(side, twin(spokes[(i + 1) % 3]), spokes[i]) }
  @restore_delaunay(copy sides[..])
}

fn Mesh.restore_delaunay(edit self, take suspects: List<Half>) {
  while suspects.pop() is some(half) {
    if not @is_fixed[half / 2] and @is_better_flipped(half) { suspects.extend(@flip(half)) }
  }
}

// Whether the two angles that face the edge add up to more than 180 degrees, which is when the sine
// of their sum is negative. The products don't fit an i128, so a tie within the floats' rounding
// counts as no. Every flip is then a true improvement, so flipping always comes to an end.
fn Mesh.is_better_flipped(self, half: Half) -> Bool {
  (a, b) = (@positions[@origin[half]], @positions[@target(half)])
  (left, right) = (@positions[@apex(half)], @positions[@apex(twin(half))])
  first = F64(turn(a, b, left)) * F64(dot(right, a, b))
  second = F64(dot(left, a, b)) * F64(turn(b, a, right))
  first + second < -4.0 * F64.epsilon() * (first.abs() + second.abs())
}

// Turns an edge into the other diagonal of its two triangles, and returns the four sides around it.
fn Mesh.flip(edit self, half: Half) -> [Half; 4] {
  other = twin(half)
  around = [@next[half], @previous(half), @next[other], @previous(other)]
  @origin[half] = @origin[around[3]]
  @origin[other] = @origin[around[1]]
  @link(half, around[1], around[2])
  @link(other, around[3], around[0])
  around
}
