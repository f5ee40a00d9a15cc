// A Delaunay triangulation that can be made to follow breaklines. It's built inside one huge
// triangle, the frame, so that every real point has triangles all around it.
import random
import ./geometry { Bounds, Position, dot, max_ordinate, turn }
import ./hull

// A position's index in the list that the mesh was made from.
pub type Vertex = Size

// One direction of an edge. Its triangle is the one on its left. An edge's two halves are numbered
// 2n and 2n + 1, and keep those numbers when it's flipped.
type Half = Size

fn twin(half: Half) -> Half { half ^ 1 }

type Hold = free | boundary | breakline(Size)

// A stretch of a breakline with no vertex between its ends. If the mesh can't follow it,
// `blocked_by` is the first breakline that it crosses.
pub data Piece { start: Vertex, end: Vertex, blocked_by: Size? }

pub type Mesh {
  positions: List<Position>,  // The frame's corners come last.
  leaving: List<Half>,  // For each vertex, any half that starts there.
  origin: List<Vertex> = [],  // For each half, where it starts.
  next: List<Half> = [],  // For each half, the one after it, counterclockwise around its triangle.
  holds: List<Hold> = [],  // For each edge, what keeps it from being flipped.
  blocked: List<Piece> = [],
}

const frame: [Position; 3] = [
  Position { x: -max_ordinate, y: -max_ordinate },
  Position { x: max_ordinate, y: -max_ordinate },
  Position { x: 0, y: max_ordinate },
]

fn is_inside_frame(position: Position) -> Bool {
  max(position.x.abs(), position.y.abs()) < max_ordinate / 3
}

pub fn Mesh.new(positions: [Position]) -> Mesh {
  require positions.all(position => is_inside_frame(position))
  require Set.of(positions).size == positions.size

  var mesh = Mesh {
    positions: copy positions,
    leaving: List.filled(positions.size + frame.size, 0),
  }

  mesh.positions.extend(frame)
  sides = List.filled_by(3, i => mesh.add_edge(positions.size + i, positions.size + (i + 1) % 3))
  mesh.link(sides[0], sides[1], sides[2])
  mesh.link(twin(sides[2]), twin(sides[1]), twin(sides[0]))
  for side in sides { mesh.holds[side / 2] = :boundary }

  // The seed is fixed, so that the same points always give the same triangles.
  var rng = random.new(1), start = sides[0]
  for vertex in insertion_order(positions, edit rng) {
    mesh.insert(vertex, mesh.locate(positions[vertex], start, edit rng))
    start = mesh.leaving[vertex]
  }

  // A corner of the frame can take a sliver from the edge of the surface, unless that edge is held.
  corners = hull.corners(positions)
  for i, vertex in corners {
    _ = mesh.hold_line(vertex, corners[(i + 1) % corners.size], :boundary)
  }

  mesh
}

// Puts edges along a segment of the breakline numbered `breakline`, and returns its pieces in
// order. It's cut at each vertex that it runs through.
pub fn Mesh.follow(edit self, start: Vertex, end: Vertex, breakline: Size) -> List<Piece> {
  @hold_line(start, end, :breakline(breakline))
}

// The corners of each triangle, counterclockwise. Those that a blocked piece passes through are
// set apart, with that piece, since they would span a breakline.
pub data Faces { triangles: List<[Vertex; 3]> = [], gap: List<([Vertex; 3], Piece)> = [] }

pub fn Mesh.faces(self) -> Faces {
  var crossed_by: List<Size?> = List.filled(@holds.size, none)
  for at, piece in @blocked {
    for half in @route(piece.start, piece.end).crossed { crossed_by[half / 2] = at }
  }

  var faces = Faces {}
  for half in 0..@origin.size {
    (a, b, c) = (@origin[half], @target(half), @apex(half))
    if not (a < min(b, c) and max(b, c) < @positions.size - frame.size) { continue }
    match crossed_by[half / 2]
        else crossed_by[@next[half] / 2]
        else crossed_by[@previous(half) / 2] {
      none => faces.triangles.push([a, b, c])
      some(at) => faces.gap.push(([a, b, c], @blocked[at]))
    }
  }

  faces
}

// A random order keeps the flips few, even for points in rows. Sorting each doubling of it by
// place keeps the walks between them short.
fn insertion_order(positions: [Position], edit rng: random.Rng) -> List<Vertex> {
  first = positions.first() else return []
  var bounds = Bounds { low: first, high: first }
  for position in positions { bounds = bounds.including(position) }
  keys = positions.map(position => bounds.z_order(position))

  var order: List<Vertex> = List.filled_by(positions.size, vertex => vertex), end = positions.size
  rng.shuffle(edit order)
  while end > 1 {
    order[end / 2..end].sort_by_int(vertex => keys[vertex])
    end /= 2
  }

  order
}

fn Mesh.target(self, half: Half) -> Vertex { @origin[twin(half)] }
fn Mesh.previous(self, half: Half) -> Half { @next[@next[half]] }

// The corner of the half's triangle that's opposite it.
fn Mesh.apex(self, half: Half) -> Vertex { @origin[@previous(half)] }

fn Mesh.add_edge(edit self, start: Vertex, end: Vertex) -> Half {
  half = @origin.size
  @origin.extend([start, end])
  @next.extend([twin(half), half])
  @holds.push(:free)
  half
}

// Makes a triangle of three halves.
fn Mesh.link(edit self, first: Half, second: Half, third: Half) {
  for (half, following) in [(first, second), (second, third), (third, first)] {
    @next[half] = following
    @leaving[@origin[half]] = half
  }
}

// Walks from `start` to a half whose triangle holds the position. It tries each triangle's sides in
// a random order, since a fixed one could go around in circles.
fn Mesh.locate(self, position: Position, start: Half, edit rng: random.Rng) -> Half {
  var half = start
  loop {
    sides = if rng.below(2) == 0 {
      [@next[half], @previous(half), half]
    } else {
      [@previous(half), @next[half], half]
    }

    exit = sides.first_where(
      side => turn(@positions[@origin[side]], @positions[@target(side)], position) < 0
    ) else return half
    half = twin(exit)
  }
}

// Joins the vertex to the corners of the triangle that holds it. If it's on a side, that makes a
// flat triangle, which is then always flipped away.
fn Mesh.insert(edit self, vertex: Vertex, holder: Half) {
  sides = [holder, @next[holder], @previous(holder)]
  var spokes: [Half; 3] = [0; 3]
  for i, side in sides { spokes[i] = @add_edge(vertex, @origin[side]) }
  for i, side in sides { @link(side, twin(spokes[(i + 1) % 3]), spokes[i]) }
  @restore_delaunay(copy sides[..])
}

fn Mesh.restore_delaunay(edit self, take suspects: List<Half>) {
  while suspects.pop() is some(half) {
    if @holds[half / 2] is :free and @is_better_flipped(half) { suspects.extend(@flip(half)) }
  }
}

// Whether the two angles that face the edge add up to more than 180 degrees, which is when the sine
// of their sum is negative. The products don't fit an i128, so a tie within the floats' rounding
// counts as no. Every flip is then a true improvement, so flipping always comes to an end.
fn Mesh.is_better_flipped(self, half: Half) -> Bool {
  (a, b) = (@positions[@origin[half]], @positions[@target(half)])
  (left, right) = (@positions[@apex(half)], @positions[@apex(twin(half))])
  first = F64(turn(a, b, left)) * F64(dot(right, a, b))
  second = F64(dot(left, a, b)) * F64(turn(b, a, right))
  first + second < -4.0 * F64.epsilon() * (first.abs() + second.abs())
}

// Turns an edge into the other diagonal of its two triangles, and returns the four sides around it.
fn Mesh.flip(edit self, half: Half) -> [Half; 4] {
  other = twin(half)
  around = [@next[half], @previous(half), @next[other], @previous(other)]
  @origin[half] = @origin[around[3]]
  @origin[other] = @origin[around[1]]
  @link(half, around[1], around[2])
  @link(other, around[3], around[0])
  around
}

fn Mesh.hold_line(edit self, start: Vertex, end: Vertex, hold: Hold) -> List<Piece> {
  var pieces = List<Piece>(), at = start
  while at != end {
    route = @route(at, end)
    blockers = route.crossed.filter_map(half => match @holds[half / 2] {
      :free => none
      :breakline(number) => some(number)
      :boundary => panic("a line between two vertices stays inside their hull")
    })

    piece = Piece { start: at, end: route.reached, blocked_by: blockers.first() }
    if blockers.is_empty() { @hold_piece(piece, route.crossed, hold) } else { @blocked.push(piece) }
    pieces.push(piece)
    at = piece.end
  }

  pieces
}

// The way from one vertex straight toward another, as far as the first vertex on it.
data Route { crossed: List<Half>, reached: Vertex }

fn Mesh.route(self, start: Vertex, end: Vertex) -> Route {
  first = @half_facing(start, end)
  if @side(start, end, @target(first)) == 0 {
    return Route { crossed: [], reached: @target(first) }
  }

  // Each of these runs from the right of the line to its left.
  var half = @next[first], crossed = List<Half>()
  loop {
    crossed.push(half)
    ahead = @apex(twin(half))
    side = @side(start, end, ahead)
    if side == 0 { return Route { crossed, reached: ahead } }
    half = if side > 0 { @next[twin(half)] } else { @previous(twin(half)) }
  }
}

// Returns the half from `start` that points straight at `end`, or else whose triangle opens toward
// it.
fn Mesh.half_facing(self, start: Vertex, end: Vertex) -> Half {
  var half = @leaving[start]
  while not (@side(start, end, @target(half)) <= 0 < @side(start, end, @apex(half))) {
    half = twin(@previous(half))
  }

  half
}

// 1 if the vertex is to the left of the line from `start` to `end`, -1 if to its right, or else 0.
fn Mesh.side(self, start: Vertex, end: Vertex, vertex: Vertex) -> Int {
  Int(turn(@positions[start], @positions[end], @positions[vertex]).sign())
}

// Whether the line from `start` to `end` passes between the two vertices.
fn Mesh.separates(self, start: Vertex, end: Vertex, a: Vertex, b: Vertex) -> Bool {
  @side(start, end, a) * @side(start, end, b) < 0
}

// Flips the crossed edges until none crosses the piece, which is then an edge itself. One of them
// can always be flipped (Sloan, 1993).
fn Mesh.hold_piece(edit self, piece: Piece, crossed: [Half], hold: Hold) {
  var waiting = Deque<Half>(), suspects = copy crossed
  for half in crossed { waiting.push_back(half) }
  while waiting.pop_front() is some(half) {
    is_convex = @separates(@apex(half), @apex(twin(half)), @origin[half], @target(half))
    if not is_convex {
      waiting.push_back(half)
      continue
    }

    // An edge may be flipped thousands of times, so only its last flip names suspects. Any side
    // that an earlier one disturbed is around some edge's last flip too.
    around = @flip(half)
    if @separates(piece.start, piece.end, @origin[half], @target(half)) {
      waiting.push_back(half)
    } else {
      suspects.extend(around)
    }
  }

  @holds[@half_facing(piece.start, piece.end) / 2] = hold
  @restore_delaunay(suspects)
}
