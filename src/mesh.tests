import big
import ./crossings
import ./geometry { Segment }

// On so small a grid, many points are in line or on one circle.
type Cell = Int where 0 <= it < 36

fn positions_of(cells: [Cell]) -> List<Position> {
  Set.of(cells).map(cell => Position { x: cell % 6, y: cell / 6 })
}

// This is exact at any size, and shares nothing with the mesh's own test.
fn is_in_circle(corners: [Position], point: Position) -> Bool {
  var determinant = big.Integer.from_int(0)
  for i, corner in corners {
    (x, y) = (i128(corner.x - point.x), i128(corner.y - point.y))
    area = turn(point, corners[(i + 1) % 3], corners[(i + 2) % 3])
    determinant =
      determinant.add(big.Integer.from_i128(x * x + y * y).mul(big.Integer.from_i128(area)))
  }

  determinant.sign() > 0
}

test "no triangle is flat, or has a point inside its circle" (cells: List<Cell>) {
  positions = positions_of(cells)
  for triangle in Mesh(positions).faces().triangles {
    corners = triangle.map(vertex => positions[vertex])
    expect turn(corners[0], corners[1], corners[2]) > 0
    expect not positions.any(point => is_in_circle(corners, point))
  }
}

test "a grid has two triangles in each square" {
  expect Mesh(positions_of(List.filled_by(36, cell => cell))).faces().triangles.size == 50
}

test "points in one line have no triangles" {
  expect Mesh(positions_of(List.filled_by(each(0..5), i => i * 7))).faces().triangles.is_empty()
}

test "a thin sliver on the hull is kept" {
  far = 100_000_000_000
  positions = [Position { x: -far, y: 0 }, Position { x: 0, y: 1 }, Position { x: far, y: 0 }]
  expect Mesh(positions).faces().triangles.size == 1
}

test "a breakline is cut at the vertices that it runs through" {
  var mesh = Mesh(positions_of([0, 28, 14, 3, 18]))
  expect mesh.follow(0, 1, 0).map(piece => (piece.start, piece.end)) == [(0, 2), (2, 1)]
}

test "the triangles where two breaklines cross are left out, and the rest are kept" {
  var mesh = Mesh(positions_of([0, 2, 14, 12, 11]))
  expect mesh.follow(0, 2, 7) == [Piece { start: 0, end: 2, blocked_by: none }]
  expect mesh.follow(1, 3, 8) == [Piece { start: 1, end: 3, blocked_by: 7 }]
  expect mesh.faces().triangles == [[1, 4, 2]]
  expect mesh.faces().gap.map(face => face.0).sorted() == [[0, 1, 2], [0, 2, 3]]
}

fn doubled_area(positions: [Position], triangles: [[Vertex; 3]]) -> i128 {
  var area: i128 = 0
  for [a, b, c] in triangles {
    expect turn(positions[a], positions[b], positions[c]) > 0
    area += turn(positions[a], positions[b], positions[c])
  }

  area
}

// Follows some lines between the positions, and tries each triangle against each of them.
fn check_lines(positions: [Position], lines: [(Vertex, Vertex)]) {
  var mesh = Mesh(positions), pieces = List<Piece>(), followed = List<Segment>()
  whole_area = doubled_area(positions, mesh.faces().triangles)
  for number, (start, end) in lines { pieces.append(mesh.follow(start, end, number)) }

  triangles = mesh.faces().triangles
  for piece in pieces {
    segment = Segment { start: positions[piece.start], end: positions[piece.end] }
    expect (piece.blocked_by is not none)
      == followed.any(earlier => crossings.crosses(earlier, segment))
    if piece.blocked_by is none { followed.push(segment) }
    for corners in triangles {
      for i in 0..3 {
        edge = Segment { start: positions[corners[i]], end: positions[corners[(i + 1) % 3]] }
        expect not crossings.crosses(edge, segment)
      }
    }
  }

  // Only a crossing leaves a gap.
  if followed.size == pieces.size { expect doubled_area(positions, triangles) == whole_area }

  check_neighbors(positions, triangles + mesh.faces().gap.map(face => face.0), followed)
}

// Judges the triangles by their corners alone. Across each side there has to be just one other
// triangle, or else no point at all, so they have no overlap and no hole.
fn check_neighbors(positions: [Position], triangles: [[Vertex; 3]], breaklines: [Segment]) {
  var apexes = Map<Segment, Position>()
  for corners in triangles {
    for i in 0..3 {
      side = Segment { start: positions[corners[i]], end: positions[corners[(i + 1) % 3]] }
      expect apexes.put(side, positions[corners[(i + 2) % 3]]) is none
    }
  }

  for side, apex in apexes {
    other_side = Segment { start: side.end, end: side.start }
    match apexes.get(other_side) {
      none => expect positions.all(point => turn(side.start, side.end, point) >= 0)

      // Apart from the breaklines, the triangles are still the Delaunay ones.
      some(opposite) => if not breaklines.has(side) and not breaklines.has(other_side) {
        expect not is_in_circle([side.start, side.end, apex], opposite)
      }
    }
  }
}

test "no edge crosses a breakline on a small grid" (spots: List<Cell>, lines: List<(Cell, Cell)>) {
  cells = Set.of(spots + lines.map(line => line.0) + lines.map(line => line.1)).keys()
  check_lines(
    positions_of(cells),
    lines.map(
      ((start, end)) => (
        cells.find(start) else panic("it was added"),
        cells.find(end) else panic("it was added"),
      )
    ),
  )
}

test "no edge crosses a long breakline among scattered points" {
  var rng = random.new(each(0..20)), scattered = Set<Position>()
  width = each(15, 100_000_000_000)
  for _ in 0..150 {
    scattered.add(Position { x: rng.below(width), y: rng.below(width) })
  }

  check_lines(
    scattered.keys(),
    List.filled_by(each(1, 2, 12), _ => (rng.below(scattered.size), rng.below(scattered.size))),
  )
}
