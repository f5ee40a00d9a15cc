// On so small a grid, many points are in line or on one circle.
type Cell = Int where 0 <= it < 36

fn positions_of(cells: [Cell]) -> List<Position> {
  Set.of(cells).map(cell => Position { x: cell % 6, y: cell / 6 })
}

fn is_in_circle(corners: [Position], point: Position) -> Bool {
  var determinant: i128 = 0
  for i, corner in corners {
    determinant += dot(point, corner, corner)
      * turn(point, corners[(i + 1) % 3], corners[(i + 2) % 3])
  }

  determinant > 0
}

test "no triangle is flat, or has a point inside its circle" (cells: List<Cell>) {
  positions = positions_of(cells)
  for triangle in Mesh(positions).triangles() {
    corners = triangle.map(vertex => positions[vertex])
    expect turn(corners[0], corners[1], corners[2]) > 0
    expect not positions.any(point => is_in_circle(corners, point))
  }
}

test "a grid has two triangles in each square" {
  expect Mesh(positions_of(List.filled_by(36, cell => cell))).triangles().size == 50
}

test "points in one line have no triangles" {
  expect Mesh(positions_of(List.filled_by(each(0..5), i => i * 7))).triangles().is_empty()
}
