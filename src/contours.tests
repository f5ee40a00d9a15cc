fn node(x: Ordinate, y: Ordinate, height: Height) -> Node {
  Node { position: Position { x, y }, height }
}

// Four triangles that meet in the middle of a square, whose corners are at height 0.
fn pyramid(top: Height) -> List<Triangle> {
  base = [node(0, 0, 0), node(100, 0, 0), node(100, 100, 0), node(0, 100, 0)]
  List.filled_by(4, i => Triangle { a: base[i], b: base[(i + 1) % 4], c: node(50, 50, top) })
}

fn drawn(triangles: [Triangle], spacing: Spacing) -> List<Text> {
  draw(triangles, spacing)
    .map(contour => "{contour.level}: {contour.path.map(at => "{at.x},{at.y}").join(" ")}")
}

test "a hill's contour is a counterclockwise loop, and a summit at a level has none" {
  expect drawn(pyramid(10), 5) == ["5: 25,25 75,25 75,75 25,75 25,25"]
  expect segment_count(pyramid(10), 5) == 8
}

test "a pit's contours go clockwise, below zero too" {
  expect drawn(pyramid(-10), 6)
    == ["-6: 70,30 30,30 30,70 70,70 70,30", "0: 100,0 0,0 0,100 100,100 100,0"]
}

test "a contour that reaches the edge is one line, whichever triangle comes first" {
  open = pyramid(10)[..3]
  expect drawn(open, 5) == ["5: 25,25 75,25 75,75 25,75"]
  expect drawn(open.reversed(), 5) == drawn(open, 5)
}

test "flat ground has no contours, even at a level" { expect drawn(pyramid(0), 5).is_empty() }

test "a position is rounded to the nearest thousandth, at the largest size" {
  far = 100_000_000_000
  triangle = Triangle {
    a: node(-far, 0, -100_000_000),
    b: node(far, 0, 100_000_000),
    c: node(far, 7, 100_000_000),
  }

  // The lowest level's segment is 0.35 long, so it rounds to nothing.
  lines = drawn([triangle], 10_000_000)
  expect lines.size == 19 and lines[9] == "10000000: 10000000000,4 10000000000,0"
}

test "no segment is lost, even where two triangles are entered by the same side" {
  (low, high) = (node(0, 0, 0), node(0, 100, 10))
  near = Triangle { a: high, b: low, c: node(100, 0, 0) }
  expect drawn([near, Triangle { ..near, c: node(200, 0, 0) }], 5)
    == ["5: 0,50 50,50", "5: 0,50 100,50"]
}
