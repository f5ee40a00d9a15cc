import ./contours { Node }

const square: [Position; 4] = [
  Position { x: 0, y: 0 },
  Position { x: 9, y: 0 },
  Position { x: 9, y: 9 },
  Position { x: 0, y: 9 },
]

fn triangle(a: Size, b: Size, c: Size) -> Triangle {
  Triangle {
    a: Node { position: square[a], height: 0 },
    b: Node { position: square[b], height: 0 },
    c: Node { position: square[c], height: 0 },
  }
}

test "a triangle that's missing, extra, flat or turned over is noticed" {
  (lower, upper) = (triangle(0, 1, 2), triangle(0, 2, 3))
  expect is_filled(square, [lower, upper], []) and is_filled(square, [lower], [upper])
  expect not is_filled(square, [], []) and not is_filled(square, [lower], [])
  expect not is_filled(square, [lower, upper], [upper])
  expect not is_filled(square, [lower, upper, triangle(0, 1, 1)], [])
  expect not is_filled(square, [lower, upper, upper, triangle(3, 2, 0)], [])
}

test "a triangle may only be left out for a breakline that it would span" {
  (across, along) =
    (Segment { start: square[1], end: square[3] }, Segment { start: square[0], end: square[2] })
  expect are_spanning([Spanning { triangle: triangle(0, 1, 2), segment: across }], [along, across])
  expect not are_spanning([Spanning { triangle: triangle(0, 1, 2), segment: across }], [along])
  expect not are_spanning([Spanning { triangle: triangle(0, 1, 2), segment: along }], [along])
}

test "a point that's in no triangle is noticed" {
  expect uses_every_vertex([[0, 1, 2], [0, 2, 3]], 4)
  expect not uses_every_vertex([[0, 1, 2], [0, 2, 4]], 5)
}
