fn corners_of(places: [(Int, Int)]) -> List<Size> {
  corners(places.map(((x, y)) => Position { x, y }))
}

test "a point inside the hull, or along a side, isn't a corner" {
  expect corners_of([(2, 2), (4, 4), (0, 4), (2, 0), (4, 0), (0, 0), (0, 3)]) == [5, 4, 1, 2]
}

test "points in one line have just its ends" {
  expect corners_of([(1, 5), (1, 9), (1, 0)]) == [2, 1]
  expect corners_of([(1, 5)]).is_empty() and corners_of([]).is_empty()
}
