part of hull

spec fn is_sorted(positions: [Position], heading: Heading) -> Bool {
  every j in 0..positions.size {
    every i in 0..j { is_in_order(positions[i], positions[j], heading) }
  }
}

spec fn keeps_on_left(path: [Position], positions: [Position]) -> Bool {
  every i in 1..path.size {
    every position in positions { turn(path[i - 1], path[i], position) >= 0 }
  }
}

// Whether the path sets out from the first of the sorted positions, and only turns left.
spec fn is_start_of_side(path: [Position], seen: [Position], heading: Heading) -> Bool {
  path.first() == seen.first()
    and is_sorted(path, heading)
    and (every corner in path { seen.has(corner) })
    and (every i in 2..path.size { turn(path[i - 2], path[i - 1], path[i]) > 0 })
    and keeps_on_left(path, seen)
}

spec fn is_side_of(path: [Position], seen: [Position], heading: Heading) -> Bool {
  is_start_of_side(path, seen, heading) and path.last() == seen.last()
}

// Whether going on to `next` would keep each position that's beyond the path's end on its left.
spec fn is_cut_back(path: [Position], seen: [Position], next: Position, heading: Heading) -> Bool {
  is_start_of_side(path, seen, heading)
    and is_sorted(seen, heading)
    and (every position in seen { is_in_order(position, next, heading) })
    and every position in seen {
      if path.last() is some(end) and is_in_order(end, position, heading) {
        turn(end, next, position) >= 0
      }
    }
}

proof fn starts_cutting_back(path: [Position], seen: [Position], next: Position, heading: Heading) {
  require is_side_of(path, seen, heading), is_sorted(seen, heading)
  require every position in seen { is_in_order(position, next, heading) }
  claim is_cut_back(path, seen, next, heading)
}

proof fn cuts_back(path: [Position], seen: [Position], next: Position, heading: Heading) {
  require is_cut_back(path, seen, next, heading), path.size >= 2
  require turn(path[path.size - 2], path[path.size - 1], next) <= 0
  claim is_cut_back(path[..path.size - 1], seen, next, heading)
}

proof fn reaches_next(path: [Position], seen: [Position], next: Position, heading: Heading) {
  require is_cut_back(path, seen, next, heading)
  require path.size < 2 or turn(path[path.size - 2], path[path.size - 1], next) > 0
  claim is_side_of(path + [next], seen + [next], heading)

  if path.last() is some(end) {
    prove every position in seen { turn(end, next, position) >= 0 } by {
      if not is_in_order(end, position, heading) {
        left_turn_keeps_on_left(path[path.size - 2], end, next, position, heading)
      }
    }

    prove every i in 1..path.size { turn(path[i - 1], path[i], next) >= 0 } by {
      next_is_on_left(path, i, next, heading)
    }
  }

  prove keeps_on_left(path + [next], seen + [next])
}

proof fn next_is_on_left(path: [Position], i: Int, next: Position, heading: Heading) {
  require 1 <= i < path.size,
    is_sorted(path, heading),
    is_in_order(path[path.size - 1], next, heading)
  require every j in 2..path.size { turn(path[j - 2], path[j - 1], path[j]) > 0 }
  require turn(path[path.size - 2], path[path.size - 1], next) >= 0
  claim turn(path[i - 1], path[i], next) >= 0
  decreases path.size - i

  if i + 1 < path.size {
    next_is_on_left(path, i + 1, next, heading)
    turns_add_up(path[i - 1], path[i], path[i], path[i + 1], path[i], next, heading)
  }
}

proof fn left_turn_keeps_on_left(
  a: Position,
  b: Position,
  next: Position,
  position: Position,
  heading: Heading,
) {
  require is_in_order(a, b, heading),
    is_in_order(b, next, heading),
    is_in_order(position, b, heading)
  require turn(a, b, next) > 0, turn(a, b, position) >= 0
  claim turn(b, next, position) >= 0
}

// Of three steps with one heading, if the second is to the left of the first and the third is to
// the left of the second, then the third is to the left of the first.
proof fn turns_add_up(
  a0: Position,
  a1: Position,
  b0: Position,
  b1: Position,
  c0: Position,
  c1: Position,
  heading: Heading,
) {
  require is_in_order(a0, a1, heading),
    is_in_order(b0, b1, heading),
    is_in_order(c0, c1, heading),
    b0 != b1
  require swing(a0, a1, b0, b1) >= 0, swing(b0, b1, c0, c1) >= 0
  claim swing(a0, a1, c0, c1) >= 0

  prove swing(a0, a1, c0, c1) * (b1.x - b0.x)
    == swing(a0, a1, b0, b1) * (c1.x - c0.x) + swing(b0, b1, c0, c1) * (a1.x - a0.x)
}

spec fn swing(a0: Position, a1: Position, b0: Position, b1: Position) -> Int {
  (a1.x - a0.x) * (b1.y - b0.y) - (a1.y - a0.y) * (b1.x - b0.x)
}

spec fn joined(lower: [Position], upper: [Position]) -> [Position] {
  lower[..max(lower.size - 1, 0)] + upper[..max(upper.size - 1, 0)]
}

proof fn sides_enclose(lower: [Position], upper: [Position], positions: [Position]) {
  require keeps_on_left(lower, positions), keeps_on_left(upper, positions)
  require lower.last() == upper.first(), upper.last() == lower.first()
  require every position in positions {
    lower.size > 0
      and is_in_order(lower[0], position, :eastward)
      and is_in_order(position, lower[lower.size - 1], :eastward)
  }

  claim encloses(joined(lower, upper), positions)
}
