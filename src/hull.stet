// The smallest convex shape around some positions.
part proofs/hull

import ./geometry { Position, turn }

// Whether no position is outside any side of the outline, whose corners go counterclockwise. It
// can't shrink to nothing, unless all of the positions are the same.
pub spec fn encloses(outline: [Position], positions: [Position]) -> Bool {
  (every i, corner in outline {
    every position in positions {
      turn(corner, outline[if i + 1 == outline.size { 0 } else { i + 1 }], position) >= 0
    }
  })
    and ((every position in positions { position == positions[0] })
      or any corner in outline { corner != outline[0] })
}

// Returns the hull's corners counterclockwise, as indexes into `positions`.
pub fn corners(positions: [Position]) -> List<Size> {
  claim every at in result { at < positions.size }
  claim encloses(result.map(at => positions[at]), positions)

  var order: List<Size> = List.filled_by(positions.size, at => at)
  order.sort_by(at => (positions[at].x, positions[at].y))
  prove every at in 0..positions.size { order.has(at) }
  backward = order.reversed()
  var lower = side(positions, order, proof_only(:eastward))
  var upper = side(positions, backward, proof_only(:westward))

  spec (east, west) = (order.map(at => positions[at]), backward.map(at => positions[at]))
  spec (whole_lower, whole_upper) = (lower.map(at => positions[at]), upper.map(at => positions[at]))
  prove every at, position in positions { east.has(position) and west.has(position) } by {
    prove order.has(at) and backward.has(at)
  }

  proof sides_enclose(whole_lower, whole_upper, positions)

  // Each side ends where the other starts.
  _ = lower.pop()
  _ = upper.pop()
  prove (lower + upper).map(at => positions[at]) == joined(whole_lower, whole_upper)
  lower + upper
}

type Heading = eastward | westward

// Of two positions with the same x, the northern one counts as farther east.
spec fn is_in_order(a: Position, b: Position, heading: Heading) -> Bool {
  match heading {
    :eastward => a.x < b.x or (a.x == b.x and a.y <= b.y)
    :westward => b.x < a.x or (a.x == b.x and b.y <= a.y)
  }
}

// Returns a path from the first position in `order` to the last, which has none on its right.
fn side(positions: [Position], order: [Size], heading: ProofOnly<Heading>) -> List<Size> {
  proved require every at in order { at < positions.size }
  proved require is_sorted(order.map(at => positions[at]), heading)
  claim every at in result { at < positions.size }
  claim is_side_of(result.map(at => positions[at]), order.map(at => positions[at]), heading)

  var path = List<Size>()
  spec all = order.map(at => positions[at])
  for done, next in order {
    // The path is a side of the hull of the positions so far.
    invariant is_side_of(path.map(at => positions[at]), all[..done], heading)

    // The loop's invariant holds before any corner is dropped.
    proof starts_cutting_back(path.map(at => positions[at]), all[..done], positions[next], heading)
    while path is [.., a, b] and turn(positions[a], positions[b], positions[next]) <= 0 {
      // Dropping a corner that doesn't turn left leaves no position outside.
      invariant is_cut_back(path.map(at => positions[at]), all[..done], positions[next], heading)

      spec before = path.map(at => positions[at])
      proof cuts_back(before, all[..done], positions[next], heading)
      _ = path.pop()
      prove path.map(at => positions[at]) == before[..before.size - 1]
    }

    spec kept = path.map(at => positions[at])
    proof reaches_next(kept, all[..done], positions[next], heading)
    path.push(next)
  }

  path
}
