// Joins one level's segments into lines.
part of contours

spec fn is_made_of(path: [Position], cuts: [Cut], level: Int) -> Bool {
  every i in 1..path.size {
    any cut in cuts { cut.runs(level, path[i - 1], path[i]) }
  }
}

spec fn Cut.is_on(self, level: Int, path: [Position]) -> Bool {
  any i in 1..path.size { @runs(level, path[i - 1], path[i]) }
}

spec fn Cut.has_no_length(self, level: Int) -> Bool {
  any at: Position { @runs(level, at, at) }
}

// Neighboring triangles share a side, so one's cut leaves by the slope that the next one's enters.
fn join(cuts: [Cut], level: Height) -> List<List<Position>> {
  claim every path in result { path.size > 1 and is_made_of(path, cuts, level) }
  claim every cut in cuts {
    cut.has_no_length(level) or any path in result { cut.is_on(level, path) }
  }

  all: List<Size> = List.filled_by(cuts.size, at => at)
  entering = Map.of(all, at => (cuts[at].entry, at))
  exits = Set.of(cuts.map(cut => cut.exit))

  // Lines that start at the edge of the surface go first, so that only loops are left after them.
  starts = all.filter(at => not exits.has(cuts[at].entry)) + all
  var is_used = List.filled(cuts.size, false), paths = List<List<Position>>()
  for done, first in starts {
    invariant every at in starts[..done] { at < cuts.size and is_used[at] }
    invariant every at, cut in cuts {
      if is_used[at] {
        cut.has_no_length(level) or any path in paths { cut.is_on(level, path) }
      }
    }

    if is_used[first] { continue }
    path = follow(cuts, entering, first, level, edit is_used)
    if path.size > 1 { paths.push(path) }
  }

  paths
}

// Goes from cut to cut, until there's none or it's one that has been used.
fn follow(
  cuts: [Cut],
  entering: Map<Slope, Size>,
  first: Size,
  level: Height,
  edit is_used: List<Bool>,
) -> List<Position> {
  proved require is_used.size == cuts.size
  proved require every slope, at in entering { at < cuts.size and cuts[at].entry == slope }
  claim is_used.size == cuts.size and is_used[first]
  claim is_made_of(result, cuts, level)
  claim every at, cut in cuts {
    if (old is_used)[at] {
      is_used[at]
    } else if is_used[at] {
      cut.has_no_length(level) or cut.is_on(level, result)
    } else {
      true
    }
  }

  var next = first, path: List<Position> = [cuts[first].entry.position_at(level)]
  while not is_used[next] {
    invariant is_used.size == cuts.size and next < cuts.size and (next == first or is_used[first])
    invariant reaches_at(cuts[next].entry.low, cuts[next].entry.high, level, path[path.size - 1])

    is_used[next] = true
    end = cuts[next].exit.position_at(level)

    // A contour through a node comes to it once in each triangle there.
    if end != path[path.size - 1] { path.push(end) }
    next = entering.get(cuts[next].exit) else break
  }

  path
}
