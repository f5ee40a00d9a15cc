import codec
import random
import sha256
import ./contours { Node, Triangle }
import ./samples { day_of, ridge }

test "contours go around a ridge, and don't cut through it" {
  report = generate([day_of(4, ridge)], 1)
  expect report.contours.map(contour => json.encode(contour)) == [
    `{"elevation":11.000,"points":[[75.000,2.000],[25.000,2.000]]}`,
    `{"elevation":11.000,"points":[[25.000,-2.000],[75.000,-2.000]]}`,
    `{"elevation":12.000,"points":[[100.000,0.000],[0.000,0.000]]}`,
    `{"elevation":12.000,"points":[[0.000,0.000],[100.000,0.000]]}`,
  ]
}

test "points that cover no ground are a problem" {
  report = generate([day_of(4, each("", "1,0,0,0,GS", "1,0,0,0,GS\n2,1,1,5,GS\n3,2,2,9,GS"))], 1)
  expect report.contours.is_empty() and report.problems == [:no_triangles]
}

test "too many contours are a problem, and the breaklines are still given" {
  expect generate([day_of(4, ridge)], 1, max_segments: 4).problems.is_empty()
  report = generate([day_of(4, ridge)], 1, max_segments: 3)
  expect report.problems == [:too_many_contours(TooManyContours { segments: 4, limit: 3 })]
  expect report.contours.is_empty() and report.breaklines.size == 1
}

type Small = Int where 0 <= it <= 5
data SmallShot { x: Small, y: Small, z: Small, code: Small }

// Every side that passes through the level gives one place, worked out in floats. Heights here are
// whole numbers and sides are short, so none of those is near a tie in rounding but an exact one.
fn model_segment(triangle: Triangle, level: Int) -> List<(Int, Int)> {
  corners = [triangle.a, triangle.b, triangle.c]
  var ends = Set<(Int, Int)>()
  for low in corners {
    for high in corners {
      if not (low.height < level <= high.height) { continue }
      share = F64(level - low.height) / F64(high.height - low.height)
      ends.add(
        (
          between(low.position.x, high.position.x, share),
          between(low.position.y, high.position.y, share),
        )
      )
    }
  }

  ends.keys().sorted()
}

fn between(from: Int, to: Int, share: F64) -> Int {
  (F64(from) + F64(to - from) * share).round().to_int() else panic("it's small")
}

test "the contours have exactly one segment for each triangle that straddles each level" (
  taken: List<SmallShot>,
) {
  codes = ["GS", "GS", "TOB1 ST", "TOB1", "TOB1 END", "?"]
  day = day_of(
    4,
    taken.map(shot => "P,{shot.x},{shot.y},{shot.z - 3},{codes[shot.code]}").join("\n"),
  )
  var expected = List<(Int, List<(Int, Int)>)>(), found = List<(Int, List<(Int, Int)>)>()
  for triangle in surface.build([day]).triangles {
    for level in -3_000..=3_000 by 500 {
      ends = model_segment(triangle, level)
      if ends.size == 2 { expected.push((level, ends)) }
    }
  }

  for contour in generate([day], 0.5).contours {
    path = contour.points.map(([x, y]) => (x.units, y.units))
    for i in 1..path.size {
      found.push((contour.elevation.units, path[i - 1..=i].sorted()))
    }
  }

  expect found.sorted() == expected.sorted()
}

// Two days of short strings and bad codes. A small `width` gives many ties, repeats and crossings.
fn digest_of_messy_job(seed: Int, width: Int) -> Text {
  var rng = random.new(seed), days = List<Day>()
  codes = ["TOB1 ST", "TOB1", "TOB1 END", "cl2 st", "CL2 END", `TREE 12"`]
  for date in [4, 5] {
    var rows = List<Text>()
    for at in 0..150 {
      code = codes.get(rng.below(40)) else "GS"
      rows.push("{at % 100},{rng.below(width)},{rng.below(width)}.25,{rng.below(5) - 2},{code}")
    }

    days.push(day_of(date, rows.join("\n")))
  }

  Report { contours: drawn, breaklines, problems: found } = generate(days, 0.5)
  codec.hex(sha256.sha256(json.encode(drawn) + json.encode(breaklines) + json.encode(found))[..8])
}

// These were recorded from an earlier version. Only change one if a new rule calls for it.
test digest_of_messy_job {
  1, 12         => "dc1d3fc934519173"
  2, 30         => "99f704ad7d25b767"
  3, 99_999_999 => "86ccdae43a3d0821"
}
