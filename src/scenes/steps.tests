// Points that join a breakline, and the steps that they make in it.
import json
import server/scenarios
import ../samples { wall }
import ./helpers {
  breaklines_of, contours_of, is_soon_ready, problems_of, ready_job, sign_up, upload, with_server,
}

// The JSON of a step in a line of January 4, at a point of that date.
fn step_json(line: Str, date: Int, point: Str) -> Text {
  json.object()
    .put("kind", "step_in_breakline")
    .put("day", "2027-01-04")
    .put("line", line)
    .object("at", json.object().put("day", "{samples.january(date)}").put("point", point))
    .finish()
}

fn wall_problems() -> Text {
  "[{step_json("WALL1", 4, "3")},{step_json("WALL1", 4, "4")}]"
}

test "each point that pulls a wall down is reported once, even if the wall is a loop"
    with scenarios {
  with_server(() => {
    ann = sign_up("ann")
    (marker, path) = each(("END", "WALL1 1 3 4 2"), ("CLS", "WALL1 1 3 4 2 4 3 1 loop=true"))
    job = ready_job(ann, wall.replace("WALL1 END", "WALL1 {marker}"))
    expect breaklines_of(ann, job) == [path, "TOE1 3 4"]
    expect contours_of(ann, job) == [
      "11.000 along (25, -10) (5, 0) (30, 10) (70, 10) (95, 0) (75, -10)",
      "12.000 along (0, 0) (50, 20) (100, 0)",
    ]
    expect problems_of(ann, job) == wall_problems()
  })
}

test "a wall keeps its height if its foot has an offset" with scenarios {
  with_server(() => {
    ann = sign_up("ann")
    job = ready_job(ann, wall.replace(",0,10,TOE1", ",-0.01,10,TOE1"))
    expect breaklines_of(ann, job) == ["WALL1 1 2", "TOE1 3 4"]
    expect problems_of(ann, job) == "[]"
  })
}

test "a step is over half of the job's interval, from the side's elevation there" with scenarios {
  with_server(() => {
    ann = sign_up("ann")
    job = ready_job(ann, "1,0,0,12,TOB1 ST\n2,100,0,8,TOB1 END\n3,50,20,12,GS")
    (elevation, is_step) =
      each(("10.5", false), ("11.5", false), ("10.499", true), ("11.501", true))
    _ = upload(ann, job, 5, "4,25,0,{elevation},GS")
    expect is_soon_ready(ann, job) and breaklines_of(ann, job) == ["TOB1 1 4 2"]
    expect problems_of(ann, job) == if is_step { "[{step_json("TOB1", 5, "4")}]" } else { "[]" }

    _ = ann.patch(job, `{"interval":2}`)
    expect is_soon_ready(ann, job) and breaklines_of(ann, job) == ["TOB1 1 4 2"]
    expect problems_of(ann, job) == "[]"
  })
}
