// Giving a job a code list of its own.
import json
import tasks
import server/scenarios { checkpoint, power_loss, set_disk_fault, start, wait }
import ../samples { road }
import ./helpers {
  answers, codes_json, column, expect_road_results, is_soon_ready, job_paths, new_job, put_codes,
  ready_job, result_paths, road_codes, sign_up, sorted_road_codes, standard_codes, upload,
  with_server,
}

test "a new code list regenerates its job from the stored days, and no other job" with scenarios {
  with_server(() => {
    ann = sign_up("ann")
    (job, other) = (new_job(ann), new_job(ann))
    expect ann.get("{job}/codes").body == codes_json(standard_codes)
    refusal = ann.get("{job}/off-ground")
    expect refusal.status() == 409 and refusal.body == ann.get("{job}/contours").body

    expect upload(ann, job, 4, road).int_at("revision") == 1
    expect is_soon_ready(ann, job)
    expect ann.get("{job}/off-ground").body == `{"revision":1,"lines":[],"points":[]}`
    expect column(ann.get("{job}/problems"), "problems", "error")
      == "unknown_feature unknown_feature unknown_feature unknown_feature"
    expect ann.get("{job}/breaklines").body == `{"revision":1,"breaklines":[]}`
    expect column(ann.get("{job}/contours"), "contours", "elevation")
      == "11.000 12.000 13.000 14.000 15.000 16.000"

    reply = put_codes(ann, job, road_codes)
    expect reply.status() == 200 and reply.body == codes_json(sorted_road_codes)
    expect ann.get("{job}/codes").body == reply.body
    expect_road_results(ann, job)
    expect ann.get("{job}/problems").body == `{"revision":2,"problems":[]}`
    expect ann.get("{job}/off-ground").body
      == `{"revision":2,"lines":[],"points":[`
        + `{"day":"2027-01-04","point":"4","easting":50.000,"northing":50.000,"elevation":16.500,"code":"TREE 12\""}]}`
    expect ann.get("{other}/codes").body == codes_json(standard_codes)
  })
}

// That many codes of 12 letters, with the longest kind.
fn longest_codes(count: Size) -> Text {
  letter = "ABCDEFGHIJKLMNOPQRSTUVWXYZ".char_list()
  List
    .filled_by(count, at => "LONGESTONE{letter[at / 26]}{letter[at % 26]} off_ground_point")
    .join(",")
}

test "the same list or a bad one changes nothing, and nor does a restart" with scenarios {
  with_server(() => {
    ann = sign_up("ann")
    job = new_job(ann)
    _ = upload(ann, job, 4, road)
    _ = put_codes(ann, job, road_codes)
    expect is_soon_ready(ann, job) and ann.get(job).int_at("revision") == 2
    before = answers(ann, job, job_paths)

    same = put_codes(ann, job, "ng ground,tree off_ground_point,ep breakline,wire off_ground_line")
    expect same.status() == 200 and same.body == codes_json(sorted_road_codes)
    expect answers(ann, job, job_paths) == before

    bad_lists = [
      Text(`{"codes":[]}`),
      codes_json(longest_codes(501)),
      codes_json("EP breakline,NG ground,ep breakline"),
      codes_json("EP1 breakline"),
      codes_json("É breakline"),
      codes_json(" breakline"),
      codes_json("ABCDEFGHIJKLM breakline"),
      codes_json("TREE tree"),
      codes_json("EP BREAKLINE"),
      Text(`{"codes":[{"code":"EP"}]}`),
      Text(`{"codes":null}`),
      Text("\{}"),
      Text("EP"),
    ]

    for body in bad_lists {
      expect ann.put("{job}/codes", body).status() == 400
      expect answers(ann, job, job_paths) == before
    }

    power_loss()
    start([])
    expect answers(ann, job, job_paths) == before
  })
}

test "an empty job takes the longest list, and stays empty" with scenarios {
  with_server(() => {
    ann = sign_up("ann")
    job = new_job(ann)
    (before, longest) = (ann.get(job).body, codes_json(longest_codes(500)))
    expect ann.put("{job}/codes", json.pretty(longest)).status() == 200
    expect ann.get("{job}/codes").body == longest and ann.get(job).body == before
  })
}

test "a job's other surveyors may change its list, and a stranger gets 404" with scenarios {
  with_server(() => {
    (ann, bo) = (sign_up("ann"), sign_up("bo"))
    job = ready_job(ann, road)
    first = answers(ann, job, result_paths)
    _ = put_codes(ann, job, road_codes)

    missing = bo.get("/jobs/none")
    for reply in [
      bo.get("{job}/codes"),
      bo.get("{job}/off-ground"),
      put_codes(bo, job, "GS ground"),
      put_codes(bo, job, "1 2"),
    ] {
      expect reply.status() == 404 and reply.body == missing.body
    }

    _ = ann.put("{job}/surveyors/bo", "")
    expect bo.get("{job}/codes").body == codes_json(sorted_road_codes)
    expect put_codes(bo, job, standard_codes).status() == 200
    expect is_soon_ready(bo, job) and bo.get(job).int_at("revision") == 3
    expect answers(bo, job, result_paths)
      == first.map(body => body.replace(`"revision":1`, `"revision":3`))
    expect bo.get("{job}/off-ground").body == `{"revision":3,"lines":[],"points":[]}`
  })
}

test "when an upload races a new list, its log follows the list that it's saved under"
    with scenarios {
  with_server(() => {
    (ann, bo) = (sign_up("ann"), sign_up("bo"))
    job = new_job(ann)
    _ = ann.put("{job}/surveyors/bo", "")
    _ = upload(ann, job, 4, "")
    (since, delay) = (checkpoint(), each(0ms, 150ms, 2s))
    set_disk_fault(:slow(100ms))
    (receipt, _) = tasks.all(
      () => upload(ann, job, 4, road),
      () => {
        wait(delay)
        put_codes(bo, job, road_codes)
      },
    )

    is_after_the_list = receipt.int_at("revision") == 3
    expect since.log_lines().count(line => line.contains("bad code"))
      == if is_after_the_list { 0 } else { 4 }
    expect_road_results(ann, job)
  })
}
