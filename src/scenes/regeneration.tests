// A job's results follow its changes, through races, stops and a failing disk.
import json
import tasks
import server/scenarios {
  TestClient, becomes_true, count_files_containing, count_writes_containing, day, power_loss,
  set_disk_fault, start, wait,
}
import ../code_list { CodeList, standard }
import ../report
import ../samples { ridge, ridge_on }
import ../shots { Interval }
import ./helpers {
  Stop, is_soon_ready, new_job, put_codes, ready_job, result_paths, road_codes, sign_up,
  standard_codes, stop, upload, with_server,
}

test "a corrected day regenerates its job" with scenarios {
  with_server(() => {
    ann = sign_up("ann")
    job = new_job(ann)
    expect ann.get("{job}/contours").text_at("error") == "empty"

    _ = upload(ann, job, 4, ridge.replace("END", "EDN"))
    expect is_soon_ready(ann, job)
    expect ann.get("{job}/breaklines").body == `{"revision":1,"breaklines":[]}`
    expect ann.get("{job}/problems").body
      == `{"revision":1,"problems":[`
        + `{"kind":"bad_code","day":"2027-01-04","point":"4","code":"TOB1 EDN","error":"unknown_marker"},`
        + `{"kind":"unclosed_string","day":"2027-01-04","line":"TOB1","missing":"end","points":["1"]}]}`

    // With no breakline, this contour cuts straight through the ridge.
    expect ann.get("{job}/contours").contains("[[75.000,2.000],[75.000,-2.000]]")

    expect upload(ann, job, 4, ridge).int_at("revision") == 2
    expect is_soon_ready(ann, job)
    expect ann.get("{job}/problems").body == `{"revision":2,"problems":[]}`
    expect ann.get("{job}/breaklines").body
      == `{"revision":2,"breaklines":[{"day":"2027-01-04","line":"TOB1","points":[`
        + `{"day":"2027-01-04","point":"1","easting":0.000,"northing":0.000,"elevation":12.000},`
        + `{"day":"2027-01-04","point":"4","easting":100.000,"northing":0.000,"elevation":12.000}]}]}`
    expect ann.get("{job}/contours").int_at("contours.size") == 4
  })
}

test "a new interval regenerates the job, and a new name doesn't" with scenarios {
  with_server(() => {
    ann = sign_up("ann")
    job = new_job(ann)
    _ = upload(ann, job, 4, ridge)
    expect ann.patch(job, `{"name":"Dike","interval":1}`).int_at("revision") == 1
    expect ann.patch(job, `{"interval":0.25}`).text_at("status") == "pending"
    expect is_soon_ready(ann, job)
    expect ann.get("{job}/contours").contains(`{"elevation":10.250,`)
    expect ann.get("/jobs").text_at("jobs.0.name") == "Dike"
  })
}

// Expects the job's results to come, after a sweep if need be, and to be those of the stored file.
fn expect_results_of_stored_day(client: TestClient, job: Str) {
  expect becomes_true(90s, () => client.get(job).text_at("status") == "ready")
  breaklines = client.get("{job}/breaklines")
  expect breaklines.int_at("revision") == client.get(job).int_at("revision")
  expect client.get("{job}/days/2027-01-04").body
    .contains("{breaklines.text_at("breaklines.0.line")} ST")
}

// The slow disk holds the job in the middle of its regeneration, while its results are being saved.
fn begin_slow_regeneration(client: TestClient, job: Str, line: Int) {
  set_disk_fault(:slow(1s))
  expect upload(client, job, 4, ridge_on(line)).status() == 202
  wait(100ms)
  expect client.get(job).text_at("status") == "pending"
}

test "old results aren't given out while a job is being regenerated" with scenarios {
  with_server(() => {
    ann = sign_up("ann")
    job = ready_job(ann, ridge_on(1))
    begin_slow_regeneration(ann, job, 2)
    for path in result_paths {
      reply = ann.get("{job}{path}")
      expect reply.status() == 409 and reply.text_at("error") == "pending"
    }

    expect upload(ann, job, 4, ridge_on(3)).status() == 202
    expect_results_of_stored_day(ann, job)
  })
}

test "a job that's deleted while it's being regenerated leaves nothing behind" with scenarios {
  with_server(() => {
    ann = sign_up("ann")
    job = new_job(ann)
    begin_slow_regeneration(ann, job, 77)
    expect count_files_containing("TOB77") > 0
    expect ann.delete(job).status() == 204
    set_disk_fault(:ok)
    if each(false, true) {
      power_loss()
      start([])
    }

    wait(2 * day)
    expect ann.get(job).status() == 404 and ann.get("/jobs").int_at("jobs.size") == 0
    expect count_files_containing("TOB77") == 0
  })
}

test "a regeneration that's cut off by a stop is done at the next start" with scenarios {
  with_server(() => {
    ann = sign_up("ann")
    job = new_job(ann)
    begin_slow_regeneration(ann, job, 1)
    stop(each(Stop.all))
    set_disk_fault(:ok)
    start([])
    expect is_soon_ready(ann, job)
    expect_results_of_stored_day(ann, job)
  })
}

test "when uploads race, the results are those of the file that's kept" with scenarios {
  with_server(() => {
    ann = sign_up("ann")
    job = new_job(ann)
    replies = simulate(only: [], () => {
      sent = tasks.map_index(3, line => upload(ann, job, 4, ridge_on(line)))
      wait(1s)
      sent
    })

    last =
      replies.find_where(reply => reply.int_at("revision") == 3) else panic("each has a revision")
    expect ann.get("{job}/days/2027-01-04").body == samples.file(ridge_on(last))
    expect_results_of_stored_day(ann, job)
  })
}

test "whatever fails, an accepted upload is kept and its job is regenerated" with scenarios {
  set_time_limit(5m)
  with_server(() => {
    ann = sign_up("ann")
    job = new_job(ann)
    _ = upload(ann, job, 4, ridge_on(1))
    reply = simulate(() => {
      sent = upload(ann, job, 4, ridge_on(2))
      wait(1s)
      sent
    })

    if reply.end is :status(202) {
      expect ann.get("{job}/days/2027-01-04").body == samples.file(ridge_on(2))
    }

    expect_results_of_stored_day(ann, job)
  })
}

type Few = Int where 0 <= it <= 1

type Action =
  | put_day(Few, line: Few)
  | delete_day(Few)
  | set_interval(Few)
  | set_codes(Few)
  | pause
  | crash

type Actions = List<Action> where it.size <= 8

// What's generated from the files of January 4 and 5, with no server in between. Each key
// is a document and one of its fields.
fn documents_of(files: [Text?], list: CodeList, interval: Interval) -> Map<(Text, Text), Text> {
  days = [0, 1][..].filter_map(at => samples.day_of(4 + at, try files[at]))
  generated = report.generate(days, list, interval)
  Map.of_pairs([
    ((Text("contours"), Text("contours")), json.encode(generated.contours)),
    ((Text("breaklines"), Text("breaklines")), json.encode(generated.breaklines)),
    ((Text("problems"), Text("problems")), json.encode(generated.problems)),
    ((Text("off-ground"), Text("lines")), json.encode(generated.off_ground.lines)),
    ((Text("off-ground"), Text("points")), json.encode(generated.off_ground.points)),
  ])
}

// The slow disk lets the actions come while a regeneration is under way.
test "results are those of the job's latest days, interval and list, or else are withheld" (
  actions: Actions,
  is_slow: Bool,
) with scenarios {
  set_time_limit(2m)
  with_server(() => {
    ann = sign_up("ann")
    job = new_job(ann)
    var files: [Text?; 2] = [ridge, none], interval: Interval = 1, list = standard
    _ = upload(ann, job, 4, ridge)
    if is_slow { set_disk_fault(:slow(100ms)) }
    for action in actions {
      match action {
        :put_day(at, line) => {
          rows = ridge_on(line).replace(",10,", ",{8 + line},")
          expect upload(ann, job, 4 + at, rows).status() == 202
          files[at] = rows
        }
        :delete_day(at) => {
          status = ann.delete("{job}/days/{samples.january(4 + at)}").status()
          expect status == if files[at].take() is none { 404 } else { 204 }
        }
        :set_interval(choice) => {
          interval = if choice == 0 { 1 } else { 0.5 }
          expect ann.patch(job, "\{\"interval\":{interval}}").status() == 200
        }
        :set_codes(choice) => {
          list = if choice == 0 { standard } else { samples.list_of([("TOB", :off_ground_line)]) }
          codes = if choice == 0 { standard_codes[..] } else { "TOB off_ground_line" }
          expect put_codes(ann, job, codes).status() == 200
        }
        :pause => wait(300ms)
        :crash => {
          power_loss()
          start([])
        }
      }

      for (name, field), expected in documents_of(files, list, interval) {
        reply = ann.get("{job}/{name}")
        if reply.status() == 200 {
          expect reply.json_at(field) == expected
        } else {
          expect reply.text_at("error") == "pending"
        }
      }
    }

    expect is_soon_ready(ann, job)
    for (name, field), expected in documents_of(files, list, interval) {
      expect ann.get("{job}/{name}").json_at(field) == expected
    }
  })
}

type Nudge = upload_again | same_interval | other_interval | same_codes | other_codes
type Nudges = List<Nudge> where it.size <= 4

test "however often a job is asked for, no revision is worked out twice" (nudges: Nudges)
    with scenarios {
  set_time_limit(2m)
  with_server(() => {
    ann = sign_up("ann")
    job = new_job(ann)
    set_disk_fault(:slow(100ms))
    _ = upload(ann, job, 4, ridge)
    tasks.each_index(nudges.size, at => match nudges[at] {
      :upload_again => expect upload(ann, job, 4, ridge).status() == 202
      :same_interval => expect ann.patch(job, `{"interval":1}`).status() == 200
      :other_interval => expect ann.patch(job, `{"interval":0.5}`).status() == 200
      :same_codes => expect put_codes(ann, job, standard_codes).status() == 200
      :other_codes => expect put_codes(ann, job, road_codes).status() == 200
    })

    expect is_soon_ready(ann, job)
    wait(2m)
    latest = ann.get(job).int_at("revision")
    for revision in 1..=latest {
      writes = count_writes_containing("\{\"revision\":{revision},\"contours\"")
      expect writes == 1 or (writes == 0 and revision < latest)
    }
  })
}
