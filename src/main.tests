// These tests run the real server on a simulated network, disk and clock.
import json
import tasks
import server/access_test { Customer }
import server/request_search
import server/scenarios {
  Reply, TestClient, anonymous, as_user, becomes_true, checkpoint, count_files_containing,
  count_writes_containing, day, kill, power_loss, send_sigterm, set_disk_fault, start, wait,
}
import server/two_worlds
import ./code_list { CodeList, standard }
import ./report
import ./samples { ridge, ridge_on, ridge_with_code, road, wall }
import ./scenes/helpers {
  Stop, breaklines_of, codes_json, column, contours_of, expect_road_results, is_soon_ready,
  lines_in, new_job, put_codes, ready_job, road_codes, sign_up, sorted_road_codes, standard_codes,
  stop, upload, with_server,
}
import ./shots { Interval }

test "a corrected day regenerates its job" with scenarios {
  with_server(() => {
    ann = sign_up("ann")
    job = new_job(ann)
    expect ann.get("{job}/contours").text_at("error") == "empty"

    _ = upload(ann, job, 4, ridge.replace("END", "EDN"))
    expect is_soon_ready(ann, job)
    expect ann.get("{job}/breaklines").body == `{"revision":1,"breaklines":[]}`
    expect ann.get("{job}/problems").body
      == `{"revision":1,"problems":[`
        + `{"kind":"bad_code","day":"2027-01-04","point":"4","code":"TOB1 EDN","error":"unknown_marker"},`
        + `{"kind":"unclosed_string","day":"2027-01-04","line":"TOB1","missing":"end","points":["1"]}]}`

    // With no breakline, this contour cuts straight through the ridge.
    expect ann.get("{job}/contours").contains("[[75.000,2.000],[75.000,-2.000]]")

    expect upload(ann, job, 4, ridge).int_at("revision") == 2
    expect is_soon_ready(ann, job)
    expect ann.get("{job}/problems").body == `{"revision":2,"problems":[]}`
    expect ann.get("{job}/breaklines").body
      == `{"revision":2,"breaklines":[{"day":"2027-01-04","line":"TOB1","points":[`
        + `{"day":"2027-01-04","point":"1","easting":0.000,"northing":0.000,"elevation":12.000},`
        + `{"day":"2027-01-04","point":"4","easting":100.000,"northing":0.000,"elevation":12.000}]}]}`
    expect ann.get("{job}/contours").int_at("contours.size") == 4
  })
}

test "a new interval regenerates the job, and a new name doesn't" with scenarios {
  with_server(() => {
    ann = sign_up("ann")
    job = new_job(ann)
    _ = upload(ann, job, 4, ridge)
    expect ann.patch(job, `{"name":"Dike","interval":1}`).int_at("revision") == 1
    expect ann.patch(job, `{"interval":0.25}`).text_at("status") == "pending"
    expect is_soon_ready(ann, job)
    expect ann.get("{job}/contours").contains(`{"elevation":10.250,`)
    expect ann.get("/jobs").text_at("jobs.0.name") == "Dike"
  })
}

// Expects the job's results to come, after a sweep if need be, and to be those of the stored file.
fn expect_results_of_stored_day(client: TestClient, job: Str) {
  expect becomes_true(90s, () => client.get(job).text_at("status") == "ready")
  breaklines = client.get("{job}/breaklines")
  expect breaklines.int_at("revision") == client.get(job).int_at("revision")
  expect client.get("{job}/days/2027-01-04").body
    .contains("{breaklines.text_at("breaklines.0.line")} ST")
}

// The slow disk holds the job in the middle of its regeneration, while its results are being saved.
fn begin_slow_regeneration(client: TestClient, job: Str, line: Int) {
  set_disk_fault(:slow(1s))
  expect upload(client, job, 4, ridge_on(line)).status() == 202
  wait(100ms)
  expect client.get(job).text_at("status") == "pending"
}

test "old results aren't given out while a job is being regenerated" with scenarios {
  with_server(() => {
    ann = sign_up("ann")
    job = new_job(ann)
    _ = upload(ann, job, 4, ridge_on(1))
    expect is_soon_ready(ann, job)

    begin_slow_regeneration(ann, job, 2)
    for document in ["contours", "breaklines", "problems", "off-ground"] {
      reply = ann.get("{job}/{document}")
      expect reply.status() == 409 and reply.text_at("error") == "pending"
    }

    expect upload(ann, job, 4, ridge_on(3)).status() == 202
    expect_results_of_stored_day(ann, job)
  })
}

test "a job that's deleted while it's being regenerated leaves nothing behind" with scenarios {
  with_server(() => {
    ann = sign_up("ann")
    job = new_job(ann)
    begin_slow_regeneration(ann, job, 77)
    expect count_files_containing("TOB77") > 0
    expect ann.delete(job).status() == 204
    set_disk_fault(:ok)
    if each(false, true) {
      power_loss()
      start([])
    }

    wait(2 * day)
    expect ann.get(job).status() == 404 and ann.get("/jobs").int_at("jobs.size") == 0
    expect count_files_containing("TOB77") == 0
  })
}

test "a regeneration that's cut off by a stop is done at the next start" with scenarios {
  with_server(() => {
    ann = sign_up("ann")
    job = new_job(ann)
    begin_slow_regeneration(ann, job, 1)
    stop(each(Stop.all))
    set_disk_fault(:ok)
    start([])
    expect is_soon_ready(ann, job)
    expect_results_of_stored_day(ann, job)
  })
}

// A job, and the member who changes it.
data Work { job: Text, member: TestClient }

fn Work.is_ready(self) -> Bool { @member.get(@job).text_at("status") == "ready" }

// The slow disk holds up the backlog's regenerations, and `last` is changed after all of those.
fn queue_behind(backlog: [Work], last: Work) {
  for work in backlog + [last] {
    _ = upload(work.member, work.job, 4, ridge_on(if work.job == last.job { 2 } else { 1 }))
    expect is_soon_ready(work.member, work.job)
  }

  set_disk_fault(:slow(200ms))
  tasks.each_index(backlog.size, at => backlog[at].change_interval())
  last.change_interval()
}

fn Work.change_interval(self) {
  expect @member.patch(@job, `{"interval":0.5}`).status() == 200
}

// How many of those regenerations have begun to save a ridge on that line. This takes no time.
fn count_saved(line: Int) -> Int {
  count_writes_containing(`{"revision":2,"breaklines":[{"day":"2027-01-04","line":"TOB` + "{line}")
}

// Stops the server and starts it again, and returns how many of the backlog then go before the
// last.
fn jobs_waited_for(how: Stop) -> Int {
  stop(how)
  before = count_saved(1)
  expect count_saved(2) == 0
  start([])
  expect becomes_true(10m, () => count_saved(2) > 0)
  count_saved(1) - before
}

test "after a restart, a member's job doesn't wait for all of another's older ones" with scenarios {
  with_server(() => {
    (ann, bob) = (sign_up("ann"), sign_up("bob"))
    anns = List.filled_by(12, _ => Work { job: new_job(ann), member: ann })
    bobs = Work { job: new_job(bob), member: bob }
    queue_behind(anns, bobs)
    expect jobs_waited_for(each(Stop.all)) < 4
    expect becomes_true(10m, () => bobs.is_ready() and anns.all(work => work.is_ready()))
  })
}

// Bob changes one job, and one or two others change the rest. Any of them may own any of the jobs.
test "after a restart, it's the turn of who changed a job, whoever owns it and however old it is"
    with scenarios {
  set_time_limit(5m)
  with_server(() => {
    names = ["ann", "cy", "bob"]
    members = names[..].map(name => sign_up(name))
    (first_owner, owner_count) = each((0, 1), (2, 1), (0, 3))
    busy_count = each(1, 2)
    var backlog = List.filled_by(16, at => {
      owner = first_owner + at % owner_count
      job = new_job(members[owner])
      for other, name in names {
        if other != owner {
          expect members[owner].put("{job}/surveyors/{name}", "").status() == 204
        }
      }

      Work { job, member: members[at % busy_count] }
    })

    bobs = Work { job: backlog.remove(each(0, 8, 15)).job, member: members[2] }
    queue_behind(backlog, bobs)
    expect jobs_waited_for(:kill) < 2 + 2 * busy_count
  })
}

test "when uploads race, the results are those of the file that's kept" with scenarios {
  with_server(() => {
    ann = sign_up("ann")
    job = new_job(ann)
    replies = simulate(only: [], () => {
      sent = tasks.map_index(3, line => upload(ann, job, 4, ridge_on(line)))
      wait(1s)
      sent
    })

    last =
      replies.find_where(reply => reply.int_at("revision") == 3) else panic("each has a revision")
    expect ann.get("{job}/days/2027-01-04").body == samples.file(ridge_on(last))
    expect_results_of_stored_day(ann, job)
  })
}

test "whatever fails, an accepted upload is kept and its job is regenerated" with scenarios {
  set_time_limit(5m)
  with_server(() => {
    ann = sign_up("ann")
    job = new_job(ann)
    _ = upload(ann, job, 4, ridge_on(1))
    reply = simulate(() => {
      sent = upload(ann, job, 4, ridge_on(2))
      wait(1s)
      sent
    })

    if reply.end is :status(202) {
      expect ann.get("{job}/days/2027-01-04").body == samples.file(ridge_on(2))
    }

    expect_results_of_stored_day(ann, job)
  })
}

type Few = Int where 0 <= it <= 1

type Action =
  | put_day(Few, line: Few)
  | delete_day(Few)
  | set_interval(Few)
  | set_codes(Few)
  | pause
  | crash

type Actions = List<Action> where it.size <= 8

// The slow disk lets the actions come while a regeneration is under way.
test "results are those of the job's latest days, interval and list, or else are withheld" (
  actions: Actions,
  is_slow: Bool,
) with scenarios {
  set_time_limit(2m)
  with_server(() => {
    ann = sign_up("ann")
    job = new_job(ann)
    var files: [Text?; 2] = [ridge, none], interval: Interval = 1, list = standard
    _ = upload(ann, job, 4, ridge)
    if is_slow { set_disk_fault(:slow(100ms)) }
    for action in actions {
      match action {
        :put_day(at, line) => {
          rows = ridge_on(line).replace(",10,", ",{8 + line},")
          expect upload(ann, job, 4 + at, rows).status() == 202
          files[at] = rows
        }
        :delete_day(at) => {
          status = ann.delete("{job}/days/{samples.january(4 + at)}").status()
          expect status == if files[at].take() is none { 404 } else { 204 }
        }
        :set_interval(choice) => {
          interval = if choice == 0 { 1 } else { 0.5 }
          expect ann.patch(job, "\{\"interval\":{interval}}").status() == 200
        }
        :set_codes(choice) => {
          list = if choice == 0 { standard } else { samples.list_of([("TOB", :off_ground_line)]) }
          codes = if choice == 0 { standard_codes[..] } else { "TOB off_ground_line" }
          expect put_codes(ann, job, codes).status() == 200
        }
        :pause => wait(300ms)
        :crash => {
          power_loss()
          start([])
        }
      }

      for (name, field), expected in documents_of(files, list, interval) {
        reply = ann.get("{job}/{name}")
        if reply.status() == 200 {
          expect reply.json_at(field) == expected
        } else {
          expect reply.text_at("error") == "pending"
        }
      }
    }

    expect is_soon_ready(ann, job)
    for (name, field), expected in documents_of(files, list, interval) {
      expect ann.get("{job}/{name}").json_at(field) == expected
    }
  })
}

type Nudge = upload_again | same_interval | other_interval | same_codes | other_codes
type Nudges = List<Nudge> where it.size <= 4

test "however often a job is asked for, no revision is worked out twice" (nudges: Nudges)
    with scenarios {
  set_time_limit(2m)
  with_server(() => {
    ann = sign_up("ann")
    job = new_job(ann)
    set_disk_fault(:slow(100ms))
    _ = upload(ann, job, 4, ridge)
    tasks.each_index(nudges.size, at => match nudges[at] {
      :upload_again => expect upload(ann, job, 4, ridge).status() == 202
      :same_interval => expect ann.patch(job, `{"interval":1}`).status() == 200
      :other_interval => expect ann.patch(job, `{"interval":0.5}`).status() == 200
      :same_codes => expect put_codes(ann, job, standard_codes).status() == 200
      :other_codes => expect put_codes(ann, job, road_codes).status() == 200
    })

    expect is_soon_ready(ann, job)
    wait(2m)
    latest = ann.get(job).int_at("revision")
    for revision in 1..=latest {
      writes = count_writes_containing("\{\"revision\":{revision},\"contours\"")
      expect writes == 1 or (writes == 0 and revision < latest)
    }
  })
}

// What's generated from the files of January 4 and 5, with no server in between. Each key
// is a document and one of its fields.
fn documents_of(files: [Text?], list: CodeList, interval: Interval) -> Map<(Text, Text), Text> {
  days = [0, 1][..].filter_map(at => samples.day_of(4 + at, try files[at]))
  generated = report.generate(days, list, interval)
  Map.of_pairs([
    ((Text("contours"), Text("contours")), json.encode(generated.contours)),
    ((Text("breaklines"), Text("breaklines")), json.encode(generated.breaklines)),
    ((Text("problems"), Text("problems")), json.encode(generated.problems)),
    ((Text("off-ground"), Text("lines")), json.encode(generated.off_ground.lines)),
    ((Text("off-ground"), Text("points")), json.encode(generated.off_ground.points)),
  ])
}

test "a job's other surveyors can work on it, until they're taken off it" with scenarios {
  with_server(() => {
    (ann, bo) = (sign_up("ann"), sign_up("bo"))
    job = new_job(ann)
    _ = upload(ann, job, 4, ridge)
    expect ann.put("{job}/surveyors/nobody", "").status() == 404
    expect ann.put("{job}/surveyors/bo", "").status() == 204
    expect bo.get("/jobs").int_at("jobs.size") == 1
    expect upload(bo, job, 5, "5,9,9,9,GS").status() == 202
    expect is_soon_ready(bo, job) and bo.get("{job}/contours").status() == 200
    expect bo.delete(job).status() == 403 and bo.delete("{job}/surveyors/ann").status() == 403
    expect ann.delete("{job}/surveyors/ann").status() == 409

    expect (if each(false, true) { ann } else { bo }).delete("{job}/surveyors/bo").status() == 204
    for path in [
      "", "/contours", "/breaklines", "/problems", "/off-ground", "/codes", "/days",
      "/days/2027-01-05",
    ] {
      expect bo.get("{job}{path}").status() == 404
    }

    expect upload(bo, job, 5, ridge).status() == 404
  })
}

// Signs up under that name, and expects either a refusal or an account that can work on the job.
fn expect_refused_or_addable(owner: TestClient, job: Str, name: Str) {
  login = json.object().put("name", name).put("password", "a long password").finish()
  joined = anonymous().post("/join", login)
  if joined.status() == 400 {
    expect joined.text_at("error") == "bad_name"
    expect anonymous().post("/login", login).status() == if name.is_blank() { 400 } else { 401 }
    return
  }

  (newcomer, path) = (as_user("new").with_login(joined), "{job}/surveyors/{name.percent_encode()}")
  expect owner.put(path, "").status() == 204 and newcomer.get(job).status() == 200
  expect owner.delete(path).status() == 204 and newcomer.get(job).status() == 404
}

test "an email address or a blank doesn't give an account that can't be added" with scenarios {
  with_server(() => {
    ann = sign_up("ann")
    expect_refused_or_addable(ann, new_job(ann), each("bo@example.com", " "))
  })
}

// What might matter in a name, to an address or to a path.
table NamePiece | text: Str {
  letter        | "b"
  capital       | "B"
  accent        | "ë"
  at            | "@"
  domain        | "@example.com"
  dot           | "."
  slash         | "/"
  space         | " "
  percent       | "%41"
  plus          | "+"
  query         | "?"
}

type NamePieces = List<NamePiece> where it.size <= 3

test "whoever can sign up can be added to a job, and taken off it" (
  first: NamePiece,
  rest: NamePieces,
) with scenarios {
  with_server(() => {
    ann = sign_up("ann")
    expect_refused_or_addable(ann, new_job(ann), first.text + rest.map(it => it.text).join(""))
  })
}

test "a member who deletes their account takes their own jobs, and leaves others'" with scenarios {
  with_server(() => {
    (ann, bo) = (sign_up("ann"), sign_up("bo"))
    (anns, bos) = (new_job(ann), new_job(bo))
    _ = ann.put("{anns}/surveyors/bo", "")
    _ = bo.put("{bos}/surveyors/ann", "")
    for job in [anns, bos] { _ = upload(bo, job, 4, ridge) }
    expect bo.delete("/me").status() == 204
    expect becomes_true(1m, () => ann.get(bos).status() == 404)
    expect ann.get("{anns}/surveyors").body == `{"surveyors":[{"name":"ann","is_owner":true}]}`
    expect ann.get("{anns}/days/2027-01-04").status() == 200
  })
}

// A customer is a job's owner and their crew.
fn set_up_customer(name: Str) -> Customer {
  (owner, helper, leaver) = (sign_up(name), sign_up("{name}_helper"), sign_up("{name}_leaver"))
  job = new_job(owner, "{name}'s levee")
  for role in ["helper", "leaver"] {
    expect owner.put("{job}/surveyors/{name}_{role}", "").status() == 204
  }

  expect put_codes(owner, job, "GS ground,TOB breakline,X{name} off_ground_point").status() == 200

  // Contours are only numbers, so each customer's ground reaches to a place of its own.
  far = 1_000 + name.bytes.sum(byte => Int(byte))
  _ = upload(
    owner,
    job,
    4,
    "{ridge}\n{name}-point,30,0,12,{name}-code\n6,{far},0,9,GS\n7,9,9,9,X{name}",
  )
  expect is_soon_ready(owner, job)
  Customer {
    people: [owner, helper],
    leavers: [(leaver, owner.new_request("DELETE", "{job}/surveyors/{name}_leaver", ""))],
  }
}

// This finds each route by itself, and fails if one customer can see or change another's data.
test "each route keeps customers apart" with scenarios {
  set_time_limit(5m)

  // An owner may name any member, which shows them the owner's job and nothing of theirs.
  access_test.run(with_server, set_up_customer, [
    :shared_input("PUT /jobs/:id/surveyors/:name", "name"),
  ])
}

// This runs twice, and fails if any route answers an outsider differently.
test "a stranger can't tell whether a job exists" with scenarios {
  set_time_limit(5m)
  two_worlds.run(with_server, worlds => {
    (ann, bo) = (sign_up("ann"), sign_up("bo"))
    bos = new_job(bo)
    _ = upload(bo, bos, 4, ridge)

    // A file's etag is its random name, so Bo's have to be drawn before the worlds part.
    expect is_soon_ready(bo, bos)
    made = worlds.secretly(owner: ann, outsiders: [bo, anonymous()], () => {
      reply = ann.post("/jobs", `{"name":"Secret levee","interval":1}`)
      _ = upload(ann, "/jobs/" + reply.text_at("id"), 5, ridge_on(7))
      reply
    })

    wait(20s)
    for name in ["ann", "bo", "nobody"] {
      _ = bo.delete("/jobs/{made.text_at("id")}/surveyors/{name}")
    }

    worlds.also_get(["/jobs?limit=1"])
  })
}

test "someone who has left a job can't tell what happens to it" with scenarios {
  set_time_limit(5m)
  two_worlds.run(with_server, worlds => {
    (ann, bo) = (sign_up("ann"), sign_up("bo"))
    job = new_job(ann)
    _ = ann.put("{job}/surveyors/bo", "")
    _ = upload(bo, job, 4, ridge)
    expect bo.delete("{job}/surveyors/bo").status() == 204
    _ = worlds.secretly(owner: ann, outsiders: [bo], () => ann.delete(job))
    wait(20s)
  })
}

// This sends thousands of generated requests, and fails if one breaks a rule in state.stet, causes
// a panic or gets a 500.
test "no sequence of requests breaks a rule" (seed: request_search.Seed) with scenarios {
  request_search.run(with_server, seed, set_up_customer)
}

test "an old session needs the password to delete the account" with scenarios {
  with_server(() => {
    ann = sign_up("ann")
    wait(day)
    expect ann.delete("/me").status() == 403
    expect ann.call("DELETE", "/me", `{"password":"ann password"}`).status() == 204
  })
}
