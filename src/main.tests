// These tests run the real server on a simulated network, disk and clock.
import json
import tasks
import server/access_test { Customer }
import server/request_search
import server/scenarios {
  Reply, TestClient, anonymous, as_user, becomes_true, checkpoint, count_files_containing,
  count_writes_containing, day, kill, power_loss, send_sigterm, set_disk_fault, start, wait,
}
import server/two_worlds
import ./samples { ridge, ridge_on, ridge_with_code, road, wall }
import ./scenes/helpers {
  Stop, breaklines_of, codes_json, column, contours_of, expect_road_results, is_soon_ready,
  lines_in, new_job, put_codes, ready_job, road_codes, sign_up, sorted_road_codes, standard_codes,
  stop, upload, with_server,
}

test "a job's other surveyors can work on it, until they're taken off it" with scenarios {
  with_server(() => {
    (ann, bo) = (sign_up("ann"), sign_up("bo"))
    job = new_job(ann)
    _ = upload(ann, job, 4, ridge)
    expect ann.put("{job}/surveyors/nobody", "").status() == 404
    expect ann.put("{job}/surveyors/bo", "").status() == 204
    expect bo.get("/jobs").int_at("jobs.size") == 1
    expect upload(bo, job, 5, "5,9,9,9,GS").status() == 202
    expect is_soon_ready(bo, job) and bo.get("{job}/contours").status() == 200
    expect bo.delete(job).status() == 403 and bo.delete("{job}/surveyors/ann").status() == 403
    expect ann.delete("{job}/surveyors/ann").status() == 409

    expect (if each(false, true) { ann } else { bo }).delete("{job}/surveyors/bo").status() == 204
    for path in [
      "", "/contours", "/breaklines", "/problems", "/off-ground", "/codes", "/days",
      "/days/2027-01-05",
    ] {
      expect bo.get("{job}{path}").status() == 404
    }

    expect upload(bo, job, 5, ridge).status() == 404
  })
}

// Signs up under that name, and expects either a refusal or an account that can work on the job.
fn expect_refused_or_addable(owner: TestClient, job: Str, name: Str) {
  login = json.object().put("name", name).put("password", "a long password").finish()
  joined = anonymous().post("/join", login)
  if joined.status() == 400 {
    expect joined.text_at("error") == "bad_name"
    expect anonymous().post("/login", login).status() == if name.is_blank() { 400 } else { 401 }
    return
  }

  (newcomer, path) = (as_user("new").with_login(joined), "{job}/surveyors/{name.percent_encode()}")
  expect owner.put(path, "").status() == 204 and newcomer.get(job).status() == 200
  expect owner.delete(path).status() == 204 and newcomer.get(job).status() == 404
}

test "an email address or a blank doesn't give an account that can't be added" with scenarios {
  with_server(() => {
    ann = sign_up("ann")
    expect_refused_or_addable(ann, new_job(ann), each("bo@example.com", " "))
  })
}

// What might matter in a name, to an address or to a path.
table NamePiece | text: Str {
  letter        | "b"
  capital       | "B"
  accent        | "ë"
  at            | "@"
  domain        | "@example.com"
  dot           | "."
  slash         | "/"
  space         | " "
  percent       | "%41"
  plus          | "+"
  query         | "?"
}

type NamePieces = List<NamePiece> where it.size <= 3

test "whoever can sign up can be added to a job, and taken off it" (
  first: NamePiece,
  rest: NamePieces,
) with scenarios {
  with_server(() => {
    ann = sign_up("ann")
    expect_refused_or_addable(ann, new_job(ann), first.text + rest.map(it => it.text).join(""))
  })
}

test "a member who deletes their account takes their own jobs, and leaves others'" with scenarios {
  with_server(() => {
    (ann, bo) = (sign_up("ann"), sign_up("bo"))
    (anns, bos) = (new_job(ann), new_job(bo))
    _ = ann.put("{anns}/surveyors/bo", "")
    _ = bo.put("{bos}/surveyors/ann", "")
    for job in [anns, bos] { _ = upload(bo, job, 4, ridge) }
    expect bo.delete("/me").status() == 204
    expect becomes_true(1m, () => ann.get(bos).status() == 404)
    expect ann.get("{anns}/surveyors").body == `{"surveyors":[{"name":"ann","is_owner":true}]}`
    expect ann.get("{anns}/days/2027-01-04").status() == 200
  })
}

// A customer is a job's owner and their crew.
fn set_up_customer(name: Str) -> Customer {
  (owner, helper, leaver) = (sign_up(name), sign_up("{name}_helper"), sign_up("{name}_leaver"))
  job = new_job(owner, "{name}'s levee")
  for role in ["helper", "leaver"] {
    expect owner.put("{job}/surveyors/{name}_{role}", "").status() == 204
  }

  expect put_codes(owner, job, "GS ground,TOB breakline,X{name} off_ground_point").status() == 200

  // Contours are only numbers, so each customer's ground reaches to a place of its own.
  far = 1_000 + name.bytes.sum(byte => Int(byte))
  _ = upload(
    owner,
    job,
    4,
    "{ridge}\n{name}-point,30,0,12,{name}-code\n6,{far},0,9,GS\n7,9,9,9,X{name}",
  )
  expect is_soon_ready(owner, job)
  Customer {
    people: [owner, helper],
    leavers: [(leaver, owner.new_request("DELETE", "{job}/surveyors/{name}_leaver", ""))],
  }
}

// This finds each route by itself, and fails if one customer can see or change another's data.
test "each route keeps customers apart" with scenarios {
  set_time_limit(5m)

  // An owner may name any member, which shows them the owner's job and nothing of theirs.
  access_test.run(with_server, set_up_customer, [
    :shared_input("PUT /jobs/:id/surveyors/:name", "name"),
  ])
}

// This runs twice, and fails if any route answers an outsider differently.
test "a stranger can't tell whether a job exists" with scenarios {
  set_time_limit(5m)
  two_worlds.run(with_server, worlds => {
    (ann, bo) = (sign_up("ann"), sign_up("bo"))
    bos = new_job(bo)
    _ = upload(bo, bos, 4, ridge)

    // A file's etag is its random name, so Bo's have to be drawn before the worlds part.
    expect is_soon_ready(bo, bos)
    made = worlds.secretly(owner: ann, outsiders: [bo, anonymous()], () => {
      reply = ann.post("/jobs", `{"name":"Secret levee","interval":1}`)
      _ = upload(ann, "/jobs/" + reply.text_at("id"), 5, ridge_on(7))
      reply
    })

    wait(20s)
    for name in ["ann", "bo", "nobody"] {
      _ = bo.delete("/jobs/{made.text_at("id")}/surveyors/{name}")
    }

    worlds.also_get(["/jobs?limit=1"])
  })
}

test "someone who has left a job can't tell what happens to it" with scenarios {
  set_time_limit(5m)
  two_worlds.run(with_server, worlds => {
    (ann, bo) = (sign_up("ann"), sign_up("bo"))
    job = new_job(ann)
    _ = ann.put("{job}/surveyors/bo", "")
    _ = upload(bo, job, 4, ridge)
    expect bo.delete("{job}/surveyors/bo").status() == 204
    _ = worlds.secretly(owner: ann, outsiders: [bo], () => ann.delete(job))
    wait(20s)
  })
}

// This sends thousands of generated requests, and fails if one breaks a rule in state.stet, causes
// a panic or gets a 500.
test "no sequence of requests breaks a rule" (seed: request_search.Seed) with scenarios {
  request_search.run(with_server, seed, set_up_customer)
}

test "an old session needs the password to delete the account" with scenarios {
  with_server(() => {
    ann = sign_up("ann")
    wait(day)
    expect ann.delete("/me").status() == 403
    expect ann.call("DELETE", "/me", `{"password":"ann password"}`).status() == 204
  })
}
