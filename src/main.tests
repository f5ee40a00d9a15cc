// These tests find the routes by themselves, and try them all. scenes/ has a file for each subject.
import server/access_test { Customer }
import server/request_search
import server/scenarios { anonymous, wait }
import server/two_worlds
import ./samples { ridge, ridge_on }
import ./scenes/helpers { is_soon_ready, new_job, put_codes, sign_up, upload, with_server }

// A customer is a job's owner and their crew.
fn set_up_customer(name: Str) -> Customer {
  (owner, helper, leaver) = (sign_up(name), sign_up("{name}_helper"), sign_up("{name}_leaver"))
  job = new_job(owner, "{name}'s levee")
  for role in ["helper", "leaver"] {
    expect owner.put("{job}/surveyors/{name}_{role}", "").status() == 204
  }

  expect put_codes(owner, job, "GS ground,TOB breakline,X{name} off_ground_point").status() == 200

  // Contours are only numbers, so each customer's ground reaches to a place of its own.
  far = 1_000 + name.bytes.sum(byte => Int(byte))
  _ = upload(
    owner,
    job,
    4,
    "{ridge}\n{name}-point,30,0,12,{name}-code\n6,{far},0,9,GS\n7,9,9,9,X{name}",
  )
  expect is_soon_ready(owner, job)
  Customer {
    people: [owner, helper],
    leavers: [(leaver, owner.new_request("DELETE", "{job}/surveyors/{name}_leaver", ""))],
  }
}

// This finds each route by itself, and fails if one customer can see or change another's data.
test "each route keeps customers apart" with scenarios {
  set_time_limit(5m)

  // An owner may name any member, which shows them the owner's job and nothing of theirs.
  access_test.run(with_server, set_up_customer, [
    :shared_input("PUT /jobs/:id/surveyors/:name", "name"),
  ])
}

// This runs twice, and fails if any route answers an outsider differently.
test "a stranger can't tell whether a job exists" with scenarios {
  set_time_limit(5m)
  two_worlds.run(with_server, worlds => {
    (ann, bo) = (sign_up("ann"), sign_up("bo"))
    bos = new_job(bo)
    _ = upload(bo, bos, 4, ridge)

    // A file's etag is its random name, so Bo's have to be drawn before the worlds part.
    expect is_soon_ready(bo, bos)
    made = worlds.secretly(owner: ann, outsiders: [bo, anonymous()], () => {
      reply = ann.post("/jobs", `{"name":"Secret levee","interval":1}`)
      _ = upload(ann, "/jobs/" + reply.text_at("id"), 5, ridge_on(7))
      reply
    })

    wait(20s)
    for name in ["ann", "bo", "nobody"] {
      _ = bo.delete("/jobs/{made.text_at("id")}/surveyors/{name}")
    }

    worlds.also_get(["/jobs?limit=1"])
  })
}

test "someone who has left a job can't tell what happens to it" with scenarios {
  set_time_limit(5m)
  two_worlds.run(with_server, worlds => {
    (ann, bo) = (sign_up("ann"), sign_up("bo"))
    job = new_job(ann)
    _ = ann.put("{job}/surveyors/bo", "")
    _ = upload(bo, job, 4, ridge)
    expect bo.delete("{job}/surveyors/bo").status() == 204
    _ = worlds.secretly(owner: ann, outsiders: [bo], () => ann.delete(job))
    wait(20s)
  })
}

// This sends thousands of generated requests, and fails if one breaks a rule in state.stet, causes
// a panic or gets a 500.
test "no sequence of requests breaks a rule" (seed: request_search.Seed) with scenarios {
  request_search.run(with_server, seed, set_up_customer)
}
