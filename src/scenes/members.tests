// Accounts, and a job's other surveyors.
import json
import server/scenarios { TestClient, anonymous, as_user, becomes_true, day, wait }
import ../samples { ridge }
import ./helpers { is_soon_ready, job_paths, new_job, sign_up, upload, with_server }

test "a job's other surveyors can work on it, until they're taken off it" with scenarios {
  with_server(() => {
    (ann, bo) = (sign_up("ann"), sign_up("bo"))
    job = new_job(ann)
    _ = upload(ann, job, 4, ridge)
    expect ann.put("{job}/surveyors/nobody", "").status() == 404
    expect ann.put("{job}/surveyors/bo", "").status() == 204
    expect bo.get("/jobs").int_at("jobs.size") == 1
    expect upload(bo, job, 5, "5,9,9,9,GS").status() == 202
    expect is_soon_ready(bo, job) and bo.get("{job}/contours").status() == 200
    expect bo.delete(job).status() == 403 and bo.delete("{job}/surveyors/ann").status() == 403
    expect ann.delete("{job}/surveyors/ann").status() == 409

    expect (if each(false, true) { ann } else { bo }).delete("{job}/surveyors/bo").status() == 204
    for path in job_paths + ["/days/2027-01-05"] { expect bo.get("{job}{path}").status() == 404 }

    expect upload(bo, job, 5, ridge).status() == 404
  })
}

// Signs up under that name, and expects either a refusal or an account that can work on the job.
fn expect_refused_or_addable(owner: TestClient, job: Str, name: Str) {
  login = json.object().put("name", name).put("password", "a long password").finish()
  joined = anonymous().post("/join", login)
  if joined.status() == 400 {
    expect joined.text_at("error") == "bad_name"
    expect anonymous().post("/login", login).status() == if name.is_blank() { 400 } else { 401 }
    return
  }

  (newcomer, path) = (as_user("new").with_login(joined), "{job}/surveyors/{name.percent_encode()}")
  expect owner.put(path, "").status() == 204 and newcomer.get(job).status() == 200
  expect owner.delete(path).status() == 204 and newcomer.get(job).status() == 404
}

test "an email address or a blank doesn't give an account that can't be added" with scenarios {
  with_server(() => {
    ann = sign_up("ann")
    expect_refused_or_addable(ann, new_job(ann), each("bo@example.com", " "))
  })
}

// What might matter in a name, to an address or to a path.
table NamePiece | text: Str {
  letter        | "b"
  capital       | "B"
  accent        | "ë"
  at            | "@"
  domain        | "@example.com"
  dot           | "."
  slash         | "/"
  space         | " "
  percent       | "%41"
  plus          | "+"
  query         | "?"
}

type NamePieces = List<NamePiece> where it.size <= 3

test "whoever can sign up can be added to a job, and taken off it" (
  first: NamePiece,
  rest: NamePieces,
) with scenarios {
  with_server(() => {
    ann = sign_up("ann")
    expect_refused_or_addable(ann, new_job(ann), first.text + rest.map(it => it.text).join(""))
  })
}

test "a member who deletes their account takes their own jobs, and leaves others'" with scenarios {
  with_server(() => {
    (ann, bo) = (sign_up("ann"), sign_up("bo"))
    (anns, bos) = (new_job(ann), new_job(bo))
    _ = ann.put("{anns}/surveyors/bo", "")
    _ = bo.put("{bos}/surveyors/ann", "")
    for job in [anns, bos] { _ = upload(bo, job, 4, ridge) }
    expect bo.delete("/me").status() == 204
    expect becomes_true(1m, () => ann.get(bos).status() == 404)
    expect ann.get("{anns}/surveyors").body == `{"surveyors":[{"name":"ann","is_owner":true}]}`
    expect ann.get("{anns}/days/2027-01-04").status() == 200
  })
}

test "an old session needs the password to delete the account" with scenarios {
  with_server(() => {
    ann = sign_up("ann")
    wait(day)
    expect ann.delete("/me").status() == 403
    expect ann.call("DELETE", "/me", `{"password":"ann password"}`).status() == 204
  })
}
