// Uploading, replacing and deleting a job's days.
import server/scenarios { power_loss, start }
import ../samples { ridge }
import ./helpers {
  breaklines_of, contours_of, is_soon_ready, new_job, problems_of, sign_up, upload, with_server,
}

test "a day's file is kept as it was sent, until it's replaced" with scenarios {
  with_server(() => {
    ann = sign_up("ann")
    job = new_job(ann)
    expect upload(ann, job, 4, ridge).int_at("points") == 4
    power_loss()
    start([])
    expect ann.get("{job}/days/2027-01-04").body == samples.file(ridge)
    expect ann.get("{job}/days/2027-01-05").status() == 404

    expect upload(ann, job, 4, "1,0,0,0,GS").status() == 202
    expect ann.get("{job}/days/2027-01-04").body == samples.file("1,0,0,0,GS")
  })
}

test "a job is made from all of its days, in order of date, until one is deleted" with scenarios {
  with_server(() => {
    ann = sign_up("ann")
    job = new_job(ann)
    _ = upload(ann, job, 5, "9,0,0,99,GS")
    _ = upload(ann, job, 4, ridge)
    expect ann.get("{job}/days").body
      == `{"days":[{"date":"2027-01-04","points":4},{"date":"2027-01-05","points":1}]}`
    expect is_soon_ready(ann, job)
    expect ann.get("{job}/problems").text_at("problems.0.point") == "9"

    expect ann.delete("{job}/days/2027-01-05").status() == 204
    expect ann.delete("{job}/days/2027-01-05").status() == 404
    expect is_soon_ready(ann, job)
    expect ann.get("{job}/problems").body == `{"revision":3,"problems":[]}`
  })
}

test "a repeated upload is a new revision, and a job that loses its last day isn't empty again"
    with scenarios {
  with_server(() => {
    ann = sign_up("ann")
    (job, with_key) = (new_job(ann), ann.with_header("idempotency-key", "k"))
    for revision in [1, 2] {
      expect upload(with_key, job, 4, ridge).int_at("revision") == revision
    }

    expect ann.delete("{job}/days/2027-01-04").status() == 204
    expect is_soon_ready(ann, job) and ann.get(job).int_at("revision") == 3
    expect contours_of(ann, job).is_empty() and breaklines_of(ann, job).is_empty()
    expect problems_of(ann, job) == `[{"kind":"no_triangles"}]`
  })
}
