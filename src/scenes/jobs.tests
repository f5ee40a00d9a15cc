// Making, listing and deleting jobs.
import server/scenarios { kill, start }
import ../samples { ridge }
import ./helpers { new_job, ready_job, sign_up, upload, with_server }

test "a job is made once for each idempotency key, even across a crash" with scenarios {
  with_server(() => {
    ann = sign_up("ann").with_header("idempotency-key", "k")
    id = ann.post("/jobs", `{"name":"Levee","interval":0.5}`).text_at("id")
    kill()
    start([])
    expect ann.post("/jobs", `{"name":"Levee","interval":0.5}`).text_at("id") == id
  })
}

test "a job needs an interval of at least a thousandth" with scenarios {
  with_server(() => {
    ann = sign_up("ann")
    for interval in ["0", "-1", "0.0001", "0.3048", "10001"] {
      expect ann.post("/jobs", "\{\"name\":\"Levee\",\"interval\":{interval}}").status() == 400
    }
  })
}

test "a member's jobs come a page at a time, of 1 to 200" with scenarios {
  with_server(() => {
    ann = sign_up("ann")
    ids = List.filled_by(3, _ => Text(new_job(ann).trim_prefix("/jobs/")))
    first = ann.get("/jobs?limit=2")
    second = ann.get("/jobs?limit=2&from={first.text_at("next").percent_encode()}")
    expect first.int_at("jobs.size") == 2
    expect second.int_at("jobs.size") == 1 and second.json_at("next") == "null"

    listed = [first.text_at("jobs.0.id"), first.text_at("jobs.1.id"), second.text_at("jobs.0.id")]
    expect listed[..].sorted() == ids.sorted()
    for (limit, status) in [(0, 400), (1, 200), (200, 200), (201, 400)] {
      expect ann.get("/jobs?limit={limit}").status() == status
    }
  })
}

test "a job can be deleted when the disk is full" with scenarios {
  with_server(() => {
    ann = sign_up("ann")
    job = ready_job(ann, ridge)
    scenarios.main_host().edit_disk(disk => { disk.free_bytes = 0 })
    expect upload(ann, job, 5, ridge).status() == 507
    expect ann.post("/jobs", `{"name":"Dike","interval":1}`).status() == 507
    expect ann.delete(job).status() == 204
  })
}
