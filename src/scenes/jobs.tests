// Making a job, and deleting it.
import server/scenarios { kill, start }
import ../samples { ridge }
import ./helpers { ready_job, sign_up, upload, with_server }

test "a job is made once for each idempotency key, even across a crash" with scenarios {
  with_server(() => {
    ann = sign_up("ann").with_header("idempotency-key", "k")
    id = ann.post("/jobs", `{"name":"Levee","interval":0.5}`).text_at("id")
    kill()
    start([])
    expect ann.post("/jobs", `{"name":"Levee","interval":0.5}`).text_at("id") == id
  })
}

test "a job needs an interval of at least a thousandth" with scenarios {
  with_server(() => {
    ann = sign_up("ann")
    for interval in ["0", "-1", "0.0001", "0.3048", "10001"] {
      expect ann.post("/jobs", "\{\"name\":\"Levee\",\"interval\":{interval}}").status() == 400
    }
  })
}

test "a job can be deleted when the disk is full" with scenarios {
  with_server(() => {
    ann = sign_up("ann")
    job = ready_job(ann, ridge)
    scenarios.main_host().edit_disk(disk => { disk.free_bytes = 0 })
    expect upload(ann, job, 5, ridge).status() == 507
    expect ann.post("/jobs", `{"name":"Dike","interval":1}`).status() == 507
    expect ann.delete(job).status() == 204
  })
}
