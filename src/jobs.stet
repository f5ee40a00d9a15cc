// The routes for survey jobs.
import json { Json }
import server/http { Created, Reply, Request, Response, SignedIn }
import server/verbs { Verbs }
import ./access
import ./shots { Interval }
import ./state { database, Failure, Job, JobName }

pub fn add_routes(edit router: http.Router<Text>) {
  router.write("POST /jobs", create)
  router.read("GET /jobs/:id", show)
}

type Status = empty | pending | ready | failed

data JobSummary is Json {
  id: Text,
  name: Text,
  interval: Interval,
  revision: Int,
  status: Status,
  failure: Failure?,
}

fn summary(id: Str, job: Job) -> JobSummary {
  (status, failure): (Status, Failure?) = match job.results {
    :empty => (:empty, none)
    :pending => (:pending, none)
    :ready(_) => (:ready, none)
    :failed(reason) => (:failed, reason)
  }

  JobSummary { id, name: job.name, interval: job.interval, revision: job.revision, status, failure }
}

fn show(caller: SignedIn<Text>, id: Str) -> JobSummary {
  summary(id, access.job(database.state(), caller.id, id))
}

data NewJob is Json { name: JobName, interval: Interval }

fn create(caller: SignedIn<Text>, request: Request, new: NewJob) -> Response {
  database.write(request, caller, (state, tx) => {
    id = tx.new_id()
    job = Job { name: new.name, interval: new.interval, owner: tx.user_id }
    state.jobs.insert(id, job)
    Created(summary(id, job)).respond()
  })
}
