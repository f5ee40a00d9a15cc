// The routes for survey jobs.
import json { Json }
import server/http { Created, Reply, Request, Response, SignedIn }
import server/verbs { Verbs }
import ./access { Member }
import ./regeneration
import ./shots { Interval }
import ./state { database, Failure, Job, JobName }

pub fn add_routes(edit router: http.Router<Text>) {
  router.write("POST /jobs", create)
  router.read("GET /jobs/:id", show)
  router.read("GET /jobs", list)
  router.write("PATCH /jobs/:id", change)
  router.write("DELETE /jobs/:id", delete)
}

type Status = empty | pending | ready | failed

data JobSummary is Json {
  id: Text,
  name: Text,
  interval: Interval,
  revision: Int,
  status: Status,
  failure: Failure?,
}

fn summary(id: Str, job: Job) -> JobSummary {
  (status, failure): (Status, Failure?) = match job.results {
    :empty => (:empty, none)
    :pending => (:pending, none)
    :ready(_) => (:ready, none)
    :failed(reason) => (:failed, reason)
  }

  JobSummary { id, name: job.name, interval: job.interval, revision: job.revision, status, failure }
}

fn show(caller: SignedIn<Text>, id: Str) -> JobSummary {
  summary(id, access.job(database.state(), Member.of_caller(caller), id))
}

data NewJob is Json { name: JobName, interval: Interval }

fn create(caller: SignedIn<Text>, request: Request, new: NewJob) -> Response {
  database.write(request, caller, (state, tx) => {
    id = tx.new_id()
    job = Job { name: new.name, interval: new.interval, owner: tx.user_id }
    state.add_job(id, job)
    Created(summary(id, job)).respond()
  })
}

type PageSize = Int where 1 <= it <= 200
data Wanted is http.Query { from: Text = "", limit: PageSize = 50 }

data JobList { jobs: List<JobSummary>, next: Text? }
JobList is Json { writes_null = true }

fn list(caller: SignedIn<Text>, request: Request, wanted: Wanted) -> JobList {
  database.read(request, state => {
    page = access.jobs(state, Member.of_caller(caller), wanted.from, wanted.limit, summary)
    JobList { jobs: page.items, next: page.next }
  })
}

data Changes is Json { name: JobName?, interval: Interval? }

fn change(caller: SignedIn<Text>, request: Request, id: Str, changes: Changes) -> Response {
  response = database.write(request, caller, (state, tx) => {
    var job = access.job(state, Member.of_change(tx), id)
    if changes.name is some(name) { job.name = name }
    if changes.interval is some(interval) { job.set_interval(interval, tx.user_id) }
    state.put_job(id, job)
    http.json_of(200, summary(id, job))
  })

  if changes.interval is not none { regeneration.request(id) }
  response
}

fn delete(caller: SignedIn<Text>, request: Request, id: Str) -> Response {
  database.write(request, caller, (state, tx) => {
    _ = access.owned_job(state, Member.of_change(tx), id)
    state.remove_job(id, tx.now)
    http.empty(204)
  })
}
