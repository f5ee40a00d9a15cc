// The routes for survey jobs.
import json { Json }
import server/http { Created, Reply, Request, Response, SignedIn }
import server/verbs { Verbs }
import ./shots { Interval }
import ./state { database, Job, JobName }

pub fn add_routes(edit router: http.Router<Text>) { router.write("POST /jobs", create) }

data JobSummary is Json { id: Text, name: Text, interval: Interval }

fn summary(id: Str, job: Job) -> JobSummary {
  JobSummary { id, name: job.name, interval: job.interval }
}

data NewJob is Json { name: JobName, interval: Interval }

fn create(caller: SignedIn<Text>, request: Request, new: NewJob) -> Response {
  database.write(request, caller, (state, tx) => {
    id = tx.new_id()
    job = Job { name: new.name, interval: new.interval, owner: tx.user_id }
    state.jobs.insert(id, job)
    Created(summary(id, job)).respond()
  })
}
