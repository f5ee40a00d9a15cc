// Regenerates a job in the background: when its turn comes, a worker takes a snapshot of it, makes
// its documents and saves them.
part turns, snapshot, saving

import cores
import error
import logging
import runtime
import sha256
import tasks
import time { Date }
import server/attachments
import server/http
import server/rules
import server/slots
import server/store
import server/work_queue
import ./documents { Rendered, render }
import ./linework { Day }
import ./state { database, Documents, Failure, Job, State }

const staleness_period = 250ms
const limits = tasks.Limits { cpu: :total(2m), memory: 1 << 30 }
const one_worker = slots.Limit { name: "regeneration", max_per_key: 1 }

// A job can be queued many times. So that a slow one can't hold up everyone else's, a revision
// gets one worker, and only for as long as it's the latest.
fn take_up(id: Text) {
  job = pending_job(id) else return
  _ = slots.try_run(one_worker, "{id}/{job.revision}", () => regenerate(id, job))
}

fn wait_until_stale(id: Str, revision: Int) {
  while pending_job(id)?.revision == revision {
    if tasks.sleep(staleness_period) is not :woke { return }
  }
}

fn regenerate(id: Str, job: Job) {
  // What's saved is made from a snapshot of this job, and is saved for that snapshot's revision.
  claim before save(saved_id, saved_job, rendered) {
    any pending_snapshot(_, asked) returned found {
      found is some(snapshot)
        and asked == id
        and saved_id == id
        and saved_job.revision == snapshot.job.revision
        and any render(given_job, given_days) returned made {
          given_job == snapshot.job and given_days == snapshot.days and made == rendered
        }
    }
  }

  rendered = within_limits(() => {
    snapshot = try store.read_state(database.state(), state => pending_snapshot(state, id))
    if snapshot.job.revision != job.revision { return none }
    tasks.race(
      () => cores.compute(() => render(snapshot.job, snapshot.days)),
      () => wait_until_stale(id, job.revision),
    ).0
  }) catch tasks.StopReport(stop) {
    failure = lasting_failure(stop) else fail error.new(503, "regeneration was interrupted")
    return give_up(id, job, failure)
  }

  save(id, job, rendered else return) catch e {
    if e.code != "over_quota" and e.code != "too_many_files" { fail e }
    give_up(id, job, :over_quota)
  }
}

pub fn within_limits<T: Copy + Owned, E: Copy>(work: concurrent fn() -> T fails E) -> T {
  tasks.isolated(limits: limits, work)
}

// Returns none if the job isn't to blame, so that another try may work.
fn lasting_failure(stop: tasks.StopReport) -> Failure? {
  match stop.reason {
    :memory if stop.out_of_shared_memory => none
    :canceled | :shutdown => none
    :cpu | :memory => :too_complex
    :panic => :internal_error
  }
}
