// Regenerates jobs in the background. The queue is only in memory. What's saved is that a job is
// pending, so a sweep can queue whatever a restart, a full queue or a failed save has left undone.
import cores
import error
import logging
import runtime
import sha256
import tasks
import time { Date }
import server/attachments
import server/http
import server/rules
import server/slots
import server/store
import server/work_queue
import ./documents { Rendered, render }
import ./linework { Day }
import ./state { database, Documents, Failure, Job, State }

// It holds jobs' ids.
pub locked port Regenerations = work_queue.Queue<Text, ()>

pub const queue_capacity = 10_000
const worker_count = 2
const sweep_period = 1m
const staleness_period = 250ms
const limits = tasks.Limits { cpu: :total(2m), memory: 1 << 30 }

pub fn add_workers(edit router: http.Router<Text>) {
  router.background(
    () => tasks.each_index(worker_count, _ => work_queue.worker(Regenerations, take_up))
  )
  router.background(
    () => loop {
      sweep()
      if tasks.sleep(sweep_period) is not :woke { return }
    }
  )
}

// Call this once a change that leaves the job pending has been saved.
pub fn request(id: Str) {
  job = pending_job(id) else return
  runtime.with_source(tenant_of(job), () => {
    work_queue.add(Regenerations, Text(id)) catch e { log_postponed(id, e) }
  })
}

// Members' backlogs go side by side, each a few jobs at a time so that it can't fill the queue.
fn sweep() {
  var by_tenant = Map<Int, List<Text>>()
  for id in database.state().jobs.all_by(it => it.pending).keys() {
    by_tenant.get_or_insert(tenant_of(pending_job(id) else continue), []).push(id)
  }

  backlogs = by_tenant.entry_list()
  tasks.each_index(backlogs.size, at => {
    runtime.with_source(backlogs[at].key, () => work_through(backlogs[at].value))
  })
}

fn work_through(ids: [Text]) {
  tasks.each_index(ids.size, max_tasks: worker_count, at => {
    work_queue.call(Regenerations, ids[at]) catch e {
      if not tasks.is_canceled() { log_postponed(ids[at], e) }
    }
  })
}

// The queue gives turns by this number, which mustn't be 0. A request can't go by the one that the
// server gives its caller, since a sweep has no caller, and that member would then have two turns.
fn tenant_of(job: Job) -> Int {
  digest = sha256.sha256(job.revised_by else job.owner)
  1 + Int((digest.be64(0) else panic("it has 32 bytes")) >> 16)
}

fn log_postponed(id: Str, reason: error.Error) {
  logging.warn("regeneration is left to the next sweep", [("job", "{id}"), ("reason", "{reason}")])
}

// A job and its days, as they were at one moment.
data Snapshot { job: Job, days: List<Day> }

fn pending_snapshot(state: State, id: Str) -> Snapshot? {
  claim (result is not none) == (state.jobs.row(id)?.results is some(:pending))

  // It has all of that job's days, and no others.
  claim if result is some(snapshot) {
    state.jobs.row(id) == snapshot.job
      and (every day in snapshot.days {
        state.uploads.row((id, day.date)) is not none
          and state.shots.row((id, day.date)) == day.shots
      })
      and every date: Date {
        if state.uploads.row((id, date)) is not none {
          any day in snapshot.days { day.date == date }
        }
      }
  }

  // Each comes once, in order of date.
  claim if result is some(snapshot) {
    every i in 1..snapshot.days.size { snapshot.days[i - 1].date < snapshot.days[i].date }
  }

  job = try state.jobs.get(id)
  if job.results is not :pending { return none }
  keys = state.uploads.keys_in(:under(id))
  prove every key in keys { key.0 == id }

  var days = List<Day>()
  for done, key in keys {
    invariant days.size == done and every at, day in days {
      keys[at] == (id, day.date) and state.shots.row(keys[at]) == day.shots
    }

    shots = state.shots.get(key) else panic("each day has its shots")
    days.push(Day { date: key.1, shots })
  }

  Snapshot { job, days }
}

fn pending_job(id: Str) -> Job? {
  job = try database.state().jobs.get(id)
  if job.results is :pending { job } else { none }
}

const one_worker = slots.Limit { name: "regeneration", max_per_key: 1 }

// A job can be queued many times. So that a slow one can't hold up everyone else's, a revision
// gets one worker, and only for as long as it's the latest.
fn take_up(id: Text) {
  job = pending_job(id) else return
  _ = slots.try_run(one_worker, "{id}/{job.revision}", () => regenerate(id, job))
}

fn wait_until_stale(id: Str, revision: Int) {
  while pending_job(id)?.revision == revision {
    if tasks.sleep(staleness_period) is not :woke { return }
  }
}

fn regenerate(id: Str, job: Job) {
  // What's saved is made from a snapshot of this job, and is saved for that snapshot's revision.
  claim before save(saved_id, saved_job, rendered) {
    any pending_snapshot(_, asked) returned found {
      found is some(snapshot)
        and asked == id
        and saved_id == id
        and saved_job.revision == snapshot.job.revision
        and any render(given_job, given_days) returned made {
          given_job == snapshot.job and given_days == snapshot.days and made == rendered
        }
    }
  }

  rendered = within_limits(() => {
    snapshot = try store.read_state(database.state(), state => pending_snapshot(state, id))
    if snapshot.job.revision != job.revision { return none }
    tasks.race(
      () => cores.compute(() => render(snapshot.job, snapshot.days)),
      () => wait_until_stale(id, job.revision),
    ).0
  }) catch tasks.StopReport(stop) {
    failure = lasting_failure(stop) else fail error.new(503, "regeneration was interrupted")
    return give_up(id, job, failure)
  }

  save(id, job, rendered else return) catch e {
    if e.code != "over_quota" and e.code != "too_many_files" { fail e }
    give_up(id, job, :over_quota)
  }
}

pub fn within_limits<T: Copy + Owned, E: Copy>(work: concurrent fn() -> T fails E) -> T {
  tasks.isolated(limits: limits, work)
}

// Returns none if the job isn't to blame, so that another try may work.
fn lasting_failure(stop: tasks.StopReport) -> Failure? {
  match stop.reason {
    :memory if stop.out_of_shared_memory => none
    :canceled | :shutdown => none
    :cpu | :memory => :too_complex
    :panic => :internal_error
  }
}

fn save(id: Str, job: Job, rendered: Rendered) {
  claim before State.finish(_, finished, revision, _) {
    finished == id and revision == job.revision
  }

  var contents: List<[u8]> = [
    rendered.contours.bytes,
    rendered.breaklines.bytes,
    rendered.problems.bytes,
  ]
  if rendered.off_ground is some(text) { contents.push(text.bytes) }
  attachments.create_many(
    rules.no_caller(),
    job.owner,
    database.upload_folder(),
    contents,
    database,
    (state, _, files) => {
      saved = Documents {
        contours: files[0],
        breaklines: files[1],
        problems: files[2],
        off_ground: files.get(3),
      }

      state.finish(id, job.revision, :ready(saved))
    },
  )
}

// Another try would end the same way, so there's none until the job changes.
fn give_up(id: Str, job: Job, failure: Failure) {
  logging.error("regeneration failed", [("job", "{id}"), ("failure", "{failure}")])
  database.change(rules.no_caller(), (state, _) => state.finish(id, job.revision, :failed(failure)))
}
