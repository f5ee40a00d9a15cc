// Queues pending jobs for the workers, so that members take turns. The queue is only in memory.
// What's saved is that a job is pending, so a sweep can queue whatever a restart, a full queue or a
// failed save has left undone.
part of regeneration

// It holds jobs' ids.
pub locked port Regenerations = work_queue.Queue<Text, ()>

pub const queue_capacity = 10_000
const worker_count = 2
const sweep_period = 1m

pub fn add_workers(edit router: http.Router<Text>) {
  router.background(
    () => tasks.each_index(worker_count, _ => work_queue.worker(Regenerations, take_up))
  )
  router.background(
    () => loop {
      sweep()
      if tasks.sleep(sweep_period) is not :woke { return }
    }
  )
}

// Call this once a change that leaves the job pending has been saved.
pub fn request(id: Str) {
  job = pending_job(id) else return
  runtime.with_source(member_number_of(job), () => {
    work_queue.add(Regenerations, Text(id)) catch e { log_postponed(id, e) }
  })
}

// Members' backlogs go side by side, each a few jobs at a time so that it can't fill the queue.
fn sweep() {
  var by_member = Map<Int, List<Text>>()
  for id in database.state().jobs.all_by(it => it.pending).keys() {
    by_member.get_or_insert(member_number_of(pending_job(id) else continue), []).push(id)
  }

  backlogs = by_member.entry_list()
  tasks.each_index(backlogs.size, at => {
    runtime.with_source(backlogs[at].key, () => work_through(backlogs[at].value))
  })
}

fn work_through(ids: [Text]) {
  tasks.each_index(ids.size, max_tasks: worker_count, at => {
    work_queue.call(Regenerations, ids[at]) catch e {
      if not tasks.is_canceled() { log_postponed(ids[at], e) }
    }
  })
}

// A number for the member in whose turn the job waits. The queue gives turns by it, and it mustn't
// be 0. A request can't go by the one that the server gives its caller, since a sweep has no
// caller, and that member would then have two turns.
fn member_number_of(job: Job) -> Int {
  digest = sha256.sha256(job.revised_by else job.owner)

  // All 64 bits wouldn't fit an Int. The 48 that are kept are plenty to tell members apart.
  1 + Int((digest.be64(0) else panic("it has 32 bytes")) >> 16)
}

fn log_postponed(id: Str, reason: error.Error) {
  logging.warn("regeneration is left to the next sweep", [("job", "{id}"), ("reason", "{reason}")])
}
