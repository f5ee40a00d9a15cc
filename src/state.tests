// These tests break each rule in `State.rules` on purpose. The routes never do, so nothing else
// would notice if a rule were weakened or removed.
import ./samples { january }

// Returns whether the rules let `user_id` make this edit, starting from a State in which Ann has
// the job "0".
fn is_allowed(user_id: Str, make_edit: fn(edit State)) -> Bool {
  var before = State {}
  add_job(edit before, "ann", 0)
  var after = copy before, tx = saved_state.fake_tx(user_id, Moment.epoch())
  make_edit(edit after)
  saved_state.run_rules(before, after, edit tx)
  tx.broken_rule is none
}

fn add_job(edit state: State, owner: Str, number: Int) {
  state.jobs.put("{number}", Job { name: "Levee", interval: 1, owner })
}

test "a member can change only their own jobs" {
  expect is_allowed("ann", state => state.jobs.remove("0"))
  expect not is_allowed("bo", state => state.jobs.remove("0"))
  expect not is_allowed("bo", state => add_job(edit state, "ann", 1))
}

test "a job's crew may change it or leave it, but can't delete it, take it or choose its crew" {
  job = Job { name: "Levee", interval: 1, owner: "ann", crew: ["bo", "cy"] }
  expect may_change("bo", job, Job { ..job, name: "Dike" })
    and may_change("bo", job, job.without("bo"))
  expect may_change("ann", job, job.without("cy"))
  expect not may_change("bo", job, none) and not may_change("bo", job, Job { ..job, owner: "bo" })
  expect not may_change("bo", job, job.without("cy"))
  expect not may_change("di", job, Job { ..job, name: "Dike" })
}

test "a member owns at most 1,000 jobs" {
  expect is_allowed("ann", state => for i in 1..1_000 { add_job(edit state, "ann", i) })
  expect not is_allowed("ann", state => for i in 1..1_001 { add_job(edit state, "ann", i) })
}

fn add_day(edit state: State, id: Str, days_later: Int, points: Size) {
  date = january(1).plus_days(days_later) else panic("that's a date")
  state.put_day(id, date, attachments.fake_file(), [], "ann")
  _ = state.uploads.update((id, date), upload => { upload.points = points })
}

test "a member can change only their own jobs' days" {
  expect is_allowed("ann", state => add_day(edit state, "0", 0, 1))
  expect not is_allowed("bo", state => add_day(edit state, "0", 0, 1))
  expect not is_allowed("ann", state => add_day(edit state, "no such job", 0, 1))
}

test "a change to a job's days discards its results" {
  expect not is_allowed("ann", state => {
    add_day(edit state, "0", 0, 1)
    add_job(edit state, "ann", 0)
  })
}

test "a new interval discards a job's results" {
  expect not is_allowed("ann", state => {
    _ = state.jobs.update("0", job => {
      job = Job { ..job, interval: 2, results: :failed(:too_complex) }
    })
  })
}

test "a new code list discards a job's results" {
  var before = State {}, tx = saved_state.fake_tx("ann", Moment.epoch())
  before.jobs.put("0", Job { name: "Levee", interval: 1, owner: "ann", results: :pending })
  var after = copy before
  _ = after.jobs.update("0", job => { job.codes = samples.road_list() })
  saved_state.run_rules(before, after, edit tx)
  expect tx.broken_rule is not none
}

test "results are only saved for the job's latest revision" {
  var state = State {}
  add_job(edit state, "ann", 0)
  for day in 0..2 { add_day(edit state, "0", day, 1) }
  state.finish("0", 1, :failed(:too_complex))
  expect state.jobs.get("0")?.results is some(:pending)
  state.finish("0", 2, :failed(:too_complex))
  expect state.jobs.get("0")?.results is some(:failed(_))
}

test "regeneration can only fill in a pending job's results" {
  job = Job { name: "Levee", interval: 1, owner: "ann", results: :pending }
  done = Job { ..job, results: :failed(:too_complex) }
  expect may_change("", job, done)
  expect not may_change("", done, job) and not may_change("", job, none)
  expect not may_change("", job, Job { ..done, interval: 2 })
}

test "a job has at most 1,000 days and 200,000 points" {
  expect is_allowed("ann", state => for i in 0..1_000 { add_day(edit state, "0", i, 200) })
  expect not is_allowed("ann", state => for i in 0..1_001 { add_day(edit state, "0", i, 0) })
  expect not is_allowed("ann", state => for i in 0..2 { add_day(edit state, "0", i, 100_000 + i) })
}

test "a removed member's jobs are deleted, and nobody else's are" {
  var state = State {}, tx = saved_state.fake_tx("ann", Moment.epoch())
  for i, owner in ["ann", "bo", "ann"] {
    add_job(edit state, owner, i)
    add_day(edit state, "{i}", 0, 0)
  }

  while state.remove_member(edit tx, "ann") {}
  expect state.jobs.all().keys() == ["1"]
  expect state.uploads.all().keys() == [("1", january(1))]

  for key in state.leftovers.all().keys() { state.erase_leftover(edit tx, key) }
  expect state.shots.all().keys() == [("1", january(1))] and state.leftovers.size() == 0
}

test "only regeneration gives a revision its results" {
  pending = Job { name: "Levee", interval: 1, owner: "ann", revision: 2, results: :pending }
  done = Job { ..pending, results: :failed(:too_complex) }
  expect may_have_results("", pending, done) and not may_have_results("ann", pending, done)
  expect may_have_results("ann", done, Job { ..pending, revision: 3 })
  expect not may_have_results("ann", done, Job { ..done, revision: 3 })
  expect not may_have_results("ann", done, Job { ..pending, revision: 1 })
  expect not may_have_results("ann", done, pending)
  expect not may_have_results("", pending, Job { ..pending, results: :empty })
  expect not may_have_results("ann", none, done)
  expect not is_allowed("ann", state => {
    _ = state.jobs.update("0", job => { job.results = :failed(:too_complex) })
  })
}
