// The stored data, and the rules that every change to it follows.
import time { Date }
import server/attachments { File }
import server/saved_state { Tx }
import server/store
import ./code_list { CodeList }
import ./shots { Interval, Shot }

pub type JobName = Text where 1 <= it.size <= 200

// The JSON that a job's surveyors get back. It can be large, so it's kept in files.
pub data Documents {
  contours: File,
  breaklines: File,
  problems: File,
  off_ground: File? = none,  // With nothing off the ground, no file counts against the quota.
}

pub type Failure = too_complex | over_quota | internal_error
pub type Results = empty | pending | ready(Documents) | failed(Failure)

// `revision` counts the changes to what the results are made from.
pub data Job {
  name: JobName,
  interval: Interval,
  owner: Text,
  crew: List<Text> = [],  // The ids of its other surveyors.
  revision: Int = 0,
  results: Results = :empty,
  codes: CodeList = code_list.standard,
  revised_by: Text? = none,  // Who made that revision, unless an earlier version stored it.
}

pub fn Job.surveyors(self) -> List<Text> { [@owner] + @crew }

// A change that has no user, as regeneration's hasn't, is never a surveyor's.
pub fn Job.has_surveyor(self, member: Str) -> Bool {
  member != "" and (@owner == member or @crew.any(each => each == member))
}

pub fn Job.without(self, member: Str) -> Job {
  Job { ..self, crew: @crew.filter(each => each != member) }
}

fn Job.discard_results(edit self, member: Str) {
  @revision += 1
  @revised_by = Text(member)
  @results = :pending
}

pub fn Job.set_interval(edit self, interval: Interval, member: Str) {
  if interval == @interval { return }
  @interval = interval
  if @results is not :empty { @discard_results(member) }
}

pub fn Job.set_codes(edit self, codes: CodeList, member: Str) {
  if codes == @codes { return }
  @codes = codes
  if @results is not :empty { @discard_results(member) }
}

pub data JobIndexes {
  owner: store.Index<Text>,
  surveyor: store.Index<Text>,
  pending: store.Index<Text>,
}

pub JobIndexes is store.Indexes<Text, Job> {
  fn add_keys(edit self, id: Text, job: Job) {
    claim every key: Text {
      @surveyor.has(key) == ((old @surveyor).has(key) or job.surveyors().has(key))
    }

    @owner.add(job.owner)
    for member in job.surveyors() { @surveyor.add(member) }
    if job.results is :pending { @pending.add(id) }
  }
}

// A day's point file, as it was sent.
pub data Upload { file: File, points: Size }

// A deleted job's day, whose shots are still to be erased.
pub data Leftover { since: Moment }
pub data LeftoverIndexes { due: store.Due }

pub LeftoverIndexes is store.Indexes<(Text, Date), Leftover> {
  fn add_keys(edit self, _key: (Text, Date), leftover: Leftover) { @due.add(leftover.since) }
}

// A day's tables are keyed by its job and its date. A job's days are those in `uploads`.
pub type State {
  pub readonly jobs: store.Table<Text, Job, store.InMemory, JobIndexes> = store.Table(),
  pub readonly uploads: store.Table<(Text, Date), Upload> = store.Table(),
  pub readonly shots: store.Table<(Text, Date), List<Shot>, store.OnDisk> = store.Table(),
  leftovers: store.Table<(Text, Date), Leftover, store.InMemory, LeftoverIndexes> = store.Table(),
}

pub State is store.Tables

pub const database = saved_state.Database<State>.new()

pub fn State.add_job(edit self, id: Str, take job: Job) { @jobs.insert(id, job) }

pub fn State.put_job(edit self, id: Str, take job: Job) {
  // The rules would let any change that has no user give a job results. Only `finish` may.
  proved require job.results is :pending or @jobs.row(id)?.results == job.results

  @jobs.put(id, job)
}

// Adds a day to a job, or replaces the one with that date.
pub fn State.put_day(edit self, id: Str, date: Date, file: File, shots: [Shot], member: Str) {
  claim @uploads.row((id, date))?.file == file
  claim @shots.row((id, date)) is some(saved) and saved == shots

  @uploads.put((id, date), Upload { file, points: shots.size })
  @shots.put((id, date), copy shots)
  _ = @jobs.update(id, job => job.discard_results(member))
}

pub fn State.remove_day(edit self, id: Str, date: Date, member: Str) {
  @uploads.remove((id, date))
  @shots.remove((id, date))
  _ = @jobs.update(id, job => job.discard_results(member))
}

// Saves the results of regenerating that revision, unless the job has changed or gone since.
pub fn State.finish(edit self, id: Str, revision: Int, results: Results) {
  claim if (old @jobs).row(id) is some(job) {
    @jobs.row(id)
      == if job.revision == revision and job.results is :pending {
        Job { ..job, results }
      } else {
        job
      }
  }

  claim @jobs.differs_only_at(old @jobs, id)
    and (@jobs.row(id) is none) == ((old @jobs).row(id) is none)

  _ = @jobs.update(id, job => if job.revision == revision and job.results is :pending {
    job.results = results
  })
}

// Its shots are left to `erase_leftover`, which takes them a day at a time.
pub fn State.remove_job(edit self, id: Str, now: Moment) {
  // All of that job's days go with it, and no others.
  claim every other: Text {
    @jobs.row(other) == if other == id { none } else { (old @jobs).row(other) }
  }

  claim every key: (Text, Date) {
    @uploads.row(key) == if key.0 == id { none } else { (old @uploads).row(key) }
  }

  claim every key: (Text, Date) {
    (@leftovers.row(key) is not none)
      == ((old @leftovers).row(key) is not none
        or (key.0 == id and (old @uploads).row(key) is not none))
  }

  // A new table won't compile until it's listed.
  State { jobs: _, uploads: _, shots: _, leftovers: _ } = self
  @jobs.remove(id)
  keys = @uploads.keys_in(:under(id))
  prove every key in keys { key.0 == id }

  for done, key in keys {
    invariant every each: (Text, Date) {
      @uploads.row(each) == if keys[..done].has(each) { none } else { (old @uploads).row(each) }
    }

    invariant every each: (Text, Date) {
      (@leftovers.row(each) is not none)
        == ((old @leftovers).row(each) is not none or keys[..done].has(each))
    }

    @uploads.remove(key)
    @leftovers.put(key, Leftover { since: now })
  }
}

pub fn State.leftover_times(self) -> store.Times<(Text, Date)> { @leftovers.times(it => it.due) }

pub fn State.erase_leftover(edit self, edit _tx: Tx, key: (Text, Date)) {
  if @uploads.has(key) { panic("a deleted job's id is never used again") }
  @leftovers.remove(key)
  @shots.remove(key)
}

// Takes a removed member off one job, and deletes it if it's theirs. Returns false if none is left.
// The library calls it as that member.
pub fn State.remove_member(edit self, edit tx: Tx, _member_id: Str) -> Bool {
  next = @jobs.all_with_key(it => it.surveyor, tx.user_id).limit(1).to_list()
  for (id, job) in next {
    if not job.has_surveyor(tx.user_id) { panic("the index lists a job under its surveyors") }
    if job.owner == tx.user_id {
      @remove_job(id, tx.now)
    } else {
      @jobs.put(id, job.without(tx.user_id))
    }
  }

  not next.is_empty()
}

pub const max_crew = 100
const max_jobs_per_owner = 1_000
const max_days_per_job = 1_000
pub const max_points_per_job = 200_000

fn State.is_small_enough(self, id: Str) -> Bool {
  @uploads.count_under(id) <= max_days_per_job
    and @uploads.all().under(id).values().sum(upload => upload.points) <= max_points_per_job
}

fn may_change(user_id: Str, old_job: Job?, new_job: Job?) -> Bool {
  (some(was), some(job)) = (old_job, new_job) else return (old_job else new_job)?.owner == user_id

  // Regeneration has no user, and only fills in the results.
  if user_id == "" {
    return was.results is :pending and job == Job { ..was, results: job.results }
  }

  may_set_crew =
    user_id == was.owner or job.crew == was.crew or job.crew == was.without(user_id).crew
  was.has_surveyor(user_id) and job.owner == was.owner and may_set_crew
}

// Whether the job is gone, or waits for results of a new revision.
fn is_reopened(old_job: Job?, new_job: Job?) -> Bool {
  (some(was), some(job)) = (old_job, new_job) else return true
  job.revision > was.revision and job.results is :pending
}

// A job's revision only goes up, and each one is pending until regeneration gives it its results.
fn may_have_results(user_id: Str, old_job: Job?, new_job: Job?) -> Bool {
  job = new_job else return true
  was = old_job else return job.results is :empty
  if job.revision != was.revision { return is_reopened(was, job) }
  job.results == was.results
    or (user_id == "" and was.results is :pending and job.results is :ready(_) | :failed(_))
}

// Whether each day has both its file and its shots, and belongs to a job. Any other shots are
// waiting to be erased.
spec fn State.has_whole_days(self) -> Bool {
  every id: Text {
    every date: Date {
      match (@uploads.row((id, date)), @shots.row((id, date))) {
        (none, none) => true
        (some(upload), some(taken)) => upload.points == taken.size and @jobs.row(id) is not none
        (none, some(_)) => @leftovers.row((id, date)) is not none
        (some(_), none) => false
      }
    }
  }
}

pub proof fn new_state_has_whole_days() { claim State {}.has_whole_days() }

pub State is saved_state.Stored {
  keeps_members = true
  keeps_files = true

  fn rules(before: State, after: State, edit tx: Tx) {
    // A new table won't compile until it's listed here.
    State { jobs, uploads, shots, leftovers: _ } = after

    only_own_jobs = jobs.all_changes(
      before.jobs,
      (_, old_job, new_job) => may_change(tx.user_id, old_job, new_job),
    )
    kept_only_own_jobs = tx.keeps_rule("a member can change only their own jobs", only_own_jobs)
    proved require kept_only_own_jobs

    only_own_days = uploads.all_changes(before.uploads, ((id, _), _, _) => {
      before.jobs.get(id) is some(job) and job.has_surveyor(tx.user_id)
    })

    kept_only_own_days =
      tx.keeps_rule("a member can change only their own jobs' days", only_own_days)
    proved require kept_only_own_days

    never_stale = uploads.all_changes(
      before.uploads,
      ((id, _), _, _) => is_reopened(before.jobs.get(id), jobs.get(id)),
    )
    kept_never_stale = tx.keeps_rule("a change to a job's days discards its results", never_stale)
    proved require kept_never_stale

    interval_is_followed = jobs.all_changes(before.jobs, (_, old_job, new_job) => {
      old_job?.interval == new_job?.interval
        or new_job?.results is some(:empty)
        or is_reopened(old_job, new_job)
    })

    kept_interval_is_followed =
      tx.keeps_rule("a new interval discards a job's results", interval_is_followed)
    proved require kept_interval_is_followed

    codes_are_followed = jobs.all_changes(before.jobs, (_, old_job, new_job) => {
      old_job?.codes == new_job?.codes
        or new_job?.results is some(:empty)
        or is_reopened(old_job, new_job)
    })

    kept_codes_are_followed =
      tx.keeps_rule("a new code list discards a job's results", codes_are_followed)
    proved require kept_codes_are_followed

    results_are_current = jobs.all_changes(
      before.jobs,
      (_, old_job, new_job) => may_have_results(tx.user_id, old_job, new_job),
    )
    kept_results_are_current =
      tx.keeps_rule("only regeneration gives a revision its results", results_are_current)
    proved require kept_results_are_current

    // These are proved and never run, since that would read the shots from disk.
    if not tx.skips_proof {
      proved require every id: Text {
        every date: Date {
          if shots.row((id, date)) != before.shots.row((id, date)) {
            is_erased = before.uploads.row((id, date)) is none and shots.row((id, date)) is none
            is_erased
              or (before.jobs.row(id) is some(job)
                and job.has_surveyor(tx.user_id)
                and is_reopened(job, jobs.row(id)))
          }
        }
      }

      proved require if before.has_whole_days() { after.has_whole_days() }

      // The store reads each row that a change edits, and a job's shots can be more than one
      // change has time for. So it edits one day's at most.
      proved require every first: (Text, Date) {
        every second: (Text, Date) {
          first == second
            or shots.row(first) == before.shots.row(first)
            or shots.row(second) == before.shots.row(second)
        }
      }
    }

    tx.guard_rule(
      "a job has at most 1,000 days and 200,000 points",
      uploads.all_changes(before.uploads, ((id, _), _, _) => after.is_small_enough(id)),
      message: "A job may have at most 1,000 days and 200,000 points.",
    )

    within_limit = jobs.all_new_values(
      before.jobs,
      job => job.owner,
      owner => jobs.count_by(it => it.owner, owner) <= max_jobs_per_owner,
    )

    tx.guard_rule(
      "a member owns at most 1,000 jobs",
      within_limit,
      message: "You have too many jobs.",
    )
  }
}
