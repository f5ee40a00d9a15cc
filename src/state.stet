// The stored data, and the rules that every change to it follows.
import server/saved_state { Tx }
import server/store
import ./shots { Interval }

pub type JobName = Text where 1 <= it.size <= 200

pub data Job { name: JobName, interval: Interval, owner: Text }

pub data JobIndexes { owner: store.Index<Text> }

pub JobIndexes is store.Indexes<Text, Job> {
  fn add_keys(edit self, _id: Text, job: Job) { @owner.add(job.owner) }
}

pub type State { pub jobs: store.Table<Text, Job, store.InMemory, JobIndexes> = store.Table() }
pub State is store.Tables

pub const database = saved_state.Database<State>.new()

// Deletes a removed member's jobs. The library calls it as that member.
pub fn State.remove_member(edit self, edit tx: Tx, _member_id: Str) {
  State { jobs: _ } = self  // A new table won't compile until it's listed here.
  for id in @jobs.all_with_key(it => it.owner, tx.user_id).keys() { @jobs.remove(id) }
}

const max_jobs_per_owner = 1_000

pub State is saved_state.Stored {
  keeps_members = true

  fn rules(before: State, after: State, edit tx: Tx) {
    State { jobs } = after  // A new table won't compile until it's listed here.

    only_own_jobs = jobs.all_old_rows(before.jobs, job => job.owner == tx.user_id)
      and jobs.all_new_values(before.jobs, job => job.owner, owner => owner == tx.user_id)
    tx.guard_rule("a member can change only their own jobs", only_own_jobs)

    within_limit = jobs.all_new_values(
      before.jobs,
      job => job.owner,
      owner => jobs.count_by(it => it.owner, owner) <= max_jobs_per_owner,
    )

    tx.guard_rule(
      "a member owns at most 1,000 jobs",
      within_limit,
      message: "You have too many jobs.",
    )
  }
}
