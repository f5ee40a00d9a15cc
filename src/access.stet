// Who may do what. A job's surveyors may see it and change its days, its name, its interval and
// its code list. Only its owner may delete it, or choose its other surveyors.
//
// package.stet keeps the routes from reading the tables themselves, so all that they can learn of a
// job comes from here.
import error
import time { Date }
import server/http { SignedIn }
import server/saved_state { Tx }
import server/store
import ./state { Job, State, Upload }

// Who is asking. Only the server library can say that, so a route can't name someone else.
pub type Member { pub readonly id: Text }

pub fn Member.of_caller(caller: SignedIn<Text>) -> Member {
  claim result.id == caller.id

  Member { id: caller.id }
}

// Use this one inside a change, since it's who the rules in state.stet are about.
pub fn Member.of_change(tx: Tx) -> Member {
  claim result.id == tx.user_id

  Member { id: tx.user_id }
}

spec fn Member.is_on(self, stored: Job?) -> Bool {
  @id != "" and stored is some(it) and (it.owner == @id or it.crew.has(@id))
}

// What's said of a job that the member isn't on, whether or not it exists.
fn no_such_job() -> error.Error { error.not_found() }

pub fn job(state: State, member: Member, id: Str) -> Job {
  claim if member.is_on(state.jobs.row(id)) {
    succeeds and state.jobs.row(id) == result
  } else {
    fails refusal and identical(refusal, no_such_job())
  }

  found = state.jobs.get(id) else fail no_such_job()
  if not found.has_surveyor(member.id) { fail no_such_job() }
  found
}

pub fn owned_job(state: State, member: Member, id: Str) -> Job {
  claim if not member.is_on(state.jobs.row(id)) {
    fails refusal and identical(refusal, no_such_job())
  }

  claim succeeds == (member.is_on(state.jobs.row(id)) and state.jobs.row(id)?.owner == member.id)
  claim if succeeds { state.jobs.row(id) == result }

  found = job(state, member, id)
  if found.owner != member.id {
    fail error.forbidden("Only the job's owner may do that.", code: "not_owner")
  }

  found
}

// Anyone may leave a job, but only its owner may take someone else off it.
pub fn job_to_dismiss_from(state: State, member: Member, id: Str, dismissed: Str?) -> Job {
  claim if not member.is_on(state.jobs.row(id)) {
    fails refusal and identical(refusal, no_such_job())
  }

  claim if succeeds { state.jobs.row(id) == result }

  if dismissed == member.id { job(state, member, id) } else { owned_job(state, member, id) }
}

pub fn day(state: State, member: Member, id: Str, date: Date) -> Upload {
  claim if not member.is_on(state.jobs.row(id)) {
    fails refusal and identical(refusal, no_such_job())
  }

  claim if succeeds { state.uploads.row((id, date)) == result }

  _ = job(state, member, id)
  error.found(state.uploads.get((id, date)))
}

// The job's days, in order of date.
pub fn days(state: State, member: Member, id: Str) -> List<(Date, Upload)> {
  claim if not member.is_on(state.jobs.row(id)) {
    fails refusal and identical(refusal, no_such_job())
  }

  claim if succeeds {
    every each in result { state.uploads.row((id, each.0)) == each.1 }
  }

  _ = job(state, member, id)
  state.uploads.all().under(id).to_list().map((((_, date), upload)) => (date, upload))
}

// A page of the member's jobs, with each as `show` gives it.
pub fn jobs<T: Owned>(
  state: State,
  member: Member,
  from: Str,
  limit: Int,
  show: pure fn(Str, Job) -> T,
) -> store.Page<T> {
  claim every item in result.items {
    any id: Text {
      state.jobs.row(id) is some(found)
        and (found.owner == member.id or found.crew.has(member.id))
        and identical(item, show(id, found))
    }
  }

  state.jobs
    .all_with_key(it => it.surveyor, member.id)
    .page(from, limit, (id, found) => show(id, found))
}
