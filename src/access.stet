// Who may do what. A job's surveyors may see it and change its days, its name and its interval.
// Only its owner may delete it, or choose its other surveyors.
import error
import ./state { Job, State }

// A job that the member isn't on gets 404, as if it didn't exist.
pub fn job(state: State, member: Str, id: Str) -> Job {
  claim if succeeds {
    result.owner == member or result.crew.any(each => each == member)
  }

  found = error.found(state.jobs.get(id))
  if not found.has_surveyor(member) { fail error.not_found() }
  found
}

pub fn owned_job(state: State, member: Str, id: Str) -> Job {
  claim if succeeds { result.owner == member }

  found = job(state, member, id)
  if found.owner != member {
    fail error.forbidden("Only the job's owner may do that.", code: "not_owner")
  }

  found
}

// Anyone may leave a job, but only its owner may take someone else off it.
pub fn job_to_dismiss_from(state: State, member: Str, id: Str, dismissed: Str?) -> Job {
  if dismissed == member { job(state, member, id) } else { owned_job(state, member, id) }
}
