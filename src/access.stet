// Who may do what. Handlers find a job only through this module.
import error
import ./state { Job, State }

// A job that isn't the member's gets 404, as if it didn't exist.
pub fn job(state: State, member: Str, id: Str) -> Job {
  claim if succeeds { result.owner == member }

  found = error.found(state.jobs.get(id))
  if found.owner != member { fail error.not_found() }
  found
}
