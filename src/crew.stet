// The routes for choosing a job's surveyors.
import error
import json { Json }
import server/http { Request, Response, SignedIn }
import server/verbs { Verbs }
import ./access { Member }
import ./state { database, max_crew }

pub fn add_routes(edit router: http.Router<Text>) {
  router.read("GET /jobs/:id/surveyors", list)
  router.write("PUT /jobs/:id/surveyors/:name", add)
  router.write("DELETE /jobs/:id/surveyors/:name", dismiss)
}

data Surveyor is Json { name: Text, is_owner: Bool }
data SurveyorList is Json { surveyors: List<Surveyor> }

fn list(caller: SignedIn<Text>, id: Str) -> SurveyorList {
  job = access.job(database.state(), Member.of_caller(caller), id)
  members = database.members()

  // Someone who has just deleted their account is still on the job for a moment.
  SurveyorList {
    surveyors: job.surveyors().filter_map(member => Surveyor {
      name: (try members.get(member)).name,
      is_owner: member == job.owner,
    }),
  }
}

fn add(caller: SignedIn<Text>, request: Request, id: Str, name: Str) -> Response {
  database.write(request, caller, (state, tx) => {
    var job = access.owned_job(state, Member.of_change(tx), id)
    member = error.found(tx.members.by_name(name)).id
    if not job.has_surveyor(member) {
      if job.crew.size >= max_crew { fail error.conflict("The job has too many surveyors.") }
      job.crew.push(member)
      state.put_job(id, job)
    }

    http.empty(204)
  })
}

fn dismiss(caller: SignedIn<Text>, request: Request, id: Str, name: Str) -> Response {
  database.write(request, caller, (state, tx) => {
    named = tx.members.any_by_name(name)?.id
    job = access.job_to_dismiss_from(state, Member.of_change(tx), id, named)
    member = error.found(named)
    if member == job.owner { fail error.conflict("A job's owner can't leave it.") }
    if not job.has_surveyor(member) { fail error.not_found() }
    state.put_job(id, job.without(member))
    tx.withhold_stored_responses(member)
    http.empty(204)
  })
}
