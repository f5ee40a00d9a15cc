// The routes for a job's code list.
import error
import json { Json }
import server/http { Request, Response, SignedIn }
import server/verbs { Verbs }
import ./access { Member }
import ./code_list { CodeList, Entries }
import ./regeneration
import ./state { database }

pub fn add_routes(edit router: http.Router<Text>) {
  router.read("GET /jobs/:id/codes", show)
  router.write("PUT /jobs/:id/codes", change)
}

data Codes is Json { codes: Entries }

fn show(caller: SignedIn<Text>, id: Str) -> Codes {
  Codes { codes: access.job(database.state(), Member.of_caller(caller), id).codes.entries }
}

fn change(caller: SignedIn<Text>, request: Request, id: Str, body: http.Later<Codes>) -> Response {
  // A stranger gets 404, whatever they sent.
  _ = access.job(database.state(), Member.of_caller(caller), id)
  list = CodeList.from_entries(body.read().codes)
    else fail error.bad_request("A code can only be listed once.")

  response = database.write(request, caller, (state, tx) => {
    var job = access.job(state, Member.of_change(tx), id)
    job.set_codes(list, tx.user_id)
    state.put_job(id, job)
    http.json_of(200, Codes { codes: list.entries })
  })

  regeneration.request(id)
  response
}
