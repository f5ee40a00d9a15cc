// The routes for a job's contours, breaklines and problems, and for what's off the ground.
import error
import server/attachments
import server/http { Request, SignedIn }
import server/verbs { Verbs }
import ./access { Member }
import ./documents { OffGroundDocument }
import ./state { database, Documents }

pub fn add_routes(edit router: http.Router<Text>) {
  router.stream("GET /jobs/:id/contours", contours)
  router.stream("GET /jobs/:id/breaklines", breaklines)
  router.stream("GET /jobs/:id/problems", problems)
  router.stream("GET /jobs/:id/off-ground", off_ground)
}

fn contours(caller: SignedIn<Text>, edit out: http.Stream, request: Request, id: Str) {
  send(request, latest(caller, id).documents.contours, "contours.json", edit out)
}

fn breaklines(caller: SignedIn<Text>, edit out: http.Stream, request: Request, id: Str) {
  send(request, latest(caller, id).documents.breaklines, "breaklines.json", edit out)
}

fn problems(caller: SignedIn<Text>, edit out: http.Stream, request: Request, id: Str) {
  send(request, latest(caller, id).documents.problems, "problems.json", edit out)
}

fn off_ground(caller: SignedIn<Text>, edit out: http.Stream, request: Request, id: Str) {
  Latest { revision, documents } = latest(caller, id)
  match documents.off_ground {
    some(file) => send(request, file, "off-ground.json", edit out)
    none => out.send(http.json_of(200, OffGroundDocument { revision, lines: [], points: [] }))
  }
}

data Latest { revision: Int, documents: Documents }

fn latest(caller: SignedIn<Text>, id: Str) -> Latest {
  claim if succeeds {
    any access.job(_, _, asked) returned job {
      asked == id and job.results == :ready(result.documents) and job.revision == result.revision
    }
  }

  found = access.job(database.state(), Member.of_caller(caller), id)
  match found.results {
    :ready(documents) => Latest { revision: found.revision, documents }
    :empty => fail error.conflict("The job has no days yet.", code: "empty")
    :pending =>
      fail error.conflict("The job is being regenerated. Ask again shortly.", code: "pending")
    :failed(failure) =>
      fail error.conflict("The job couldn't be regenerated: {failure}.", code: "failed")
  }
}

fn send(request: Request, file: attachments.File, name: Str, edit out: http.Stream) {
  attachments.send(request, database.upload_folder(), file, "application/json", name, edit out)
}
