// The routes for a job's contours, breaklines and problems.
import error
import server/attachments
import server/http { Request, SignedIn }
import server/verbs { Verbs }
import ./access { Member }
import ./state { database, Documents }

pub fn add_routes(edit router: http.Router<Text>) {
  router.stream("GET /jobs/:id/contours", contours)
  router.stream("GET /jobs/:id/breaklines", breaklines)
  router.stream("GET /jobs/:id/problems", problems)
}

fn contours(caller: SignedIn<Text>, edit out: http.Stream, request: Request, id: Str) {
  send(request, documents(caller, id).contours, "contours.json", edit out)
}

fn breaklines(caller: SignedIn<Text>, edit out: http.Stream, request: Request, id: Str) {
  send(request, documents(caller, id).breaklines, "breaklines.json", edit out)
}

fn problems(caller: SignedIn<Text>, edit out: http.Stream, request: Request, id: Str) {
  send(request, documents(caller, id).problems, "problems.json", edit out)
}

fn documents(caller: SignedIn<Text>, id: Str) -> Documents {
  claim if succeeds {
    any access.job(_, _, asked) returned job { asked == id and job.results == :ready(result) }
  }

  match access.job(database.state(), Member.of_caller(caller), id).results {
    :ready(saved) => saved
    :empty => fail error.conflict("The job has no days yet.", code: "empty")
    :pending =>
      fail error.conflict("The job is being regenerated. Ask again shortly.", code: "pending")
    :failed(failure) =>
      fail error.conflict("The job couldn't be regenerated: {failure}.", code: "failed")
  }
}

fn send(request: Request, file: attachments.File, name: Str, edit out: http.Stream) {
  attachments.send(request, database.upload_folder(), file, "application/json", name, edit out)
}
