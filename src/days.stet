// The routes for each day's point file.
import error
import json { Json }
import streams
import time { Date }
import server/attachments
import server/http { Accepted, Request, SignedIn }
import server/verbs { Verbs }
import ./access
import ./point_file
import ./regeneration
import ./state { database, max_points_per_job, Upload }

const max_file_bytes = 16 << 20

pub fn add_routes(edit router: http.Router<Text>) {
  router.with(http.Options { max_body: max_file_bytes, time_limit: 2m, cpu: 10s }, group => {
    group.write("PUT /jobs/:id/days/:date", upload)
  })

  router.stream("GET /jobs/:id/days/:date", download)
}

data Receipt is Json { date: Date, points: Int, revision: Int }

fn upload(
  caller: SignedIn<Text>,
  request: Request,
  id: Str,
  date: Date,
  body: http.Body,
) -> Accepted<Receipt> {
  owner = access.job(database.state(), caller.id, id).owner
  shots = request.compute(() => point_file.read(body.bytes, max_points_per_job) catch reason {
    fail error.bad_request(reason.explanation(), code: "bad_file")
  })

  var sent: Size = 0
  revision = attachments.create(
    caller,
    owner,
    database.upload_folder(),
    max_file_bytes,
    () => streams.next_from(body.bytes, edit sent),
    database,
    (state, tx, file) => {
      _ = access.job(state, tx.user_id, id)  // It may have gone while the file was being saved.
      state.put_day(id, date, file, shots)
      access.job(state, tx.user_id, id).revision
    },
  )

  regeneration.request(id)
  Accepted(Receipt { date, points: shots.size, revision })
}

fn download(caller: SignedIn<Text>, edit out: http.Stream, request: Request, id: Str, date: Date) {
  file = database.read(request, state => {
    _ = access.job(state, caller.id, id)
    error.found(state.uploads.get((id, date))).file
  })

  attachments.send(request, database.upload_folder(), file, "text/csv", "{date}.csv", edit out)
}
