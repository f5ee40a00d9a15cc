// The routes for each day's point file.
import error
import json { Json }
import logging
import streams
import time { Date }
import server/attachments
import server/http { Accepted, Request, Response, SignedIn }
import server/jobs
import server/verbs { Verbs }
import ./access { Member }
import ./code_list { CodeList }
import ./linework { Day, Linework }
import ./point_file
import ./regeneration
import ./state { database, max_points_per_job, State, Upload }

const max_file_bytes = 16 << 20

// A code's bytes that aren't UTF-8 are each replaced by three, and saving a day copies its codes
// several times. The default of 256 MiB would refuse the largest file of them.
const upload_memory = 512 << 20

pub fn add_routes(edit router: http.Router<Text>) {
  limits = http.Options {
    max_body: max_file_bytes,
    memory: upload_memory,
    time_limit: 2m,
    cpu: 10s,
  }

  router.with(limits, group => group.write("PUT /jobs/:id/days/:date", upload))

  router.stream("GET /jobs/:id/days/:date", download)
  router.read("GET /jobs/:id/days", list)
  router.write("DELETE /jobs/:id/days/:date", delete)
  router.background(() => jobs.when_due(database, State.leftover_times, State.erase_leftover))
}

data Receipt is Json { date: Date, points: Int, revision: Int }

fn upload(
  caller: SignedIn<Text>,
  request: Request,
  id: Str,
  date: Date,
  body: http.Body,
) -> Accepted<Receipt> {
  // What's stored for that day is just what was read from the request's body.
  claim before State.put_day(_, job_id, day_date, _, shots, _) {
    job_id == id and day_date == date and any point_file.read(file, _) returned read_shots {
      file == body.bytes and read_shots == shots
    }
  }

  job = access.job(database.state(), Member.of_caller(caller), id)
  (day, found) = request.compute(() => read_day(date, body.bytes, job.codes))

  var sent: Size = 0
  saved = attachments.create(
    caller,
    job.owner,
    database.upload_folder(),
    max_file_bytes,
    () => streams.next_from(body.bytes, edit sent),
    database,
    (state, tx, file) => {
      // It may have gone while the file was being saved.
      _ = access.job(state, Member.of_change(tx), id)
      state.put_day(id, date, file, day.shots, tx.user_id)
      access.job(state, Member.of_change(tx), id)
    },
  )

  regeneration.request(id)

  // The list may have changed too, and the log has to agree with this revision's problems.
  log_code_problems(id, if saved.codes == job.codes { found } else { day.linework(saved.codes) })
  Accepted(Receipt { date, points: day.shots.size, revision: saved.revision })
}

fn read_day(date: Date, file: [u8], codes: CodeList) -> (Day, Linework) {
  shots = point_file.read(file, max_points_per_job) catch reason {
    fail error.bad_request(reason.explanation(), code: "bad_file")
  }

  day = Day { date, shots }
  (day, day.linework(codes))
}

// One upload in the wrong code list mustn't flood the log. The job's problems list them all.
const max_logged_of_each = 100

fn log_code_problems(id: Str, found: Linework) {
  for bad in found.bad_codes.first_items(max_logged_of_each) {
    logging.warn("bad code", [
      ("job", "{id}"),
      ("day", "{bad.day}"),
      ("point", "{bad.point}"),
      ("error", "{bad.error}"),
    ])
  }

  for string in found.unclosed.first_items(max_logged_of_each) {
    logging.warn("unclosed string", [
      ("job", "{id}"),
      ("day", "{string.day}"),
      ("point", "{string.points[0]}"),
      ("line", "{string.line}"),
      ("missing", "{string.missing}"),
    ])
  }

  if max(found.bad_codes.size, found.unclosed.size) > max_logged_of_each {
    logging.warn("too many problems to log each one", [
      ("job", "{id}"),
      ("bad_codes", "{found.bad_codes.size}"),
      ("unclosed_strings", "{found.unclosed.size}"),
    ])
  }
}

fn download(caller: SignedIn<Text>, edit out: http.Stream, request: Request, id: Str, date: Date) {
  file = database.read(request, state => access.day(state, Member.of_caller(caller), id, date).file)

  attachments.send(request, database.upload_folder(), file, "text/csv", "{date}.csv", edit out)
}

data DaySummary is Json { date: Date, points: Int }
data DayList is Json { days: List<DaySummary> }

fn list(caller: SignedIn<Text>, request: Request, id: Str) -> DayList {
  database.read(request, state => {
    rows = access.days(state, Member.of_caller(caller), id)
    DayList { days: rows.map(((date, stored)) => DaySummary { date, points: stored.points }) }
  })
}

fn delete(caller: SignedIn<Text>, request: Request, id: Str, date: Date) -> Response {
  response = database.write(request, caller, (state, tx) => {
    _ = access.day(state, Member.of_change(tx), id, date)
    state.remove_day(id, date, tx.user_id)
    http.empty(204)
  })

  regeneration.request(id)
  response
}
