// What the scenes in this folder share. Each scene runs the real server on a simulated network,
// disk and clock.
import json
import server/scenarios {
  Reply, TestClient, anonymous, as_user, becomes_true, kill, power_loss, send_sigterm,
}
import ../main
import ../report
import ../samples

pub fn with_server(scenario: fn()) { scenarios.run(main.main, scenario) }

pub fn with_settings(settings: [Str], scenario: fn()) {
  scenarios.run(main.main, settings: settings, scenario)
}

pub type Stop = sigterm | kill | power_loss

pub fn stop(how: Stop) {
  match how {
    :sigterm => send_sigterm()
    :kill => kill()
    :power_loss => power_loss()
  }
}

pub fn sign_up(name: Str) -> TestClient {
  as_user(name).with_login(anonymous().post("/join", "name={name}&password={name}+password", :form))
}

// Returns the job's path.
pub fn new_job(client: TestClient, name: Str = "Levee") -> Text {
  "/jobs/"
    + client.post("/jobs", json.object().put("name", name).put("interval", 1).finish())
      .text_at("id")
}

// `date` is a day of January.
pub fn upload_file(client: TestClient, job: Str, date: Int, file: Str) -> Reply {
  client.put("{job}/days/{samples.january(date)}", file, :text)
}

pub fn upload(client: TestClient, job: Str, date: Int, rows: Str) -> Reply {
  upload_file(client, job, date, samples.file(rows))
}

// Waits for less time than there is between sweeps.
pub fn is_soon_ready(client: TestClient, job: Str) -> Bool {
  becomes_true(20s, () => client.get(job).text_at("status") == "ready")
}

// Makes a job with that list, and waits for the results of those rows. Returns its path.
pub fn ready_job(client: TestClient, rows: Str, codes: Str = standard_codes) -> Text {
  job = new_job(client)
  expect put_codes(client, job, codes).status() == 200
  expect client.get(job).text_at("status") == "empty" and client.get(job).int_at("revision") == 0
  receipt = upload(client, job, 4, rows)
  expect receipt.status() == 202 and receipt.int_at("points") == rows.lines().size
  expect is_soon_ready(client, job)
  job
}

// The JSON of a list that's written as "EP breakline,NG ground".
pub fn codes_json(codes: Str) -> Text {
  entries = codes.split(',').map(entry => {
    (code, kind) = entry.cut(' ')
    json.object().put("code", code).put("kind", kind else panic("each has a kind")).finish()
  })

  `{"codes":[` + entries.join(",") + "]}"
}

pub const standard_codes = "BRK breakline,CL breakline,DITCH breakline,EOR breakline,GS ground,"
  + "KERB breakline,TOB breakline,TOE breakline,WALL breakline"

pub const road_codes = "wire off_ground_line,EP breakline,Tree off_ground_point,NG ground"
pub const sorted_road_codes = "EP breakline,NG ground,TREE off_ground_point,WIRE off_ground_line"

pub fn put_codes(client: TestClient, job: Str, codes: Str) -> Reply {
  client.put("{job}/codes", codes_json(codes))
}

pub const result_paths: List<Text> = ["/contours", "/breaklines", "/problems", "/off-ground"]

// A job's results, and what they're made from if its one day is January 4.
pub const job_paths: List<Text> = result_paths + ["", "/codes", "/days", "/days/2027-01-04"]

// The body of the reply for each of those paths.
pub fn answers(client: TestClient, job: Str, paths: [Text]) -> List<Text> {
  paths.map(path => client.get("{job}{path}").body)
}

// The JSON of the job's list of problems.
pub fn problems_of(client: TestClient, job: Str) -> Text {
  client.get("{job}/problems").json_at("problems")
}

// That field of each item in the reply's list, as in "1 2 3".
pub fn column(reply: Reply, list: Str, field: Str) -> Text {
  List
    .filled_by(reply.int_at("{list}.size"), at => reply.json_at("{list}.{at}.{field}"))
    .join(" ")
    .replace(`"`, "")
}

// Describes each line in the reply's list, as in "TOB1 1 2 3 1 loop=true".
pub fn lines_in(reply: Reply, list: Str) -> List<Text> {
  List.filled_by(reply.int_at("{list}.size"), at => {
    line = json.parse(reply.json_at("{list}.{at}"))
    names = column(reply, "{list}.{at}.points", "point")
    field = if line.root().get("loop") is some(value) { " loop={value.json()}" } else { "" }
    "{line.at("line").text()} {names}{field}"
  })
}

pub fn breaklines_of(client: TestClient, job: Str) -> List<Text> {
  lines_in(client.get("{job}/breaklines"), "breaklines")
}

// Describes each contour. A loop may start anywhere, so its points are sorted.
pub fn contours_of(client: TestClient, job: Str) -> List<Text> {
  contours = json.decode<List<report.Contour>>(client.get("{job}/contours").json_at("contours"))
  described = contours.map(contour => {
    path = contour.points.map(([x, y]) => "({F64(x.units) / 1000.0}, {F64(y.units) / 1000.0})")
    if path.first() == path.last() {
      "{contour.elevation} around {path[1..].sorted().join(" ")}"
    } else {
      "{contour.elevation} along {path.join(" ")}"
    }
  })

  described.sorted()
}

// Expects the contours and the breakline of `road`, as its own list gives them.
pub fn expect_road_results(client: TestClient, job: Str) {
  expect is_soon_ready(client, job)
  expect client.get("{job}/contours").json_at("contours")
    == `[{"elevation":11.000,"points":[[12.500,25.000],[87.500,25.000]]},`
      + `{"elevation":12.000,"points":[[37.500,75.000],[62.500,75.000]]}]`
  expect client.get("{job}/breaklines").json_at("breaklines")
    == `[{"day":"2027-01-04","line":"EP1","points":[`
      + `{"day":"2027-01-04","point":"1","easting":0.000,"northing":0.000,"elevation":10.500},`
      + `{"day":"2027-01-04","point":"2","easting":100.000,"northing":0.000,"elevation":10.500}]}]`
}
