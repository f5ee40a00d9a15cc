// How problems are reported and logged.
import server/scenarios { checkpoint }
import ../samples { ridge, ridge_with_code }
import ./helpers {
  breaklines_of, column, new_job, problems_of, ready_job, sign_up, upload, with_server,
}

// How the log names the job and its day.
fn log_fields(job: Str) -> Text { "job=\"{job.trim_prefix("/jobs/")}\" day=\"2027-01-04\"" }

test "bad codes and unclosed strings are logged with their job and point" with scenarios {
  with_server(() => {
    ann = sign_up("ann")
    (job, since) = (new_job(ann), checkpoint())
    _ = upload(ann, job, 4, ridge.replace("END", "EDN"))
    fields = log_fields(job)
    expect since.was_logged("bad code {fields} point=\"4\" error=unknown_marker")
    expect since.was_logged("unclosed string {fields} point=\"1\" line=\"TOB1\" missing=end")
  })
}

test "each part of a line that's cut is logged and reported" with scenarios {
  with_server(() => {
    (ann, since) = (sign_up("ann"), checkpoint())
    job = ready_job(ann, ridge_with_code("TOB1 STRT"))
    expect ann.get("{job}/breaklines").body == `{"revision":1,"breaklines":[]}`
    expect ann.get("{job}/problems").body
      == `{"revision":1,"problems":[`
        + `{"kind":"bad_code","day":"2027-01-04","point":"3","code":"TOB1 STRT","error":"unknown_marker"},`
        + `{"kind":"unclosed_string","day":"2027-01-04","line":"TOB1","missing":"end","points":["1"]},`
        + `{"kind":"unclosed_string","day":"2027-01-04","line":"TOB1","missing":"start","points":["4"]}]}`

    fields = log_fields(job)
    expect since.was_logged("unclosed string {fields} point=\"1\" line=\"TOB1\" missing=end")
    expect since.was_logged("unclosed string {fields} point=\"4\" line=\"TOB1\" missing=start")

    // Point 3 is still a spot height: this contour begins halfway between it and point 4.
    expect ann.get("{job}/contours").contains("[[75.000,2.000],[75.000,-2.000]]")
  })
}

const run_together = """
  1,0,0,10,TOB1 ST
  2,10,1,10,TOB1
  3,20,4,10,TOB1END
  4,30,9,10,TOB1ST
  5,40,16,10,TOB1
  6,50,25,10,TOB1 END
  """

const run_together_problems =
  `{"kind":"bad_code","day":"2027-01-04","point":"3","code":"TOB1END","error":"bad_line_number"},`
    + `{"kind":"bad_code","day":"2027-01-04","point":"4","code":"TOB1ST","error":"bad_line_number"},`
    + `{"kind":"unclosed_string","day":"2027-01-04","line":"TOB1","missing":"end","points":["1","2"]},`
    + `{"kind":"unclosed_string","day":"2027-01-04","line":"TOB1","missing":"start","points":["5","6"]}`

test "a missing space doesn't join two strings, on the ground or off it" with scenarios {
  with_server(() => {
    (ann, since) = (sign_up("ann"), checkpoint())
    job = ready_job(ann, run_together)
    expect breaklines_of(ann, job).is_empty()
    expect problems_of(ann, job) == "[{run_together_problems}]"
    expect since.was_logged(`point="1" line="TOB1" missing=end`)
    expect since.was_logged(`point="5" line="TOB1" missing=start`)

    wire = ready_job(ann, run_together, "TOB off_ground_line")
    expect problems_of(ann, wire) == "[{run_together_problems}," + `{"kind":"no_triangles"}]`
    reply = ann.get("{wire}/off-ground")
    expect reply.json_at("lines") == "[]" and column(reply, "points", "point") == "1 2 3 4 5 6"
  })
}

test "the log gets only the first of many bad codes, and the problems have them all"
    with scenarios {
  with_server(() => {
    (ann, since) = (sign_up("ann"), checkpoint())
    job = ready_job(ann, ridge + "\n5,9,9,9,TREE".repeat(101))
    expect since.log_lines().count(line => line.contains("bad code")) == 100
    expect since.was_logged("bad_codes=101")
    expect ann.get("{job}/problems").int_at("problems.size") == 101
  })
}
