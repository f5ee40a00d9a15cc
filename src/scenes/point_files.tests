// Which point files are accepted, and what a refusal says.
import server/scenarios
import ../samples { ridge, ridge_with_code, wall }
import ./helpers {
  answers, breaklines_of, column, is_soon_ready, job_paths, new_job, ready_job, result_paths,
  sign_up, upload, upload_file, with_server,
}

fn with_notes(rows: Str) -> Text { "point,easting,northing,elevation,code,note\n{rows}\n" }

test "a bad file is refused with its line, and replaces nothing" with scenarios {
  with_server(() => {
    ann = sign_up("ann")
    job = new_job(ann)
    _ = upload(ann, job, 4, ridge)
    refusal = upload(ann, job, 4, "1,0,0,0,GS\n2,0,0,high,GS")
    expect refusal.status() == 400 and refusal.text_at("message").starts_with("line 3: elevation")
    expect ann.get("{job}/days/2027-01-04").body == samples.file(ridge)
  })
}

test "blank rows are skipped wherever they are, and still count as lines" with scenarios {
  with_server(() => {
    ann = sign_up("ann")
    (job, plain, ending) = (new_job(ann), ready_job(ann, wall), each("\n", "\r\n"))
    rows = wall.replace("WALL1 END\n", "WALL1 END\n  \n")
    file = ",,,,\n{samples.file(rows)} , ,\n,,,,\n".replace("\n", ending)
    receipt = upload_file(ann, job, 4, file)
    expect receipt.status() == 202 and receipt.int_at("points") == 6

    refusal = upload_file(ann, job, 4, "{file},,,,GS")
    expect refusal.status() == 400
    expect refusal.text_at("message") == "line 12: point must be a name of 1 to 64 bytes"
    expect ann.get("{job}/days/2027-01-04").body == file
    expect is_soon_ready(ann, job)
    expect answers(ann, job, result_paths) == answers(ann, plain, result_paths)
  })
}

test "a code with an inch mark is a bad code, and its day is kept" with scenarios {
  with_server(() => {
    ann = sign_up("ann")
    rows = ridge_with_code(`TREE 12"`)
    (job, plain_job) = (ready_job(ann, rows), ready_job(ann, ridge))

    if each(false, true) {
      refusal = upload(ann, job, 4, rows.replace("-4,10", `-4,10"`))
      expect refusal.status() == 400
      expect refusal.text_at("message")
        == "line 3: elevation must be a number from -100000 to 100000"
    }

    expect ann.get("{job}/problems").body
      == `{"revision":1,"problems":[`
        + `{"kind":"bad_code","day":"2027-01-04","point":"3","code":"TREE 12\"","error":"unknown_feature"}]}`
    expect ann.get("{job}/breaklines").body
      == `{"revision":1,"breaklines":[{"day":"2027-01-04","line":"TOB1","points":[`
        + `{"day":"2027-01-04","point":"1","easting":0.000,"northing":0.000,"elevation":12.000},`
        + `{"day":"2027-01-04","point":"4","easting":100.000,"northing":0.000,"elevation":12.000}]}]}`
    expect ann.get("{job}/contours").body == ann.get("{plain_job}/contours").body
    expect ann.get("{job}/days/2027-01-04").body == samples.file(rows)
  })
}

test "inch marks on two rows don't pair up" with scenarios {
  with_server(() => {
    ann = sign_up("ann")
    job = ready_job(ann, ridge.replace("-4,10,GS", `-4,10,PIPE 18" RCP`).replace("END", `END"`))
    expect ann.get("{job}/breaklines").body == `{"revision":1,"breaklines":[]}`
    expect ann.get("{job}/problems").body
      == `{"revision":1,"problems":[`
        + `{"kind":"bad_code","day":"2027-01-04","point":"2","code":"PIPE 18\" RCP","error":"unknown_feature"},`
        + `{"kind":"bad_code","day":"2027-01-04","point":"4","code":"TOB1 END\"","error":"unknown_marker"},`
        + `{"kind":"unclosed_string","day":"2027-01-04","line":"TOB1","missing":"end","points":["1"]}]}`
  })
}

test "an inch mark in another column is ignored" with scenarios {
  with_server(() => {
    ann = sign_up("ann")
    job = new_job(ann)
    file = """
      point,easting,northing,elevation,code,note
      1,0,0,12,TOB1 ST,
      2,50,-4,10,GS,12" oak
      3,50,4,10,GS,
      4,100,0,12,TOB1 END,
      """
    receipt = upload_file(ann, job, 4, file)
    expect receipt.status() == 202 and receipt.int_at("points") == 4
    expect is_soon_ready(ann, job)
    expect breaklines_of(ann, job) == ["TOB1 1 4"]
    expect ann.get("{job}/problems").body == `{"revision":1,"problems":[]}`
  })
}

test "a quoted code may hold a comma and a doubled quote" with scenarios {
  with_server(() => {
    ann = sign_up("ann")
    job = ready_job(ann, ridge_with_code(`"TREE 12"", oak"`))
    problems = ann.get("{job}/problems")
    expect problems.int_at("problems.size") == 1
    expect problems.text_at("problems.0.code") == `TREE 12", oak`
  })
}

test "quotes that close on their own line are accepted, and so is an empty line" with scenarios {
  with_server(() => {
    ann = sign_up("ann")
    job = new_job(ann)
    rows = `1,0,0,12,TOB1 ST,"grass, wet"`
      + "\n\n"
      + `2,50,4,10,TREE 12",""""`
      + "\n"
      + `3,100,0,12,"TOB1 END",`
    receipt = upload_file(ann, job, 4, with_notes(rows))
    expect receipt.status() == 202 and receipt.int_at("points") == 3
    expect is_soon_ready(ann, job)
    expect ann.get("{job}/breaklines").body
      == `{"revision":1,"breaklines":[{"day":"2027-01-04","line":"TOB1","points":[`
        + `{"day":"2027-01-04","point":"1","easting":0.000,"northing":0.000,"elevation":12.000},`
        + `{"day":"2027-01-04","point":"3","easting":100.000,"northing":0.000,"elevation":12.000}]}]}`
    expect ann.get("{job}/problems").body
      == `{"revision":1,"problems":[`
        + `{"kind":"bad_code","day":"2027-01-04","point":"2","code":"TREE 12\"","error":"unknown_feature"}]}`
  })
}

test "a file is refused if it's a guess where a cell ends, and the old day stays" with scenarios {
  with_server(() => {
    ann = sign_up("ann")
    job = new_job(ann)
    _ = upload(ann, job, 4, ridge)
    (rows, message) = each(
      (ridge.replace("-4,10,GS", `-4,10,"GS`), "line 3: a quote isn't closed on that line"),
      (
        ridge_with_code(`TREE 12", oak`),
        "line 4: a row has a different number of cells than the header",
      ),
      (ridge_with_code(`"TREE" 12`), "line 4: there's text after a cell's closing quote"),
    )

    refusal = upload(ann, job, 4, rows)
    expect refusal.status() == 400 and refusal.text_at("message") == message
    expect ann.get("{job}/days/2027-01-04").body == samples.file(ridge)
  })
}

test "ditto marks refuse a file, and the job stays as it was" with scenarios {
  with_server(() => {
    ann = sign_up("ann")
    job = ready_job(ann, ridge)
    before = answers(ann, job, job_paths)

    rows = """
      1,0,0,12,TOB1 ST,grass
      2,50,-4,10,GS,"
      3,50,4,10,TOE1 ST,mud
      4,60,5,10,GS,"
      5,100,0,12,TOB1 END,
      """
    file = with_notes(rows).replace("\n", each("\n", "\r\n"))
    refusal = upload_file(ann, job, 4, file)
    expect refusal.status() == 400 and refusal.text_at("error") == "bad_file"
    expect refusal.text_at("message") == "line 3: a quote isn't closed on that line"
    expect answers(ann, job, job_paths) == before
  })
}

test "a quoted cell can't run on to another line, in any column or in the header" with scenarios {
  with_server(() => {
    ann = sign_up("ann")
    job = new_job(ann)
    files = [
      (3, with_notes("1,0,0,12,GS,\n2,50,-4,10,\"GS,\n3,60,5,10,TREE 12\",")),
      (2, Text("point,note,easting,northing,elevation,code\n1,\",0,0,12,GS\n2,\",50,4,10,GS\n")),
      (3, with_notes("1,0,0,12,GS,\n2,50,4,10,GS,\"soft\nground\"")),
      (3, with_notes("1,0,0,12,GS,\n2,50,4,10,GS,\"soft\rground\"")),
      (1, with_notes("1,0,0,12,GS,").replace("note", "\"field\nnote\"")),
    ]

    for (line, file) in files {
      refusal = upload_file(ann, job, 4, file)
      expect refusal.status() == 400 and refusal.text_at("error") == "bad_file"
      expect refusal.text_at("message") == "line {line}: a quote isn't closed on that line"
    }
  })
}

test "a number may have an exponent or a decimal point, but not both" with scenarios {
  with_server(() => {
    ann = sign_up("ann")
    rows = "1,0,0,5e-03,TOB1 ST\n2,1e2,0,0.00005,TOB1 END"
    job = ready_job(ann, rows)
    reply = ann.get("{job}/breaklines")
    expect column(reply, "breaklines.0.points", "easting") == "0.000 100.000"
    expect column(reply, "breaklines.0.points", "elevation") == "0.005 0.000"

    refusal = upload(ann, job, 4, rows.replace("1e2", "1.0e2"))
    expect refusal.status() == 400 and refusal.text_at("message").starts_with("line 3: easting")
  })
}

fn with_empty_notes(count: Size) -> Text {
  "point,easting,northing,elevation,code{",note".repeat(count)}\n1,0,0,0,GS{",".repeat(count)}\n"
}

test "a file may have 100 columns, and no more" with scenarios {
  with_server(() => {
    ann = sign_up("ann")
    job = new_job(ann)
    expect upload_file(ann, job, 4, with_empty_notes(95)).status() == 202
    refusal = upload_file(ann, job, 4, with_empty_notes(96))
    expect refusal.status() == 400 and refusal.text_at("message").starts_with("line 1: ")
    expect ann.get("{job}/days/2027-01-04").body == with_empty_notes(95)
  })
}
