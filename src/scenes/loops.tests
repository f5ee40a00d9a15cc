// Strings that end in CLS.
import server/scenarios { TestClient, checkpoint }
import ./helpers {
  breaklines_of, column, contours_of, lines_in, problems_of, ready_job, sign_up, standard_codes,
  with_server,
}

const pond = """
  1,0,0,12.5,TOB1 ST
  2,50,100,12.5,TOB1
  3,100,0,12.5,TOB1 CLS
  4,50,4,10.5,GS
  5,50,-4,10.5,GS
  """

// Makes a job whose list also has trees and wires, and waits for the results of those rows.
fn pond_job(client: TestClient, rows: Str) -> Text {
  ready_job(client, rows, "{standard_codes},TREE off_ground_point,WIRE off_ground_line")
}

const pond_contours: List<Text> = [
  "11.000 along (37.5, -3) (62.5, -3)",
  "11.000 around (37.5, 3) (50, 28) (62.5, 3)",
  "12.000 along (12.5, -1) (87.5, -1)",
  "12.000 around (12.5, 1) (50, 76) (87.5, 1)",
]

test "CLS closes a pond, even if its shot is already at the first one's position" with scenarios {
  with_server(() => {
    (ann, since) = (sign_up("ann"), checkpoint())
    job = pond_job(ann, each(pond, pond.replace(" CLS", "") + "\n6,0,0,12.5,TOB1 CLS"))
    expect not since.was_logged("bad code") and not since.was_logged("unclosed string")
    expect problems_of(ann, job) == "[]"
    expect ann.get("{job}/breaklines").json_at("breaklines")
      == `[{"day":"2027-01-04","line":"TOB1","points":[`
        + `{"day":"2027-01-04","point":"1","easting":0.000,"northing":0.000,"elevation":12.500},`
        + `{"day":"2027-01-04","point":"2","easting":50.000,"northing":100.000,"elevation":12.500},`
        + `{"day":"2027-01-04","point":"3","easting":100.000,"northing":0.000,"elevation":12.500},`
        + `{"day":"2027-01-04","point":"1","easting":0.000,"northing":0.000,"elevation":12.500}],`
        + `"loop":true}]`
    expect contours_of(ann, job) == pond_contours
  })
}

test "a string that ends in END has no loop field, even if it ends where it began" with scenarios {
  with_server(() => {
    ann = sign_up("ann")
    open = pond_job(ann, pond.replace("CLS", "END"))
    expect breaklines_of(ann, open) == ["TOB1 1 2 3"]
    expect contours_of(ann, open).map(contour => contour.contains("along")) == [true, true]

    by_hand = pond_job(ann, pond.replace(" CLS", "") + "\n6,0,0,12.5,TOB1 END")
    expect breaklines_of(ann, by_hand) == ["TOB1 1 2 3 1"]
    expect contours_of(ann, by_hand) == pond_contours
    expect problems_of(ann, by_hand) == "[]"
  })
}

test "a point that's exactly on a loop's closing side joins it" with scenarios {
  with_server(() => {
    ann = sign_up("ann")
    job = pond_job(ann, pond.replace("TOB1 CLS", "tob01 cls") + "\n6,25,0,12.5,GS")
    expect breaklines_of(ann, job) == ["TOB1 1 2 3 6 1 loop=true"]
    expect problems_of(ann, job) == "[]"
  })
}

test "a breakline that crosses a loop's closing side is reported" with scenarios {
  with_server(() => {
    ann = sign_up("ann")
    job = pond_job(ann, pond.replace("GS\n", "TOE1 ST\n").replace("GS", "TOE1 END"))
    expect breaklines_of(ann, job) == ["TOB1 1 2 3 1 loop=true", "TOE1 4 5"]
    expect problems_of(ann, job)
      == `[{"kind":"crossing_breaklines","day":"2027-01-04","line":"TOE1",`
        + `"from":{"day":"2027-01-04","point":"4"},"to":{"day":"2027-01-04","point":"5"},`
        + `"crosses":{"day":"2027-01-04","line":"TOB1"}}]`
    expect contours_of(ann, job)
      == ["11.000 along (37.5, 3) (50, 28) (62.5, 3)", "12.000 along (12.5, 1) (50, 76) (87.5, 1)"]
  })
}

test "a line may have two loops, and one of two shots goes out and back" with scenarios {
  with_server(() => {
    ann = sign_up("ann")
    job = pond_job(ann, "{pond}\n6,200,0,12.5,TOB1 ST\n7,300,0,12.5,TOB1 CLS")
    expect breaklines_of(ann, job) == ["TOB1 1 2 3 1 loop=true", "TOB1 6 7 6 loop=true"]
    expect problems_of(ann, job) == "[]"
  })
}

test "a mistyped CLS leaves its string unclosed" with scenarios {
  with_server(() => {
    ann = sign_up("ann")
    (marker, reason) = each(("CLOSE", "unknown_marker"), ("CLS X", "text_after_marker"))
    job = pond_job(ann, pond.replace("CLS", marker))
    expect breaklines_of(ann, job).is_empty()
    expect problems_of(ann, job)
      == `[{"kind":"bad_code","day":"2027-01-04","point":"3",`
        + "\"code\":\"TOB1 {marker}\",\"error\":\"{reason}\"},"
        + `{"kind":"unclosed_string","day":"2027-01-04","line":"TOB1","missing":"end","points":["1","2"]}]`
  })
}

test "CLS on a ground shot or a tree is a bad code" with scenarios {
  with_server(() => {
    ann = sign_up("ann")
    job = pond_job(ann, pond.replace("GS\n", "GS CLS\n") + "\n6,50,50,20,TREE CLS")
    expect breaklines_of(ann, job) == ["TOB1 1 2 3 1 loop=true"]
    expect contours_of(ann, job) == pond_contours
    problems = ann.get("{job}/problems")
    expect column(problems, "problems", "point") == "4 6"
    expect column(problems, "problems", "error") == "ground_shot_on_line marker_on_point"
  })
}

test "an off-ground loop comes back with each of its points once" with scenarios {
  with_server(() => {
    ann = sign_up("ann")
    job = pond_job(ann, "{pond}\n6,30,-20,18,WIRE1 ST\n7,30,20,17,WIRE1\n8,60,20,19,WIRE1 CLS")
    reply = ann.get("{job}/off-ground")
    expect lines_in(reply, "lines") == ["WIRE1 6 7 8 loop=true"] and reply.json_at("points") == "[]"
    expect contours_of(ann, job) == pond_contours
    expect problems_of(ann, job) == "[]"
  })
}
