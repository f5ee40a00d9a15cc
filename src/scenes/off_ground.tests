// What's off the ground, such as trees and wires, and what isn't.
import server/scenarios { TestClient, checkpoint }
import ../samples { road }
import ./helpers {
  column, expect_road_results, problems_of, ready_job, road_codes, sign_up, with_server,
}

fn road_job(client: TestClient, rows: Str) -> Text { ready_job(client, rows, road_codes) }

test "a tree doesn't move a point, join a breakline or widen the surface" with scenarios {
  with_server(() => {
    (ann, since) = (sign_up("ann"), checkpoint())
    job = road_job(ann, "0,0,0,14,tree7\n{road}\n5,40,0,13,TREE-2 oak\n6,500,500,30,TREE3 st")
    expect_road_results(ann, job)
    expect problems_of(ann, job)
      == `[{"kind":"bad_code","day":"2027-01-04","point":"6","code":"TREE3 st","error":"marker_on_point"}]`
    expect since.log_lines().count(line => line.contains("bad code")) == 1
    expect since.was_logged(`point="6" error=marker_on_point`)
    expect column(ann.get("{job}/off-ground"), "points", "point") == "0 4 5 6"
  })
}

test "a wire may cross a breakline, and comes back as it was shot" with scenarios {
  with_server(() => {
    ann = sign_up("ann")
    job = road_job(ann, "{road}\n5,30,-20,18,WIRE1 ST\n6,30,20,17,WIRE1\n7,30,20,19,wire01 END")
    expect_road_results(ann, job)
    expect problems_of(ann, job) == "[]"
    reply = ann.get("{job}/off-ground")
    expect reply.json_at("lines")
      == `[{"day":"2027-01-04","line":"WIRE1","points":[`
        + `{"day":"2027-01-04","point":"5","easting":30.000,"northing":-20.000,"elevation":18.000},`
        + `{"day":"2027-01-04","point":"6","easting":30.000,"northing":20.000,"elevation":17.000},`
        + `{"day":"2027-01-04","point":"7","easting":30.000,"northing":20.000,"elevation":19.000}]}]`
    expect column(reply, "points", "point") == "4"
  })
}

test "a wire that's cut is reported, and its points stay off the ground" with scenarios {
  with_server(() => {
    ann = sign_up("ann")
    wire = "5,30,-20,18,WIRE1 ST\n6,30,20,17,WIRE1 X\n7,30,40,19,WIRE1 END\n8,60,20,19,WIRE"
    job = road_job(ann, "{road}\n{wire}")
    expect_road_results(ann, job)
    expect problems_of(ann, job)
      == `[{"kind":"bad_code","day":"2027-01-04","point":"6","code":"WIRE1 X","error":"unknown_marker"},`
        + `{"kind":"bad_code","day":"2027-01-04","point":"8","code":"WIRE","error":"missing_line_number"},`
        + `{"kind":"unclosed_string","day":"2027-01-04","line":"WIRE1","missing":"end","points":["5"]},`
        + `{"kind":"unclosed_string","day":"2027-01-04","line":"WIRE1","missing":"start","points":["7"]}]`
    reply = ann.get("{job}/off-ground")
    expect reply.json_at("lines") == "[]" and column(reply, "points", "point") == "4 5 6 7 8"
  })
}

test "a feature that isn't listed is a spot height, even GS" with scenarios {
  with_server(() => {
    ann = sign_up("ann")
    job = road_job(ann, "{road}\n5,50,20,13.5,GS\n6,50,100,12.5,NG2\n7,0,0,10.5,TREES")
    problems = ann.get("{job}/problems")
    expect column(problems, "problems", "point") == "5 6 7"
    expect column(problems, "problems", "error")
      == "unknown_feature ground_shot_on_line unknown_feature"

    contours = ann.get("{job}/contours")
    expect column(contours, "contours", "elevation") == "11.000 12.000 13.000"
    ring = List.filled_by(4, at => contours.json_at("contours.2.points.{at}"))
    expect contours.int_at("contours.2.points.size") == 4 and ring[0] == ring[3]
    expect ring[1..].sorted() == ["[41.667,16.667]", "[50.000,60.000]", "[58.333,16.667]"]
    expect column(ann.get("{job}/off-ground"), "points", "point") == "4"
  })
}

test "a job of only a tree has no surface, and gives the tree back" with scenarios {
  with_server(() => {
    ann = sign_up("ann")
    job = road_job(ann, `4,50,50,16.5,TREE 12"`)
    expect problems_of(ann, job) == `[{"kind":"no_triangles"}]`
    expect column(ann.get("{job}/off-ground"), "points", "point") == "4"
  })
}
