// Days of points and code lists for other modules' tests.
import time { Date }
import ./code_list { CodeList, Entry, Kind }
import ./linework { Day }
import ./point_file
import ./shots { Length, Shot }

pub fn file(rows: Str) -> Text { "point,easting,northing,elevation,code\n{rows}\n" }

pub fn january(day: Int) -> Date { Date.of(2027, 1, day) else panic("January has that day") }

pub fn day_of(day: Int, rows: Str) -> Day {
  Day { date: january(day), shots: point_file.read(file(rows), rows.lines().size) }
}

// A day with a shot for each code, exactly as it's given. A shot's place in the day gives its name,
// and is its easting in thousandths. No three shots are in a straight line.
pub fn day_of_codes(day: Int, codes: [Str], name_at: fn(Size) -> Text) -> Day {
  shots = List.filled_by(codes.size, at => Shot {
    name: name_at(at),
    easting: Length.units(at),
    northing: Length.units(at * at),
    elevation: 10,
    code: codes[at],
  })

  Day { date: january(day), shots }
}

// A ridge at 12 that runs between two ground shots at 10. They're close together, so they would be
// joined straight through the ridge if it weren't a breakline.
pub const ridge = """
  1,0,0,12,TOB1 ST
  2,50,-4,10,GS
  3,50,4,10,GS
  4,100,0,12,TOB1 END
  """

// The ridge, with that text for point 3's code.
pub fn ridge_with_code(code: Str) -> Text { ridge.replace("3,50,4,10,GS", "3,50,4,10,{code}") }

// The same ridge, with its string on another line, so that results show which file they came from.
pub fn ridge_on(line: Int) -> Text { ridge.replace("TOB1", "TOB{line}") }

// A wall, whose toe is shot exactly along its line.
pub const wall = """
  1,0,0,12,WALL1 ST
  2,100,0,12,WALL1 END
  3,10,0,10,TOE1 ST
  4,90,0,10,TOE1 END
  5,50,20,12,GS
  6,50,-20,10,GS
  """

pub fn list_of(codes: [(Str, Kind)]) -> CodeList {
  CodeList.from_entries(codes.map(((code, kind)) => Entry { code, kind }))
    else panic("no code is there twice")
}

pub fn road_list() -> CodeList {
  list_of([
    ("WIRE", :off_ground_line),
    ("EP", :breakline),
    ("TREE", :off_ground_point),
    ("NG", :ground),
  ])
}

// The edge of a road, a ground shot and a tree, in the codes of `road_list`.
pub const road = """
  1,0,0,10.5,EP1 ST
  2,100,0,10.5,EP1 END
  3,50,100,12.5,NG
  4,50,50,16.5,TREE 12"
  """

// A code of each kind in `road_list`, good and bad.
pub table RoadCode | text: Str    | is_off_ground: Bool {
  ground           | "NG"         | false
  unknown          | "TREES"      | false
  edge_start       | "EP1 ST"     | false
  edge             | "EP1"        | false
  edge_end         | "EP1 END"    | false
  edge_loop        | "EP1 CLS"    | false
  edge_cut         | "EP1 X"      | false
  other_edge_start | "EP2 ST"     | false
  other_edge_end   | "EP2 END"    | false
  tree             | "tree-2 oak" | true
  marked_tree      | "TREE1 END"  | true
  wire_start       | "WIRE1 ST"   | true
  wire             | "WIRE1"      | true
  wire_end         | "wire01 end" | true
  wire_loop        | "WIRE1 cls"  | true
  wire_cut         | "WIRE1 X"    | true
  other_wire_start | "WIRE2 ST"   | true
  other_wire_end   | "WIRE2 END"  | true
  unnumbered_wire  | "WIRE"       | true
}

// So small a grid puts many shots at one position, or on each other's lines.
type Small = Int where 0 <= it <= 4
pub data RoadShot { x: Small, y: Small, z: Small, code: RoadCode }

// Each point is named for its place among `drawn`, and is left out unless `keeps` its code.
pub fn road_day(day: Int, drawn: [RoadShot], keeps: fn(RoadCode) -> Bool) -> Day {
  var rows = List<Text>()
  for at, shot in drawn {
    if keeps(shot.code) {
      rows.push("{at},{shot.x},{shot.y},{shot.z},{shot.code.text}")
    }
  }

  day_of(day, rows.join("\n"))
}
