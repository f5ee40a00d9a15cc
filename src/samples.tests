// Days of points and code lists for other modules' tests.
import time { Date }
import ./code_list { CodeList, Entry, Kind }
import ./linework { Day }
import ./point_file

pub fn file(rows: Str) -> Text { "point,easting,northing,elevation,code\n{rows}\n" }

pub fn january(day: Int) -> Date { Date.of(2027, 1, day) else panic("January has that day") }

pub fn day_of(day: Int, rows: Str) -> Day {
  Day { date: january(day), shots: point_file.read(file(rows), 1_000) }
}

// A ridge at 12 that runs between two ground shots at 10. They're close together, so they would be
// joined straight through the ridge if it weren't a breakline.
pub const ridge = """
  1,0,0,12,TOB1 ST
  2,50,-4,10,GS
  3,50,4,10,GS
  4,100,0,12,TOB1 END
  """

pub fn list_of(codes: [(Str, Kind)]) -> CodeList {
  CodeList.from_entries(codes.map(((code, kind)) => Entry { code, kind }))
    else panic("no code is there twice")
}

pub fn road_list() -> CodeList { list_of([("EP", :breakline), ("NG", :ground)]) }
