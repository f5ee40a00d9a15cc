// A job's code list, which says what kind of thing each feature is.

pub table Kind     | is_off_ground: Bool {
  ground           | false
  breakline        | false
  off_ground_point | true  // such as a tree or a pipe invert
  off_ground_line  | true  // such as a wire or a fence top
}

pub const letters = ascii_set_where(c => c is 'a'..='z' | 'A'..='Z')

pub type Feature = Text
  where 1 <= it.size <= 12 and it.bytes.all(byte => letters.has(byte)),
    "must be 1 to 12 ASCII letters"

pub data Entry { code: Feature, kind: Kind }
pub type Entries = List<Entry> where 1 <= it.size <= 500

// Its codes are in capitals and in alphabetical order, so lists that mean the same are equal.
pub data CodeList { entries: Entries } where is_rising(entries)

fn is_rising(entries: [Entry]) -> Bool {
  claim result == every i in 1..entries.size { entries[i - 1].code < entries[i].code }

  for i in 1..entries.size {
    if entries[i - 1].code >= entries[i].code { return false }
  }

  true
}

// Returns none if a code is there twice, in any case.
pub fn CodeList.from_entries(typed: Entries) -> CodeList? {
  var entries = typed.map(entry => Entry { ..entry, code: entry.code.upper_ascii() })
  entries.sort_by(entry => entry.code[..])
  if is_rising(entries) { CodeList { entries } } else { none }
}

// The feature has to be in capitals. Returns none if it isn't listed.
pub fn CodeList.kind_of(self, feature: Str) -> Kind? {
  claim every entry in @entries {
    if entry.code == feature { result == entry.kind }
  }

  claim (result is none) == not @entries.any(entry => entry.code == feature)

  found = try @entries.get(@entries.partition_point(each => each.code < feature))
  if found.code == feature { found.kind } else { none }
}

// Jobs that were stored before they had lists are read with this one, so it mustn't change.
pub const standard = CodeList {
  entries: [
    Entry { code: "BRK", kind: :breakline },  // any other break in the slope
    Entry { code: "CL", kind: :breakline },   // centerline
    Entry { code: "DITCH", kind: :breakline },
    Entry { code: "EOR", kind: :breakline },  // edge of road
    Entry { code: "GS", kind: :ground },      // ground shot
    Entry { code: "KERB", kind: :breakline },
    Entry { code: "TOB", kind: :breakline },  // top of bank
    Entry { code: "TOE", kind: :breakline },  // toe of bank
    Entry { code: "WALL", kind: :breakline },
  ],
}
