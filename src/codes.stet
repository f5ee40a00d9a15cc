// Field codes, such as "TOB12 ST": a feature, the number of its line, and perhaps a marker.
import ./code_list { CodeList, letters }

pub type LineNumber = Int where 0 <= it <= 999_999

// Which line a point is on, such as TOB12. Its feature is in capitals.
pub data Line { feature: Text, number: LineNumber }

pub fn Line.name(self) -> Text { "{@feature}{@number}" }

// `close_loop` ends a string as `end` does, and also joins it back to its first point.
pub type Marker = start | end | close_loop

pub type CodeError =
  | empty
  | unknown_feature
  | missing_line_number
  | bad_line_number
  | ground_shot_on_line
  | unknown_marker
  | text_after_marker
  | marker_on_point

// A bad code is on no line, but it may name one.
pub type Code =
  | ground_shot
  | off_ground_point
  | on_line(line: Line, marker: Marker?)
  | bad(error: CodeError, named: Line?)

// All the letters that the code begins with, in capitals.
fn feature_of(text: Str) -> Text {
  name = text.words().first() else ""
  name.first_bytes(name.skip(0, letters)).upper_ascii()
}

// Only the feature decides this, so a slip in the rest of a tree's code can't make it a hill.
pub fn is_off_ground(text: Str, list: CodeList) -> Bool {
  claim result == any entry in list.entries {
    entry.code == feature_of(text) and entry.kind is :off_ground_point | :off_ground_line
  }

  list.kind_of(feature_of(text)) is some(kind) and kind.is_off_ground
}

const numerals = ascii_set_where(c => c is '0'..='9')

// Whether the code begins with that line's feature and then its number, whatever follows the
// digits.
spec fn begins_with_line(text: Str, list: CodeList, line: Line) -> Bool {
  name = text.words().first() else return false
  start = name.skip(0, letters)
  line.feature == feature_of(text)
    and list.kind_of(line.feature) is some(:breakline | :off_ground_line)
    and line_number(name.bytes[start..name.skip(start, numerals)]) == line.number
}

pub fn parse(text: Str, list: CodeList) -> Code {
  claim never panics
  claim terminates

  // A code is on the line that it begins with, or else it's bad and names that line.
  claim every line: Line {
    begins_with_line(text, list, line) == match result {
      :on_line(found, _) => found == line
      :bad(_, named) => named == line
      :ground_shot | :off_ground_point => false
    }
  }

  // So a string's points are all on the ground, or all off it.
  claim if result is :on_line(line, _) { line.feature == feature_of(text) }

  var words = text.words()
  name = words.next() else return :bad(:empty, none)
  feature = feature_of(text)
  kind = list.kind_of(feature) else return :bad(:unknown_feature, none)
  start = name.skip(0, letters)
  marker = words.next()

  match kind {
    :ground if start == name.size and marker is none => return :ground_shot
    :ground => return :bad(:ground_shot_on_line, none)
    :off_ground_point if marker is some(word) and marker_named(word.lower_ascii()) is not none =>
      return :bad(:marker_on_point, none)
    :off_ground_point => return :off_ground_point
    :breakline | :off_ground_line => {}
  }

  if start == name.size { return :bad(:missing_line_number, none) }
  end = name.skip(start, numerals)
  number = line_number(name.bytes[start..end]) else return :bad(:bad_line_number, none)
  line = Line { feature, number }
  if end < name.size { return :bad(:bad_line_number, line) }
  word = marker else return :on_line(line, none)
  known = marker_named(word.lower_ascii()) else return :bad(:unknown_marker, line)
  if words.next() is none { :on_line(line, known) } else { :bad(:text_after_marker, line) }
}

fn line_number(digits: [u8]) -> LineNumber? { LineNumber.of(try digits.to_u64()) }

table marker_named(word: Str) -> Marker? {
  "st"  => :start
  "end" => :end
  "cls" => :close_loop
  else  => none
}
