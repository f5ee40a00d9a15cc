// Field codes, such as "TOB12 ST": a feature, the number of its line, and perhaps a marker.

// A point's code names a feature by its abbreviation, in either case.
pub type Feature =
  | tob  // top of bank
  | toe  // toe of bank
  | eor  // edge of road
  | cl   // centerline
  | kerb
  | ditch
  | wall
  | brk  // any other break in the slope

pub type LineNumber = Int where 0 <= it <= 999_999

// Which line a point is on, such as TOB12.
pub data Line { feature: Feature, number: LineNumber }

pub fn Line.name(self) -> Text { "{@feature.name.upper_ascii()}{@number}" }

pub type Marker = start | end

pub type CodeError =
  | empty
  | unknown_feature
  | missing_line_number
  | bad_line_number
  | ground_shot_on_line
  | unknown_marker
  | text_after_marker

// A ground shot is a spot height, which is on no line. Nor is a bad code, but it may name one.
pub type Code =
  | ground_shot
  | on_line(line: Line, marker: Marker?)
  | bad(error: CodeError, named: Line?)

const letters = ascii_set_where(c => c is 'a'..='z')

pub fn parse(text: Str) -> Code {
  claim never panics
  claim terminates

  // A bad code names a line just when it's the marker that was mistyped.
  claim if result is :bad(error, named) {
    (named is not none) == (error is :unknown_marker | :text_after_marker)
  }

  lower = text.lower_ascii()
  var words = lower.words()
  name = words.next() else return :bad(:empty, none)
  marker = words.next()
  number_at = name.skip(0, letters)
  (abbreviation, digits) = (name.bytes[..number_at], name.bytes[number_at..])

  if abbreviation == "gs".bytes {
    return if digits.is_empty() and marker is none {
      :ground_shot
    } else {
      :bad(:ground_shot_on_line, none)
    }
  }

  feature = Feature.all.first_where(each => each.name.bytes == abbreviation)
    else return :bad(:unknown_feature, none)
  if digits.is_empty() { return :bad(:missing_line_number, none) }
  line = Line { feature, number: line_number(digits) else return :bad(:bad_line_number, none) }
  word = marker else return :on_line(line, none)
  known = marker_named(word) else return :bad(:unknown_marker, line)
  if words.next() is none { :on_line(line, known) } else { :bad(:text_after_marker, line) }
}

fn line_number(digits: [u8]) -> LineNumber? { LineNumber.of(try digits.to_u64()) }

table marker_named(word: Str) -> Marker? {
  "st"  => :start
  "end" => :end
  else  => none
}
