import ./code_list { standard }
import ./samples { list_of }

fn on(feature: Str, number: LineNumber, marker: Marker?) -> Code {
  :on_line(Line { feature, number }, marker)
}

fn parse_standard(text: Str) -> Code { parse(text, standard) }

test parse_standard {
  "GS"                         => :ground_shot
  "TOB1"                       => on("TOB", 1, none)
  "TOE12 ST"                   => on("TOE", 12, :start)
  " eor007\tEnd "              => on("EOR", 7, :end)
  "TOB1 CLS"                   => on("TOB", 1, :close_loop)
  "tob01 cLs"                  => on("TOB", 1, :close_loop)
  "BRK999999"                  => on("BRK", 999_999, none)
  ""                           => :bad(:empty, none)
  "  "                         => :bad(:empty, none)
  "TBO1"                       => :bad(:unknown_feature, none)
  "12"                         => :bad(:unknown_feature, none)
  "é1"                         => :bad(:unknown_feature, none)
  "TOB"                        => :bad(:missing_line_number, none)
  "TOB 1"                      => :bad(:missing_line_number, none)
  "TOB1ST"                     => :bad(:bad_line_number, Line { feature: "TOB", number: 1 })
  "TOB999999.5 ST"             => :bad(:bad_line_number, Line { feature: "TOB", number: 999_999 })
  "TOB1000000ST"               => :bad(:bad_line_number, none)
  "TOB-1"                      => :bad(:bad_line_number, none)
  "TOB+1"                      => :bad(:bad_line_number, none)
  "TOBé"                       => :bad(:bad_line_number, none)
  "TOB1000000"                 => :bad(:bad_line_number, none)
  "TOB99999999999999999999999" => :bad(:bad_line_number, none)
  "GS1"                        => :bad(:ground_shot_on_line, none)
  "GS ST"                      => :bad(:ground_shot_on_line, none)
  "GS CLS"                     => :bad(:ground_shot_on_line, none)
  "TOB1CLS"                    => :bad(:bad_line_number, Line { feature: "TOB", number: 1 })
  "TOB1 CLOSE"                 => :bad(:unknown_marker, Line { feature: "TOB", number: 1 })
  "TOB1 CLS X"                 => :bad(:text_after_marker, Line { feature: "TOB", number: 1 })
  "TOB1 END CLS"               => :bad(:text_after_marker, Line { feature: "TOB", number: 1 })
  "TOB1 EDN"                   => :bad(:unknown_marker, Line { feature: "TOB", number: 1 })
  "TOB1 ST END"                => :bad(:text_after_marker, Line { feature: "TOB", number: 1 })
}

test "every line's codes read back" (feature: code_list.Feature, number: LineNumber) {
  (list, line) = (list_of([(feature, :breakline)]), Line { feature: feature.upper_ascii(), number })
  expect parse(line.name(), list) == :on_line(line, none)
  expect parse("{line.name()} ST", list) == :on_line(line, :start)
  expect parse("{line.name()} END", list) == :on_line(line, :end)
  expect parse("{line.name()} CLS", list) == :on_line(line, :close_loop)
  expect parse("{line.name()} STRT", list) == :bad(:unknown_marker, line)
  expect parse("{line.name()} END X", list) == :bad(:text_after_marker, line)
}

fn parse_road(text: Str) -> Code { parse(text, samples.road_list()) }

test parse_road {
  "ng"            => :ground_shot
  "ep01 st"       => on("EP", 1, :start)
  "NG2"           => :bad(:ground_shot_on_line, none)
  "EP"            => :bad(:missing_line_number, none)
  "GS"            => :bad(:unknown_feature, none)
  "TOB1"          => :bad(:unknown_feature, none)
  "E1"            => :bad(:unknown_feature, none)
  "EPS1"          => :bad(:unknown_feature, none)
  "tree7"         => :off_ground_point
  `TREE 12" oak`  => :off_ground_point
  "TREE-2 oak ST" => :off_ground_point
  "TREE3ST"       => :off_ground_point
  "TREE STUMP"    => :off_ground_point
  "TREE3 st"      => :bad(:marker_on_point, none)
  "TREE END oak"  => :bad(:marker_on_point, none)
  "TREE cls"      => :bad(:marker_on_point, none)
  "TREE CLOSE"    => :off_ground_point
  "TREES"         => :bad(:unknown_feature, none)
  "wire01 END"    => on("WIRE", 1, :end)
  "WIRE1 CLS"     => on("WIRE", 1, :close_loop)
  "WIRE"          => :bad(:missing_line_number, none)
  "WIRE1 X"       => :bad(:unknown_marker, Line { feature: "WIRE", number: 1 })
}

test "whatever follows a feature's letters, its kind says if it's off the ground" (
  feature: code_list.Feature,
  kind: code_list.Kind,
  rest: Text,
) {
  has_more_letters = rest.skip(0, letters) > 0
  expect is_off_ground(feature + rest, list_of([(feature, kind)]))
    == (kind is :off_ground_point | :off_ground_line and not has_more_letters)
}
