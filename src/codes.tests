fn on(feature: Feature, number: LineNumber, marker: Marker?) -> Code {
  :on_line(Line { feature, number }, marker)
}

test parse {
  "GS"                         => :ground_shot
  "TOB1"                       => on(:tob, 1, none)
  "TOE12 ST"                   => on(:toe, 12, :start)
  " eor007\tEnd "              => on(:eor, 7, :end)
  "BRK999999"                  => on(:brk, 999_999, none)
  ""                           => :bad(:empty, none)
  "  "                         => :bad(:empty, none)
  "TBO1"                       => :bad(:unknown_feature, none)
  "12"                         => :bad(:unknown_feature, none)
  "é1"                         => :bad(:unknown_feature, none)
  "TOB"                        => :bad(:missing_line_number, none)
  "TOB 1"                      => :bad(:missing_line_number, none)
  "TOB1ST"                     => :bad(:bad_line_number, none)
  "TOB-1"                      => :bad(:bad_line_number, none)
  "TOB+1"                      => :bad(:bad_line_number, none)
  "TOBé"                       => :bad(:bad_line_number, none)
  "TOB1000000"                 => :bad(:bad_line_number, none)
  "TOB99999999999999999999999" => :bad(:bad_line_number, none)
  "GS1"                        => :bad(:ground_shot_on_line, none)
  "GS ST"                      => :bad(:ground_shot_on_line, none)
  "TOB1 EDN"                   => :bad(:unknown_marker, Line { feature: :tob, number: 1 })
  "TOB1 ST END"                => :bad(:text_after_marker, Line { feature: :tob, number: 1 })
}

test "every line's codes read back" (line: Line) {
  expect parse(line.name()) == :on_line(line, none)
  expect parse("{line.name()} ST") == :on_line(line, :start)
  expect parse("{line.name()} END") == :on_line(line, :end)
  expect parse("{line.name()} STRT") == :bad(:unknown_marker, line)
  expect parse("{line.name()} END X") == :bad(:text_after_marker, line)
}
