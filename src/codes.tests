fn on(feature: Feature, number: LineNumber, marker: Marker?) -> Code {
  :on_line(Line { feature, number }, marker)
}

test parse {
  "GS"                         => :ground_shot
  "TOB1"                       => on(:tob, 1, none)
  "TOE12 ST"                   => on(:toe, 12, :start)
  " eor007\tEnd "              => on(:eor, 7, :end)
  "BRK999999"                  => on(:brk, 999_999, none)
  ""                           => :bad(:empty)
  "  "                         => :bad(:empty)
  "TBO1"                       => :bad(:unknown_feature)
  "12"                         => :bad(:unknown_feature)
  "é1"                         => :bad(:unknown_feature)
  "TOB"                        => :bad(:missing_line_number)
  "TOB 1"                      => :bad(:missing_line_number)
  "TOB1ST"                     => :bad(:bad_line_number)
  "TOB-1"                      => :bad(:bad_line_number)
  "TOB+1"                      => :bad(:bad_line_number)
  "TOBé"                       => :bad(:bad_line_number)
  "TOB1000000"                 => :bad(:bad_line_number)
  "TOB99999999999999999999999" => :bad(:bad_line_number)
  "GS1"                        => :bad(:ground_shot_on_line)
  "GS ST"                      => :bad(:ground_shot_on_line)
  "TOB1 EDN"                   => :bad(:unknown_marker)
  "TOB1 ST END"                => :bad(:text_after_marker)
}

test "every line's codes read back" (line: Line) {
  expect parse(line.name()) == :on_line(line, none)
  expect parse("{line.name()} ST") == :on_line(line, :start)
  expect parse("{line.name()} END") == :on_line(line, :end)
}
