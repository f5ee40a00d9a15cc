import ./samples { list_of }

test "a list is in capitals and alphabetical order, however it was typed" {
  list = list_of([("ng", :ground), ("Ep", :breakline), ("e", :ground), ("Z", :ground)])
  expect list.entries.map(entry => Text(entry.code)) == ["E", "EP", "NG", "Z"]
}

type Letter = a | b | z
data Typed { first: Letter, second: Letter?, is_capital: Bool, kind: Kind }

fn Typed.code(self) -> Text {
  code = "{@first.name}{@second?.name else ""}"
  if @is_capital { code.upper_ascii() } else { code }
}

type FewTyped = List<Typed> where 1 <= it.size <= 6

test "a list agrees with a plain map, and is refused just if a code repeats" (
  typed: FewTyped,
  wanted: Typed,
) {
  model = Map.of(typed, it => (it.code().upper_ascii(), it.kind))
  made = CodeList.from_entries(typed.map(it => Entry { code: it.code(), kind: it.kind }))
  expect (made is none) == (model.size < typed.size)

  list = made else return
  for feature in model.keys() + [wanted.code().upper_ascii(), ""] {
    expect list.kind_of(feature) == model.get(feature)
  }
}
