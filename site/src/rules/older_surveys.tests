// A survey as the first version wrote it, whose stakes have these names.
fn first_version(names: [Text]) -> Text {
  stakes = List.filled_by(names.size, id => {
    "\{\"id\":{id},\"name\":{json.encode(names[id])},"
      + `"elevation":2050,"readings":[{"found":0.50},{}],"is_on":false,"is_leaning":true}`
  })

  `{"glacier":"Old","density":900,"visits":["2026-06-16","2026-09-24"],"stakes":[`
    + stakes.join(",")
    + `],"bands":{"foot":2000,"height":100,"areas":[1.000]}}`
}

fn names_after(names: [Text]) -> List<Text> {
  json.decode<Survey>(first_version(names)).stakes.map(stake => "{stake.name}")
}

test "an older survey keeps its good names, and the others are mended" {
  expect names_after(["S1", "Überhänge2"]) == ["S1", "Überhänge2"]
  expect names_after(["S1", "S1", "", "Icefall, left", "S1 "])
    == ["S1", "S1~2", "~3", "Icefal~4", "S1~5"]
  expect names_after(["A~3", "A", "A"]) == ["A~3", "A", "A~4"]
}

test "a mended name is never one that a later stake has" {
  expect names_after(["A", "A", "A~2"]) == ["A", "A~3", "A~2"]
}

test "a name is mended even in the thousandth row" {
  expect names_after(List.filled(1000, "Icefall"))[999] == "Icefa~1000"
}

test "a name of any length is mended, on either side of each new digit" {
  name: Text = "Überhänge links".first_chars(each(0, 4, 5, 6, 10, 11))
  expect Set.of(names_after(List.filled(1001, name))).size == 1001
}

test "an older survey loses nothing but bad names, and reads back once it's saved" (
  names: List<Text>,
) {
  opened = json.decode<Survey>(first_version(names))
  expect opened.stakes.size == names.size
  for id, stake in opened.stakes {
    readings: List<Reading> = [Reading { found: 0.50 }, Reading {}]
    expect stake
      == Stake { id, name: stake.name, elevation: 2050, readings, is_on: false, is_leaning: true }
  }

  expect json.decode<Survey>(json.encode(opened)) == opened
}
