import ../rules/sample
import ../rules/survey { Area, Thousandths }
import ../rules/working { Working }

const bands = Bands { foot: 1000, height: 100, areas: [1, 0, 3] }
const plain = Scene { bands }

test "width follows area, and height follows elevation" {
  expect [900, 1050, 1100, 1200, 1300, 1400].map(it => plain.x_at(it))
    == [16.0, 91.0, 166.0, 166.0, 616.0, 616.0]
  expect [1000, 1100, 1300].map(it => plain.y_at(it)) == [322.0, 232.0, 52.0]
}

test "the tags of stakes in one place stack up, and go sideways when they reach the top" {
  crowd = List.filled_by(4, id => (Stake { id, name: "S", elevation: 1260, readings: [] }, 1260))
  expect plain.poles(crowd).map(it => (it.tag.x - it.x, it.tag.y))
    == [(28.0, 39.0), (-28.0, 39.0), (0.0, 13.0), (0.0, 50.0)]
}

test "the bands are drawn alike while an area is missing" {
  unmeasured = Scene { bands: Bands { ..bands, areas: [1, none, 3] } }
  expect [1100, 1200].map(it => unmeasured.x_at(it)) == [216.0, 416.0]
}

// Each stake is its height above 950 m, the length of its name, and whether it leans.
test "however the stakes and bands lie, each tag is in the sky and clear of the others" (
  stakes: List<(u8, u8, Bool)>,
  areas: [u8; 3],
) {
  uneven = Bands { foot: 1000, height: 60, areas: areas.map(it => Area(Thousandths.units(it))) }
  crowd = stakes.sorted().map(((rise, letters, is_leaning)) => {
    (name, elevation) = ("S".repeat(1 + letters % 10), 950 + Int(rise))
    (Stake { id: 1, name, elevation, readings: [], is_leaning }, elevation)
  })

  layout = Scene { bands: uneven, lettering: each(1.0, 1.45), relief: each(1.0, least_relief) }
  placed = layout.poles(crowd)
  expect placed.map(it => it.stake) == crowd.map(it => it.0)
  for tag in placed.map(it => it.tag) {
    (end, bottom) = (tag.x + tag.width / 2.0, tag.y + tag.height / 2.0)
    expect tag.width / 2.0 <= tag.x and end <= right and top(placed) <= tag.y - tag.height / 2.0
    for elevation in 1000..=1180 by 5 {
      expect layout.x_at(elevation) > end or layout.y_at(elevation) > bottom
    }

    expect placed.count(it => overlap(it.tag, tag)) == 1
  }
}

fn overlap(one: TagBox, other: TagBox) -> Bool {
  (one.x - other.x).abs() < (one.width + other.width) / 2.0 and (one.y - other.y).abs() < one.height
}

test "the example's tags stand straight above their stakes, apart from the one that leans" {
  working = Working(sample.survey())
  (lettering, relief) = (each(1.0, 1.45), each(1.0, least_relief))
  placed = Scene { bands: working.survey.bands, lettering, relief }.poles(working.stakes_uphill())
  expect placed.map(it => (it.tag.x - it.x).round()) == [0.0, 0.0, 0.0, -15.0, 0.0, 0.0, 0.0]
  expect top(placed) == 0.0
}

test "the picture is flattened just enough to be read, or to fill its box's width" {
  expect plain.relief_in(680.0, 547.0) == 1.0 and plain.relief_in(0.0, 0.0) == 1.0
  expect Scene { bands, relief: plain.relief_in(340.0, 200.0) }.height().round() == 400.0
  expect Scene { bands, relief: plain.relief_in(2000.0, 400.0) }.height().round() == 480.0
  expect plain.relief_in(680.0, 100.0) == least_relief
}

fn example_ticks(lettering: F64, relief: F64) -> List<Int> {
  Scene { bands: sample.survey().bands, lettering, relief }.ticks()
}

test "the elevations' labels are thinned where the glacier is too flat for them all" {
  expect example_ticks(1.45, 1.0).size == 9 and example_ticks(1.0, least_relief).size == 9
  expect example_ticks(1.45, least_relief) == [2400, 2600, 2800, 3000, 3200]
}
