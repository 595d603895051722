import ../rules/survey { Area, Thousandths }

const bands = Bands { foot: 1000, height: 100, areas: [1, 0, 3] }

test "width follows area, and height follows elevation" {
  expect [900, 1050, 1100, 1200, 1300, 1400].map(it => x_at(bands, it))
    == [16.0, 91.0, 166.0, 166.0, 616.0, 616.0]
  expect [1000, 1100, 1300].map(it => y_at(bands, it)) == [322.0, 232.0, 52.0]
}

test "the tags of stakes in one place stay apart and in the picture, with the longest pole first" {
  crowd = List.filled_by(4, id => (Stake { id, name: "S", elevation: 1260, readings: [] }, 1260))
  expect poles(bands, crowd).map(pole => pole.y - pole.length) == [22.0, 144.0, 50.0, 116.0]
}

test "the bands are drawn alike while an area is missing" {
  unmeasured = Bands { ..bands, areas: [1, none, 3] }
  expect [1100, 1200].map(it => x_at(unmeasured, it)) == [216.0, 416.0]
}

// Each stake is its height above 950 m, the length of its name, and whether it leans.
test "however the stakes and bands lie, each tag is in the sky and clear of the others" (
  stakes: List<(u8, u8, Bool)>,
  areas: [u8; 3],
) {
  uneven = Bands { foot: 1000, height: 60, areas: areas.map(it => Area(Thousandths.units(it))) }
  crowd = stakes.sorted().map(((rise, letters, is_leaning)) => {
    (name, elevation) = ("S".repeat(1 + letters % 10), 950 + Int(rise))
    (Stake { id: 1, name, elevation, readings: [], is_leaning }, elevation)
  })

  tags = poles(uneven, crowd).map(it => (it.x, it.y - it.length, tag_width(it.stake)))
  expect tags.size == crowd.size
  for (x, y, wide) in tags {
    expect 0.0 <= x - wide / 2.0 and x + wide / 2.0 <= right
    for elevation in 1000..=1180 by 5 {
      expect x_at(uneven, elevation) > x + wide / 2.0 or y_at(uneven, elevation) > y + 11.0
    }

    expect tags.count(it => (it.0 - x).abs() < (it.2 + wide) / 2.0 and (it.1 - y).abs() < 22.0) == 1
  }
}
