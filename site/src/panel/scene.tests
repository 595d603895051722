const bands = Bands { foot: 1000, height: 100, areas: [1, 0, 3] }

test "width follows area, and height follows elevation" {
  expect [900, 1050, 1100, 1200, 1300, 1400].map(it => x_at(bands, it))
    == [16.0, 91.0, 166.0, 166.0, 616.0, 616.0]
  expect [1000, 1100, 1300].map(it => y_at(bands, it)) == [322.0, 232.0, 52.0]
}

test "the tags of stakes in one place stay apart and in the picture, with the longest pole first" {
  crowd = List.filled_by(4, id => (Stake { id, name: "S", elevation: 1260, readings: [] }, 1260))
  expect poles(bands, crowd).map(pole => pole.y - pole.length) == [22.0, 144.0, 50.0, 116.0]
}

test "the bands are drawn alike while an area is missing" {
  unmeasured = Bands { ..bands, areas: [1, none, 3] }
  expect [1100, 1200].map(it => x_at(unmeasured, it)) == [216.0, 416.0]
}
