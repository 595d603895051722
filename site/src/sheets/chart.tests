import ../rules/ground { Elevation }
import ../rules/sample

fn sample_chart(width: F64) -> Chart {
  chart_of(width, sample.survey().bands, melt.usable_points(sample.survey()), [])
}

test "the axes have round ticks, and fewer of them on a phone" {
  expect sample_chart(680.0).elevation.ticks().size == 9
  expect sample_chart(358.0).elevation.ticks() == [2400, 2600, 2800, 3000, 3200]
  loss = sample_chart(358.0).loss
  expect loss.ticks().map(mm => loss.in_meters(mm)) == ["0", "1", "2", "3", "4", "5"]
}

test "a small loss gets the places that it needs, and no loss still gets an axis" {
  expect [0, 1, 230, 2900].map(deepest => {
    loss = chart_of(680.0, sample.survey().bands, [], [deepest]).loss
    loss.in_meters(loss.most)
  }) == ["1.0", "0.001", "0.25", "3.0"]
}

test "every stake of the example is named, even on a phone" {
  points = melt.usable_points(sample.survey())
  dots = sample_chart(each(288.0, 680.0)).dots(points.map(it => (it, 2)), fit.line_through(points))
  expect dots.size == 6 and dots.all(dot => dot.name is not none)
}

// Each stake is its elevation, its water and the length of its name.
test "however the stakes lie, each dot is in the plot, and no name or grip covers another" (
  stakes: List<(Elevation, u16, u8)>,
) {
  points =
    List.filled_by(stakes.size, id => Point { id, elevation: stakes[id].0, water_mm: stakes[id].1 })
  width = each(288.0, 680.0)
  chart = chart_of(width, sample.survey().bands, points, [])
  dots = chart.dots(points.map(it => (it, 1 + Int(stakes[it.id].2) % 10)), fit.line_through(points))
  expect dots.map(dot => dot.stake) == points.map(it => it.id)
  for dot in dots {
    expect dot.radius < dot.x < width - dot.radius and top <= dot.y <= bottom
    others = dots.filter(it => it.stake != dot.stake)
    expect others.all(it => (it.x - dot.x).hypot(it.y - dot.y) >= it.grip + dot.grip)
    name = dot.name else continue
    expect 0.0 < name.x - name.width / 2.0 and name.x + name.width / 2.0 < width
    expect dots.all(it => not it.spot().overlaps(name))
    expect others.filter_map(it => it.name).all(it => not it.overlaps(name))
  }
}
