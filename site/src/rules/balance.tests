import ./sample
import ./survey { Area, Thousandths }

const three_bands = Bands { foot: 1000, height: 100, areas: [1, 2, 1] }

fn point(id: Int, elevation: Int, water_mm: Int) -> Point { Point { id, elevation, water_mm } }

fn worked(points: [Point], bands: Bands) -> Balance {
  balance_of(points, bands, :nearest) else panic("there should be an answer")
}

test "the sample's balance is the one that was worked out by hand" {
  season = sample.survey()
  balance = worked(melt.points_in_use(season), season.bands)
  expect balance.coverage.reaches.map(reach => reach.high) == [2500, 2605, 2705, 2815, 2960, 3200]
  expect balance.coverage.bands.map(band => band.loss_mm)
    == [4590, 3870, 3272, 3411, 2120, 1530, 990, 990]
  expect balance.contributions_mm == [294, 395, 484, 655, 394, 236, 103, 49]
  expect balance.loss_mm == 2610
}

test "a band with no stake is an estimate, between stakes or beyond them" {
  expect worked([point(1, 1000, 9), point(2, 1200, 3)], three_bands).coverage.bands
      .map(band => band.basis)
    == [:measured, :between, :measured]
  expect worked([point(1, 1100, 9)], three_bands).coverage.bands.map(band => band.basis)
    == [:beyond, :measured, :beyond]
}

test "a stake at the very head of the glacier measures the top band" {
  expect worked([point(1, 1300, 9)], three_bands).coverage.bands[2].basis == :measured
}

test "stakes at one elevation count equally" {
  balance = worked([point(1, 1100, 1000), point(2, 1100, 5000), point(3, 1100, 3300)], three_bands)
  expect balance.loss_mm == 3100
  expect [1, 2, 3].all(id => balance.weight_of(id, three_bands) == 1.0 / 3.0)
}

test "there's no answer without a stake, without any area, or while one is missing" {
  chosen = each(Method.nearest, Method.line)
  expect balance_of([], three_bands, chosen) is none
  expect balance_of([point(1, 1100, 9)], Bands { ..three_bands, areas: [0] }, chosen) is none
  expect balance_of([point(1, 1100, 9)], Bands { ..three_bands, areas: [1, 2, none] }, chosen)
    is none
}

// Walks up the glacier a meter at a time, asking which stakes are nearest. A tie goes uphill.
fn walked_loss(points: [Point], bands: Bands) -> F64 {
  areas = bands.areas.map(area => (area else panic("it was given")).units)
  var total = 0.0
  for meter in bands.foot..bands.head() {
    closest = points.min_by(it => ((2 * meter + 1 - 2 * it.elevation).abs(), -it.elevation))
    level = points.filter(it => it.elevation == closest?.elevation)
    area = areas[(meter - bands.foot) / bands.height]
    total += F64(level.sum(it => it.water_mm) * area) / F64(level.size)
  }

  total / F64(bands.height * areas.sum())
}

test "the loss matches a slow walk, and lies among the stakes' own" (
  stakes: List<(u8, u16)>,
  areas: [u8; 5],
) {
  points = List.filled_by(stakes.size, i => point(i, stakes[i].0, stakes[i].1))
  bands = Bands { foot: 20, height: 40, areas: areas.map(units => Area(Thousandths.units(units))) }
  balance = balance_of(points, bands, :nearest) else return

  // A reach, a band and the mean are each rounded by up to half a millimeter.
  expect (F64(balance.loss_mm) - walked_loss(points, bands)).abs() <= 1.5
  expect points.any(it => it.water_mm <= balance.loss_mm)
  expect points.any(it => it.water_mm >= balance.loss_mm)
  expect worked(points.reversed(), bands).loss_mm == balance.loss_mm
}

test "a stake's weight is the part of the walk that it gives" (
  elevations: [u8; 6],
  areas: [u8; 5],
) {
  bands = Bands { foot: 20, height: 40, areas: areas.map(units => Area(Thousandths.units(units))) }
  for id in 0..6 {
    points = List.filled_by(6, i => point(i, elevations[i], Int(i == id)))
    balance = balance_of(points, bands, :nearest) else return
    expect (balance.weight_of(id, bands) - walked_loss(points, bands)).abs() < 1e-9
  }
}

fn by_line(points: [Point], bands: Bands) -> Balance {
  balance_of(points, bands, :line) else panic("there should be an answer")
}

test "by the line, each band has the value at its middle, and keeps its mark" {
  season = sample.survey()
  balance = by_line(melt.points_in_use(season), season.bands)
  expect balance.coverage.bands.map(band => band.loss_mm)
    == [4588, 4004, 3419, 2834, 2250, 1665, 1080, 496]
  expect balance.coverage.bands[4..].map(band => band.basis)
    == [:measured, :between, :measured, :beyond]
  expect balance.loss_mm == 2564 and balance.coverage.reaches.is_empty()
}

test "a band is held at zero just where the line's figure is below it" {
  bands = by_line([point(1, 1050, 700), point(2, 1150, 0)], three_bands).coverage.bands
  expect bands.map(it => (it.loss_mm, it.is_held)) == [(700, false), (0, false), (0, true)]

  // These lines are a quarter and a half of a millimeter below zero in the top band.
  expect [400, 200].map(span => {
    by_line([point(1, 1150 - span, 1), point(2, 1150, 0)], three_bands).coverage.bands[2].is_held
  }) == [false, true]
}

test "stakes that span less than 100 m give what the nearest stake does" {
  close = [point(1, 1050, 700), point(2, 1149, 0)]
  expect by_line(close, three_bands) == worked(close, three_bands)
}

test "the steepest line can be carried over the largest glacier" {
  largest = Bands { foot: 9000, height: 1000, areas: List.filled(300, Area(10_000)) }
  expect by_line([point(1, 0, 0), point(2, 100, 3_980_000)], largest).loss_mm == 39_800 * 159_000
}
