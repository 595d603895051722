// What the glacier's loss should be. The nearest stakes are found a meter at a time, with no
// sorting, borders or reaches. None of this runs. The claims compare balance.stet with it, so keep
// the two apart.
import ./least_squares
import ./melt { Point }
import ./survey { Area, Bands, Method }

part proofs/method

// The bands' losses, weighted by area. There's no answer without a stake, or without the areas.
pub spec fn glacier_mm(points: [Point], bands: Bands, chosen: Method) -> Int? {
  if points.is_empty() or not has_areas(bands) { return none }
  rounded(
    range_list(0, bands.areas.size).sum(band => volume(points, bands, band, chosen)),
    whole_area(bands),
  )
}

pub spec fn has_areas(bands: Bands) -> Bool { has_every_area(bands) and whole_area(bands) > 0 }
pub spec fn has_zero_area(bands: Bands) -> Bool { has_every_area(bands) and whole_area(bands) == 0 }

spec fn has_every_area(bands: Bands) -> Bool {
  every area in bands.areas { area is not none }
}

pub spec fn whole_area(bands: Bands) -> Int { bands.areas.sum(area => units(area)) }

// No figure comes of this zero, since `has_every_area` has ruled out a missing area first.
pub spec fn units(area: Area?) -> Int { area?.units else 0 }

pub spec fn volume(points: [Point], bands: Bands, band: Int, chosen: Method) -> Int {
  band_mm(points, bands, band, chosen) * units(bands.areas.get(band) else none)
}

pub spec fn is_by_line(points: [Point], chosen: Method) -> Bool {
  chosen == :line and least_squares.makes_line(points)
}

pub spec fn band_mm(points: [Point], bands: Bands, band: Int, chosen: Method) -> Int {
  if is_by_line(points, chosen) {
    max(0, line_mm(points, bands, band))
  } else {
    nearest_mm(points, bands, band)
  }
}

// The line's value at a band's middle.
pub spec fn line_mm(points: [Point], bands: Bands, band: Int) -> Int {
  low = bands.foot + band * bands.height
  least_squares.value_mm(points, low, low + bands.height)
}

// By the nearest stakes, a band's loss is the mean over the meters of its height.
pub spec fn nearest_mm(points: [Point], bands: Bands, band: Int) -> Int {
  low = bands.foot + band * bands.height
  rounded(walked_mm(points, low, low + bands.height), bands.height)
}

pub spec fn walked_mm(points: [Point], low: Int, high: Int) -> Int {
  range_list(low, high).sum(meter => meter_mm(points, meter))
}

// A meter's loss is the mean of the stakes that are nearest to it.
pub spec fn meter_mm(points: [Point], meter: Int) -> Int { mean_mm(nearest_to(points, meter)) }

pub spec fn nearest_to(points: [Point], meter: Int) -> List<Point> {
  points.filter(point => is_nearest_level(points, point.elevation, meter))
}

pub spec fn is_nearest_level(points: [Point], level: Int, meter: Int) -> Bool {
  every other in points { wins_meter(level, other.elevation, meter) }
}

// The middle of the meter is nearer to `level` than to `rival`. A tie goes uphill.
pub spec fn wins_meter(level: Int, rival: Int, meter: Int) -> Bool {
  (own, rivals) = ((2 * meter + 1 - 2 * level).abs(), (2 * meter + 1 - 2 * rival).abs())
  own < rivals or (own == rivals and level >= rival)
}

pub spec fn mean_mm(points: [Point]) -> Int {
  rounded(points.sum(point => point.water_mm), max(1, points.size))
}

pub spec fn rounded(amount: Int, divisor: Int) -> Int {
  require divisor > 0
  claim -divisor <= 2 * (amount - result * divisor) < divisor

  (2 * amount + divisor).floor_div(2 * divisor)
}

// By the nearest stakes, however they stand, no band and no answer has more loss than every stake,
// or less. So a gap between stakes can't thin the answer out.
pub proof fn lies_among_the_stakes(points: [Point], bands: Bands, least: Int, most: Int) {
  require not points.is_empty() and every point in points { least <= point.water_mm <= most }
  claim every band in 0..bands.areas.size {
    least <= band_mm(points, bands, band, :nearest) <= most
  }

  claim if glacier_mm(points, bands, :nearest) is some(loss) { least <= loss <= most }

  prove every band in 0..bands.areas.size { least <= nearest_mm(points, bands, band) <= most } by {
    band_is_bounded(points, bands, band, least, most)
  }

  volumes_are_bounded(points, bands, bands.areas.size, least, most)
}

// By either method, no band and no answer shows new ice.
pub proof fn never_gains(points: [Point], bands: Bands, chosen: Method) {
  require not points.is_empty() and every point in points { 0 <= point.water_mm }
  claim every band in 0..bands.areas.size { band_mm(points, bands, band, chosen) >= 0 }
  claim if glacier_mm(points, bands, chosen) is some(loss) { loss >= 0 }

  lies_among_the_stakes(points, bands, 0, Int.max_value())
}

// It doesn't matter where in the field book a stake is listed.
pub proof fn order_is_ignored(points: [Point], others: [Point], bands: Bands, chosen: Method) {
  require is_permutation(points, others)
  claim glacier_mm(points, bands, chosen) == glacier_mm(others, bands, chosen)

  least_squares.order_is_ignored(points, others)
  prove every band in 0..bands.areas.size {
    volume(points, bands, band, chosen) == volume(others, bands, band, chosen)
  } by {
    walks_agree(
      points,
      others,
      bands.foot + band * bands.height,
      bands.foot + band * bands.height + bands.height,
    )
  }
}
