// What the glacier's loss should be, said a meter at a time, with no sorting, borders or reaches.
// None of this runs. The claims compare balance.stet with it, so keep the two apart.
import ./melt { Point }
import ./survey { Bands }

// The bands' losses, weighted by area. There's no answer without a stake, or without any area.
pub spec fn glacier_mm(points: [Point], bands: Bands) -> Int? {
  whole = bands.areas.sum(area => area.units)
  if points.is_empty() or whole <= 0 { return none }
  rounded(range_list(0, bands.areas.size).sum(band => volume(points, bands, band)), whole)
}

pub spec fn volume(points: [Point], bands: Bands, band: Int) -> Int {
  band_mm(points, bands, band) * (bands.areas.get(band)?.units else 0)
}

// A band's loss is the mean over the meters of its height.
pub spec fn band_mm(points: [Point], bands: Bands, band: Int) -> Int {
  low = bands.foot + band * bands.height
  rounded(walked_mm(points, low, low + bands.height), bands.height)
}

pub spec fn walked_mm(points: [Point], low: Int, high: Int) -> Int {
  range_list(low, high).sum(meter => meter_mm(points, meter))
}

// A meter's loss is the mean of the stakes that are nearest to it.
pub spec fn meter_mm(points: [Point], meter: Int) -> Int { mean_mm(nearest_to(points, meter)) }

pub spec fn nearest_to(points: [Point], meter: Int) -> List<Point> {
  points.filter(point => is_nearest_level(points, point.elevation, meter))
}

pub spec fn is_nearest_level(points: [Point], level: Int, meter: Int) -> Bool {
  every other in points { wins_meter(level, other.elevation, meter) }
}

// The middle of the meter is nearer to `level` than to `rival`. A tie goes uphill.
pub spec fn wins_meter(level: Int, rival: Int, meter: Int) -> Bool {
  (own, rivals) = ((2 * meter + 1 - 2 * level).abs(), (2 * meter + 1 - 2 * rival).abs())
  own < rivals or (own == rivals and level >= rival)
}

pub spec fn mean_mm(points: [Point]) -> Int {
  rounded(points.sum(point => point.water_mm), max(1, points.size))
}

pub spec fn rounded(amount: Int, divisor: Int) -> Int {
  require divisor > 0
  claim -divisor <= 2 * (amount - result * divisor) < divisor

  (2 * amount + divisor).floor_div(2 * divisor)
}
