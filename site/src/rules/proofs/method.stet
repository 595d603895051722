part of method

proof fn walks_agree(points: [Point], others: [Point], low: Int, high: Int) {
  require is_permutation(points, others)
  claim walked_mm(points, low, high) == walked_mm(others, low, high)

  prove every meter in low..high { meter_mm(points, meter) == meter_mm(others, meter) } by {
    meters_agree(points, others, meter)
  }
}

proof fn meters_agree(points: [Point], others: [Point], meter: Int) {
  require is_permutation(points, others)
  claim meter_mm(points, meter) == meter_mm(others, meter)

  permutation_filter(points, others, it => is_nearest_level(points, it.elevation, meter))
  filter_same(
    others,
    it => is_nearest_level(points, it.elevation, meter),
    it => is_nearest_level(others, it.elevation, meter),
  )
}

proof fn one_is_nearest(points: [Point], meter: Int) {
  require not points.is_empty()
  claim any point in points { is_nearest_level(points, point.elevation, meter) }

  (rest, last) = (points[..points.size - 1], points[points.size - 1])
  if not rest.is_empty() { one_is_nearest(rest, meter) }
}

proof fn meter_is_bounded(points: [Point], meter: Int, least: Int, most: Int) {
  require not points.is_empty() and every point in points { least <= point.water_mm <= most }
  claim least <= meter_mm(points, meter) <= most

  one_is_nearest(points, meter)
  sum_bounds(nearest_to(points, meter), point => point.water_mm, least, most)
}

proof fn band_is_bounded(points: [Point], bands: Bands, band: Int, least: Int, most: Int) {
  require not points.is_empty() and every point in points { least <= point.water_mm <= most }
  claim least <= nearest_mm(points, bands, band) <= most

  low = bands.foot + band * bands.height
  prove every meter in low..low + bands.height { least <= meter_mm(points, meter) <= most } by {
    meter_is_bounded(points, meter, least, most)
  }

  sum_bounds(range_list(low, low + bands.height), meter => meter_mm(points, meter), least, most)
}

proof fn volumes_are_bounded(points: [Point], bands: Bands, count: Int, least: Int, most: Int) {
  require 0 <= count <= bands.areas.size
  require every band in 0..count { least <= nearest_mm(points, bands, band) <= most }

  spec area = bands.areas[..count].sum(it => units(it))
  claim least * area
    <= range_list(0, count).sum(band => volume(points, bands, band, :nearest))
    <= most * area

  if count > 0 {
    volumes_are_bounded(points, bands, count - 1, least, most)
    top = units(bands.areas[count - 1])
    prove least * top <= volume(points, bands, count - 1, :nearest) <= most * top
  }
}
