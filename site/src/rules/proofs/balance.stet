part of balance

spec fn weighted_mm(reaches: [Reach], low: Int, high: Int) -> Int {
  reaches.sum(reach => meters_within(reach, low, high) * reach.water_mm)
}

// To weight each reach by its meters is the same as to add up the meters one by one.
proof fn walk_matches(points: [Point], reaches: [Reach], low: Int, high: Int) {
  require not reaches.is_empty() and reaches[0].low <= low <= high
  require every i in 1..reaches.size { reaches[i].low == reaches[i - 1].high }
  require every reach in reaches { reach.low <= reach.high and is_of_nearest(reach, points) }
  claim weighted_mm(reaches, low, high)
    == method.walked_mm(points, low, reaches[reaches.size - 1].high.clamp(low, high))

  top = reaches[reaches.size - 1]
  (from, to) = (top.low.clamp(low, high), top.high.clamp(low, high))
  if reaches.size > 1 { walk_matches(points, reaches[..reaches.size - 1], low, high) }
  sum_bounds(
    range_list(from, to),
    meter => method.meter_mm(points, meter),
    top.water_mm,
    top.water_mm,
  )

  // The walk is the part below the top reach, and then that reach's own meters.
  range_list_join(low, from, to)
}
