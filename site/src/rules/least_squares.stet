// What the fitted line should be, in exact numbers. None of this runs. The claims compare fit.stet
// with it, so keep the two apart.
import ./melt { Point }

part proofs/least_squares

pub spec fn makes_line(points: [Point]) -> Bool {
  any low in points {
    any high in points { high.elevation - low.elevation >= 100 }
  }
}

// At the elevation x, the line's value is (intercept + slope × x) ÷ divisor.
pub spec fn intercept(points: [Point]) -> Int {
  sum_y(points) * sum_xx(points) - sum_x(points) * sum_xy(points)
}

pub spec fn slope(points: [Point]) -> Int {
  points.size * sum_xy(points) - sum_x(points) * sum_y(points)
}

pub spec fn divisor(points: [Point]) -> Int {
  points.size * sum_xx(points) - sum_x(points) * sum_x(points)
}

spec fn sum_x(points: [Point]) -> Int { points.sum(it => it.elevation) }
spec fn sum_y(points: [Point]) -> Int { points.sum(it => it.water_mm) }
spec fn sum_xx(points: [Point]) -> Int { points.sum(it => it.elevation * it.elevation) }
spec fn sum_xy(points: [Point]) -> Int { points.sum(it => it.elevation * it.water_mm) }

// The line's value halfway between two elevations.
pub spec fn value_mm(points: [Point], low: Int, high: Int) -> Int {
  rounded(2 * intercept(points) + slope(points) * (low + high), 2 * divisor(points))
}

// How much the line rises in 100 m.
pub spec fn gradient_mm(points: [Point]) -> Int { rounded(100 * slope(points), divisor(points)) }

// A stake's water, less what the line through the others gives at its elevation.
pub spec fn misfit_mm(point: Point, others: [Point]) -> Int? {
  if not makes_line(others) { return none }
  point.water_mm - max(0, value_mm(others, point.elevation, point.elevation))
}

// The nearest whole number, with a half going away from zero. Stakes that make a line never give a
// divisor of zero.
pub spec fn rounded(amount: Int, scale: Int) -> Int {
  if scale <= 0 { return 0 }
  size = (2 * amount.abs() + scale).floor_div(2 * scale)
  if amount < 0 { -size } else { size }
}

// The sum of the stakes' squared distances from the line (a + b × x) ÷ scale, times `scale`
// squared.
pub spec fn squares(points: [Point], a: Int, b: Int, scale: Int) -> Int {
  points.sum(it => square(scale * it.water_mm - a - b * it.elevation))
}

// The formulas above do give the least squares: no other line lies closer to the stakes.
pub proof fn no_line_is_closer(points: [Point], a: Int, b: Int, scale: Int) {
  require makes_line(points) and scale > 0

  spec own = divisor(points)
  claim own > 0
  claim scale * scale * squares(points, intercept(points), slope(points), own)
    <= own * own * squares(points, a, b, scale)

  divisor_is_positive(points)
  (own_a, own_b) = (scale * intercept(points), scale * slope(points))
  squares_scale(points, intercept(points), slope(points), own, scale)
  squares_scale(points, a, b, scale, own)
  gap_adds_to_squares(points, own_a, own_b, own * a - own_a, own * b - own_b, scale * own)
  gaps_expand(points, own * a - own_a, own * b - own_b)
}

// Stakes that lie exactly on the line (a + b × x) ÷ scale give it back.
pub proof fn exact_line_comes_back(points: [Point], a: Int, b: Int, scale: Int) {
  require makes_line(points) and scale > 0
  require every point in points { scale * point.water_mm == a + b * point.elevation }
  claim divisor(points) > 0
  claim scale * intercept(points) == a * divisor(points)
    and scale * slope(points) == b * divisor(points)

  divisor_is_positive(points)
  sums_on_a_line(points, a, b, scale)
}

// It doesn't matter where in the field book a stake is listed.
pub proof fn order_is_ignored(points: [Point], others: [Point]) {
  require is_permutation(points, others)
  claim makes_line(points) == makes_line(others)
  claim intercept(points) == intercept(others)
  claim slope(points) == slope(others) and divisor(points) == divisor(others)
}
