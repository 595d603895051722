// What the fitted line should be, in exact numbers. None of this runs. The claims compare fit.stet
// with it, so keep the two apart.
import ./melt { Point }

pub spec fn makes_line(points: [Point]) -> Bool {
  any low in points {
    any high in points { high.elevation - low.elevation >= 100 }
  }
}

// At the elevation x, the line's value is (intercept + slope × x) ÷ divisor.
pub spec fn intercept(points: [Point]) -> Int {
  sum_y(points) * sum_xx(points) - sum_x(points) * sum_xy(points)
}

pub spec fn slope(points: [Point]) -> Int {
  points.size * sum_xy(points) - sum_x(points) * sum_y(points)
}

pub spec fn divisor(points: [Point]) -> Int {
  points.size * sum_xx(points) - sum_x(points) * sum_x(points)
}

spec fn sum_x(points: [Point]) -> Int { points.sum(it => it.elevation) }
spec fn sum_y(points: [Point]) -> Int { points.sum(it => it.water_mm) }
spec fn sum_xx(points: [Point]) -> Int { points.sum(it => it.elevation * it.elevation) }
spec fn sum_xy(points: [Point]) -> Int { points.sum(it => it.elevation * it.water_mm) }

// The line's value halfway between two elevations.
pub spec fn value_mm(points: [Point], low: Int, high: Int) -> Int {
  rounded(2 * intercept(points) + slope(points) * (low + high), 2 * divisor(points))
}

// How much the line rises in 100 m.
pub spec fn gradient_mm(points: [Point]) -> Int { rounded(100 * slope(points), divisor(points)) }

// A stake's water, less what the line through the others gives at its elevation.
pub spec fn misfit_mm(point: Point, others: [Point]) -> Int? {
  if not makes_line(others) { return none }
  point.water_mm - max(0, value_mm(others, point.elevation, point.elevation))
}

// The nearest whole number, with a half going away from zero. Stakes that make a line never give a
// divisor of zero.
pub spec fn rounded(amount: Int, by: Int) -> Int {
  if by <= 0 { return 0 }
  size = (2 * amount.abs() + by).floor_div(2 * by)
  if amount < 0 { -size } else { size }
}
