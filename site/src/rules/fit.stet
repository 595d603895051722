// The least-squares line of the stakes' water against their elevation.
import ./least_squares
import ./melt { Point }
import ./method
import ./survey { Method }

// Over less height than this, a small error in one stake would swing the line wildly.
pub const least_span = 100

// The line is kept as exact fractions, so that only what's read from it is rounded. At the
// elevation x, it's (intercept + slope × x) ÷ divisor. The largest survey's don't fit an Int.
pub type Line {
  pub readonly points: List<Point>,
  pub readonly lowest: Int,
  pub readonly highest: Int,
  pub readonly intercept: i128,
  pub readonly slope: i128,
  pub readonly divisor: i128,
}
  claim @intercept == least_squares.intercept(@points)
  claim @slope == least_squares.slope(@points)
  claim @divisor == least_squares.divisor(@points)

pub fn line_through(points: [Point]) -> Line? {
  claim (result is not none) == least_squares.makes_line(points)
  claim if result is some(line) {
    line.points == points
      and (every point in points { line.lowest <= point.elevation <= line.highest })
      and (any point in points { point.elevation == line.lowest })
      and any point in points { point.elevation == line.highest }
  }

  (lowest, highest) = try ends_of_line(points)
  count = i128(points.size)
  x = i128(points.sum(it => it.elevation))
  y = i128(points.sum(it => it.water_mm))
  xx = i128(points.sum(it => it.elevation * it.elevation))
  xy = i128(points.sum(it => it.elevation * it.water_mm))
  Line {
    points,
    lowest,
    highest,
    intercept: y * xx - x * xy,
    slope: count * xy - x * y,
    divisor: count * xx - x * x,
  }
}

// The method that gives any figure from these stakes. The nearest stake does unless the line is
// chosen and they can make one. Nothing else decides this.
pub fn method_for(points: [Point], chosen: Method) -> Method {
  claim (result == :line) == method.is_by_line(points, chosen)

  if chosen == :line and ends_of_line(points) is not none { :line } else { :nearest }
}

// The lowest and the highest stake's elevations, if they're far enough apart for a line.
fn ends_of_line(points: [Point]) -> (Int, Int)? {
  elevations = points.map(point => point.elevation)
  (lowest, highest) = (try elevations.min(), try elevations.max())
  if highest - lowest < least_span { none } else { (lowest, highest) }
}

// The value halfway between two elevations, which may be on a half meter. It may be below zero.
pub fn Line.value_mm(self, low: Int, high: Int) -> Int {
  claim result == least_squares.value_mm(@points, low, high)

  rounded(2 * @intercept + @slope * (low + high), 2 * @divisor)
}

// The change in loss for each 100 m uphill.
pub fn Line.gradient_mm(self) -> Int {
  claim result == least_squares.gradient_mm(@points)

  rounded(100 * @slope, @divisor)
}

pub fn misfit_mm(point: Point, others: [Point]) -> Int? {
  claim result == least_squares.misfit_mm(point, others)

  line = try line_through(others)
  point.water_mm - max(0, line.value_mm(point.elevation, point.elevation))
}

pub fn Line.span(self) -> Int { @highest - @lowest }

fn rounded(amount: i128, divisor: i128) -> Int {
  require divisor > 0
  claim result == least_squares.rounded(amount, divisor)

  Int(amount.div_round(divisor, :half_up) else panic("the divisor is positive"))
}
