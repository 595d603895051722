part of least_squares

spec fn square(number: Int) -> Int {
  claim result >= 0 and (result == 0) == (number == 0)

  number * number
}

spec fn sum_yy(points: [Point]) -> Int { points.sum(it => it.water_mm * it.water_mm) }

proof fn squares_expand(points: [Point], a: Int, b: Int, scale: Int) {
  claim squares(points, a, b, scale)
    == scale * scale * sum_yy(points)
      - 2 * scale * (a * sum_y(points) + b * sum_xy(points))
      + gaps(points, a, b)

  gaps_expand(points, a, b)
  if points.size > 0 { squares_expand(points[..points.size - 1], a, b, scale) }
}

// The sum of the squares of a + b × x, multiplied out.
spec fn gaps(points: [Point], a: Int, b: Int) -> Int {
  points.size * a * a + 2 * a * b * sum_x(points) + b * b * sum_xx(points)
}

proof fn gaps_expand(points: [Point], a: Int, b: Int) {
  claim gaps(points, a, b) >= 0
  claim every point in points { gaps(points, a, b) >= square(a + b * point.elevation) }

  if points.size > 0 {
    (rest, last) = (points[..points.size - 1], points[points.size - 1])
    gaps_expand(rest, a, b)
    prove gaps(points, a, b) == gaps(rest, a, b) + square(a + b * last.elevation)
  }
}

// Some stake stands away from the mean elevation, and its square alone is positive.
proof fn divisor_is_positive(points: [Point]) {
  require makes_line(points)
  claim divisor(points) > 0

  (count, total) = (points.size, sum_x(points))
  gaps_expand(points, -total, count)

  // The divisor is the sum of the squared distances from the mean, scaled by the count.
  prove gaps(points, -total, count) == count * divisor(points)
}

// The fitted line's misses add up to zero, both as they are and weighted by elevation. So another
// line's squares are its own, plus the squares of the gap between the two.
proof fn gap_adds_to_squares(points: [Point], a: Int, b: Int, da: Int, db: Int, scale: Int) {
  require scale * sum_y(points) == a * points.size + b * sum_x(points)
  require scale * sum_xy(points) == a * sum_x(points) + b * sum_xx(points)
  claim squares(points, a + da, b + db, scale)
    == squares(points, a, b, scale) + gaps(points, da, db)

  squares_expand(points, a, b, scale)
  squares_expand(points, a + da, b + db, scale)
}

proof fn squares_scale(points: [Point], a: Int, b: Int, scale: Int, times: Int) {
  claim squares(points, times * a, times * b, times * scale)
    == times * times * squares(points, a, b, scale)

  if points.size > 0 { squares_scale(points[..points.size - 1], a, b, scale, times) }
}

proof fn sums_on_a_line(points: [Point], a: Int, b: Int, scale: Int) {
  require every point in points { scale * point.water_mm == a + b * point.elevation }
  claim scale * sum_y(points) == a * points.size + b * sum_x(points)
  claim scale * sum_xy(points) == a * sum_x(points) + b * sum_xx(points)

  if points.size > 0 { sums_on_a_line(points[..points.size - 1], a, b, scale) }
}
