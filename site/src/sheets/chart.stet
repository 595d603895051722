// Where things go in the plot of loss against elevation. It's laid out in the screen's own pixels,
// so that its lettering is as large on a phone as anywhere.
import ../rules/fit { Line }
import ../rules/melt { Point }
import ../rules/survey { Bands }

pub const height = 320.0
pub const top = 38.0
pub const bottom = 272.0

const margin = 18.0
const letter_width = 7.0
const name_height = 14.0
const name_rows = 3
const largest_grip = 18.0

// The numbers from `least` to `most` run from the pixel `from` to the pixel `to`.
pub data Axis { least: Int, most: Int, step: Int, from: F64, to: F64 }

pub fn Axis.at(self, number: Int) -> F64 {
  @from + (@to - @from) * F64(number - @least) / F64(@most - @least)
}

pub fn Axis.ticks(self) -> List<Int> {
  first = @least.ceil_div(@step)
  List.filled_by(@most / @step - first + 1, i => (first + i) * @step)
}

// A tick of millimeters in meters, with no more places than its neighbors need.
pub fn Axis.in_meters(self, mm: Int) -> Text {
  (F64(mm) / 1000.0).to_fixed([1000, 100, 10].count(unit => @step < unit))
}

pub data Chart { elevation: Axis, loss: Axis }

// There's room for every stake, on or off, so a switch moves the dots only if the bands outgrow
// them.
pub fn chart_of(width: F64, bands: Bands, points: [Point], losses_mm: [Int]) -> Chart {
  deepest = (points.map(it => it.water_mm) + losses_mm).filter(it => it > 0).max() else 1000
  step = round_step(deepest, 6)
  loss = Axis { least: 0, most: deepest.ceil_div(step) * step, step, from: bottom, to: top }

  var least: Int = bands.foot, most = bands.head()
  for point in points {
    (least, most) = (min(least, point.elevation), max(most, point.elevation))
  }

  from = margin + 10.0 + letter_width * F64(loss.in_meters(loss.most).size)
  to = max(from + 1.0, width - margin - 6.0)
  room = ((to - from) / 60.0).to_int_clamped(3, 10)
  Chart { elevation: Axis { least, most, step: round_step(most - least, room), from, to }, loss }
}

// The least of 1, 2, 5, 10, 20 and so on that covers `span` in so many steps.
fn round_step(span: Int, steps: Int) -> Int {
  var unit = 1
  while 5 * unit * steps < span { unit *= 10 }

  [unit, 2 * unit].first_where(step => step * steps >= span) else (5 * unit)
}

pub fn Chart.y_on(self, line: Line, elevation: Int) -> F64 {
  loss_mm = (F64(line.intercept) + F64(line.slope) * F64(elevation)) / F64(line.divisor)
  bottom + (top - bottom) * loss_mm / F64(@loss.most)
}

// A spot is placed by its middle.
pub data Spot { x: F64, y: F64, width: F64, height: F64 }

pub fn Spot.overlaps(self, other: Spot) -> Bool {
  2.0 * (@x - other.x).abs() < @width + other.width
    and 2.0 * (@y - other.y).abs() < @height + other.height
}

// A press within `grip` of a dot is for it. Its name is left off if a crowd leaves no room.
pub data Dot { key stake: Int, x: F64, y: F64, radius: F64, grip: F64, name: Spot? }

pub fn Dot.spot(self) -> Spot {
  Spot { x: @x, y: @y, width: 2.0 * @radius, height: 2.0 * @radius }
}

// The thread that ties a name to its dot.
pub fn Dot.thread(self, name: Spot) -> Spot {
  side = if name.y < @y { -1.0 } else { 1.0 }
  (start, end) = (@y + side * @radius, name.y - side * name.height / 2.0)
  Spot { x: @x, y: (start + end) / 2.0, width: 1.0, height: (end - start).abs() }
}

// Each stake comes with the number of letters in its name.
pub fn Chart.dots(self, stakes: [(Point, Int)], line: Line?) -> List<Dot> {
  radius = ((@elevation.to - @elevation.from) / F64(3 * max(1, stakes.size))).clamp(4.5, 7.0)
  places = stakes.map(((point, _)) => {
    (x, y) = (@elevation.at(point.elevation), @loss.at(point.water_mm))
    Dot { stake: point.id, x, y, radius, grip: largest_grip, name: none }
  })

  var dots = List<Dot>(), taken = places.map(dot => dot.spot())
  for i, dot in places {
    (point, letters) = stakes[i]
    is_under = line is some(drawn) and dot.y > @y_on(drawn, point.elevation) + radius
    name = @room_for_name(dot, F64(letters) * letter_width + 4.0, is_under, taken)
    if name is some(spot) { taken += [spot, dot.thread(spot)] }

    // A grip stops halfway to the next dot, so that it never takes another's press.
    var grip = largest_grip
    for other in places {
      if other.stake != dot.stake {
        grip = min(grip, (other.x - dot.x).hypot(other.y - dot.y) / 2.0)
      }
    }

    dots.push(Dot { ..dot, grip, name })
  }

  dots
}

// A name goes as near above or below its dot as there's room, and by choice away from the line.
fn Chart.room_for_name(self, dot: Dot, width: F64, is_under: Bool, taken: [Spot]) -> Spot? {
  others = taken.filter(it => it != dot.spot())
  aside = width / 2.0 - 4.0
  for row in 0..name_rows {
    distance = dot.radius + 3.0 + name_height / 2.0 + F64(row) * (name_height + 1.0)
    for side in if is_under { [1.0, -1.0] } else { [-1.0, 1.0] } {
      for x in [dot.x, dot.x - side * aside, dot.x + side * aside] {
        name = Spot { x, y: dot.y + side * distance, width, height: name_height }
        if @holds(name)
            and others.all(it => not it.overlaps(name) and not it.overlaps(dot.thread(name))) {
          return name
        }
      }
    }
  }

  none
}

// Whether a name would be in the picture, and clear of the axes' labels.
fn Chart.holds(self, name: Spot) -> Bool {
  name.x - name.width / 2.0 >= @elevation.from - 6.0
    and name.x + name.width / 2.0 <= @elevation.to + margin
    and name.y - name.height / 2.0 >= top - 12.0
    and name.y + name.height / 2.0 <= bottom
}
