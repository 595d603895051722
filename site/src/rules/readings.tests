const missed = Reading {}

fn seen(found: Length) -> Reading { Reading { found } }
fn reset(found: Length?, fresh: Length?) -> Reading { Reading { found, is_reset: true, fresh } }

fn lowerings(readings: [Reading], error: ReadingError = 0) -> List<Int> {
  legs_of(readings, error).map(leg => leg.lowering_cm())
}

test "the lowering before and after each reset is kept" {
  expect lowerings([seen(0.40), seen(1.00), seen(2.50)]) == [210]
  expect lowerings([seen(0.40), reset(3.10, 0.35), seen(2.00)]) == [270, 165]
  expect lowerings([seen(0.40), reset(2.00, 0.10), reset(1.10, 3.00), seen(3.50)]) == [160, 100, 50]
}

test "a reset at either end of the season needs only the length that's inside it" {
  expect lowerings([reset(none, 0.50), reset(2.00, none)]) == [150]
}

test "a missed visit is bridged if the stake stayed in its hole" {
  expect lowerings([seen(0.40), missed, seen(2.50)]) == [210]
}

test "a length of zero is a reading, and a missing one is not" {
  expect lowerings([seen(0), seen(2.50)]) == [250]
  expect lowerings([missed, seen(2.50)]) fails Fault.no_start(0)
  expect lowerings([seen(0.40), seen(1.00), missed]) fails Fault.no_end(2)
  expect lowerings([seen(0.40), reset(none, 0.30), seen(2.00)]) fails Fault.no_end(1)
  expect lowerings([seen(0.40), reset(3.10, none), seen(2.00)]) fails Fault.no_start(1)
}

test "a stake that gets shorter with no reset is refused, even if it ends longer than it began" {
  expect lowerings([seen(0.40), seen(3.10), missed, seen(2.00)]) fails Fault.got_shorter(1, 3, 110)
  expect lowerings([seen(0.40), seen(2.01), seen(2.00)]) fails Fault.got_shorter(1, 2, 1)
  expect lowerings([seen(0.40), seen(0.40)]) == [0]
}

test "a length that's short by no more than the reading error is used like any other" {
  expect lowerings([seen(0.44), seen(0.41), seen(1.54)], error: 3) == [110]
  expect lowerings([seen(0.44), seen(0.40), seen(1.54)], error: 3) fails Fault.got_shorter(0, 1, 4)
  expect lowerings([seen(0.44), seen(1.33), seen(1.31)], error: 3) == [87]
  expect lowerings([seen(0.40), seen(2.00), reset(1.98, 0.30), seen(1.00)], error: 3) == [158, 70]
}

test "a length is judged by the longest before it in its hole, so small drops can't add up" {
  sinking: List<Reading> = [seen(0.44), seen(1.35), seen(1.33), missed, seen(1.31)]
  expect lowerings(sinking, error: 3) fails Fault.got_shorter(1, 4, 4)
  expect lowerings(sinking, error: 4) == [87]
  expect lowerings(
    [seen(0.55), reset(2.13, 0.40), seen(0.36), seen(3.12)],
    error: 3,
  ) fails Fault.got_shorter(1, 2, 4)
}

test "a hole that ends a little shorter than it began is held at zero, and is never new ice" {
  expect lowerings([seen(0.44), seen(0.43)], error: 3) == [0]
  expect lowerings([seen(0.42), reset(4.38, 0.35), seen(0.32)], error: 3) == [396, 0]
  expect lowerings([seen(0.42), reset(0.40, 0.35), seen(1.35)], error: 3) == [0, 100]
  expect lowerings([seen(0.42), reset(4.38, 0.35), seen(0.31)], error: 3) fails Fault.got_shorter(
    1,
    2,
    4,
  )
}

test "a new length with no reset marked is refused, except on the last visit" {
  unmarked = Reading { found: 1.00, fresh: 0 }
  expect lowerings([unmarked, seen(2.50)]) fails Fault.unmarked_reset
  expect lowerings([missed, unmarked, seen(0.50)]) fails Fault.unmarked_reset
  expect lowerings([seen(0.40), unmarked]) == [60]
}

fn length(cm: Int) -> Length {
  Length.of(Meters.units(cm)) else panic("the stake is too long")
}

// Each step is the true melt since the last visit, and the length that the stake is reset to.
test "however a stake is reset, its legs add up to the true melt" (
  first: u8,
  steps: [(u8, u8?); 6],
) {
  var exposed = Int(first), readings: List<Reading> = [seen(length(first))]
  for (melt, fresh) in steps {
    exposed += melt
    if fresh is some(cm) {
      readings.push(reset(length(exposed), length(cm)))
      exposed = cm
    } else {
      readings.push(seen(length(exposed)))
    }
  }

  expect lowerings(readings).sum() == steps.sum(step => Int(step.0))
}

// These lengths are close together, so that many are short, and by about the reading error.
type Nearby = Int where 0 <= it <= 12

test "the notes, the fault and the lowering agree with a plain reading of the rule" (
  holes: [(Nearby, [Nearby?; 2], Nearby); 3],
  error: ReadingError,
) {
  var readings: List<Reading> = [missed], shortfalls = List<Shortfall>()
  for (first, middle, last) in holes {
    readings[readings.size - 1].is_reset = true
    readings[readings.size - 1].fresh = length(first)
    var before: List<Int> = [first]
    for found in [middle[0], middle[1], some(last)] {
      readings.push(Reading { found: found.map(it => length(it)) })
      cm = found else continue
      longest = before.max() else panic("a hole has a first length")
      if cm < longest {
        shortfalls.push(Shortfall { visit: readings.size - 1, cm: longest - cm })
      }

      before.push(cm)
    }
  }

  expect forgiven(readings, error) == shortfalls.filter(it => it.cm <= error)
  legs = legs_of(readings, error) catch fault {
    :got_shorter(earlier, visit, cm) = fault else panic("no length is missing")
    expect shortfalls.first_where(it => it.cm > error) == Shortfall { visit, cm }
    expect readings[earlier].left()?.units == readings[visit].found.map(it => it.units + cm)
    return
  }

  expect shortfalls.all(it => it.cm <= error)
  expect legs.map(leg => leg.lowering_cm()) == holes.map(hole => max(0, Int(hole.2) - hole.0))
}
