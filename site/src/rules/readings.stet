// From one stake's exposed lengths to how far the surface lowered around it.
import json { Json }

part proofs/readings

pub type Meters = Decimal(2)

// The upper limit catches a length that was typed in centimeters.
pub type Length = Meters where 0 <= it <= 20

// How many centimeters short a length may come out, and still be believed.
pub type ReadingError = Int where 0 <= it <= 10

// What was written down for a stake at one visit. `found` is its exposed length on arrival, and if
// it was then reset in a fresh hole, `fresh` is its length there. A length of none is missing.
pub data Reading { found: Length? = none, is_reset: Bool = false, fresh: Length? = none }
pub Reading is Json

// The exposed length as the surveyor walked away.
pub fn Reading.left(self) -> Length? {
  // The claims below call this too, so it's here that a missing length is kept from becoming a
  // zero, or the old hole's.
  claim if @is_reset { result == @fresh } else { result == @found }

  if @is_reset { @fresh } else { @found }
}

// The length in a fresh hole is kept when its mark is taken off, since that may be a slip.
pub fn Reading.is_unmarked_reset(self) -> Bool { @fresh is not none and not @is_reset }

// Either a mark or a new length is a sign of a fresh hole.
pub fn Reading.shows_reset(self) -> Bool { @is_reset or @fresh is not none }

// A stake's time in one hole, between the visits `from` and `to`.
pub data Leg { from: Size, to: Size, start: Length, end: Length }

// A forgiven length can end a hole shorter than it began. That's the tape's error, and not new ice.
pub fn Leg.is_held(self) -> Bool { @end < @start }

pub fn Leg.lowering_cm(self) -> Int {
  // Nothing ever counts as new ice, whatever the leg.
  claim if @start <= @end { @start.units + result == @end.units } else { result == 0 }

  if @is_held() { 0 } else { @end.units - @start.units }
}

// Why a stake gives no lowering for the season.
pub type Fault =
  | unmarked_reset
  | no_start(visit: Size)
  | no_end(visit: Size)
  | got_shorter(earlier: Size, visit: Size, by_cm: Int)

// Splits the season at each reset, so that lengths from different holes are never compared.
pub fn legs_of(readings: [Reading], error: ReadingError) -> List<Leg> fails Fault {
  require readings.size >= 2

  // The legs run end to end from the first visit to the last, so no part of the season is lost.
  claim if succeeds { is_chain(result, readings.size - 1) }
  claim if succeeds {
    every leg in result { is_one_hole(readings, leg) }
  }

  // To hold a leg at zero never hides more than the reading error.
  claim if succeeds {
    every leg in result { leg.start.units - leg.end.units <= error }
  }

  // No leg runs across a new length. Any within the season is a marked reset's, and starts a leg.
  claim if succeeds {
    every leg in result {
      every visit in leg.from..leg.to {
        readings[visit].fresh is none or (visit == leg.from and readings[visit].is_reset)
      }
    }
  }

  // A sound record is never turned down, and no other is accepted.
  claim succeeds == is_whole_season(readings, error)
  claim if succeeds { result.sum(leg => leg.lowering_cm()) == melted_cm(readings) }

  // With no reading error, nothing is held at zero, and the lowering is the plain difference.
  claim if succeeds and error == 0 {
    melted_cm(readings) == lengthened_cm(readings, readings.size - 1)
  }

  // This comes first, as it may be the cause of any other fault. The season has ended by the time
  // of the last visit's new length.
  if readings[..readings.size - 1].any(it => it.is_unmarked_reset()) { fail Fault.unmarked_reset }

  var legs = List<Leg>(), from: Size = 0
  for visit in 1..readings.size {
    invariant is_chain(legs, from) and (visit < readings.size or from == readings.size - 1)
    invariant is_complete(readings, from) and is_never_too_short(readings, 0, from, error)
    invariant legs.sum(leg => leg.lowering_cm())
      == if from == 0 { 0 } else { melted_until(readings, from) }
    invariant if error == 0 and from > 0 {
      melted_until(readings, from) == lengthened_cm(readings, from)
    }

    if readings[visit].is_reset or visit == readings.size - 1 {
      legs.push(leg_between(readings, from, visit, error))
      proof hole_adds_its_melt(readings, from, visit)
      proof hole_adds_its_length(readings, from, visit)
      from = visit
    }
  }

  legs
}

// A missing reading in the middle of a leg does no harm, since only its two ends are subtracted.
// But bare ice doesn't grow back, so a stake that gets shorter by more than the reading error was
// reset unrecorded, or misread.
fn leg_between(readings: [Reading], from: Size, to: Size, error: ReadingError) -> Leg fails Fault {
  require from < to < readings.size
  proved require stays_in_hole(readings, from, to)
  claim succeeds
    == (readings[from].left() is not none
      and readings[to].found is not none
      and is_never_too_short(readings, from, to, error))

  start = readings[from].left() else fail Fault.no_start(from)
  end = readings[to].found else fail Fault.no_end(to)
  var earlier = from, longest = start
  for visit in from + 1..=to {
    invariant from <= earlier < visit and (earlier == to or readings[earlier].left() == longest)
    invariant start <= longest and (visit <= to or longest.units - end.units <= error)
    invariant every seen in from + 1..visit {
      if readings[seen].found is some(length) { length <= longest }
    }

    found = readings[visit].found else continue
    short_cm = longest.units - found.units
    if short_cm > error { fail Fault.got_shorter(earlier, visit, short_cm) }
    if short_cm <= 0 { (earlier, longest) = (visit, found) }
  }

  Leg { from, to, start, end }
}

// A length that's `cm` less than the longest one before it in the same hole.
pub data Shortfall { visit: Size, cm: Int }

// The short lengths that aren't held against their stake, whatever else may be wrong with it.
pub fn forgiven(readings: [Reading], error: ReadingError) -> List<Shortfall> {
  // Each is named once, in order, with how short it is, and no other is.
  claim every short in result {
    0 < short.cm <= error and is_short_by(readings, short.visit, short.cm)
  }

  claim every visit in 0..readings.size {
    every cm in 1..=error {
      if is_short_by(readings, visit, cm) {
        any short in result { short.visit == visit and short.cm == cm }
      }
    }
  }

  claim every i in 1..result.size { result[i - 1].visit < result[i].visit }

  // A stake that has a lowering never gets shorter in a hole without a note of it.
  claim if is_whole_season(readings, error) {
    every later in 0..readings.size {
      every earlier in 0..later {
        drop_cm(readings, earlier, later) <= 0 or any short in result { short.visit == later }
      }
    }
  }

  var shortfalls = List<Shortfall>(), longest: Length? = none
  for visit, reading in readings {
    invariant is_longest_before(readings, visit, longest)
    invariant every short in shortfalls {
      short.visit < visit and 0 < short.cm <= error and is_short_by(readings, short.visit, short.cm)
    }

    if reading.found is some(found) {
      cm = (longest else found).units - found.units
      if 0 < cm <= error { shortfalls.push(Shortfall { visit, cm }) }
      if cm <= 0 { longest = found }
    }

    if reading.is_reset { longest = reading.fresh }
  }

  shortfalls
}

spec fn is_short_by(readings: [Reading], visit: Int, cm: Int) -> Bool {
  0 <= visit < readings.size
    and (any earlier in 0..visit { drop_cm(readings, earlier, visit) == cm })
    and every earlier in 0..visit { drop_cm(readings, earlier, visit) <= cm }
}

// How much shorter the stake was at the later visit, if both lengths are there and from one hole.
spec fn drop_cm(readings: [Reading], earlier: Int, later: Int) -> Int {
  require 0 <= earlier < later < readings.size

  (some(before), some(after)) = (readings[earlier].left(), readings[later].found) else return 0
  if stays_in_hole(readings, earlier, later) { before.units - after.units } else { 0 }
}

pub spec fn is_chain(legs: [Leg], last: Int) -> Bool {
  if legs.is_empty() { return last == 0 }
  legs[0].from == 0
    and legs[legs.size - 1].to == last
    and every i in 1..legs.size { legs[i].from == legs[i - 1].to }
}

// Both of the leg's lengths were really written down, and the stake wasn't reset between them.
pub spec fn is_one_hole(readings: [Reading], leg: Leg) -> Bool {
  leg.from < leg.to < readings.size
    and readings[leg.from].left() == some(leg.start)
    and readings[leg.to].found == some(leg.end)
    and stays_in_hole(readings, leg.from, leg.to)
}

spec fn stays_in_hole(readings: [Reading], from: Int, to: Int) -> Bool {
  every visit, reading in readings { not (from < visit < to and reading.is_reset) }
}

pub spec fn is_whole_season(readings: [Reading], error: Int) -> Bool {
  last = readings.size - 1
  is_complete(readings, last)
    and is_never_too_short(readings, 0, last, error)
    and every visit, reading in readings {
      visit == last or reading.fresh is none or reading.is_reset
    }
}

// A whole season's lowering, reckoned without legs, from its two ends and the resets between.
pub spec fn melted_cm(readings: [Reading]) -> Int {
  require readings.size >= 2

  melted_until(readings, readings.size - 1)
}

spec fn melted_until(readings: [Reading], last: Int) -> Int {
  require 0 < last < readings.size

  melted_between(readings[0], readings[1..last].filter(it => it.is_reset), readings[last])
}

spec fn melted_between(first: Reading, resets: [Reading], last: Reading) -> Int {
  latest = resets.last() else return max(0, cm(last.found) - cm(first.left()))
  melted_between(first, resets[..resets.size - 1], latest)
    + max(0, cm(last.found) - cm(latest.left()))
}

// How much longer the stake ended than it began, plus all that the resets took off it.
spec fn lengthened_cm(readings: [Reading], last: Int) -> Int {
  require 0 < last < readings.size

  cm(readings[last].found)
    - cm(readings[0].left())
    + readings[1..last].sum(reading => cm(reading.found) - cm(reading.left()))
}

// In a whole season, only a bridged visit lacks a length, and there it cancels out.
spec fn cm(length: Length?) -> Int { length?.units else 0 }

// There's a length for the first visit and for `last`, and for both sides of each reset between.
spec fn is_complete(readings: [Reading], last: Int) -> Bool {
  every visit, reading in readings {
    (if visit < last and (visit == 0 or reading.is_reset) { reading.left() is not none })
      and (if 0 < visit <= last and (visit == last or reading.is_reset) {
        reading.found is not none
      })
  }
}

spec fn is_never_too_short(readings: [Reading], from: Int, to: Int, error: Int) -> Bool {
  every later, reading in readings {
    every earlier in 0..later {
      if readings[earlier].left() is some(before) and reading.found is some(after) {
        if from <= earlier and later <= to and stays_in_hole(readings, earlier, later) {
          before.units - after.units <= error
        }
      }
    }
  }
}
