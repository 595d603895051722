part of readings

pub proof fn visit_is_spare(readings: [Reading], at: Int, error: Int) {
  require 0 < at < readings.size - 1
    and not readings[at].is_reset
    and is_whole_season(readings, error)

  spec fewer = readings.without(at)
  claim is_whole_season(fewer, error)
  claim melted_cm(fewer) == melted_cm(readings)

  prove fewer[1..fewer.size - 1] == readings[1..readings.size - 1].without(at - 1)
}

pub proof fn gap_is_bridged(readings: [Reading], at: Int, gap: Reading, error: Int) {
  require 0 < at < readings.size and is_whole_season(readings, error)
  require gap.found is none and gap.fresh is none and not gap.is_reset

  spec more = readings[..at] + [gap] + readings[at..]
  claim is_whole_season(more, error)
  claim melted_cm(more) == melted_cm(readings)

  prove more[1..more.size - 1] == readings[1..at] + [gap] + readings[at..readings.size - 1]
}

proof fn hole_adds_its_melt(readings: [Reading], from: Int, to: Int) {
  require 0 <= from < to < readings.size and stays_in_hole(readings, from, to)
  require from == 0 or readings[from].is_reset
  claim melted_until(readings, to)
    == (if from == 0 { 0 } else { melted_until(readings, from) })
      + max(0, cm(readings[to].found) - cm(readings[from].left()))
}

proof fn hole_adds_its_length(readings: [Reading], from: Int, to: Int) {
  require 0 <= from < to < readings.size and stays_in_hole(readings, from, to)
  claim lengthened_cm(readings, to)
    == (if from == 0 { 0 } else { lengthened_cm(readings, from) })
      + cm(readings[to].found)
      - cm(readings[from].left())

  if to > from + 1 { hole_adds_its_length(readings, from, to - 1) }
}

// The longest that the stake has been in the hole that it's in, on arrival at this visit.
spec fn is_longest_before(readings: [Reading], visit: Int, longest: Length?) -> Bool {
  require 0 <= visit <= readings.size

  (every seen in 0..visit {
    if stays_in_hole(readings, seen, visit) and readings[seen].left() is some(length) {
      longest is some(most) and length <= most
    }
  })
    and (longest is none or any seen in 0..visit {
      stays_in_hole(readings, seen, visit) and readings[seen].left() == longest
    })
}
