part of readings

pub proof fn visit_is_spare(readings: [Reading], at: Int, error: Int) {
  require 0 < at < readings.size - 1
    and not readings[at].is_reset
    and is_whole_season(readings, error)

  spec fewer = readings.without(at)
  claim is_whole_season(fewer, error)
  claim melted_cm(fewer) == melted_cm(readings)

  prove fewer[1..fewer.size - 1] == readings[1..readings.size - 1].without(at - 1)
}

pub proof fn gap_is_bridged(readings: [Reading], at: Int, gap: Reading, error: Int) {
  require 0 < at < readings.size and is_whole_season(readings, error)
  require gap.found is none and gap.fresh is none and not gap.is_reset

  spec more = readings[..at] + [gap] + readings[at..]
  claim is_whole_season(more, error)
  claim melted_cm(more) == melted_cm(readings)
}
