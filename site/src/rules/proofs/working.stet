part of working

// The ranking takes a point out of those in use, and puts it back at the end of the list.
proof fn leaving_out_is_switching(survey: Survey, stake: Stake, point: Point) {
  require survey.stakes.has(stake)
    and melt.point_of(stake, survey.density, survey.reading_error) == some(point)

  spec rest = other_points(survey.stakes, survey.density, survey.reading_error, stake.id)
  claim method.glacier_mm(rest, survey.bands, survey.chosen_method)
    == answer_if_switched(survey, stake.id, false)
  claim method.glacier_mm(rest + [point], survey.bands, survey.chosen_method)
    == answer_if_switched(survey, stake.id, true)

  off_leaves_the_others(survey.stakes, survey.density, survey.reading_error, stake.id)
  on_adds_its_point(survey.stakes, survey.density, survey.reading_error, stake, point)
  method.order_is_ignored(
    melt.points_of(
      on_if_switched(survey.stakes, stake.id, true),
      survey.density,
      survey.reading_error,
    ),
    rest + [point],
    survey.bands,
    survey.chosen_method,
  )
}

spec fn other_points(
  stakes: [Stake],
  density: Density,
  error: ReadingError,
  id: Int,
) -> List<Point> {
  require every stake in stakes { stake.readings.size >= 2 }

  melt.points_of(stakes.filter(stake => stake.is_on), density, error)
    .filter(other => other.id != id)
}

proof fn off_leaves_the_others(stakes: [Stake], density: Density, error: ReadingError, id: Int) {
  require every stake in stakes { stake.readings.size >= 2 }
  claim melt.points_of(on_if_switched(stakes, id, false), density, error)
    == other_points(stakes, density, error, id)

  if stakes.size > 0 {
    off_leaves_the_others(stakes[..stakes.size - 1], density, error, id)
  }
}

proof fn on_adds_its_point(
  stakes: [Stake],
  density: Density,
  error: ReadingError,
  stake: Stake,
  point: Point,
) {
  require stakes.all_distinct(it => it.id)
    and every it in stakes { it.readings.size >= 2 and (it.id != stake.id or it == stake) }
  require stake.readings.size >= 2 and melt.point_of(stake, density, error) == some(point)
  claim is_permutation(
    melt.points_of(on_if_switched(stakes, stake.id, true), density, error),
    other_points(stakes, density, error, stake.id) + if stakes.has(stake) { [point] } else { [] },
  )

  if stakes.size > 0 {
    on_adds_its_point(stakes[..stakes.size - 1], density, error, stake, point)
  }
}

proof fn influences_differ(points: [Point], in_use: [Point], bands: Bands, chosen: Method) {
  require points.all_distinct(point => point.id)
  claim points
    .filter_map(point => ranking.influence_of(point, in_use, bands, chosen))
    .all_distinct(influence => influence.stake)

  if points.size > 0 {
    influences_differ(points[..points.size - 1], in_use, bands, chosen)
  }
}

pub proof fn switched_points(
  was: [Stake],
  now: [Stake],
  density: Density,
  error: ReadingError,
  id: Int,
  is_on: Bool,
) {
  require now.size == was.size and every i, stake in was {
    stake.readings.size >= 2
      and now[i] == Stake { ..stake, is_on: if stake.id == id { is_on } else { stake.is_on } }
  }

  claim melt.points_of(now.filter(stake => stake.is_on), density, error)
    == melt.points_of(on_if_switched(was, id, is_on), density, error)

  if was.size > 0 {
    switched_points(was[..was.size - 1], now[..now.size - 1], density, error, id, is_on)
  }
}
