part of working

// Each stake that should be ranked has one influence, which is what its switch does to the answer.
proof fn influences_are_right(
  survey: Survey,
  usable: [Point],
  in_use: [Point],
  influences: [Influence],
) {
  spec bands = survey.bands
  spec chosen = survey.chosen_method

  require melt.usable_points(survey) == usable and melt.points_in_use(survey) == in_use
  require influences
    == usable.filter_map(point => ranking.influence_of(point, in_use, bands, chosen))

  require every point in usable { ranking.influence_of(point, in_use, bands, chosen) returns _ }

  claim every stake in survey.stakes {
    (any influence in influences { influence.stake == stake.id })
      == (melt.is_usable(stake, survey.reading_error) and method.has_areas(bands))
  }

  claim influences.all_distinct(influence => influence.stake)
  claim every influence in influences { is_switching(influence, survey) }

  stakes_differ(survey.stakes)
  melt.points_differ(survey.stakes, survey.assumed())
  influences_differ(usable, in_use, bands, chosen)
  prove every stake in survey.stakes {
    if melt.point_of(stake, survey.assumed()) is some(point)
        and ranking.influence_of(point, in_use, bands, chosen) is some(influence) {
      is_switching(influence, survey)
    }
  } by {
    if melt.point_of(stake, survey.assumed()) is some(point) {
      leaving_out_is_switching(survey, stake, point)
    }
  }
}

// The ranking takes a point out of those in use, and puts it back at the end of the list.
proof fn leaving_out_is_switching(survey: Survey, stake: Stake, point: Point) {
  require survey.stakes.has(stake) and melt.point_of(stake, survey.assumed()) == some(point)

  spec rest = other_points(survey.stakes, survey.assumed(), stake.id)
  claim method.glacier_mm(rest, survey.bands, survey.chosen_method)
    == answer_if_switched(survey, stake.id, false)
  claim method.glacier_mm(rest + [point], survey.bands, survey.chosen_method)
    == answer_if_switched(survey, stake.id, true)

  off_leaves_the_others(survey.stakes, survey.assumed(), stake.id)
  on_adds_its_point(survey.stakes, survey.assumed(), stake, point)
  method.order_is_ignored(
    melt.points_of(on_if_switched(survey.stakes, stake.id, true), survey.assumed()),
    rest + [point],
    survey.bands,
    survey.chosen_method,
  )
}

spec fn other_points(stakes: [Stake], assumed: Assumptions, id: Int) -> List<Point> {
  require every stake in stakes { stake.readings.size >= 2 }

  melt.points_of(stakes.filter(stake => stake.is_on), assumed).filter(other => other.id != id)
}

proof fn off_leaves_the_others(stakes: [Stake], assumed: Assumptions, id: Int) {
  require every stake in stakes { stake.readings.size >= 2 }
  claim melt.points_of(on_if_switched(stakes, id, false), assumed)
    == other_points(stakes, assumed, id)

  if stakes.size > 0 {
    off_leaves_the_others(stakes[..stakes.size - 1], assumed, id)
  }
}

proof fn on_adds_its_point(stakes: [Stake], assumed: Assumptions, stake: Stake, point: Point) {
  require stakes.all_distinct(it => it.id)
    and every it in stakes { it.readings.size >= 2 and (it.id != stake.id or it == stake) }
  require stake.readings.size >= 2 and melt.point_of(stake, assumed) == some(point)
  claim is_permutation(
    melt.points_of(on_if_switched(stakes, stake.id, true), assumed),
    other_points(stakes, assumed, stake.id) + if stakes.has(stake) { [point] } else { [] },
  )

  if stakes.size > 0 {
    on_adds_its_point(stakes[..stakes.size - 1], assumed, stake, point)
  }
}

proof fn influences_differ(points: [Point], in_use: [Point], bands: Bands, chosen: Method) {
  require points.all_distinct(point => point.id)
  claim points
    .filter_map(point => ranking.influence_of(point, in_use, bands, chosen))
    .all_distinct(influence => influence.stake)

  if points.size > 0 {
    influences_differ(points[..points.size - 1], in_use, bands, chosen)
  }
}

pub proof fn switched_points(
  was: [Stake],
  now: [Stake],
  assumed: Assumptions,
  id: Int,
  is_on: Bool,
) {
  require now.size == was.size and every i, stake in was {
    stake.readings.size >= 2
      and now[i] == Stake { ..stake, is_on: if stake.id == id { is_on } else { stake.is_on } }
  }

  claim melt.points_of(now.filter(stake => stake.is_on), assumed)
    == melt.points_of(on_if_switched(was, id, is_on), assumed)

  if was.size > 0 {
    switched_points(was[..was.size - 1], now[..now.size - 1], assumed, id, is_on)
  }
}
