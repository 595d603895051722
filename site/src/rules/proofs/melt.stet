part of melt

pub proof fn points_differ(stakes: [Stake], assumed: Assumptions) {
  require stakes.all_distinct(stake => stake.id)
  require every stake in stakes { stake.readings.size >= 2 }
  claim points_of(stakes, assumed).all_distinct(point => point.id)

  if stakes.size > 0 { points_differ(stakes[..stakes.size - 1], assumed) }
}
