part of melt

pub proof fn points_differ(stakes: [Stake], density: Density, error: ReadingError) {
  require stakes.all_distinct(stake => stake.id)
  require every stake in stakes { stake.readings.size >= 2 }
  claim points_of(stakes, density, error).all_distinct(point => point.id)

  if stakes.size > 0 { points_differ(stakes[..stakes.size - 1], density, error) }
}
