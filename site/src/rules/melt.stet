// What each stake says about the season by itself: its lowering, and the water that stands for.
import ./means
import ./readings { Fault, Leg, ReadingError }
import ./survey { Assumptions, Stake, Survey, stakes_differ }

part proofs/melt

pub data Melt { legs: List<Leg>, lowering_cm: Int, water_mm: Int }
pub type Season = known(Melt) | unknown(Fault)

pub fn season_of(stake: Stake, assumed: Assumptions) -> Season {
  require stake.readings.size >= 2

  claim (result is :known(_)) == readings.legs_of(stake.readings, assumed.reading_error) succeeds
  claim if result is :known(melt) {
    melt.legs == readings.legs_of(stake.readings, assumed.reading_error)
      and melt.lowering_cm == melt.legs.sum(leg => leg.lowering_cm())
  }

  // The water is the depth of ice times its density, over water's 1000 kg/m³.
  claim if result is :known(melt) {
    means.is_nearest(melt.water_mm, 10 * melt.lowering_cm * assumed.density, 1000)
  }

  // A stake never gains ice, and never yields a greater depth of water than it lost of ice.
  claim if result is :known(melt) { 0 <= melt.water_mm <= 10 * melt.lowering_cm }

  legs = readings.legs_of(stake.readings, assumed.reading_error) catch fault {
    return :unknown(fault)
  }

  lowering_cm = legs.sum(leg => leg.lowering_cm())

  // A centimeter of ice at 900 kg/m³ melts to 9 mm of water.
  :known(Melt { legs, lowering_cm, water_mm: means.nearest(lowering_cm * assumed.density, 100) })
}

// A stake whose elevation and whole season are known. Only these reach the glacier's mean.
pub data Point { id: Int, elevation: Int, water_mm: Int }

// Any other stake is said to be left out, whether it's on or off.
pub spec fn is_usable(stake: Stake, error: ReadingError) -> Bool {
  stake.elevation is not none and readings.is_whole_season(stake.readings, error)
}

pub fn is_left_out(stake: Stake, error: ReadingError) -> Bool {
  require stake.readings.size >= 2
  claim result == not is_usable(stake, error)

  _ = readings.legs_of(stake.readings, error) catch _ { return true }
  stake.elevation is none
}

pub spec fn is_point_of(point: Point, stake: Stake, assumed: Assumptions) -> Bool {
  stake.readings.size >= 2
    and readings.is_whole_season(stake.readings, assumed.reading_error)
    and point.id == stake.id
    and stake.elevation is some(elevation)
    and point.elevation == elevation
    and means.is_nearest(
      point.water_mm,
      10 * readings.melted_cm(stake.readings) * assumed.density,
      1000,
    )
}

pub fn point_of(stake: Stake, assumed: Assumptions) -> Point? {
  require stake.readings.size >= 2

  // Many claims call this, and without this line they would have to assume that it returns.
  claim never panics
  claim (result is not none) == is_usable(stake, assumed.reading_error)
  claim if result is some(point) { is_point_of(point, stake, assumed) }

  :known(melt) = season_of(stake, assumed) else return none
  Point { id: stake.id, elevation: try stake.elevation, water_mm: melt.water_mm }
}

pub spec fn points_of(stakes: [Stake], assumed: Assumptions) -> List<Point> {
  require every stake in stakes { stake.readings.size >= 2 }

  stakes.filter_map(stake => point_of(stake, assumed))
}

// The stakes that have an elevation and a whole season, whether they're on or off.
pub fn usable_points(survey: Survey) -> List<Point> {
  claim result == points_of(survey.stakes, survey.assumed())

  survey.stakes.filter_map(stake => point_of(stake, survey.assumed()))
}

pub fn points_in_use(survey: Survey) -> List<Point> {
  claim result == points_of(survey.stakes.filter(stake => stake.is_on), survey.assumed())

  // A stake that's off, or that lacks a number it needs, has no value at all in the mean, and any
  // other has only the value that its own readings give.
  claim every point in result {
    any stake in survey.stakes { stake.is_on and is_point_of(point, stake, survey.assumed()) }
  }

  // No stake counts twice.
  claim result.all_distinct(point => point.id)

  // Every other stake is there.
  claim every stake in survey.stakes {
    if stake.is_on
        and season_of(stake, survey.assumed()) is :known(melt)
        and stake.elevation is some(elevation) {
      result.has(Point { id: stake.id, elevation, water_mm: melt.water_mm })
    }
  }

  proof stakes_differ(survey.stakes)
  proof points_differ(survey.stakes.filter(stake => stake.is_on), survey.assumed())
  survey.stakes.filter(stake => stake.is_on).filter_map(stake => point_of(stake, survey.assumed()))
}
