// Which figures each figure was worked out from, all the way back to what was written down.
import ./balance
import ./melt { Point }
import ./survey { Bands }
import ./working { Working }

pub type Figure =
  | found(stake: Int, visit: Size)
  | fresh(stake: Int, visit: Size)
  | elevation(stake: Int)
  | area(band: Size)
  | density
  | leg(stake: Int, index: Size)
  | lowering(stake: Int)
  | water(stake: Int)
  | ground(stake: Int)
  | band_loss(band: Size)
  | total_area
  | share(band: Size)
  | contribution(band: Size)
  | loss
  | volume
  | loss_without(stake: Int)
  | shift(stake: Int)
  | loss_all_on
  | shift_from_all_on

// The figure itself, and everything that went into it.
pub fn behind(working: Working, figure: Figure) -> Set<Figure> {
  var reached = Set<Figure>(), waiting: List<Figure> = [figure]
  while waiting.pop() is some(next) {
    if reached.has(next) { continue }
    reached.add(next)
    waiting += sources(working, next) else []
  }

  reached
}

// Returns none for a figure that the working doesn't have.
fn sources(working: Working, figure: Figure) -> List<Figure>? {
  bands = working.survey.bands
  band_count = bands.areas.size
  match figure {
    :found(_, _) | :fresh(_, _) | :elevation(_) | :area(_) | :density => []
    :leg(stake, index) => ends_of_leg(working, stake, index)
    :lowering(stake) =>
      List.filled_by((try working.melt(stake)).legs.size, i => Figure.leg(stake, i))
    :water(stake) => [:lowering(stake), :density]
    :ground(stake) => bounds_of_ground(working, stake)
    :band_loss(band) =>
      placed_waters((try working.coverage).covers(band).flat_map(it => it.reach.stakes))
    :total_area => List.filled_by(band_count, band => Figure.area(band))
    :share(_) => [:total_area]
    :contribution(band) if bands.areas.get(band) is some(some(area)) and area == 0 => [:share(band)]
    :contribution(band) => [:band_loss(band), :share(band)]
    :loss => List.filled_by(band_count, band => Figure.contribution(band))
    :volume => [:loss]
    :loss_without(stake) => weighed_waters(reweighed(others_in_use(working, stake), [], bands))
    :shift(stake) => {
      stretched = stand_ins(working, stake)
      weighed_waters(if stretched.is_empty() { [] } else { stretched + [stake] })
    }
    :loss_all_on => weighed_waters(reweighed(melt.usable_points(working.survey), [], bands))
    :shift_from_all_on => {
      (usable, in_use) = (melt.usable_points(working.survey), melt.points_in_use(working.survey))
      weighed_waters(reweighed(usable, in_use, bands))
    }
  }
}

fn weighed_waters(stakes: [Int]) -> List<Figure> { placed_waters(stakes) + [Figure.total_area] }

fn placed_waters(stakes: [Int]) -> List<Figure> {
  stakes.map(id => Figure.water(id)) + stakes.map(id => Figure.elevation(id))
}

fn ends_of_leg(working: Working, id: Int, index: Size) -> List<Figure>? {
  stake = try working.survey.stake(id)
  legs = (try working.melt(id)).legs
  leg = try legs.get(index)
  start: Figure = if stake.readings[leg.from].is_reset {
    :fresh(id, leg.from)
  } else {
    :found(id, leg.from)
  }

  [start, :found(id, leg.to)]
}

fn bounds_of_ground(working: Working, id: Int) -> List<Figure>? {
  reaches = (try working.coverage).reaches
  at = try reaches.find_where(reach => reach.stakes.has(id))
  nearby = reaches[max(0, at - 1)..min(reaches.size, at + 2)].flat_map(reach => reach.stakes)
  nearby.map(stake => Figure.elevation(stake)) + [Figure.total_area]
}

// The stakes that take over this one's ground when it's off. There are none if it has no ground.
pub fn stand_ins(working: Working, id: Int) -> List<Int> {
  stake = working.survey.stake(id) else return []
  point = melt.point_of(stake, working.survey.density) else return []
  others = others_in_use(working, id)
  levels = others.map(it => it.elevation)
  below = levels.filter(it => it < point.elevation).max() else point.elevation
  above = levels.filter(it => it > point.elevation).min() else point.elevation

  // Each row of the ranking asks this, so it weighs only the neighbors.
  neighbors = others.filter(it => below <= it.elevation <= above)
  reweighed(neighbors, neighbors + [point], working.survey.bands)
}

fn others_in_use(working: Working, id: Int) -> List<Point> {
  melt.points_in_use(working.survey).filter(point => point.id != id)
}

// Those of `points` that have a different weight in their mean than in the mean of `others`.
fn reweighed(points: [Point], others: [Point], bands: Bands) -> List<Int> {
  (own, other) =
    (balance.balance_of(points, bands, :nearest), balance.balance_of(others, bands, :nearest))
  points
    .map(point => point.id)
    .filter(id => (own?.weight_of(id, bands) else 0.0) != (other?.weight_of(id, bands) else 0.0))
}
