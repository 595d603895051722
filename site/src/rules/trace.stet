// Which figures each figure was worked out from, all the way back to what was written down.
import ./balance
import ./fit { Line }
import ./melt { Point }
import ./survey { Bands, Method }
import ./working { Working }

pub type Figure =
  | found(stake: Int, visit: Size)
  | fresh(stake: Int, visit: Size)
  | elevation(stake: Int)
  | area(band: Size)
  | density
  | leg(stake: Int, index: Size)
  | lowering(stake: Int)
  | water(stake: Int)
  | ground(stake: Int)
  | gradient
  | band_loss(band: Size)
  | total_area
  | share(band: Size)
  | contribution(band: Size)
  | loss
  | other_loss
  | volume
  | loss_without(stake: Int)
  | shift(stake: Int)
  | misfit(stake: Int)
  | loss_all_on
  | shift_from_all_on

// The figure itself, and everything that went into it.
pub fn behind(working: Working, figure: Figure) -> Set<Figure> {
  var reached = Set<Figure>(), waiting: List<Figure> = [figure]
  while waiting.pop() is some(next) {
    if reached.has(next) { continue }
    reached.add(next)
    waiting += sources(working, next) else []
  }

  reached
}

// Returns none for a figure that the working doesn't have.
fn sources(working: Working, figure: Figure) -> List<Figure>? {
  bands = working.survey.bands
  band_count = bands.areas.size
  chosen = working.survey.chosen_method
  match figure {
    :found(_, _) | :fresh(_, _) | :elevation(_) | :area(_) | :density => []
    :leg(stake, index) => ends_of_leg(working, stake, index)
    :lowering(stake) =>
      List.filled_by((try working.melt(stake)).legs.size, i => Figure.leg(stake, i))
    :water(stake) => [:lowering(stake), :density]
    :ground(stake) => bounds_of_ground(working, stake)
    :gradient => placed_waters(stakes_of(try working.line))
    :band_loss(_) if working.method_in_use() == :line => [:gradient]
    :band_loss(band) =>
      placed_waters((try working.coverage).covers(band).flat_map(it => it.reach.stakes))
    :total_area => List.filled_by(band_count, band => Figure.area(band))
    :share(_) => [:total_area]
    :contribution(band) if working.method_in_use() == :line => [:band_loss(band), :share(band)]
    :contribution(band) if bands.areas.get(band) is some(some(area)) and area == 0 => [:share(band)]
    :contribution(band) => [:band_loss(band), :share(band)]
    :loss => List.filled_by(band_count, band => Figure.contribution(band))
    :other_loss => weighed_waters(weighed(working.in_use, [], bands, chosen.other()))
    :volume => [:loss]
    :loss_without(stake) => weighed_waters(weighed(working.others_in_use(stake), [], bands, chosen))
    :shift(stake) if line_with(working, stake) is some(line) => weighed_waters(stakes_of(line))
    :shift(stake) => {
      stretched = stand_ins(working, stake)
      weighed_waters(if stretched.is_empty() { [] } else { stretched + [stake] })
    }
    :misfit(stake) => placed_waters(working.others_in_use(stake).map(it => it.id) + [stake])
    :loss_all_on => weighed_waters(weighed(melt.usable_points(working.survey), [], bands, chosen))
    :shift_from_all_on =>
      weighed_waters(weighed(melt.usable_points(working.survey), working.in_use, bands, chosen))
  }
}

// A line rests on all of its stakes. Otherwise only those that are weighed differently count.
fn weighed(points: [Point], others: [Point], bands: Bands, chosen: Method) -> List<Int> {
  if fit.line_in_use(points, chosen) is some(line) { return stakes_of(line) }
  reweighed(points, others, bands)
}

fn stakes_of(line: Line) -> List<Int> { line.points.map(point => point.id) }

fn weighed_waters(stakes: [Int]) -> List<Figure> { placed_waters(stakes) + [Figure.total_area] }

fn placed_waters(stakes: [Int]) -> List<Figure> {
  stakes.map(id => Figure.water(id)) + stakes.map(id => Figure.elevation(id))
}

fn ends_of_leg(working: Working, id: Int, index: Size) -> List<Figure>? {
  stake = try working.survey.stake(id)
  legs = (try working.melt(id)).legs
  leg = try legs.get(index)
  start: Figure = if stake.readings[leg.from].is_reset {
    :fresh(id, leg.from)
  } else {
    :found(id, leg.from)
  }

  [start, :found(id, leg.to)]
}

fn bounds_of_ground(working: Working, id: Int) -> List<Figure>? {
  reaches = (try working.coverage).reaches
  at = try reaches.find_where(reach => reach.stakes.has(id))
  nearby = reaches[max(0, at - 1)..min(reaches.size, at + 2)].flat_map(reach => reach.stakes)
  nearby.map(stake => Figure.elevation(stake)) + [Figure.total_area]
}

// The line that gives the answer while this stake is on, if any does.
pub fn line_with(working: Working, id: Int) -> Line? {
  if working.survey.chosen_method != :line { return none }
  fit.line_through(working.others_in_use(id) + [try working.point(id)])
}

// Likewise while it's off.
pub fn line_without(working: Working, id: Int) -> Line? {
  fit.line_in_use(working.others_in_use(id), working.survey.chosen_method)
}

// By the nearest stake, the stakes that take over this one's ground when it's off. There are none
// if it has no ground.
pub fn stand_ins(working: Working, id: Int) -> List<Int> {
  point = working.point(id) else return []
  others = working.others_in_use(id)
  levels = others.map(it => it.elevation)
  below = levels.filter(it => it < point.elevation).max() else point.elevation
  above = levels.filter(it => it > point.elevation).min() else point.elevation

  // Each row of the ranking asks this, so it weighs only the neighbors.
  neighbors = others.filter(it => below <= it.elevation <= above)
  reweighed(neighbors, neighbors + [point], working.survey.bands)
}

// Those of `points` that have a different weight in their mean than in the mean of `others`.
fn reweighed(points: [Point], others: [Point], bands: Bands) -> List<Int> {
  (own, other) =
    (balance.balance_of(points, bands, :nearest), balance.balance_of(others, bands, :nearest))
  points
    .map(point => point.id)
    .filter(id => (own?.weight_of(id, bands) else 0.0) != (other?.weight_of(id, bands) else 0.0))
}
