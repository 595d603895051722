// Which figures each figure was worked out from, all the way back to what was written down.
import ./balance
import ./fit
import ./melt { Point }
import ./survey { Bands, Method }
import ./working { Working }

pub type Figure =
  | found(stake: Int, visit: Size)
  | fresh(stake: Int, visit: Size)
  | elevation(stake: Int)
  | area(band: Size)
  | density
  | leg(stake: Int, index: Size)
  | lowering(stake: Int)
  | water(stake: Int)
  | ground(stake: Int)
  | gradient
  | band_loss(band: Size)
  | total_area
  | share(band: Size)
  | contribution(band: Size)
  | loss
  | other_loss
  | volume
  | loss_without(stake: Int)
  | shift(stake: Int)
  | misfit(stake: Int)
  | loss_all_on
  | shift_from_all_on

// The figure itself, and everything that went into it.
pub fn behind(working: Working, figure: Figure) -> Set<Figure> {
  var reached = Set<Figure>(), waiting: List<Figure> = [figure]
  while waiting.pop() is some(next) {
    if reached.has(next) { continue }
    reached.add(next)
    waiting += sources(working, next) else []
  }

  reached
}

// Returns none for a figure that the working doesn't have.
fn sources(working: Working, figure: Figure) -> List<Figure>? {
  bands = working.survey.bands
  band_count = bands.areas.size
  chosen = working.survey.chosen_method
  match figure {
    :found(_, _) | :fresh(_, _) | :elevation(_) | :area(_) | :density => []
    :leg(stake, index) => ends_of_leg(working, stake, index)
    :lowering(stake) =>
      List.filled_by((try working.melt(stake)).legs.size, i => Figure.leg(stake, i))
    :water(stake) => [:lowering(stake), :density]
    :ground(stake) => bounds_of_ground(working, stake)
    :gradient => sources_of_points(ids((try working.line).points))
    :band_loss(band) => sources_of_band(working, band)
    :total_area => List.filled_by(band_count, band => Figure.area(band))
    :share(_) => [:total_area]
    :contribution(band) => sources_of_contribution(working, band)
    :loss => List.filled_by(band_count, band => Figure.contribution(band))
    :other_loss => sources_of_mean(working.in_use, bands, chosen.other())
    :volume => [:loss]
    :loss_without(stake) => sources_of_mean(working.others_in_use(stake), bands, chosen)
    :shift(stake) => sources_of_shift(working, stake)
    :misfit(stake) => sources_of_points(ids(working.others_in_use(stake)) + [stake])
    :loss_all_on => sources_of_mean(working.usable, bands, chosen)
    :shift_from_all_on => sources_of_mean(working.usable, bands, chosen, less: working.in_use)
  }
}

fn ids(points: [Point]) -> List<Int> { points.map(point => point.id) }

// A stake reaches a band or a line as its water at its elevation.
fn sources_of_points(stakes: [Int]) -> List<Figure> {
  stakes.map(id => Figure.water(id)) + stakes.map(id => Figure.elevation(id))
}

fn sources_of_band(working: Working, band: Size) -> List<Figure>? {
  match working.method_in_use {
    :line => [:gradient]
    :nearest =>
      sources_of_points((try working.coverage).covers(band).flat_map(it => it.reach.stakes))
  }
}

// A band with no area contributes nothing whatever it lost, but a line always lights whole.
fn sources_of_contribution(working: Working, band: Size) -> List<Figure>? {
  has_no_area = (try working.survey.bands.areas.get(band))?.units == 0
  match working.method_in_use {
    :line => [:band_loss(band), :share(band)]
    :nearest => if has_no_area { [:share(band)] } else { [:band_loss(band), :share(band)] }
  }
}

// What's behind the mean of `points`, or behind that less the mean of some of them. A line rests on
// all of its stakes. By the nearest stake, one that has the same ground in both cancels out.
fn sources_of_mean(
  points: [Point],
  bands: Bands,
  chosen: Method,
  less: [Point] = [],
) -> List<Figure> {
  stakes = match fit.method_for(points, chosen) {
    :line => ids(points)
    :nearest => whose_ground_differs(points, less, bands)
  }

  sources_of_points(stakes) + [Figure.total_area]
}

fn sources_of_shift(working: Working, id: Int) -> List<Figure>? {
  stakes: List<Int> = match try absence_of(working, id) {
    :line_refitted(_) | :line_lost => ids(working.others_in_use(id)) + [id]
    :ground_taken(by) => by + [id]
    :no_ground => []
  }

  sources_of_points(stakes) + [Figure.total_area]
}

fn ends_of_leg(working: Working, id: Int, index: Size) -> List<Figure>? {
  stake = try working.survey.stake(id)
  legs = (try working.melt(id)).legs
  leg = try legs.get(index)
  start: Figure = if stake.readings[leg.from].is_reset {
    :fresh(id, leg.from)
  } else {
    :found(id, leg.from)
  }

  [start, :found(id, leg.to)]
}

fn bounds_of_ground(working: Working, id: Int) -> List<Figure>? {
  reaches = (try working.coverage).reaches
  at = try reaches.find_where(reach => reach.stakes.has(id))
  nearby = reaches[max(0, at - 1)..min(reaches.size, at + 2)].flat_map(reach => reach.stakes)
  nearby.map(stake => Figure.elevation(stake)) + [Figure.total_area]
}

// How the answer is found without one stake. The first two are for an answer that a line gives
// while it's on, and the others for one that the nearest stake gives.
pub type Absence =
  | line_refitted(stake_count: Size)
  | line_lost
  | ground_taken(stand_ins: List<Int>)
  | no_ground

// Returns none for a stake that's left out.
pub fn absence_of(working: Working, id: Int) -> Absence? {
  (point, others) = (try working.usable.first_where(it => it.id == id), working.others_in_use(id))
  chosen = working.survey.chosen_method
  if fit.method_for(others, chosen) == :line { return :line_refitted(others.size) }
  if fit.method_for(others + [point], chosen) == :line { return :line_lost }
  stakes = stand_ins(point, others, working.survey.bands)
  if stakes.is_empty() { :no_ground } else { :ground_taken(stakes) }
}

// By the nearest stake, those of the others that take over this one's ground when it's off.
fn stand_ins(point: Point, others: [Point], bands: Bands) -> List<Int> {
  levels = others.map(it => it.elevation)
  below = levels.filter(it => it < point.elevation).max() else point.elevation
  above = levels.filter(it => it > point.elevation).min() else point.elevation

  // Each row of the ranking asks this, so it weighs only the neighbors.
  neighbors = others.filter(it => below <= it.elevation <= above)
  whose_ground_differs(neighbors, neighbors + [point], bands)
}

// By the nearest stake, those of `points` whose share of the area isn't what it is among `others`.
fn whose_ground_differs(points: [Point], others: [Point], bands: Bands) -> List<Int> {
  (own, other) =
    (balance.balance_of(points, bands, :nearest), balance.balance_of(others, bands, :nearest))
  ids(points)
    .filter(id => (own?.weight_of(id, bands) else 0.0) != (other?.weight_of(id, bands) else 0.0))
}
