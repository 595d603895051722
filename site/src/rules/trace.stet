// Which figures each figure was worked out from, all the way back to what was written down.
import ./melt { Point }
import ./working { Working }

pub type Figure =
  | found(stake: Int, visit: Size)
  | fresh(stake: Int, visit: Size)
  | elevation(stake: Int)
  | area(band: Size)
  | density
  | leg(stake: Int, index: Size)
  | lowering(stake: Int)
  | water(stake: Int)
  | ground(stake: Int)
  | band_loss(band: Size)
  | total_area
  | share(band: Size)
  | contribution(band: Size)
  | loss
  | volume
  | loss_without(stake: Int)
  | shift(stake: Int)
  | loss_all_on
  | shift_from_all_on

// The figure itself, and everything that went into it.
pub fn behind(working: Working, figure: Figure) -> Set<Figure> {
  var reached = Set<Figure>(), waiting: List<Figure> = [figure]
  while waiting.pop() is some(next) {
    if reached.has(next) { continue }
    reached.add(next)
    waiting += sources(working, next) else []
  }

  reached
}

// Returns none for a figure that the working doesn't have.
fn sources(working: Working, figure: Figure) -> List<Figure>? {
  band_count = working.survey.bands.areas.size
  match figure {
    :found(_, _) | :fresh(_, _) | :elevation(_) | :area(_) | :density => []
    :leg(stake, index) => ends_of_leg(working, stake, index)
    :lowering(stake) =>
      List.filled_by((try working.melt(stake)).legs.size, i => Figure.leg(stake, i))
    :water(stake) => [:lowering(stake), :density]
    :ground(stake) => bounds_of_ground(working, stake)
    :band_loss(band) =>
      placed_waters((try working.balance).covers(band).flat_map(it => it.reach.stakes))
    :total_area => List.filled_by(band_count, band => Figure.area(band))
    :share(_) => [:total_area]
    :contribution(band) => [:band_loss(band), :share(band)]
    :loss => List.filled_by(band_count, band => Figure.contribution(band))
    :volume => [:loss]
    :loss_without(stake) => {
      others = melt.points_in_use(working.survey).map(it => it.id).filter(id => id != stake)
      placed_waters(others) + [Figure.total_area]
    }
    :shift(stake) => placed_waters(stand_ins(working, stake) + [stake]) + [Figure.total_area]
    :loss_all_on => placed_waters(working.ranking.map(it => it.stake)) + [Figure.total_area]
    :shift_from_all_on => [:loss, :loss_all_on]
  }
}

fn placed_waters(stakes: [Int]) -> List<Figure> {
  stakes.map(id => Figure.water(id)) + stakes.map(id => Figure.elevation(id))
}

fn ends_of_leg(working: Working, id: Int, index: Size) -> List<Figure>? {
  stake = try working.survey.stake(id)
  legs = (try working.melt(id)).legs
  leg = try legs.get(index)
  start: Figure = if stake.readings[leg.from].is_reset {
    :fresh(id, leg.from)
  } else {
    :found(id, leg.from)
  }

  [start, :found(id, leg.to)]
}

fn bounds_of_ground(working: Working, id: Int) -> List<Figure>? {
  reaches = (try working.balance).reaches
  at = try reaches.find_where(reach => reach.stakes.has(id))
  nearby = reaches[max(0, at - 1)..min(reaches.size, at + 2)].flat_map(reach => reach.stakes)
  nearby.map(stake => Figure.elevation(stake)) + [Figure.total_area]
}

// The stakes that cover this one's ground when it's off: any at its own elevation, or else the
// nearest below and above.
pub fn stand_ins(working: Working, id: Int) -> List<Int> {
  level = working.survey.stake(id)?.elevation else return []
  others = melt.points_in_use(working.survey).filter(point => point.id != id)
  levels = others.map(point => point.elevation)
  (below, above) = (levels.filter(it => it <= level).max(), levels.filter(it => it >= level).min())
  others
    .filter(point => point.elevation == below or point.elevation == above)
    .map(point => point.id)
}
