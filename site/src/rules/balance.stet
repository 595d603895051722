// From the stakes' losses to the whole glacier's, band by band.
import ./fit { Line }
import ./ground
import ./means
import ./melt { Point }
import ./method
import ./survey { Bands, Method }

part proofs/balance

// The ground that one stake covers. Stakes at the same elevation share theirs, and are averaged.
pub data Reach { low: Int, high: Int, stakes: List<Int>, water_mm: Int }

// A band is measured if it has a stake in use. Otherwise it's an estimate, from stakes on both
// sides of it or, less safely, on only one.
pub table Basis | label: Str {
  measured      | "measured"
  between       | "estimated"
  beyond        | "estimated, one side"
}

// `meters` says how much of the band's height lies in each reach. A band is held at zero where a
// line would have it gain.
pub data BandLoss { meters: List<Int>, basis: Basis, loss_mm: Int, is_held: Bool }

pub const held_label = "held at zero"

// Which stakes cover each band, and what it lost. None of this needs the areas. A line gives no
// stake any ground, so then there are no reaches.
pub type Coverage { pub readonly reaches: List<Reach>, pub readonly bands: List<BandLoss> }

pub type Balance {
  pub readonly coverage: Coverage,
  areas: List<Int>,
  pub readonly contributions_mm: List<Int>,
  pub readonly loss_mm: Int,
}
  claim @contributions_mm.size == @coverage.bands.size and @contributions_mm.sum() == @loss_mm

// A glacier that's been given no area at all has nothing to cover.
pub fn coverage_of(points: [Point], bands: Bands, chosen: Method) -> Coverage? {
  claim (result is none) == (points.is_empty() or method.has_zero_area(bands))
  claim if result is some(coverage) { is_coverage(coverage, points, bands, chosen) }

  if points.is_empty() or bands.total_area() == 0 { return none }
  match fit.method_for(points, chosen) {
    :nearest => from_nearest(points, bands)
    :line => read_from(try fit.line_through(points), bands)
  }
}

fn read_from(line: Line, bands: Bands) -> Coverage {
  claim is_from_line(result, line.points, bands)

  losses = List.filled_by(bands.areas.size, i => {
    value_mm = line.value_mm(bands.low(i), bands.high(i))
    basis = basis_of(line.points, bands, i)
    BandLoss { meters: [], basis, loss_mm: max(0, value_mm), is_held: value_mm < 0 }
  })

  Coverage { reaches: [], bands: losses }
}

fn from_nearest(points: [Point], bands: Bands) -> Coverage {
  proved require not points.is_empty()
  claim is_from_nearest(result, points, bands)

  levels = levels_of(points)
  borders = ground.borders(levels, bands.foot, bands.head())
  reaches =
    List.filled_by(levels.size, i => reach_at(points, levels[i], borders[i], borders[i + 1]))
  losses = List.filled_by(bands.areas.size, i => {
    band_loss(reaches, borders, bands.low(i), bands.high(i), basis_of(points, bands, i))
  })

  prove every i, band in losses { band.loss_mm == method.nearest_mm(points, bands, i) } by {
    walk_matches(points, reaches, bands.low(i), bands.high(i))
  }

  Coverage { reaches, bands: losses }
}

pub fn balance_of(points: [Point], bands: Bands, chosen: Method) -> Balance? {
  // One stake is enough for an answer. With none there's no answer, rather than a loss of zero.
  claim (result is none) == (points.is_empty() or not method.has_areas(bands))
  claim if result is some(balance) { is_coverage(balance.coverage, points, bands, chosen) }
  claim if result is some(balance) { coverage_of(points, bands, chosen) == some(balance.coverage) }
  claim result?.loss_mm == method.glacier_mm(points, bands, chosen)

  // No band is made to absorb the rounding: each gives its loss times its share, to within 1 mm.
  spec whole = method.whole_area(bands)
  claim if result is some(balance) {
    every i, part in balance.contributions_mm {
      (balance.coverage.bands[i].loss_mm * method.units(bands.areas[i]) - part * whole).abs()
        < whole
    }
  }

  areas = try bands.weights()
  coverage = try coverage_of(points, bands, chosen)

  // A steep line that's carried far enough gives more than an Int holds.
  volumes = List.filled_by(areas.size, i => i128(coverage.bands[i].loss_mm) * areas[i])
  prove every band, volume in volumes { volume == method.volume(points, bands, band, chosen) }
  contributions_mm = means.divide_each(volumes, areas.sum())
  loss_mm = means.nearest(volumes.sum(), areas.sum())
  Balance { coverage, areas, contributions_mm, loss_mm }
}

pub spec fn is_coverage(coverage: Coverage, points: [Point], bands: Bands, chosen: Method) -> Bool {
  if method.is_by_line(points, chosen) {
    is_from_line(coverage, points, bands)
  } else {
    is_from_nearest(coverage, points, bands)
  }
}

// No stake has ground. Each band has the line's value at its middle, unless that would be a gain.
spec fn is_from_line(coverage: Coverage, points: [Point], bands: Bands) -> Bool {
  coverage.reaches.is_empty()
    and coverage.bands.size == bands.areas.size
    and every i, band in coverage.bands {
      is_basis(band.basis, points, bands, i)
        and band.is_held == (method.line_mm(points, bands, i) < 0)
        and band.loss_mm == if band.is_held { 0 } else { method.line_mm(points, bands, i) }
    }
}

// Each meter of ground belongs to just the stakes that are nearest, and takes their loss. So each
// band's loss is just what a walk up it would give.
spec fn is_from_nearest(coverage: Coverage, points: [Point], bands: Bands) -> Bool {
  is_covered(coverage.reaches, bands)
    and (every reach in coverage.reaches { is_of_nearest(reach, points) })
    and coverage.bands.size == bands.areas.size
    and every i, band in coverage.bands {
      band.meters.sum() == bands.height
        and band.meters
          == coverage.reaches.map(reach => meters_within(reach, bands.low(i), bands.high(i)))
        and is_basis(band.basis, points, bands, i)
        and band.loss_mm == method.nearest_mm(points, bands, i)
        and not band.is_held
    }
}

// The reaches run from the glacier's foot to its head with no gap or overlap, and each has a stake.
pub spec fn is_covered(reaches: [Reach], bands: Bands) -> Bool {
  not reaches.is_empty()
    and reaches[0].low == bands.foot
    and reaches[reaches.size - 1].high == bands.head()
    and (every i in 1..reaches.size { reaches[i].low == reaches[i - 1].high })
    and every reach in reaches { reach.low <= reach.high and not reach.stakes.is_empty() }
}

pub spec fn is_of_nearest(reach: Reach, points: [Point]) -> Bool {
  every meter in reach.low..reach.high {
    reach.stakes == method.nearest_to(points, meter).map(point => point.id)
      and reach.water_mm == method.meter_mm(points, meter)
  }
}

pub spec fn meters_within(reach: Reach, low: Int, high: Int) -> Int {
  max(0, min(reach.high, high) - max(reach.low, low))
}

pub spec fn is_basis(basis: Basis, points: [Point], bands: Bands, band: Int) -> Bool {
  low = bands.foot + band * bands.height
  if any point in points { stands_in(point, bands, band) } { return basis == :measured }
  is_one_sided = (every point in points { point.elevation < low })
    or (every point in points { point.elevation > low })
  basis == if is_one_sided { Basis.beyond } else { Basis.between }
}

pub spec fn stands_in(point: Point, bands: Bands, band: Int) -> Bool {
  rise = point.elevation - bands.foot - band * bands.height
  0 <= rise < bands.height or (rise == bands.height and band == bands.areas.size - 1)
}

fn levels_of(points: [Point]) -> List<Int> {
  claim result.is_empty() == points.is_empty() and ground.is_ascending(result)
  claim every level in result {
    any point in points { point.elevation == level }
  }

  claim every point in points { result.has(point.elevation) }

  var levels = List<Int>()
  for point in points {
    if not levels.has(point.elevation) { levels.push(point.elevation) }
  }

  levels.sorted()
}

fn reach_at(points: [Point], level: Int, low: Int, high: Int) -> Reach {
  proved require any point in points { point.elevation == level }
  proved require every meter in low..high { method.is_nearest_level(points, level, meter) }
  claim result.low == low and result.high == high and not result.stakes.is_empty()
  claim is_of_nearest(result, points)

  here = points.filter(point => point.elevation == level)
  prove every meter in low..high { identical(method.nearest_to(points, meter), here) } by {
    filter_same(
      points,
      point => method.is_nearest_level(points, point.elevation, meter),
      point => point.elevation == level,
    )
  }

  water_mm = means.nearest(here.sum(point => point.water_mm), here.size)
  Reach { low, high, stakes: here.map(point => point.id), water_mm }
}

fn band_loss(reaches: [Reach], borders: [Int], low: Int, high: Int, basis: Basis) -> BandLoss {
  proved require ground.is_ascending(borders) and borders.size == reaches.size + 1
  proved require every i, reach in reaches {
    reach.low == borders[i] and reach.high == borders[i + 1]
  }

  claim low < high and result.loss_mm == method.rounded(weighted_mm(reaches, low, high), high - low)
  claim result.meters == reaches.map(reach => meters_within(reach, low, high))

  meters = ground.overlaps(borders, low, high)
  weighted = List.filled_by(reaches.size, i => meters[i] * reaches[i].water_mm)
  prove weighted == reaches.map(reach => meters_within(reach, low, high) * reach.water_mm)
  loss_mm = means.nearest(weighted.sum(), high - low)
  BandLoss { meters, basis, loss_mm, is_held: false }
}

fn basis_of(points: [Point], bands: Bands, band: Size) -> Basis {
  claim is_basis(result, points, bands, band)

  (low, high) = (bands.low(band), bands.high(band))

  // A stake on the edge between two bands stands in the upper one.
  highest = if band == bands.areas.size - 1 { high } else { high - 1 }
  if points.any(point => low <= point.elevation <= highest) { return :measured }
  has_below = points.any(point => point.elevation < low)
  has_above = points.any(point => point.elevation >= high)
  if has_below and has_above { :between } else { :beyond }
}

pub data Cover { reach: Reach, meters: Int }

// The reaches that lie in a band, each with how much of the band's height it has.
pub fn Coverage.covers(self, band: Size) -> List<Cover> {
  loss = @bands.get(band) else return []
  List
    .filled_by(@reaches.size, i => Cover { reach: @reaches[i], meters: loss.meters[i] })
    .filter(cover => cover.meters > 0)
}

pub fn Coverage.reach_of(self, stake: Int) -> Reach? {
  @reaches.first_where(reach => reach.stakes.has(stake))
}

// The fraction of the glacier's area that a stake stands for, which is its weight in the mean.
pub fn Balance.weight_of(self, stake: Int, bands: Bands) -> F64 {
  reaches = @coverage.reaches
  at = reaches.find_where(reach => reach.stakes.has(stake)) else return 0.0
  covered = List.filled_by(@areas.size, i => @coverage.bands[i].meters[at] * @areas[i])
  F64(covered.sum()) / F64(bands.height * @areas.sum() * reaches[at].stakes.size)
}
