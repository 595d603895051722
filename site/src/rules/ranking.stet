// How heavily the answer leans on each stake, found by working it out again without that one.
import ./balance
import ./melt { Point }
import ./method
import ./survey { Bands, Method }

// The glacier's loss with and without one stake. Without the only stake there's no answer.
pub data Influence { key stake: Int, with_mm: Int, without_mm: Int? }

pub fn Influence.shift_mm(self) -> Int? {
  claim (result is none) == (@without_mm is none)
  claim if result is some(shift) { @without_mm == some(@with_mm + shift) }

  (try @without_mm) - @with_mm
}

pub fn Influence.size_mm(self) -> Int { (@shift_mm() else 0).abs() }

// The other stakes stay as they are, so a stake has the same influence whether it's on or off.
pub fn influence_of(point: Point, in_use: [Point], bands: Bands, chosen: Method) -> Influence? {
  spec rest = in_use.filter(other => other.id != point.id)
  claim (result is not none) == method.has_areas(bands)
  claim if result is some(influence) {
    influence.stake == point.id
      and method.glacier_mm(rest + [point], bands, chosen) == some(influence.with_mm)
      and method.glacier_mm(rest, bands, chosen) == influence.without_mm
  }

  others = in_use.filter(other => other.id != point.id)
  Influence {
    stake: point.id,
    with_mm: (try balance.balance_of(others + [point], bands, chosen)).loss_mm,
    without_mm: balance.balance_of(others, bands, chosen)?.loss_mm,
  }
}

pub fn ranked(influences: [Influence]) -> List<Influence> {
  claim is_permutation(result, influences)
  claim is_ranked(result)

  influences.sorted_by(it => (it.without_mm is not none, -it.size_mm()))
}

// The largest shift is first, whichever way it goes. Ahead of it comes a stake that the whole
// answer rests on.
pub spec fn is_ranked(ranking: [Influence]) -> Bool {
  every i in 1..ranking.size {
    (above, below) = (ranking[i - 1], ranking[i])
    if above.without_mm is some(larger) {
      below.without_mm is some(smaller)
        and (larger - above.with_mm).abs() >= (smaller - below.with_mm).abs()
    }
  }
}
