// How heavily the answer leans on each stake, found by working it out again without that one.
import ./balance
import ./melt { Point }
import ./survey { Bands }

// The glacier's loss with and without one stake. Without the only stake there's no answer.
pub data Influence { key stake: Int, with_mm: Int, without_mm: Int? }

pub fn Influence.shift_mm(self) -> Int? { (try @without_mm) - @with_mm }
pub fn Influence.size_mm(self) -> Int { (@shift_mm() else 0).abs() }

// The other stakes stay as they are, so a stake has the same influence whether it's on or off.
pub fn influence_of(point: Point, in_use: [Point], bands: Bands) -> Influence? {
  others = in_use.filter(other => other.id != point.id)
  Influence {
    stake: point.id,
    with_mm: (try balance.balance_of(others + [point], bands)).loss_mm,
    without_mm: balance.balance_of(others, bands)?.loss_mm,
  }
}

pub fn ranked(influences: [Influence]) -> List<Influence> {
  // Every stake is listed once, with the largest shift first, whichever way it goes. Ahead of those
  // comes a stake that the whole answer rests on.
  claim is_permutation(result, influences)
  claim every i in 1..result.size {
    result[i - 1].without_mm is none
      or (result[i].without_mm is not none and result[i - 1].size_mm() >= result[i].size_mm())
  }

  influences.sorted_by(it => (it.without_mm is not none, -it.size_mm()))
}
