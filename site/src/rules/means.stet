// Weighted means of whole numbers, rounded so that the parts that are shown add up to the whole.

// Whether `whole` is the nearest whole number to the quotient, with a half going up.
pub spec fn is_nearest(whole: Int, amount: Int, divisor: Int) -> Bool {
  -divisor <= 2 * (amount - whole * divisor) < divisor
}

pub fn nearest(amount: i128, divisor: Int) -> Int {
  require divisor > 0
  claim is_nearest(result, amount, divisor)

  Int((2 * amount + divisor).floor_div(2 * divisor))
}

// Divides each amount by `divisor`. To round each by itself could leave the column a few units away
// from its total. So all are rounded down, and the units left over go to those that lost the most.
pub fn divide_each(amounts: [i128], divisor: Int) -> List<Int> {
  require divisor > 0

  // The parts add up to the exact total, rounded once, and none is a whole unit from the truth.
  claim -divisor <= 2 * (amounts.sum() - result.sum() * divisor) < divisor
  claim result.size == amounts.size
  claim every i, part in result { -divisor < amounts[i] - part * divisor < divisor }

  var parts = List<Int>(), lost = List<Int>()
  for done, amount in amounts {
    invariant lost.sum() == amounts[..done].sum() - parts.sum() * divisor and lost.sum() >= 0

    parts.push(Int(amount.floor_div(divisor)))
    lost.push(Int(amount.floor_mod(divisor)))
  }

  while 2 * lost.sum() >= divisor {
    invariant lost.sum() == amounts.sum() - parts.sum() * divisor and 2 * lost.sum() >= -divisor
    invariant every i, part in parts {
      -divisor < lost[i] < divisor and lost[i] == amounts[i] - part * divisor
    }

    most = lost.max() else panic("something was lost")
    at = lost.find(most) else panic("the largest is in the list")
    parts[at] += 1
    lost[at] -= divisor
  }

  parts
}

expect [14, 15, 16].map(n => nearest(n, 10)) == [1, 2, 2]
expect divide_each([14, 14, 14], 10) == [2, 1, 1]
expect divide_each([16, 15, 17, 0], 10) == [2, 1, 2, 0]
expect divide_each([], 10) == []
