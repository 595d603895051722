// Shares out the glacier's height, so that each meter of it belongs to the nearest stake.
import ./method

pub type Elevation = Int where 0 <= it <= 9000

pub spec fn is_ascending(numbers: [Int]) -> Bool {
  every later, number in numbers {
    every earlier in 0..later { numbers[earlier] <= number }
  }
}

// `levels` are the elevations that have stakes. The ground of level i runs from border i to
// border i + 1, so that neighbors can have neither a gap nor an overlap between them.
pub fn borders(levels: [Int], foot: Int, head: Int) -> List<Int> {
  require not levels.is_empty() and foot <= head
  proved require is_ascending(levels)

  // The whole glacier is covered.
  claim result.size == levels.size + 1 and is_ascending(result)
  claim result[0] == foot and result[levels.size] == head

  // No stake is nearer to the middle of a meter than the one that covers it. A tie goes uphill.
  claim every i, level in levels {
    every meter in result[i]..result[i + 1] {
      every other in levels { method.wins_meter(level, other, meter) }
    }
  }

  List.filled_by(levels.size + 1, i => {
    if i == 0 { return foot }
    if i == levels.size { return head }
    (levels[i - 1] + levels[i]).floor_div(2).clamp(foot, head)
  })
}

// How many meters of the band from `low` to `high` lie between each border and the next.
pub fn overlaps(edges: [Int], low: Int, high: Int) -> List<Int> {
  require not edges.is_empty() and edges[0] <= low <= high <= edges[edges.size - 1]
  proved require is_ascending(edges)

  claim result.size == edges.size - 1
  claim every i, meters in result {
    meters == max(0, min(edges[i + 1], high) - max(edges[i], low))
  }

  claim result.sum() == high - low

  var meters = List<Int>()
  for i in 1..edges.size {
    invariant meters.sum() == edges[i - 1].clamp(low, high) - low

    meters.push(edges[i].clamp(low, high) - edges[i - 1].clamp(low, high))
  }

  meters
}

expect borders([2450, 2650, 2700], 2400, 3000) == [2400, 2550, 2675, 3000]
expect borders([2450], 2400, 3000) == [2400, 3000]
expect borders([100, 200, 8000], 2400, 3000) == [2400, 2400, 3000, 3000]
expect overlaps([2400, 2550, 2675, 3000], 2600, 2700) == [0, 75, 25]
