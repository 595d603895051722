import ./ground { Elevation }
import ./sample

fn numbered(stakes: [(Int, Int)]) -> List<Point> {
  List.filled_by(stakes.size, id => Point { id, elevation: stakes[id].0, water_mm: stakes[id].1 })
}

fn fitted(stakes: [(Int, Int)]) -> Line {
  line_through(numbered(stakes)) else panic("they should make a line")
}

test "the sample's line is the one that was worked out by hand" {
  line = line_through(melt.points_in_use(sample.survey())) else panic("there should be one")
  expect line.gradient_mm() == -585 and line.span() == 610
  expect line.value_mm(2400, 2500) == 4588 and line.value_mm(3100, 3200) == 496
}

test "a line needs stakes that span 100 m" {
  expect line_through([]) is none
  expect line_through(numbered([(2560, 9), (2659, 3), (2600, 5)])) is none
  expect fitted([(2560, 9), (2660, 3)]).gradient_mm() == -6
}

test "a half goes away from zero, and a band's middle may be on a half meter" {
  expect [fitted([(0, 0), (200, 1)]), fitted([(0, 1), (200, 0)])].map(it => it.gradient_mm())
    == [1, -1]
  expect [100, 300].map(at => fitted([(0, 1), (200, 0)]).value_mm(at, at)) == [1, -1]
  expect fitted([(0, 0), (100, 1000)]).value_mm(0, 5) == 25
}

test "stakes at one elevation each count once" {
  expect fitted([(0, 900), (0, 900), (100, 0), (200, 900)]).gradient_mm() == -82
}

test "stakes that lie on a line give it back, in any order" (
  elevations: List<Elevation>,
  rise: i8,
  at: Elevation,
) {
  line = line_through(numbered(elevations.map(x => (Int(x), 2_000_000 + x * rise)))) else return
  expect line.gradient_mm() == 100 * Int(rise) and line.value_mm(at, at) == 2_000_000 + at * rise
}

test "the line matches one that's worked out in floats, from the means" (
  stakes: List<(Elevation, u16)>,
  at: Elevation,
) {
  line = line_through(numbered(stakes.map(it => (Int(it.0), Int(it.1))))) else return
  mean_x = stakes.sum(it => F64(it.0)) / F64(stakes.size)
  mean_y = stakes.sum(it => F64(it.1)) / F64(stakes.size)
  rise = stakes.sum(it => (F64(it.0) - mean_x) * (F64(it.1) - mean_y))
    / stakes.sum(it => (F64(it.0) - mean_x) * (F64(it.0) - mean_x))
  expect (F64(line.gradient_mm()) - 100.0 * rise).abs() < 0.501
  expect (F64(line.value_mm(at, at)) - mean_y - rise * (F64(at) - mean_x)).abs() < 0.501
}

test "the most stakes, with the most water, can be read at the highest band" {
  line = fitted(List.filled(50, (0, 0)) + List.filled(50, (9000, 3_960_000)))
  expect line.value_mm(308_000, 309_000) == 135_740_000
}
