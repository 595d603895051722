import ./changes { Change }
import ./examples { example_after }
import ./explain
import ./readings { Length, Meters, Reading }
import ./sample
import ./survey { Area, Bands, Stake, Survey }

fn lengths_behind(figure: Figure) -> Set<Figure> {
  var lengths = Set<Figure>()
  for source in behind(Working(sample.survey()), figure) {
    if source is :found(_, _) | :fresh(_, _) { lengths.add(source) }
  }

  lengths
}

test "a lowering rests on both ends of each hole, and not on the readings between" {
  expect lengths_behind(:lowering(1))
    == Set.of([Figure.found(1, 0), :found(1, 2), :fresh(1, 2), :found(1, 3)])
}

test "an estimated band rests on its neighbors, and not on the stake that was lost in it" {
  expect lengths_behind(:contribution(5))
    == Set.of([Figure.found(5, 0), :found(5, 3), :found(7, 0), :found(7, 3)])
}

test "a stake whose ground has no area is behind its band, but not behind the answer" {
  working = Working(example_after([:set_area(0, 0)]))
  expect behind(working, :band_loss(0)).has(:found(1, 0))
  expect not behind(working, :loss).has(:found(1, 0))
}

test "a stake's stand-ins are the nearest ones in use" {
  expect [1, 4, 5, 7].filter_map(id => absence_of(Working(sample.survey()), id))
    == [:ground_taken([2]), :ground_taken([3, 5]), :ground_taken([4, 7]), :ground_taken([5])]
}

test "a reading is behind a band just if changing it changes that band" {
  before = Working(sample.survey())
  stake = before.survey.stakes[each(0..7)]
  visit = each(0..4)
  found = stake.readings[visit].found else return
  after = Working(changes.changed(before.survey, :set_found(stake.id, visit, found + 0.10)))
  for band in 0..8 {
    has_moved = before.coverage.map(it => it.bands[band].loss_mm)
      != after.coverage.map(it => it.bands[band].loss_mm)
    expect behind(before, :band_loss(band)).has(:found(stake.id, visit)) == has_moved
  }
}

// Stakes stand 50 m apart, from well below the glacier to well above it, so that they often share
// an elevation or cover no ground. One past the top rung has no elevation.
type Rung = Int where -8 <= it <= 9
type Call = read | missed | reset | reset_undone
data Sketch { rung: Rung, is_off: Bool, calls: [(Call, u8); 4] }

fn sketched_readings(calls: [(Call, u8)]) -> List<Reading> {
  var exposed = 0
  List.filled_by(calls.size, visit => {
    (call, extra_cm) = calls[visit]
    exposed += 150 + Int(extra_cm)
    found = Length(Meters.units(exposed))
    if call == :reset { exposed = 30 }
    match call {
      :read => Reading { found }
      :missed => Reading {}
      :reset => Reading { found, is_reset: true, fresh: 0.30 }
      // Before the last visit this leaves the stake out, so it's kept rare there.
      :reset_undone if visit < calls.size - 1 and extra_cm % 4 != 3 => Reading { found }
      :reset_undone => Reading { found, fresh: 0.30 }
    }
  })
}

fn sketched(sketches: [Sketch], empty_band: u8) -> Working {
  stakes = List.filled_by(sketches.size, id => {
    Sketch { rung, is_off, calls } = sketches[id]
    Stake {
      id,
      name: "S{id}",
      elevation: if rung == 9 { none } else { 2200 + 50 * rung },
      readings: sketched_readings(calls),
      is_on: not is_off,
    }
  })

  var areas: List<Area?> = [2, 1, 2]
  areas.insert(empty_band % 4, 0)
  Working(Survey {
    ..sample.survey(),
    density: 1000,
    stakes,
    bands: Bands { foot: 2000, height: 100, areas },
  })
}

fn shown(working: Working, figure: Figure) -> Text? { explain.explain(working, figure)?.value }

// Each figure that can be touched, with what it lights.
fn lighting(working: Working) -> List<(Figure, Set<Figure>)> {
  var figures: List<Figure> = [:total_area, :loss, :volume, :loss_all_on, :shift_from_all_on]
  for band in 0..working.survey.bands.areas.size {
    figures += [:band_loss(band), :share(band), :contribution(band)]
  }

  for id in working.survey.stakes.map(it => it.id) {
    figures += [:leg(id, 0), :leg(id, 1), :leg(id, 2), :lowering(id), :water(id)]
    figures += [:ground(id), :loss_without(id), :shift(id)]
  }

  figures.filter(it => shown(working, it) is not none).map(it => (it, behind(working, it)))
}

// 1.20 m divides evenly among five stakes or fewer, quarters of a band and fifths of the area. So
// rounding can neither hide a move nor make one.
fn longer_lengths(stake: Stake) -> List<(Figure, Change)> {
  var edits = List<(Figure, Change)>()
  for visit, reading in stake.readings {
    if reading.found is some(length) {
      edits.push((:found(stake.id, visit), :set_found(stake.id, visit, length + 1.20)))
    }

    if reading.fresh is some(length) {
      edits.push((:fresh(stake.id, visit), :set_fresh(stake.id, visit, length + 1.20)))
    }
  }

  edits
}

test "every figure lights just the lengths that move it" (sketches: [Sketch; 5], empty_band: u8) {
  before = sketched(sketches, empty_band)
  figures = lighting(before)
  for (length, change) in before.survey.stakes.flat_map(longer_lengths) {
    after = Working(changes.changed(before.survey, change))
    moved = figures.map(it => it.0).filter(it => shown(after, it) != shown(before, it))
    expect figures.filter(it => it.1.has(length)).map(it => it.0) == moved
  }
}

test "every figure lights the density and the areas that move it" (
  sketches: [Sketch; 5],
  empty_band: u8,
) {
  before = sketched(sketches, empty_band)
  figures = lighting(before)
  var edits = List.filled_by(4, band => (Figure.area(band), Change.set_area(band, 7)))
  edits.push((:density, :set_density(500)))
  for (entry, change) in edits {
    after = Working(changes.changed(before.survey, change))
    for (figure, lit) in figures {
      expect lit.has(entry) or shown(after, figure) == shown(before, figure)
    }
  }
}

test "an elevation lights for the ground that it moves, and wherever its stake is weighed" (
  sketches: [Sketch; 5],
  empty_band: u8,
) {
  before = sketched(sketches, empty_band)
  figures = lighting(before)
  for stake in before.survey.stakes {
    elevation = stake.elevation else continue
    after = Working(changes.changed(before.survey, :set_elevation(stake.id, elevation + 20)))
    for (figure, lit) in figures {
      is_lit = lit.has(:elevation(stake.id))
      expect match figure {
        :leg(_, _) | :lowering(_) | :water(_) => not is_lit
        :ground(_) => is_lit or shown(after, figure) == shown(before, figure)
        else => is_lit == lit.has(:water(stake.id))
      }
    }
  }
}

// A line is fitted to all of the stakes, so long as they span at least 100 m.
fn fitted_to(points: [Point]) -> Set<Int>? {
  if not points.any(low => points.any(it => it.elevation - low.elevation >= 100)) { return none }
  Set.of(points.map(it => it.id))
}

test "a figure from a line lights just its stakes, and any other what the nearest stake's does" (
  sketches: [Sketch; 5],
  empty_band: u8,
) {
  nearest = sketched(sketches, empty_band)
  working = Working(changes.changed(nearest.survey, :choose_method(:line)))
  (usable, in_use) = (melt.usable_points(working.survey), melt.points_in_use(working.survey))
  for (figure, lit) in lighting(working) {
    stakes = match figure {
      :band_loss(_) | :contribution(_) | :loss | :volume => fitted_to(in_use)
      :loss_without(id) => fitted_to(in_use.filter(it => it.id != id))
      :shift(id) => fitted_to(usable.filter(it => it.id == id or in_use.has(it)))
      :loss_all_on | :shift_from_all_on => fitted_to(usable)
      else => none
    }

    expect if stakes is some(ids) { lights_just(lit, ids) } else { lit == behind(nearest, figure) }
  }

  for point in usable {
    others = fitted_to(in_use.filter(it => it.id != point.id))
    expect (shown(working, :misfit(point.id)) is none) == (others is none)
    var judged = others else continue
    judged.add(point.id)
    expect [working, nearest].all(it => lights_just(behind(it, :misfit(point.id)), judged))
  }

  ids = fitted_to(in_use) else return
  expect [working, nearest].all(it => lights_just(behind(it, :gradient), ids))
  expect not behind(working, :gradient).has(:total_area)
  expect lights_just(behind(nearest, :other_loss), ids)
  expect [0, 1, 2, 3, 4].all(id => {
    behind(working, :other_loss).has(:water(id)) == behind(nearest, :loss).has(:water(id))
  })
}

fn lights_just(lit: Set<Figure>, ids: Set<Int>) -> Bool {
  [0, 1, 2, 3, 4].all(
    id => [Figure.water(id), :elevation(id)].all(it => lit.has(it) == ids.has(id))
  )
}
