// Each figure of the working as it's shown, with the sum that gives it.
import ./balance { Balance, Cover }
import ./fit { Line }
import ./format
import ./means
import ./readings { Leg }
import ./trace { Figure }
import ./working { Working }

pub data Explanation { title: Text, sum: Text, value: Text, unit: Text = "m w.e." }

// Returns none for what was only written down, and for a figure that can't be worked out.
pub fn explain(working: Working, figure: Figure) -> Explanation? {
  match figure {
    :found(_, _) | :fresh(_, _) | :elevation(_) | :area(_) | :density => none
    :leg(stake, index) => leg(working, stake, index)
    :lowering(stake) => lowering(working, stake)
    :water(stake) => water(working, stake)
    :ground(stake) => ground(working, stake)
    :gradient => gradient(try working.line)
    :band_loss(band) => band_loss(working, band)
    :total_area => total_area(working)
    :share(band) => share(working, band)
    :contribution(band) => contribution(working, band)
    :loss => loss("The glacier's loss", try working.balance)
    :other_loss => loss(
      "The loss by the {format.method(working.method_in_use.other())}",
      try working.other_balance,
    )
    :volume => volume(working)
    :loss_without(stake) => loss_without(working, stake)
    :shift(stake) => shift(working, stake)
    :misfit(stake) => misfit(working, stake)
    :loss_all_on => loss_all_on(working)
    :shift_from_all_on => shift_from_all_on(working)
  }
}

fn leg(working: Working, id: Int, index: Size) -> Explanation? {
  legs = (try working.melt(id)).legs
  hole = try legs.get(index)
  days = "{format.visit(working.survey, hole.from)} to {format.visit(working.survey, hole.to)}"
  Explanation {
    title: "Lowering at {working.names([id])}, {days}",
    sum: difference(hole),
    value: format.from_cm(hole.lowering_cm()),
    unit: "m of ice",
  }
}

fn difference(hole: Leg) -> Text {
  "{hole.end} − {hole.start}{if hole.is_held() { ", {balance.held_label}" } else { "" }}"
}

fn lowering(working: Working, id: Int) -> Explanation? {
  melt = try working.melt(id)
  legs = melt.legs.map(difference)
  Explanation {
    title: "Lowering at {working.names([id])}",
    sum: if legs.size == 1 { legs[0] } else { "({legs.join(") + (")})" },
    value: format.from_cm(melt.lowering_cm),
    unit: "m of ice",
  }
}

fn water(working: Working, id: Int) -> Explanation? {
  melt = try working.melt(id)
  Explanation {
    title: "Water equivalent at {working.names([id])}",
    sum: "{format.from_cm(melt.lowering_cm)} m of ice × {working.survey.density} ÷ 1000",
    value: format.from_mm(melt.water_mm),
  }
}

fn ground(working: Working, id: Int) -> Explanation? {
  balance = try working.balance
  reach = try balance.coverage.reach_of(id)
  sharing = if reach.stakes.size > 1 { " ÷ {reach.stakes.size} stakes" } else { "" }
  Explanation {
    title: "Ground that {working.names([id])} covers",
    sum: "The area from {reach.low} to {reach.high} m{sharing}",
    value: format.percent(balance.weight_of(id, working.survey.bands)),
    unit: "of the glacier",
  }
}

fn gradient(line: Line) -> Explanation {
  count = F64(line.points.size)
  (products, squares) = (F64(line.slope) / count / 1000.0, F64(line.divisor) / count)
  Explanation {
    title: "Gradient of the fitted line",
    sum: "100 × Σ(Δheight × Δwater) ÷ Σ(Δheight²), from the means of {line.points.size} stakes: "
      + "100 × {format.exact(products, 3)} ÷ {format.exact(squares, 1)}",
    value: format.shift(line.gradient_mm()),
    unit: "m w.e. per 100 m",
  }
}

fn band_loss(working: Working, band: Size) -> Explanation? {
  (coverage, bands) = (try working.coverage, working.survey.bands)
  loss_mm = (try coverage.bands.get(band)).loss_mm
  Explanation {
    title: "Loss at {format.band(bands, band)}",
    sum: match working.method_in_use {
      :line => line_term(try working.line, bands.low(band), bands.high(band))
      :nearest => coverage.covers(band).map(cover => cover_term(working, cover)).join(" + ")
    },
    value: format.from_mm(loss_mm),
  }
}

// The line runs through its stakes' mean water at their mean elevation. It isn't rounded, so its
// terms have more places than a figure has.
fn line_term(line: Line, low: Int, high: Int) -> Text {
  count = F64(line.points.size)
  mean_water = F64(line.points.sum(it => it.water_mm)) / count / 1000.0
  mean_elevation = F64(line.points.sum(it => it.elevation)) / count
  per_100_m = F64(line.slope) / F64(line.divisor) / 10.0
  middle = (F64(low + high) / 2.0).to_fixed((low + high) % 2)
  term = "The line at the band's middle: "
    + "{mean_water.to_fixed(4)} {if line.slope < 0 { "−" } else { "+" }} "
    + "{per_100_m.abs().to_fixed(6)} × ({middle} − {mean_elevation.to_fixed(3)}) ÷ 100"
  value_mm = line.value_mm(low, high)
  if value_mm < 0 { "{term} is {format.shift(value_mm)}, {balance.held_label}" } else { term }
}

fn cover_term(working: Working, cover: Cover) -> Text {
  names = working.names(cover.reach.stakes)
  source = if cover.reach.stakes.size > 1 { "mean of {names}" } else { names }
  part = "{cover.meters}/{working.survey.bands.height}"
  "{part} × {format.from_mm(cover.reach.water_mm)} ({source})"
}

fn total_area(working: Working) -> Explanation? {
  areas = try working.survey.bands.weights()
  Explanation {
    title: "The glacier's area",
    sum: areas.map(format.area).join(" + "),
    value: format.area(areas.sum()),
    unit: "km²",
  }
}

fn share(working: Working, band: Size) -> Explanation? {
  bands = working.survey.bands
  areas = try bands.weights()
  (area, total) = (try areas.get(band), areas.sum())
  if total == 0 { return none }
  Explanation {
    title: "Share of the area at {format.band(bands, band)}",
    sum: "{format.area(area)} ÷ {format.area(total)} km²",
    value: format.percent(F64(area) / F64(total)),
    unit: "of the glacier",
  }
}

fn contribution(working: Working, band: Size) -> Explanation? {
  balance = try working.balance
  bands = working.survey.bands
  areas = try bands.weights()
  (area, loss_mm) = (try areas.get(band), (try balance.coverage.bands.get(band)).loss_mm)
  shown_mm = balance.contributions_mm[band]
  is_nudged = shown_mm != means.nearest(loss_mm * area, areas.sum())
  Explanation {
    title: "Contribution of {format.band(bands, band)}",
    sum: "{format.from_mm(loss_mm)} × {format.area(area)} ÷ {format.area(areas.sum())} km²",
    value: format.from_mm(shown_mm),
    unit: if is_nudged {
      "m w.e., rounded the other way so that the bands add up"
    } else {
      "m w.e."
    },
  }
}

fn loss(title: Text, balance: Balance) -> Explanation {
  Explanation {
    title,
    sum: balance.contributions_mm.map(format.from_mm).join(" + "),
    value: format.from_mm(balance.loss_mm),
  }
}

fn volume(working: Working) -> Explanation? {
  (loss_mm, area) = ((try working.balance).loss_mm, try working.survey.bands.total_area())
  Explanation {
    title: "Water that left the glacier",
    sum: "{format.from_mm(loss_mm)} m × {format.area(area)} km²",
    value: (F64(loss_mm) * F64(area) / 1_000_000.0).to_fixed(2),
    unit: "million m³",
  }
}

fn loss_without(working: Working, id: Int) -> Explanation? {
  without = format.from_mm(try (try working.influence(id)).without_mm)
  Explanation {
    title: "The loss without {working.names([id])}",
    sum: (try words_without(working, id)).alone,
    value: without,
  }
}

fn shift(working: Working, id: Int) -> Explanation? {
  influence = try working.influence(id)
  without = format.from_mm(try influence.without_mm)
  how = (try words_without(working, id)).in_shift
  Explanation {
    title: "Shift without {working.names([id])}",
    sum: "{without} {how} − {format.from_mm(influence.with_mm)}",
    value: format.shift(try influence.shift_mm()),
  }
}

// How the loss without a stake was found, as that figure's own sum and as a part of its shift's.
data Wording { alone: Text, in_shift: Text }

fn words_without(working: Working, id: Int) -> Wording? {
  match try trace.absence_of(working, id) {
    :line_refitted(count) => Wording {
      alone: "The mean from the line through the other {count} stakes",
      in_shift: "with the line fitted to the rest",
    }
    :line_lost => Wording {
      alone: "The mean by the nearest stake, since the rest can't make a line",
      in_shift: "by the nearest stake (the rest can't make a line)",
    }
    :ground_taken(stand_ins) => Wording {
      alone: "The mean with its ground given to {working.names(stand_ins)}",
      in_shift: "with {working.names(stand_ins)} standing in",
    }
    :no_ground => Wording {
      alone: "The same mean, since it covers no ground",
      in_shift: "without it",
    }
  }
}

fn misfit(working: Working, id: Int) -> Explanation? {
  (point, line) = (try working.point(id), try fit.line_through(working.others_in_use(id)))
  value_mm = line.value_mm(point.elevation, point.elevation)
  held = if value_mm < 0 { ", {balance.held_label} from {format.shift(value_mm)}" } else { "" }
  Explanation {
    title: "Misfit of {working.names([id])}",
    sum: "{format.from_mm(point.water_mm)} − {format.from_mm(max(0, value_mm))} "
      + "(the line through {line.points.size} other stakes, at {point.elevation} m{held})",
    value: format.shift(try working.misfit_mm(id)),
  }
}

fn loss_all_on(working: Working) -> Explanation? {
  stakes = "all {working.ranking.size} stakes that have an elevation and a whole season"
  is_by_line = fit.method_for(working.usable, working.survey.chosen_method) == :line
  Explanation {
    title: "The loss with every stake on",
    sum: "The mean from {if is_by_line { "the line through " } else { "" }}{stakes}",
    value: format.from_mm(try working.all_on_mm),
  }
}

fn shift_from_all_on(working: Working) -> Explanation? {
  (now, all_on) = ((try working.balance).loss_mm, try working.all_on_mm)

  // Switching stakes off can lose a line, but never make one.
  is_mixed = working.method_in_use != fit.method_for(working.usable, working.survey.chosen_method)
  (how_now, how_all_on) = if is_mixed {
    (" by the nearest stake", " by the line")
  } else {
    ("", "")
  }

  Explanation {
    title: "Shift from the stakes that are off",
    sum: "{format.from_mm(now)} now{how_now} − {format.from_mm(all_on)}{how_all_on} with every stake on",
    value: format.shift(now - all_on),
  }
}
