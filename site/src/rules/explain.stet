// Each figure of the working as it's shown, with the sum that gives it.
import ./balance { Cover }
import ./format
import ./means
import ./trace { Figure }
import ./working { Working }

pub data Explanation { title: Text, sum: Text, value: Text, unit: Text = "m w.e." }

// Returns none for what was only written down, and for a figure that can't be worked out.
pub fn explain(working: Working, figure: Figure) -> Explanation? {
  match figure {
    :found(_, _) | :fresh(_, _) | :elevation(_) | :area(_) | :density => none
    :leg(stake, index) => leg(working, stake, index)
    :lowering(stake) => lowering(working, stake)
    :water(stake) => water(working, stake)
    :ground(stake) => ground(working, stake)
    :band_loss(band) => band_loss(working, band)
    :total_area => total_area(working)
    :share(band) => share(working, band)
    :contribution(band) => contribution(working, band)
    :loss => loss(working)
    :volume => volume(working)
    :loss_without(stake) => loss_without(working, stake)
    :shift(stake) => shift(working, stake)
    :loss_all_on => loss_all_on(working)
    :shift_from_all_on => shift_from_all_on(working)
  }
}

fn leg(working: Working, id: Int, index: Size) -> Explanation? {
  legs = (try working.melt(id)).legs
  hole = try legs.get(index)
  days = "{format.visit(working.survey, hole.from)} to {format.visit(working.survey, hole.to)}"
  Explanation {
    title: "Lowering at {working.names([id])}, {days}",
    sum: "{hole.end} − {hole.start}",
    value: format.from_cm(hole.lowering_cm()),
    unit: "m of ice",
  }
}

fn lowering(working: Working, id: Int) -> Explanation? {
  melt = try working.melt(id)
  legs = melt.legs.map(hole => "{hole.end} − {hole.start}")
  Explanation {
    title: "Lowering at {working.names([id])}",
    sum: if legs.size == 1 { legs[0] } else { "({legs.join(") + (")})" },
    value: format.from_cm(melt.lowering_cm),
    unit: "m of ice",
  }
}

fn water(working: Working, id: Int) -> Explanation? {
  melt = try working.melt(id)
  Explanation {
    title: "Water equivalent at {working.names([id])}",
    sum: "{format.from_cm(melt.lowering_cm)} m of ice × {working.survey.density} ÷ 1000",
    value: format.from_mm(melt.water_mm),
  }
}

fn ground(working: Working, id: Int) -> Explanation? {
  balance = try working.balance
  reach = try balance.coverage.reach_of(id)
  sharing = if reach.stakes.size > 1 { " ÷ {reach.stakes.size} stakes" } else { "" }
  Explanation {
    title: "Ground that {working.names([id])} covers",
    sum: "The area from {reach.low} to {reach.high} m{sharing}",
    value: format.percent(balance.weight_of(id, working.survey.bands)),
    unit: "of the glacier",
  }
}

fn band_loss(working: Working, band: Size) -> Explanation? {
  coverage = try working.coverage
  Explanation {
    title: "Loss at {format.band(working.survey.bands, band)}",
    sum: coverage.covers(band).map(cover => cover_term(working, cover)).join(" + "),
    value: format.from_mm((try coverage.bands.get(band)).loss_mm),
  }
}

fn cover_term(working: Working, cover: Cover) -> Text {
  names = working.names(cover.reach.stakes)
  source = if cover.reach.stakes.size > 1 { "mean of {names}" } else { names }
  part = "{cover.meters}/{working.survey.bands.height}"
  "{part} × {format.from_mm(cover.reach.water_mm)} ({source})"
}

fn total_area(working: Working) -> Explanation? {
  areas = try working.survey.bands.weights()
  Explanation {
    title: "The glacier's area",
    sum: areas.map(format.area).join(" + "),
    value: format.area(areas.sum()),
    unit: "km²",
  }
}

fn share(working: Working, band: Size) -> Explanation? {
  bands = working.survey.bands
  areas = try bands.weights()
  (area, total) = (try areas.get(band), areas.sum())
  if total == 0 { return none }
  Explanation {
    title: "Share of the area at {format.band(bands, band)}",
    sum: "{format.area(area)} ÷ {format.area(total)} km²",
    value: format.percent(F64(area) / F64(total)),
    unit: "of the glacier",
  }
}

fn contribution(working: Working, band: Size) -> Explanation? {
  balance = try working.balance
  bands = working.survey.bands
  areas = try bands.weights()
  (area, loss_mm) = (try areas.get(band), (try balance.coverage.bands.get(band)).loss_mm)
  shown_mm = balance.contributions_mm[band]
  is_nudged = shown_mm != means.nearest(loss_mm * area, areas.sum())
  Explanation {
    title: "Contribution of {format.band(bands, band)}",
    sum: "{format.from_mm(loss_mm)} × {format.area(area)} ÷ {format.area(areas.sum())} km²",
    value: format.from_mm(shown_mm),
    unit: if is_nudged {
      "m w.e., rounded the other way so that the bands add up"
    } else {
      "m w.e."
    },
  }
}

fn loss(working: Working) -> Explanation? {
  balance = try working.balance
  Explanation {
    title: "The glacier's loss",
    sum: balance.contributions_mm.map(format.from_mm).join(" + "),
    value: format.from_mm(balance.loss_mm),
  }
}

fn volume(working: Working) -> Explanation? {
  (loss_mm, area) = ((try working.balance).loss_mm, try working.survey.bands.total_area())
  Explanation {
    title: "Water that left the glacier",
    sum: "{format.from_mm(loss_mm)} m × {format.area(area)} km²",
    value: (F64(loss_mm) * F64(area) / 1_000_000.0).to_fixed(2),
    unit: "million m³",
  }
}

fn loss_without(working: Working, id: Int) -> Explanation? {
  stand_ins = working.names(trace.stand_ins(working, id))
  Explanation {
    title: "The loss without {working.names([id])}",
    sum: if stand_ins.is_empty() {
      "The same mean, since it covers no ground"
    } else {
      "The mean with its ground given to {stand_ins}"
    },
    value: format.from_mm(try (try working.influence(id)).without_mm),
  }
}

fn shift(working: Working, id: Int) -> Explanation? {
  influence = try working.influence(id)
  without = format.from_mm(try influence.without_mm)
  stand_ins = working.names(trace.stand_ins(working, id))
  how = if stand_ins.is_empty() { "without it" } else { "with {stand_ins} standing in" }
  Explanation {
    title: "Shift without {working.names([id])}",
    sum: "{without} {how} − {format.from_mm(influence.with_mm)}",
    value: format.shift(try influence.shift_mm()),
  }
}

fn loss_all_on(working: Working) -> Explanation? {
  Explanation {
    title: "The loss with every stake on",
    sum: "The mean from all {working.ranking.size} stakes that have an elevation and a whole season",
    value: format.from_mm(try working.all_on_mm),
  }
}

fn shift_from_all_on(working: Working) -> Explanation? {
  (now, all_on) = ((try working.balance).loss_mm, try working.all_on_mm)
  Explanation {
    title: "Shift from the stakes that are off",
    sum: "{format.from_mm(now)} now − {format.from_mm(all_on)} with every stake on",
    value: format.shift(now - all_on),
  }
}
