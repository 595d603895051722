// What the surveyor should know about her records, in words.
import ./fit
import ./format
import ./readings { Fault }
import ./survey { Bands, Stake, Survey }
import ./working { Working }

pub fn fault(survey: Survey, stake: Stake, found: Fault) -> Text {
  match found {
    :unmarked_reset =>
      "it has a new length on {format.list(unmarked_days(survey, stake))} with no reset marked"
    :no_start(visit) if stake.readings[visit].is_reset =>
      "it has no length after its reset on {format.visit(survey, visit)}"
    :no_end(visit) if stake.readings[visit].is_reset =>
      "it has no length before its reset on {format.visit(survey, visit)}"
    :no_start(visit) | :no_end(visit) => "it has no reading on {format.visit(survey, visit)}"
    :got_shorter(earlier, visit, by_cm) => "it's {by_cm} cm shorter on {format.visit(survey, visit)} than on {format.visit(survey, earlier)}"
  }
}

table advice(found: Fault) -> Str {
  :unmarked_reset            => " Mark the reset, or clear the new length."
  :got_shorter(_, _, _)      => " Was it reset, or misread?"
  :no_start(_) or :no_end(_) => ""
}

pub fn warning(working: Working, stake: Stake) -> Text? {
  bands = working.survey.bands
  if working.season(stake) is :unknown(found) {
    also = if stake.elevation is none { "it has no elevation, and " } else { "" }
    return "{stake.name} is left out: {also}{fault(working.survey, stake, found)}.{advice(found)}"
  }

  elevation = stake.elevation else return "{stake.name} is left out: it has no elevation."
  if bands.foot <= elevation <= bands.head() { return none }
  "{stake.name} stands outside the bands, which run from {bands.foot} to {bands.head()} m."
}

// Why the stakes in use make no line, if they don't.
pub fn no_line(working: Working) -> Text? {
  if working.line is not none { return none }
  need = "A line needs stakes that span at least {fit.least_span} m of elevation"
  elevations = working.in_use.map(point => point.elevation)
  (some(lowest), some(highest)) =
    (elevations.min(), elevations.max()) else return "{need}, and none is in use."
  if elevations.size == 1 { return "{need}, and only one is in use." }
  "{need}, and those in use span {highest - lowest} m."
}

// What to beware of in the line, once it's chosen.
pub fn line_warnings(working: Working) -> List<Text> {
  if working.survey.chosen_method != :line { return [] }
  if no_line(working) is some(why) { return ["The nearest stake is being used instead. {why}"] }
  line = working.line else return []
  if working.coverage is none { return [] }

  var warnings = List<Text>()
  if line.gradient_mm() > 0 {
    warnings.push("By this line, loss rises with height, though ice usually melts less higher up.")
  }

  bands = working.survey.bands
  for (end, meters) in [
    ("bottom", line.lowest - bands.foot),
    ("top", bands.head() - line.highest),
  ] {
    if meters > line.span() {
      warnings.push(
        "The bands run {meters} m past the {end} stake, while the stakes span {line.span()} m."
      )
    }
  }

  warnings
}

// Asks for the areas that are missing, and names up to `most` of their bands.
pub fn missing_areas(bands: Bands, most: Size) -> Text? {
  var names = List<Text>()
  for band, area in bands.areas {
    if area is none { names.push(format.band(bands, band)) }
  }

  if names.is_empty() { return none }
  if names.size > most {
    names = names[..most] + ["{names.size - most} more, in step 3"]
  }

  "Give the {if names.size == 1 { "area" } else { "areas" }} of {format.list(names)}."
}

// Names each of the stake's forgiven readings, if it has any.
pub fn short_readings(survey: Survey, stake: Stake) -> Text? {
  shortfalls = readings.forgiven(stake.readings, survey.reading_error)
  if shortfalls.is_empty() { return none }
  format.list(shortfalls.map(it => "{it.cm} cm short on {format.visit(survey, it.visit)}"))
}

// The days inside a leg on which the stake wasn't read.
pub fn bridged_days(survey: Survey, stake: Stake) -> List<Text> {
  var days = List<Text>()
  for visit in 1..stake.readings.size - 1 {
    if stake.readings[visit].found is none { days.push(format.visit(survey, visit)) }
  }

  days
}

fn unmarked_days(survey: Survey, stake: Stake) -> List<Text> {
  var days = List<Text>()
  for visit in 0..stake.readings.size - 1 {
    if stake.readings[visit].is_unmarked_reset() { days.push(format.visit(survey, visit)) }
  }

  days
}
