// How each kind of number is written on the page.
import ./readings { Meters }
import ./survey { Bands, Method, Stake, Survey, Thousandths }

const months = ["Jan", "Feb", "Mar", "Apr", "May", "Jun", "Jul", "Aug", "Sep", "Oct", "Nov", "Dec"]

pub fn from_cm(cm: Int) -> Text { Meters.units(cm).text() }
pub fn from_mm(mm: Int) -> Text { Thousandths.units(mm).text() }
pub fn area(thousandths: Int) -> Text { Thousandths.units(thousandths).text() }
pub fn elevation(stake: Stake) -> Text { stake.elevation.map(it => "{it}") else "" }
pub fn percent(fraction: F64) -> Text { "{(fraction * 100.0).to_fixed(1)}%" }
pub fn method(which: Method) -> Text { which.label.lower_ascii() }
pub fn band(bands: Bands, index: Size) -> Text { "{bands.low(index)}–{bands.high(index)} m" }

pub fn visit(survey: Survey, index: Size) -> Text {
  date = survey.visits[index]
  is_one_year = survey.visits.first()?.year == survey.visits.last()?.year
  year = if is_one_year { "" } else { " {date.year}" }
  "{date.day} {months[date.month - 1]}{year}"
}

pub fn shift(mm: Int) -> Text {
  sign = if mm > 0 { "+" } else if mm < 0 { "−" } else { "" }
  "{sign}{from_mm(mm.abs())}"
}

// A number that isn't a rounded figure, to enough places to check a sum by.
pub fn exact(number: F64, places: Int) -> Text { number.to_fixed(places).replace("-", "−") }

pub fn list(names: [Text]) -> Text {
  if names.size <= 2 { return names.join(" and ") }
  "{names[..names.size - 1].join(", ")} and {names[names.size - 1]}"
}

expect list(["S1", "S2", "S3"]) == "S1, S2 and S3"
expect [shift(194), shift(-7), shift(0)] == ["+0.194", "−0.007", "0.000"]
