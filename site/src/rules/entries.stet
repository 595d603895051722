// Turns what's typed in a number's field into an edit, or says what the field wants instead.
import ./changes { Change }
import ./ground { Elevation }
import ./readings { Length, Meters, ReadingError }
import ./survey { Area, BandHeight, Density, Thousandths }

pub type Field =
  | found(stake: Int, visit: Size)
  | fresh(stake: Int, visit: Size)
  | elevation(stake: Int)
  | area(band: Size)
  | density
  | reading_error
  | foot
  | band_height

// Anywhere that an entry can be typed. A name is passed to the rules as it is.
pub type Place = number(Field) | stake_name(stake: Int) | glacier_name

pub table advice(field: Field) -> Str {
  :found(_, _) or :fresh(_, _) => "Give the length in meters, from 0 to 20, such as 1.25."
  :elevation(_) or :foot       => "Give the elevation in whole meters, from 0 to 9000."
  :area(_)                     => "Give the area in km², from 0 to 10000, such as 0.325."
  :density                     => "Give the density in whole kg/m³, from 300 to 1000."
  :reading_error               => "Give the reading error in whole centimeters, from 0 to 10."
  :band_height                 => "Give the height in whole meters, from 5 to 1000."
}

// A blank length, elevation or area is a missing one. No other field may be blank.
pub fn change_for(field: Field, typed: Str) -> Change? {
  claim if result is some(change) { is_edit_of(change, field) }
  claim (result is some(
    :set_found(_, _, none) | :set_fresh(_, _, none) | :set_elevation(_, none) | :set_area(_, none)
  ))
    == (typed.trim().is_empty() and field is :found(_, _) | :fresh(_, _) | :elevation(_) | :area(_))

  text = with_point(typed.trim())
  match field {
    :found(stake, visit) if text.is_empty() => :set_found(stake, visit, none)
    :fresh(stake, visit) if text.is_empty() => :set_fresh(stake, visit, none)
    :elevation(stake) if text.is_empty() => :set_elevation(stake, none)
    :area(band) if text.is_empty() => :set_area(band, none)
    :found(stake, visit) => :set_found(stake, visit, try Length.of(try Meters.read(text)))
    :fresh(stake, visit) => :set_fresh(stake, visit, try Length.of(try Meters.read(text)))
    :elevation(stake) => :set_elevation(stake, try Elevation.of(try text.to_int()))
    :area(band) => :set_area(band, try Area.of(try Thousandths.read(text)))
    :density => :set_density(try Density.of(try text.to_int()))
    :reading_error => :set_reading_error(try ReadingError.of(try text.to_int()))
    :foot => :set_foot(try Elevation.of(try text.to_int()))
    :band_height => :set_band_height(try BandHeight.of(try text.to_int()))
  }
}

spec fn is_edit_of(change: Change, field: Field) -> Bool {
  match change {
    :set_found(stake, visit, _) => field == :found(stake, visit)
    :set_fresh(stake, visit, _) => field == :fresh(stake, visit)
    :set_elevation(stake, _) => field == :elevation(stake)
    :set_area(band, _) => field == :area(band)
    :set_density(_) => field == :density
    :set_reading_error(_) => field == :reading_error
    :set_foot(_) => field == :foot
    :set_band_height(_) => field == :band_height
    else => false
  }
}

// A comma is a decimal mark, unless it could just as well mark thousands, as in 1,250.
fn with_point(text: Str) -> Text {
  (whole, some(fraction)) = text.cut(',') else return text
  if fraction.size == 3 and whole != "0" { text } else { "{whole}.{fraction}" }
}

expect change_for(:found(1, 0), " 2,31 ") == Change.set_found(1, 0, 2.31)
expect change_for(:fresh(1, 0), " ") == Change.set_fresh(1, 0, none)
expect change_for(:found(1, 0), "2.315") is none
expect change_for(:area(0), "0,325") == Change.set_area(0, 0.325)
expect change_for(:area(0), "1,250") is none
expect change_for(:elevation(1), "") == Change.set_elevation(1, none)
expect change_for(:elevation(1), "0") == Change.set_elevation(1, 0)
expect change_for(:area(0), "") == Change.set_area(0, none)
expect change_for(:area(0), "0") == Change.set_area(0, 0)

expect [Field.density, :reading_error, :foot, :band_height].all(
  field => change_for(field, "") is none
)

expect change_for(:density, "0.9") is none

test "a mark that stands for no reading is never taken for a length of zero" {
  expect change_for(:found(1, 0), each("-", "—", ".", ",", "+", "?", "n/a", "NaN")) is none
}

test "a length or an area can be typed just as it's shown" (length: Length, area: Area) {
  expect change_for(:found(1, 2), length.text()) == Change.set_found(1, 2, length)
  expect change_for(:fresh(1, 2), length.text()) == Change.set_fresh(1, 2, length)
  expect change_for(:area(2), area.text()) == Change.set_area(2, area)
}

test "a whole number is kept just as it's typed" (
  elevation: Elevation,
  density: Density,
  error: ReadingError,
  height: BandHeight,
) {
  expect change_for(:elevation(1), "{elevation}") == Change.set_elevation(1, elevation)
  expect change_for(:foot, "{elevation}") == Change.set_foot(elevation)
  expect change_for(:density, "{density}") == Change.set_density(density)
  expect change_for(:reading_error, "{error}") == Change.set_reading_error(error)
  expect change_for(:band_height, "{height}") == Change.set_band_height(height)
}
