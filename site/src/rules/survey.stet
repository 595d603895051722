// Everything that the surveyor wrote down. All else on the page is worked out from this.
import json { Json }
import time { Date }
import unicode
import ./ground { Elevation }
import ./method
import ./older_surveys { SurveyV1 }
import ./readings { Reading, ReadingError }

part proofs/survey

pub type Density = Int where 300 <= it <= 1000

pub type BandHeight = Int where 5 <= it <= 1000
pub type Thousandths = Decimal(3)
pub type Area = Thousandths where 0 <= it <= 10_000

// A stake's name has to fit on its tag in the profile.
pub const longest_name = 10
pub type StakeName = Text where 1 <= it.char_count() <= longest_name and it == unicode.trim(it)

pub data Stake {
  key id: Int,
  name: StakeName,
  elevation: Elevation?,
  readings: List<Reading>,
  is_on: Bool = true,
  is_leaning: Bool = false,
}

// Which of the style sheet's eight colors the stake has.
pub fn Stake.tint(self) -> Int { @id.floor_mod(8) }

// The bands are all one height and are stacked from the glacier's foot, so none can overlap or
// leave a gap. An area of none is missing.
pub data Bands { foot: Elevation, height: BandHeight, areas: List<Area?> }
  where not areas.is_empty()

pub fn Bands.low(self, band: Size) -> Int { @foot + band * @height }
pub fn Bands.high(self, band: Size) -> Int { @low(band) + @height }
pub fn Bands.head(self) -> Int { @low(@areas.size) }

// Each band's area in thousandths of a km². There are none at all while any is missing.
pub fn Bands.weights(self) -> List<Int>? {
  claim (result is none) == any area in @areas { area is none }
  claim if result is some(weights) { weights == @areas.map(area => method.units(area)) }

  var weights = List<Int>()
  for area in @areas { weights.push((try area).units) }

  weights
}

pub fn Bands.total_area(self) -> Int? { (try @weights()).sum() }

// The other claims share these helpers with the code, so this says what they have to be.
pub proof fn bands_fill_the_glacier(bands: Bands, band: Size) {
  require band < bands.areas.size
  claim bands.low(0) == bands.foot and bands.high(band) - bands.low(band) == bands.height
  claim bands.high(band)
    == if band + 1 < bands.areas.size { bands.low(band + 1) } else { bands.head() }
  claim (bands.total_area() is none) == any area in bands.areas { area is none }
  claim if bands.total_area() is some(total) { total == method.whole_area(bands) }
}

// How the stakes' losses are carried to the bands.
pub table Method | label: Str {
  nearest        | "Nearest stake"
  line           | "Fitted line"
}

pub Method is Json

pub fn Method.other(self) -> Method {
  if self == :line { :nearest } else { :line }
}

pub data Survey {
  glacier: Text,
  density: Density,
  visits: List<Date>,
  stakes: List<Stake>,
  bands: Bands,
  chosen_method: Method = :nearest,
  reading_error: ReadingError = 0,  // A survey that was saved without one keeps its answer.
}
  where visits.size >= 2
    and are_in_order(visits)
    and stakes.all(stake => stake.readings.size == visits.size)
    and stakes.all(stake => stakes.count(other => other.id == stake.id) == 1)
    and stakes.all(stake => stakes.count(other => other.name == stake.name) == 1)

pub Survey is Json {
  is_saved = true
  version = 2
  fn upgrade(take saved: SurveyV1) -> Survey { older_surveys.upgraded(saved) }
}

// What's assumed of the ice and the tape, to get from any stake's lengths to its water.
pub data Assumptions { density: Density, reading_error: ReadingError }

pub fn Survey.assumed(self) -> Assumptions {
  // The other claims call this too, so it's here that they're tied to the survey's own numbers.
  claim result.density == @density and result.reading_error == @reading_error

  Assumptions { density: @density, reading_error: @reading_error }
}

pub fn Survey.stake(self, id: Int) -> Stake? { @stakes.first_where(stake => stake.id == id) }

// The work of drawing a survey grows as the cube of its size, so a much larger one freezes the
// page. This isn't a rule of Survey, since one that an earlier build has saved must still be read.
pub const most_stakes = 100
pub const most_visits = 200
pub const most_bands = 300

pub fn Survey.fits_page(self) -> Bool {
  @stakes.size <= most_stakes and @visits.size <= most_visits and @bands.areas.size <= most_bands
}

// The two have the same visits, stakes and bands, whatever has been entered for them.
pub fn Survey.is_laid_out_like(self, other: Survey) -> Bool {
  @visits == other.visits
    and @stakes.map(it => (it.id, it.name)) == other.stakes.map(it => (it.id, it.name))
    and (@bands.foot, @bands.height, @bands.head())
      == (other.bands.foot, other.bands.height, other.bands.head())
}

pub fn are_in_order(visits: [Date]) -> Bool {
  claim result == every i in 1..visits.size { visits[i - 1] < visits[i] }

  for i in 1..visits.size {
    if visits[i - 1] >= visits[i] { return false }
  }

  true
}
