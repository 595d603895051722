// Every edit that can be made to a survey, and the reasons for turning one down.
import time { Date }
import unicode
import ./effects
import ./ground { Elevation }
import ./readings { Length, Reading, ReadingError }
import ./survey {
  Area, BandHeight, Bands, Density, Method, Stake, StakeName, Survey, are_in_order,
  earlier_visits_come_first, most_bands, most_stakes, most_visits, stakes_differ,
}

// An opened file may have any ids, and to count on from a huge one would make too long a name.
const largest_counted_id = 99_999_999

pub type End = foot | head

pub type Change =
  | name_glacier(Text)
  | set_density(Density)
  | set_reading_error(ReadingError)
  | choose_method(Method)
  | add_stake
  | remove_stake(id: Int)
  | name_stake(id: Int, name: Text)
  | set_elevation(id: Int, elevation: Elevation?)
  | switch_stake(id: Int, is_on: Bool)
  | mark_leaning(id: Int, is_leaning: Bool)
  | set_found(id: Int, visit: Size, length: Length?)
  | set_fresh(id: Int, visit: Size, length: Length?)
  | mark_reset(id: Int, visit: Size, is_reset: Bool)
  | add_visit(Date)
  | move_visit(visit: Size, date: Date)
  | remove_visit(visit: Size)
  | set_foot(Elevation)
  | set_band_height(BandHeight)
  | set_area(band: Size, area: Area?)
  | add_band(End)
  | remove_band(End)

pub table Refusal | message: Str {
  gone            | "That's no longer in the survey."
  bad_name        | "A stake's name has 1 to 10 characters."
  name_taken      | "Another stake has that name."
  date_taken      | "There's already a visit on that day."
  out_of_order    | "A visit has to stay between the ones before and after it."
  too_few_visits  | "A season needs at least two visits."
  holds_reset     | "That visit holds a reset or a new length. Without it, two holes would count as one."
  last_band       | "The glacier needs at least one band."
  below_sea_level | "That band would be below sea level."
  too_high        | "The glacier's foot can't be that high."
  too_large       | "A survey can have up to {most_stakes} stakes, {most_visits} visits and {most_bands} bands."
}

// A survey's parts while an edit is under way, when they needn't yet agree with each other.
data Draft {
  glacier: Text,
  density: Density,
  visits: List<Date>,
  stakes: List<Stake>,
  bands: Bands,
  chosen_method: Method,
  reading_error: ReadingError,
}

pub fn changed(survey: Survey, change: Change) -> Survey fails Refusal {
  claim succeeds == effects.is_allowed(change, survey)

  // An edit changes what it names and nothing else, and any reading that it adds is a missing one.
  claim if succeeds { effects.stakes_follow(change, survey, result.stakes) }
  claim if succeeds { effects.visits_follow(change, survey.visits, result.visits) }
  claim if succeeds { effects.bands_follow(change, survey.bands, result.bands) }
  claim if succeeds {
    result.density == if change is :set_density(to) { to } else { survey.density }
  }

  claim if succeeds {
    result.glacier == if change is :name_glacier(to) { unicode.trim(to) } else { survey.glacier }
  }

  claim if succeeds {
    result.chosen_method == if change is :choose_method(to) { to } else { survey.chosen_method }
  }

  claim if succeeds {
    result.reading_error == if change is :set_reading_error(to) { to } else { survey.reading_error }
  }

  // No edit makes up a number that nobody measured.
  claim if succeeds {
    every stake in result.stakes {
      effects.is_given_elevation(stake.elevation, stake.id, change, survey)
    }
  }

  claim if succeeds {
    every area in result.bands.areas { effects.is_given_area(area, change, survey) }
  }

  // A survey that's made here is never too large to be opened from its file.
  claim if succeeds and survey.fits_page() { result.fits_page() }

  Survey { glacier, density, visits, stakes, bands, chosen_method, reading_error } = copy survey
  var draft = Draft { glacier, density, visits, stakes, bands, chosen_method, reading_error }
  proof stakes_differ(survey.stakes)
  draft.apply(change)
  draft.finish()
}

fn Draft.finish(take self) -> Survey {
  // An edit that would break a Survey's rules has been refused by now, so it can't panic here.
  proved require @visits.size >= 2
  proved require every i in 1..@visits.size { @visits[i - 1] < @visits[i] }
  proved require every stake in @stakes { stake.readings.size == @visits.size }
  proved require @stakes.all_distinct(stake => stake.id)
  proved require @stakes.all_distinct(stake => stake.name)
  claim result.stakes == old @stakes and result.visits == old @visits and result.bands == old @bands
  claim result.glacier == old @glacier and result.density == old @density
  claim result.chosen_method == old @chosen_method and result.reading_error == old @reading_error

  Draft { glacier, density, visits, stakes, bands, chosen_method, reading_error } = take self

  // allow(slow-guard): A survey is small, and this is the one check of it for each edit.
  Survey { glacier, density, visits, stakes, bands, chosen_method, reading_error }
}

fn Draft.apply(edit self, change: Change) {
  match change {
    :name_glacier(name) => @glacier = unicode.trim(name)
    :set_density(density) => @density = density
    :set_reading_error(error) => @reading_error = error
    :choose_method(method) => @chosen_method = method
    :add_stake => @add_stake()
    :remove_stake(id) => @stakes.retain(stake => stake.id != id)
    :name_stake(id, name) => @name_stake(id, name)
    :set_elevation(id, elevation) => @stake(id).elevation = elevation
    :switch_stake(id, is_on) => @stake(id).is_on = is_on
    :mark_leaning(id, is_leaning) => @stake(id).is_leaning = is_leaning
    :set_found(id, visit, length) => @reading(id, visit).found = length
    :set_fresh(id, visit, length) => @reading(id, visit).fresh = length
    :mark_reset(id, visit, is_reset) => @reading(id, visit).is_reset = is_reset
    :add_visit(date) => @add_visit(date)
    :move_visit(visit, date) => @move_visit(visit, date)
    :remove_visit(visit) => @remove_visit(visit)
    :set_foot(foot) => @bands.foot = foot
    :set_band_height(height) => @bands.height = height
    :set_area(band, _) if band >= @bands.areas.size => fail Refusal.gone
    :set_area(band, area) => @bands.areas[band] = area
    :add_band(end) => add_band(edit @bands, end)
    :remove_band(end) => remove_band(edit @bands, end)
  }
}

fn Draft.stake(edit self, id: Int) -> edit Stake fails Refusal {
  at = @stakes.find_where(stake => stake.id == id) else fail Refusal.gone
  @stakes[at]
}

fn Draft.reading(edit self, id: Int, visit: Size) -> edit Reading fails Refusal {
  if visit >= @visits.size { fail Refusal.gone }
  @stake(id).readings[visit]
}

// A new stake has no elevation and no readings, so it doesn't count until it's been given them.
fn Draft.add_stake(edit self) {
  if @stakes.size >= most_stakes { fail Refusal.too_large }
  counted = @stakes.map(stake => stake.id).filter(it => 0 <= it <= largest_counted_id)
  var id = (counted.max() else 0) + 1
  while @stakes.any(stake => stake.id == id or stake.name == "S{id}") { id += 1 }

  @stakes.push(Stake {
    id,
    name: "S{id}",
    elevation: none,
    readings: List.filled(@visits.size, Reading {}),
  })
}

fn Draft.name_stake(edit self, id: Int, typed: Str) {
  name = StakeName.of(unicode.trim(typed)) else fail Refusal.bad_name
  if @stakes.any(other => other.id != id and other.name == name) { fail Refusal.name_taken }
  @stake(id).name = name
}

fn Draft.add_visit(edit self, date: Date) {
  claim if succeeds and are_in_order(old @visits) {
    every i in 1..@visits.size { @visits[i - 1] < @visits[i] }
  }

  if @visits.size >= most_visits { fail Refusal.too_large }
  if @visits.has(date) { fail Refusal.date_taken }
  proof {
    if are_in_order(@visits) { earlier_visits_come_first(@visits, date) }
  }

  at = @visits.count(visit => visit < date)
  @visits.insert(at, date)
  for edit stake in @stakes { stake.readings.insert(at, Reading {}) }
}

fn Draft.move_visit(edit self, visit: Size, date: Date) {
  if visit >= @visits.size { fail Refusal.gone }
  @visits[visit] = date
  if not are_in_order(@visits) { fail Refusal.out_of_order }
}

fn Draft.remove_visit(edit self, visit: Size) {
  if visit >= @visits.size { fail Refusal.gone }
  if @visits.size == 2 { fail Refusal.too_few_visits }
  is_midseason = 0 < visit < @visits.size - 1
  if is_midseason and @stakes.any(it => it.readings[visit].shows_reset()) {
    fail Refusal.holds_reset
  }

  _ = @visits.remove(visit)
  for edit stake in @stakes { _ = stake.readings.remove(visit) }
}

fn add_band(edit bands: Bands, end: End) {
  if bands.areas.size >= most_bands { fail Refusal.too_large }
  if end == :foot {
    bands.foot = Elevation.of(bands.foot - bands.height) else fail Refusal.below_sea_level
  }

  bands.areas.insert(if end == :foot { 0 } else { bands.areas.size }, none)
}

fn remove_band(edit bands: Bands, end: End) {
  if bands.areas.size == 1 { fail Refusal.last_band }
  if end == :foot {
    bands.foot = Elevation.of(bands.high(0)) else fail Refusal.too_high
  }

  _ = bands.areas.remove(if end == :foot { 0 } else { bands.areas.size - 1 })
}
