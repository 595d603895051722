// What each edit should do to a survey, a field at a time. A field is left alone by every edit that
// isn't named for it, including any that's added later. None of this runs. The claims compare
// changes.stet with it, so keep the two apart.
import time { Date }
import unicode
import ./changes { Change }
import ./ground { Elevation }
import ./readings { Leg, Reading }
import ./survey { Area, Bands, Stake, Survey }
import ./working

const unread = Reading { found: none, is_reset: false, fresh: none }

pub spec fn is_allowed(change: Change, survey: Survey) -> Bool {
  Survey { visits, stakes, bands, .. } = survey
  match change {
    :name_glacier(_) | :set_density(_) | :choose_method(_) | :remove_stake(_) => true
    :set_reading_error(_) => true
    :add_stake => stakes.size < 100
    :name_stake(id, typed) => has_stake(survey, id)
      and 1 <= unicode.trim(typed).char_count() <= 10
      and every other in stakes { other.id == id or other.name != unicode.trim(typed) }
    :set_elevation(id, _) | :switch_stake(id, _) | :mark_leaning(id, _) => has_stake(survey, id)
    :set_found(id, visit, _) | :set_fresh(id, visit, _) | :mark_reset(id, visit, _) =>
      has_stake(survey, id) and visit < visits.size
    :add_visit(date) => visits.size < 200 and not visits.has(date)
    :move_visit(visit, date) => visit < visits.size
      and (visit == 0 or visits[visit - 1] < date)
      and (visit == visits.size - 1 or date < visits[visit + 1])
    :remove_visit(visit) => visit < visits.size
      and visits.size > 2
      and if 0 < visit < visits.size - 1 {
        every stake in stakes {
          not stake.readings[visit].is_reset and stake.readings[visit].fresh is none
        }
      }
    :set_foot(_) | :set_band_height(_) => true
    :set_area(band, _) => band < bands.areas.size
    :add_band(end) => bands.areas.size < 300 and (end == :head or bands.foot >= bands.height)
    :remove_band(end) =>
      bands.areas.size > 1 and (end == :head or bands.foot + bands.height <= 9000)
  }
}

spec fn has_stake(survey: Survey, id: Int) -> Bool {
  any stake in survey.stakes { stake.id == id }
}

pub spec fn stakes_follow(change: Change, was: Survey, now: [Stake]) -> Bool {
  count = was.stakes.size
  match change {
    :add_stake => now.size == count + 1
      and now[..count] == was.stakes
      and now[count].elevation is none
      and now[count].is_on
      and not now[count].is_leaning
      and every reading in now[count].readings { reading == unread }
    :remove_stake(id) => now == was.stakes.filter(stake => stake.id != id)
    else => now.size == count and every i, stake in was.stakes {
      details_follow(change, stake, now[i])
        and readings_follow(change, was.visits, stake, now[i].readings)
    }
  }
}

spec fn details_follow(change: Change, was: Stake, now: Stake) -> Bool {
  now.id == was.id
    and (if change is :name_stake(id, typed) and id == was.id {
      now.name == unicode.trim(typed)
    } else {
      now.name == was.name
    })
    and now.elevation
      == (if change is :set_elevation(id, to) and id == was.id { to } else { was.elevation })
    and now.is_on == (if change is :switch_stake(id, to) and id == was.id { to } else { was.is_on })
    and now.is_leaning
      == (if change is :mark_leaning(id, to) and id == was.id { to } else { was.is_leaning })
}

spec fn readings_follow(change: Change, visits: [Date], stake: Stake, now: [Reading]) -> Bool {
  was = stake.readings
  match change {
    :add_visit(date) => {
      at = place_of(date, visits)
      at <= was.size and now == was[..at] + [unread] + was[at..]
    }
    :remove_visit(visit) => visit < was.size and now == was.without(visit)
    else => now.size == was.size and every visit, reading in was {
      now[visit] == reading_after(change, stake.id, visit, reading)
    }
  }
}

spec fn reading_after(change: Change, stake: Int, visit: Int, was: Reading) -> Reading {
  match change {
    :set_found(id, at, found) if id == stake and at == visit => Reading { ..was, found }
    :set_fresh(id, at, fresh) if id == stake and at == visit => Reading { ..was, fresh }
    :mark_reset(id, at, is_reset) if id == stake and at == visit => Reading { ..was, is_reset }
    else => was
  }
}

pub spec fn visits_follow(change: Change, was: [Date], now: [Date]) -> Bool {
  match change {
    :add_visit(date) => now == was[..place_of(date, was)] + [date] + was[place_of(date, was)..]
    :move_visit(visit, date) => visit < was.size and now == was.with_item_at(visit, date)
    :remove_visit(visit) => visit < was.size and now == was.without(visit)
    else => now == was
  }
}

spec fn place_of(date: Date, visits: [Date]) -> Int { visits.count(visit => visit < date) }

// A band that's added or removed at the foot leaves the others at their elevations.
pub spec fn bands_follow(change: Change, was: Bands, now: Bands) -> Bool {
  is_foot_right = match change {
    :set_foot(foot) => now.foot == foot
    :add_band(:foot) => now.foot == was.foot - was.height
    :remove_band(:foot) => now.foot == was.foot + was.height
    else => now.foot == was.foot
  }

  are_areas_right = match change {
    :set_area(band, area) =>
      band < was.areas.size and now.areas == was.areas.with_item_at(band, area)
    :add_band(:foot) => now.areas[0] is none and now.areas[1..] == was.areas
    :add_band(:head) =>
      now.areas[now.areas.size - 1] is none and now.areas[..now.areas.size - 1] == was.areas
    :remove_band(:foot) => now.areas == was.areas[1..]
    :remove_band(:head) => now.areas == was.areas[..was.areas.size - 1]
    else => now.areas == was.areas
  }

  is_foot_right
    and are_areas_right
    and now.height == if change is :set_band_height(to) { to } else { was.height }
}

// The elevation is missing, or it has just been typed for that stake, or the stake already had it.
pub spec fn is_given_elevation(
  elevation: Elevation?,
  id: Int,
  change: Change,
  was: Survey,
) -> Bool {
  elevation is none
    or (change is :set_elevation(named, typed) and named == id and typed == elevation)
    or any stake in was.stakes { stake.id == id and stake.elevation == elevation }
}

// Likewise for an area. Which band it belongs to is for `bands_follow` to say.
pub spec fn is_given_area(area: Area?, change: Change, was: Survey) -> Bool {
  area is none
    or (change is :set_area(_, typed) and typed == area)
    or any earlier in was.bands.areas { earlier == area }
}

// The answer that the ranking promises is the one that comes when the switch is pressed.
pub proof fn switching_gives_its_answer(was: Survey, now: Survey, id: Int, is_on: Bool) {
  require changes.changed(was, :switch_stake(id, is_on)) returns after and after == now
  claim working.answer(now) == working.answer_if_switched(was, id, is_on)

  working.switched_points(was.stakes, now.stakes, was.assumed(), id, is_on)
}

// To add or remove a visit within the season never costs a stake any melt, nor gives it any.
pub proof fn midseason_visits_keep_the_melt(was: Survey, now: Survey, change: Change, row: Size) {
  require change is :add_visit(_) | :remove_visit(_)
  require changes.changed(was, change) returns after and after == now
  require now.visits.first() == was.visits.first() and now.visits.last() == was.visits.last()
  require row < was.stakes.size
    and readings.is_whole_season(was.stakes[row].readings, was.reading_error)
  claim row < now.stakes.size
    and readings.is_whole_season(now.stakes[row].readings, now.reading_error)
    and readings.melted_cm(now.stakes[row].readings) == readings.melted_cm(was.stakes[row].readings)

  if change is :add_visit(date) {
    readings.gap_is_bridged(
      was.stakes[row].readings,
      place_of(date, was.visits),
      unread,
      was.reading_error,
    )
  }

  if change is :remove_visit(visit) {
    readings.visit_is_spare(was.stakes[row].readings, visit, was.reading_error)
  }
}

// Whichever visit is removed, no stake is then counted across a reset or a new length that it had,
// even if it was off or left out before.
pub proof fn removal_joins_no_holes(was: Survey, now: Survey, visit: Size, row: Size, leg: Leg) {
  require changes.changed(was, :remove_visit(visit)) returns after and after == now
  require row < was.stakes.size and row < now.stakes.size
  require readings.legs_of(now.stakes[row].readings, now.reading_error) returns legs
    and legs.has(leg)
  claim every at, reading in was.stakes[row].readings {
    if place_before(visit, leg.from) < at < place_before(visit, leg.to) {
      not reading.is_reset and reading.fresh is none
    }
  }
}

// Where a visit stood before another was removed.
spec fn place_before(removed: Int, place: Int) -> Int {
  if place < removed { place } else { place + 1 }
}
