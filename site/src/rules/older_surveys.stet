// The page's first version took any names from an opened file, and then saved them. Such a survey
// keeps all of its readings, and only the names that break today's rules are changed.
import json { Json }
import time { Date }
import unicode
import ./ground { Elevation }
import ./readings { Reading }
import ./survey { Bands, Density, Stake, StakeName, Survey, are_in_order }

pub data StakeV1 {
  id: Int,
  name: Text,
  elevation: Elevation,
  readings: List<Reading>,
  is_on: Bool = true,
  is_leaning: Bool = false,
}

pub data SurveyV1 {
  glacier: Text,
  density: Density,
  visits: List<Date>,
  stakes: List<StakeV1>,
  bands: Bands,
}
  where visits.size >= 2
    and are_in_order(visits)
    and stakes.all(stake => stake.readings.size == visits.size)
    and stakes.all(stake => stakes.count(other => other.id == stake.id) == 1)

pub SurveyV1 is Json

pub fn upgraded(saved: SurveyV1) -> Survey {
  claim never panics
  claim result.stakes.map(stake => stake.readings) == saved.stakes.map(stake => stake.readings)
  claim result.glacier == saved.glacier and result.density == saved.density
  claim result.visits == saved.visits and result.bands == saved.bands
  claim result.chosen_method == :nearest and result.reading_error == 0
  claim result.stakes.map(it => (it.id, it.elevation, it.is_on, it.is_leaning))
    == saved.stakes.map(it => (it.id, some(it.elevation), it.is_on, it.is_leaning))

  // A good name stays with the first stake that had it.
  claim every i, stake in saved.stakes {
    if has_good_name(saved.stakes, i) { result.stakes[i].name == stake.name }
  }

  var stakes = List<Stake>()
  for row, stake in saved.stakes {
    invariant stakes.size == row
    invariant every i, done in stakes {
      done.id == saved.stakes[i].id and done.readings == saved.stakes[i].readings
    }

    // A name is changed only if it won't do, and never to one that any stake had.
    invariant every i, done in stakes {
      done.name == saved.stakes[i].name
        or (not has_good_name(saved.stakes, i)
          and every other in saved.stakes { other.name != done.name })
    }

    // This is why the Survey can be made at the end.
    invariant every done in stakes { stakes.count(other => other.name == done.name) == 1 }

    StakeV1 { id, elevation, readings, is_on, is_leaning, .. } = stake
    name = free_name(stake.name, stakes, saved.stakes)
    stakes.push(Stake { id, name, elevation, readings, is_on, is_leaning })
  }

  SurveyV1 { glacier, density, visits, bands, .. } = saved
  Survey { glacier, density, visits, stakes, bands }
}

spec fn has_good_name(stakes: [StakeV1], row: Int) -> Bool {
  require 0 <= row < stakes.size

  StakeName.of(stakes[row].name) is not none
    and every earlier in 0..row { stakes[earlier].name != stakes[row].name }
}

// A name that won't do is cut short and given its row's number, as in "Icefal~3".
fn free_name(wanted: Str, earlier: [Stake], saved: [StakeV1]) -> StakeName {
  claim every stake in earlier { stake.name != result }
  claim if StakeName.of(wanted) is not none and every stake in earlier { stake.name != wanted } {
    result == wanted
  } else {
    every stake in saved { stake.name != result }
  }

  if StakeName.of(wanted) is some(name) and earlier.all(stake => stake.name != name) { return name }
  var number: Int = earlier.size
  loop {
    number = number +% 1  // An upgrade may not panic, and any number will do for a label.
    suffix = "~{number}"
    room = (survey.longest_name - suffix.size).clamp(0, 6)
    name = StakeName.of("{unicode.trim(wanted).first_bytes(room)}{suffix}") else continue
    if earlier.all(stake => stake.name != name) and saved.all(stake => stake.name != name) {
      return name
    }
  }
}
