// The page's first version took any names from an opened file, and then saved them. Such a survey
// keeps all of its readings, and only the names that break today's rules are changed.
import json { Json }
import time { Date }
import unicode
import ./ground { Elevation }
import ./readings { Reading }
import ./survey { Bands, Density, Stake, StakeName, Survey, are_in_order }

pub data StakeV1 {
  id: Int,
  name: Text,
  elevation: Elevation,
  readings: List<Reading>,
  is_on: Bool = true,
  is_leaning: Bool = false,
}

pub data SurveyV1 {
  glacier: Text,
  density: Density,
  visits: List<Date>,
  stakes: List<StakeV1>,
  bands: Bands,
}
  where visits.size >= 2
    and are_in_order(visits)
    and stakes.all(stake => stake.readings.size == visits.size)
    and stakes.all(stake => stakes.count(other => other.id == stake.id) == 1)

pub SurveyV1 is Json

pub fn upgraded(saved: SurveyV1) -> Survey {
  claim never panics
  claim result.stakes.map(stake => stake.readings) == saved.stakes.map(stake => stake.readings)

  // A good name stays with the first stake that had it.
  claim every i, stake in saved.stakes {
    if StakeName.of(stake.name) is not none
        and every earlier in 0..i { saved.stakes[earlier].name != stake.name } {
      result.stakes[i].name == stake.name
    }
  }

  var stakes = List<Stake>()
  for row, stake in saved.stakes {
    invariant stakes.size == row
    invariant every i, done in stakes {
      done.id == saved.stakes[i].id and done.readings == saved.stakes[i].readings
    }

    // This is why the Survey can be made at the end.
    invariant every done in stakes { stakes.count(other => other.name == done.name) == 1 }

    StakeV1 { id, elevation, readings, is_on, is_leaning, .. } = stake
    name = free_name(stake.name, stakes)
    stakes.push(Stake { id, name, elevation, readings, is_on, is_leaning })
  }

  SurveyV1 { glacier, density, visits, bands, .. } = saved
  Survey { glacier, density, visits, stakes, bands }
}

// A name that won't do is cut short and given its row's number, as in "Icefal~3".
fn free_name(wanted: Str, earlier: [Stake]) -> StakeName {
  claim every stake in earlier { stake.name != result }

  var tried: Text = wanted, number: Int = earlier.size
  loop {
    if StakeName.of(tried) is some(name) and earlier.all(stake => stake.name != name) {
      return name
    }

    number = number +% 1  // An upgrade may not panic, and any number will do for a label.
    tried = "{unicode.trim(wanted).first_bytes(6)}~{number}"
  }
}
