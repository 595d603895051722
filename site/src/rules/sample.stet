// A made-up season on a made-up glacier. It has two resets, a missed visit that can be bridged, a
// stake that wasn't found at the end, and a leaning one that reads suspiciously high.
import time { Date }
import ./ground
import ./readings { Length, Reading }
import ./survey { Bands, Stake, Survey }

const usual_reading_error = 3

pub fn survey() -> Survey {
  Survey {
    glacier: "Ptarmigan Glacier",
    density: 900,
    reading_error: usual_reading_error,
    visits: [day(6, 12), day(7, 17), day(8, 20), day(9, 24)],
    stakes: [
      stake(1, 2440, [seen(0.42), seen(2.31), reset(4.38, 0.35), seen(1.49)]),
      stake(2, 2560, [seen(0.55), reset(2.13, 0.40), seen(2.21), seen(3.12)]),
      stake(3, 2650, [seen(0.30), seen(1.62), Reading {}, seen(3.90)]),
      Stake {
        ..stake(4, 2760, [seen(0.48), seen(1.55), seen(3.21), seen(4.28)]),
        is_leaning: true,
      },
      stake(5, 2870, [seen(0.36), seen(1.11), seen(2.07), seen(2.46)]),
      stake(6, 2960, [seen(0.51), seen(1.04), seen(1.83), Reading {}]),
      stake(7, 3050, [seen(0.44), seen(0.75), seen(1.33), seen(1.54)]),
    ],
    bands: Bands {
      foot: 2400,
      height: 100,
      areas: [0.32, 0.51, 0.74, 0.96, 0.93, 0.77, 0.52, 0.25],
    },
  }
}

// A survey with nothing measured yet, for a summer that ends today.
pub fn blank(today: Date?) -> Survey {
  claim result.stakes.is_empty() and every area in result.bands.areas { area is none }
  claim result.chosen_method == :nearest and result.reading_error == 3

  last = today else day(9, 24)
  Survey {
    glacier: "",
    density: 900,
    reading_error: usual_reading_error,
    visits: [last.plus_days(-100) else panic("the calendar began long ago"), last],
    stakes: [],
    bands: Bands { foot: 2000, height: 100, areas: [none, none, none, none, none] },
  }
}

fn stake(id: Int, elevation: ground.Elevation, readings: [Reading; 4]) -> Stake {
  Stake { id, name: "S{id}", elevation, readings }
}

pub fn day(month: Int, number: Int) -> Date {
  Date.of(2026, month, number) else panic("that's a date")
}

fn seen(found: Length) -> Reading { Reading { found } }
fn reset(found: Length, fresh: Length) -> Reading { Reading { found, is_reset: true, fresh } }
