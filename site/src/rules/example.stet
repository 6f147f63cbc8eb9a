// A made-up monsoon, from June to September 2024, with one of each kind of trouble planted in it.
import random { Rng }
import time { Date }
import ./amounts { millimeters }
import ./boundary { Boundary }

// The observer reads at 08:30 in India, which is 03:00 on the logger's UTC clock.
pub const usual_boundary = Boundary { reading_time: 8 * 60 + 30, lead: 5 * 60 + 30 }

const june_1 = 19_875

// The rain that really fell on each day, in millimeters.
const season: List<Int> = [
  // June
  0, 0, 0, 2, 0, 0, 0, 6, 18, 47, 31, 9, 0, 0, 38,
  0, 3, 12, 26, 54, 71, 33, 14, 5, 0, 8, 22, 41, 17, 28,
  // July
  11, 6, 19, 36, 9, 44, 15, 62, 97, 58, 24, 13, 7, 0, 0,
  21, 66, 12, 39, 0, 4, 16, 29, 83, 118, 52, 27, 10, 18, 6, 14,
  // August
  23, 35, 48, 20, 31, 57, 26, 15, 34, 42, 19, 28, 37, 12, 22, 9,
  0, 0, 0, 3, 0, 11, 25, 49, 30, 8, 17, 33, 21, 5, 0,
  // September
  0, 7, 13, 40, 16, 4, 0, 0, 9, 27, 35, 18, 6, 0, 0,
  2, 0, 0, 14, 24, 8, 0, 0, 19, 5, 0, 0, 1, 0, 0,
]

// Positions in the season, as in `july + 4` for the 4th.
const june = -1
const july = 29
const august = 60
const september = 91

pub fn manual_text() -> Text {
  var rng = random.new(1)
  var readings = season.map(rain => some(rain * rng.between(970, 1030) / 100))
  readings.swap(june + 15, june + 16)
  lump(edit readings, july + 4, july + 7, none)
  readings[july + 16..july + 21].rotate_right(1)
  readings[august + 8] = none
  lump(edit readings, august + 27, august + 29, 0)
  readings[september + 3] = 1310
  readings[september + 19..september + 21].fill(none)

  var text = "date,rain_mm\n"
  for i, reading in readings {
    depth = if i == june + 7 { "T" } else { reading.map(millimeters) else "" }
    text.add("{Date.from_day_number(june_1 + i)},{depth}\n")
  }

  text
}

// The last day's reading takes in the rain of the days before it, which are left as `blank`.
fn lump(edit readings: List<Int?>, first: Int, last: Int, blank: Int?) {
  readings[last] = readings[first..last + 1].sum(reading => reading else 0)
  readings[first..last].fill(blank)
}

pub fn hourly_text() -> Text {
  var rng = random.new(2), text = "time_utc,rain_mm\n"
  for i, rain in season {
    is_clogged = august + 3 <= i <= august + 13
    percent = if is_clogged { rng.between(52, 60) } else { rng.between(94, 102) }
    for hour, tips in shower(edit rng, rain * percent / 20) {
      is_battery_flat = (i == september + 19 and hour >= 14) or (i == september + 27 and hour < 9)
      if is_battery_flat { continue }
      stamp = usual_boundary.first_hour(june_1 + i, 0) + hour
      date = Date.from_day_number(stamp / 24)
      text.add("{date} {(stamp % 24).zero_pad(2)}:00,{millimeters(tips * 2)}\n")
    }
  }

  text
}

// Scatters a day's tips of a 0.2 mm bucket around a few cloudbursts.
fn shower(edit rng: Rng, tips: Int) -> List<Int> {
  var hours = List<Int>.filled(24, 0)
  bursts = List.filled_by(1 + tips / 90, _ => rng.below(24))
  for _ in 0..tips {
    burst = bursts[rng.below(bursts.size)]
    hours[(burst + rng.below(4) - rng.below(2)).floor_mod(24)] += 1
  }

  hours
}
