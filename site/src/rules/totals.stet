// Totals of the daily record. One that lacks any day is only a lower bound, and says so.
import ./values { Value, rain_in }

// India's weather service calls a day rainy from 2.5 mm.
const least_rainy = 25

pub data Total { rain: Int, rainy_days: Int, missing_days: Int }

// `days` is the length of the period, which the record may not cover.
pub fn of(present: [Value], days: Int) -> Total {
  require days >= present.size
  claim (result.missing_days == 0)
    == (present.size == days and present.all(value => value.amount is not none))

  Total {
    rain: rain_in(present),
    rainy_days: present.count(value => value.amount is some(amount) and amount >= least_rainy),
    missing_days: days - present.count(value => value.amount is not none),
  }
}

test "days that are missing, or outside the record, are counted as missing" {
  amounts: List<Int?> = [0, 24, 25, none]
  present = amounts.map(amount => Value { amount, origin: :observer, source: 0 })
  expect of(present, 6) == Total { rain: 49, rainy_days: 1, missing_days: 3 }
}
