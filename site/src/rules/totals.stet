// Totals of the daily record. One that lacks any day, or has only a floor for one, is a lower
// bound, and says so.
import ./values { Value, rain_in }

// India's weather service calls a day rainy from 2.5 mm.
const least_rainy = 25

// A figure for a period isn't a plain number, so that it can't be shown as exact by mistake.
pub type Figure = exactly(Int) | at_least(Int)

pub data Total { rain: Figure, rainy_days: Figure, missing_days: Int, has_floor: Bool }

// `days` is the length of the period, which the record may not cover.
pub fn of(present: [Value], days: Int) -> Total {
  require days >= present.size

  spec is_whole = present.size == days and present.all(value => value.amount is not none)
  claim (result.missing_days == 0) == is_whole

  spec is_exact = is_whole and present.all(value => value.origin is not :at_least)
  claim (result.rain is :exactly(_)) == is_exact and (result.rainy_days is :exactly(_)) == is_exact

  missing_days = days - present.count(value => value.amount is not none)
  rainy_days = present.count(value => value.amount is some(amount) and amount >= least_rainy)
  has_floor = present.any(value => value.is_floor())
  is_bound = missing_days > 0 or has_floor
  Total {
    rain: figure(rain_in(present), is_bound),
    rainy_days: figure(rainy_days, is_bound),
    missing_days,
    has_floor,
  }
}

fn figure(counted: Int, is_bound: Bool) -> Figure {
  if is_bound { :at_least(counted) } else { :exactly(counted) }
}

test "days that are missing, or outside the record, are counted as missing" {
  amounts: List<Int?> = [0, 24, 25, none]
  present = amounts.map(amount => Value { amount, origin: :observer, source: 0 })
  expect of(present, 6)
    == Total { rain: :at_least(49), rainy_days: :at_least(1), missing_days: 3, has_floor: false }
}
