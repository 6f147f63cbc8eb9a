// Dates and depths, as the page writes them.
import time { Date, DayNumber }
import ./rules/amounts { millimeters }
import ./rules/days { Day }
import ./rules/totals { Figure, Total }
import ./rules/values { Value }

pub fn month_of(day: DayNumber) -> Text {
  time.month_names[Date.from_day_number(day).month - 1].first_bytes(3)
}

pub fn short_date(day: DayNumber) -> Text { "{Date.from_day_number(day).day} {month_of(day)}" }

pub fn long_date(day: DayNumber) -> Text { "{short_date(day)} {Date.from_day_number(day).year}" }

// What the two dates share is only said once.
pub fn date_range(first: DayNumber, last: DayNumber) -> Text {
  (from, to) = (Date.from_day_number(first), Date.from_day_number(last))
  if first == last { return long_date(last) }
  if from.year_month() == to.year_month() { return "{from.day}–{long_date(last)}" }
  "{if from.year == to.year { short_date(first) } else { long_date(first) }} – {long_date(last)}"
}

pub fn clock(minute_of_day: Int) -> Text {
  "{(minute_of_day / 60).zero_pad(2)}:{(minute_of_day % 60).zero_pad(2)}"
}

pub fn mm(tenths: Int) -> Text { "{millimeters(tenths).with_commas()} mm" }

// A missing depth is never written as a number.
pub fn depth(tenths: Int?, is_trace: Bool = false, is_floor: Bool = false) -> Text {
  if is_trace { return "trace" }
  floor_sign(is_floor) + mm(tenths else return "missing")
}

pub fn floor_sign(is_floor: Bool) -> Text {
  if is_floor { "≥ " } else { "" }
}

pub fn logged(day: Day) -> Text { depth(day.logged(), is_floor: day.is_short()) }

pub fn settled(value: Value) -> Text {
  depth(value.amount, is_trace: value.is_trace, is_floor: value.is_floor())
}

pub fn total(sum: Total) -> Text { spell(sum.rain, sum.has_floor, mm) }

pub fn rainy_days(sum: Total) -> Text {
  spell(sum.rainy_days, sum.has_floor, count => count.with_commas())
}

fn spell(figure: Figure, has_floor: Bool, write: fn(Int) -> Text) -> Text {
  match figure {
    :exactly(number) => write(number)
    :at_least(0) if not has_floor => "unknown"
    :at_least(number) => "≥ {write(number)}"
  }
}

expect total(totals.of([], 30)) == "unknown"
expect rainy_days(totals.of([Value { amount: 10, origin: :at_least, source: 0 }], 1)) == "≥ 0"
expect date_range(19_907, 19_907) == "3 Jul 2024"
expect date_range(19_907, 19_910) == "3–6 Jul 2024"
expect date_range(19_900, 19_910) == "26 Jun – 6 Jul 2024"
expect date_range(19_722, 19_723) == "31 Dec 2023 – 1 Jan 2024"
expect depth(15_633) == "1,563.3 mm"
expect depth(0) == "0.0 mm"
expect depth(none) == "missing"
