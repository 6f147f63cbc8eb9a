// What was read from a record, in brief, so that a bad paste shows before it's used.
import time { DayNumber }
import ./hourly
import ./manual
import ./rows { Problem }

// `read` and `missing` count days or hours, from the first in the record to the last.
pub data Outline {
  dates: (DayNumber, DayNumber)?,
  read: Int,
  missing: Int,
  problems: List<Problem>,
}

pub fn of_manual(record: manual.Record) -> Outline {
  dates = record.entries.keys()
  read = record.entries.count((_, entry) => entry.amount is not none)
  (some(first), some(last)) = (dates.min(), dates.max()) else return empty(record.problems)
  Outline {
    dates: (first, last),
    read,
    missing: last - first + 1 - read,
    problems: record.problems,
  }
}

pub fn of_hourly(record: hourly.Record) -> Outline {
  if record.depths.is_empty() { return empty(record.problems) }
  read = record.depths.count(depth => depth is not none)
  last_hour = record.first_hour + record.depths.size - 1
  Outline {
    dates: (record.first_hour.floor_div(24), last_hour.floor_div(24)),
    read,
    missing: record.depths.size - read,
    problems: record.problems,
  }
}

fn empty(problems: [Problem]) -> Outline {
  Outline { dates: none, read: 0, missing: 0, problems: problems.list() }
}

// Why two records can't be reconciled, if they can't.
pub fn objection(daily: Outline, by_hour: Outline) -> Str? {
  if daily.read == 0 { return "The hand-read record has no readings yet." }
  if by_hour.read == 0 { return "The automatic record has no hours yet." }
  ((first, last), (first_logged, last_logged)) = (try daily.dates, try by_hour.dates)
  if last < first_logged or last_logged < first {
    return "The two records have no dates in common."
  }

  none
}

test "absent dates and hours count as missing" {
  daily = of_manual(manual.read("1970-01-02,1\n1970-01-03,\n1970-01-06,0", :day_first))
  expect daily == Outline { dates: (1, 5), read: 2, missing: 3, problems: [] }
  by_hour = of_hourly(hourly.read("1970-01-06 22:00,0\n1970-01-07 01:00,2", :day_first))
  expect by_hour == Outline { dates: (5, 6), read: 2, missing: 2, problems: [] }
  expect objection(daily, by_hour) is none
  expect objection(daily, Outline { ..by_hour, dates: (6, 9) }) is not none
}
