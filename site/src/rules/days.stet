// Regroups the logger's hours into the observer's days, and sets the two gauges side by side.
import time { DayNumber }
import ./amounts { Microns, Tenths, nearest_tenth }
import ./boundary { Boundary }
import ./corrections { Correction }
import ./hourly
import ./manual

// Below this percentage, too little is left to scale up.
pub const least_catch = 20

// The percentage of the rain that a partly clogged gauge still caught.
pub type Catch = Int where least_catch <= it <= 99

// How far the automatic gauge can be relied on for a day.
pub type Trust = sound | suspected | rejected | scaled(percent: Catch)

pub const largest_allowance = 6

// How many of its hours a day may lose, and still be used.
pub type Allowance = Int where 0 <= it <= largest_allowance

pub type SomeHours = Int where 1 <= it <= 23

// What the logger has of a day on which it reported some hours and lost the others.
pub data Partial { lost_hours: SomeHours, caught: Tenths }

// `written` is the observer's reading, and `line` is where it was pasted. `automatic` is the
// logger's total, which there only is if all 24 of the day's hours were reported. The survey adds
// `trust`, the `correction` that stands on the day, and `lumped_into`, which is the date of an
// unsettled reading that may hold this day's rain.
pub data Day {
  date: DayNumber,
  written: Tenths?,
  automatic: Tenths?,
  is_trace: Bool = false,
  line: Int? = none,
  trust: Trust = :sound,
  partial: Partial? = none,
  allowance: Allowance = 0,
  correction: Correction? = none,
  lumped_into: DayNumber? = none,
}

pub fn Day.has_written_rain(self) -> Bool { @written is some(amount) and amount > 0 }

pub fn Day.lost_hours(self) -> Int {
  claim 0 <= result <= 24 and (result == 0) == (@automatic is not none)

  if @automatic is not none { 0 } else { @partial?.lost_hours else 24 }
}

pub fn Day.is_short(self) -> Bool { 1 <= @lost_hours() <= @allowance }

// The least rain that the gauge caught on a short day.
pub fn Day.floor(self) -> Tenths? {
  claim (result is not none) == (1 <= @lost_hours() <= @allowance)
  claim result is none or (@automatic is none and result == @partial?.caught)

  if @is_short() { @partial?.caught } else { none }
}

// The logger's total, or else its floor. Whatever shows this has to say which it is.
pub fn Day.logged(self) -> Tenths? { @automatic else @floor() }

// A floor is never scaled, so it's only of use where the gauge is sound.
pub fn Day.usable_floor(self) -> Tenths? {
  claim result is none or (result == @floor() and @trust is :sound)

  if @trust is :sound { @floor() } else { none }
}

// What a spread may go by.
pub fn Day.usable_figure(self) -> Tenths? { @stand_in() else @usable_floor() }

// The automatic gauge's depth, where it's fit to stand in for the observer's. A clogged funnel may
// catch nothing in real rain, so its zero never counts as a dry day.
pub fn Day.stand_in(self) -> Tenths? {
  claim if result == 0 { @automatic == 0 and @trust is :sound }
  claim if @trust is :suspected | :rejected { result is none }
  claim if @trust is :sound { result == @automatic }

  caught = try @automatic
  match @trust {
    :sound => caught
    :scaled(percent) if caught > 0 => Tenths.of((caught * 100 + percent / 2) / percent)
    else => none
  }
}

pub fn hours_of(date: DayNumber, logger: hourly.Record, boundary: Boundary) -> List<Microns?> {
  first = boundary.first_hour(date, logger.minute)
  List.filled_by(24, i => logger.at(first + i))
}

// One missing hour could hide a whole storm, so it leaves the day with no total.
pub fn total_of(date: DayNumber, logger: hourly.Record, boundary: Boundary) -> Tenths? {
  spec start = boundary.first_hour(date, logger.minute)
  claim (result is none) == (any hour in start..start + 24 { logger.at(hour) is none })
  claim if result is some(total) {
    -50 < total * 100 - range_list(start, start + 24).sum(hour => logger.at(hour) else 0) <= 50
  }

  first = boundary.first_hour(date, logger.minute)
  var microns = 0
  for hour in first..first + 24 { microns += try logger.at(hour) }

  nearest_tenth(microns)
}

pub fn partial_of(date: DayNumber, logger: hourly.Record, boundary: Boundary) -> Partial? {
  spec start = boundary.first_hour(date, logger.minute)
  spec lost = range_list(start, start + 24).count(hour => logger.at(hour) is none)
  claim result?.lost_hours == if 0 < lost < 24 { some(lost) } else { none }
  claim if result?.caught is some(caught) {
    -50 < caught * 100 - range_list(start, start + 24).sum(hour => logger.at(hour) else 0) <= 50
  }

  first = boundary.first_hour(date, logger.minute)
  var microns = 0, lost_hours = 0
  for hour in first..first + 24 {
    if logger.at(hour) is some(depth) { microns += depth } else { lost_hours += 1 }
  }

  Partial { lost_hours: try SomeHours.of(lost_hours), caught: nearest_tenth(microns) }
}

pub spec fn are_consecutive(all: [Day]) -> Bool {
  every i in 0..all.size { all[i].date == all[0].date + i }
}

// Every date from the first that either gauge has to the last, whether or not it has a reading.
pub fn pair_up(
  observer: manual.Record,
  logger: hourly.Record,
  boundary: Boundary,
  allowance: Allowance,
) -> List<Day> {
  claim are_consecutive(result)
  claim every day in result {
    day.written == observer.entries.get(day.date)?.amount
      and day.is_trace == (observer.entries.get(day.date)?.is_trace else false)
      and day.automatic == total_of(day.date, logger, boundary)
      and day.partial == partial_of(day.date, logger, boundary)
      and day.allowance == allowance
  }

  claim every date, _ in observer.entries {
    not result.is_empty() and result[0].date <= date < result[0].date + result.size
  }

  dates = observer.entries.keys() + logged_dates(logger, boundary)
  (some(first), some(last)) = (dates.min(), dates.max()) else return []
  List.filled_by(last - first + 1, i => {
    entry = observer.entries.get(first + i)
    Day {
      date: first + i,
      written: entry?.amount,
      automatic: total_of(first + i, logger, boundary),
      is_trace: entry?.is_trace else false,
      line: entry?.line,
      partial: partial_of(first + i, logger, boundary),
      allowance,
    }
  })
}

// The dates for which the logger has a total.
pub fn logged_dates(logger: hourly.Record, boundary: Boundary) -> List<DayNumber> {
  // A boundary moves an hour by less than three days from the date that it's stamped with.
  first = logger.first_hour.floor_div(24) - 3
  var dates = List<DayNumber>()
  for date in first..first + logger.depths.size / 24 + 7 {
    if total_of(date, logger, boundary) is not none { dates.push(date) }
  }

  dates
}
