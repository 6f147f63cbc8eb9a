// Where one of the observer's days ends and the next begins, on the logger's clock.
import time { DayNumber }
import ./cells { minutes_in_day }
import ./hourly { Minute }

pub table Dating | days_back: Int | label: Str {
  day_of_reading | 0              | "The day it was read"
  day_before     | 1              | "The day before (thrown back)"
}

pub table Stamping | minutes_to_middle: Int | label: Str {
  hour_end         | -30                    | "The end of its hour"
  hour_start       | 30                     | "The start of its hour"
}

pub type MinuteOfDay = Int where 0 <= it < minutes_in_day
pub type Lead = Int where -12 * 60 <= it <= 14 * 60

// `lead` is how many minutes the observer's clock is ahead of the logger's.
pub data Boundary {
  reading_time: MinuteOfDay = 9 * 60,
  dating: Dating = :day_of_reading,
  stamping: Stamping = :hour_end,
  lead: Lead = 0,
}

// When the reading that's entered under `date` was taken, in minutes on the logger's clock.
pub fn Boundary.read_at(self, date: Int) -> Int {
  (date + @dating.days_back) * minutes_in_day + @reading_time - @lead
}

// The first of the 24 hours that make up a date. An hour is never cut in two, so one that has a
// reading inside it goes to the day that holds its middle.
pub fn Boundary.first_hour(self, date: DayNumber, minute: Minute) -> Int {
  claim every hour: Int {
    middle = hour * 60 + minute + @stamping.minutes_to_middle
    (result <= hour < result + 24) == (@read_at(date - 1) <= middle < @read_at(date))
  }

  (@read_at(date - 1) - minute - @stamping.minutes_to_middle + 59).floor_div(60)
}

// Each day begins where the one before it ends, so no hour is dropped or counted twice.
pub proof fn days_meet(boundary: Boundary, date: DayNumber, next: DayNumber, minute: Minute) {
  require next == date + 1
  claim boundary.first_hour(next, minute) == boundary.first_hour(date, minute) + 24
}

// How many minutes after the reading the hours are really divided. It's negative if that's before.
pub fn Boundary.slack(self, minute: Minute) -> Int {
  claim -30 <= result <= 30

  start_of_first_hour = @first_hour(1, minute) * 60 + minute + @stamping.minutes_to_middle - 30
  start_of_first_hour - @read_at(0)
}

// Date 1 is 2 January 1970, so hour 10 is stamped 10:00 on the day before it.
expect Boundary {}.first_hour(1, 0) == 10
expect Boundary { stamping: :hour_start }.first_hour(1, 0) == 9
expect Boundary { dating: :day_before }.first_hour(1, 0) == 34
expect Boundary { reading_time: 510, lead: 330 }.first_hour(1, 0) == 4
expect Boundary { reading_time: 510 }.first_hour(1, 30) == 9
expect Boundary { reading_time: 510 }.slack(30) == 0
expect Boundary { reading_time: 510 }.slack(0) == -30
expect Boundary { reading_time: 520 }.slack(0) == 20
