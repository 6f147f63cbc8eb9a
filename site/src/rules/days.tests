import random
import ./helpers { july_1 }

// Three days of hours from midnight on 1 July, which are dry but for those in `wet`.
fn logger_with(wet: [(Int, Microns?)]) -> hourly.Record {
  var depths = List<Microns?>.filled(72, 0)
  for (hour, depth) in wet { depths[hour] = depth }

  hourly.Record { first_hour: july_1 * 24, depths }
}

fn totals(logger: hourly.Record, boundary: Boundary) -> List<Tenths?> {
  List.filled_by(4, i => total_of(july_1 + i, logger, boundary))
}

test "the hour that ends at the reading is the last of its day" {
  logger = logger_with([(24 + 9, 5000), (24 + 10, 700)])
  expect totals(logger, Boundary {}) == [none, 50, 7, none]
  expect totals(logger, Boundary { stamping: :hour_start }) == [none, 0, 57, none]
  expect totals(logger, Boundary { dating: :day_before }) == [50, 7, none, none]
  expect totals(logger, Boundary { lead: -60 }) == [none, 57, 0, none]
}

test "a day's tips are added up before they're rounded" {
  logger = logger_with([(20, 254), (21, 254), (22, 254), (23, 254)])
  expect total_of(july_1 + 1, logger, Boundary {}) == 10
}

test "a day with 23 dry hours and a missing one isn't dry" {
  expect totals(logger_with([(20, none)]), Boundary {}) == [none, none, 0, none]
}

test "a short day's floor is the sum of its reported hours, rounded once" {
  logger = logger_with([(18, none), (19, none), (20, 254), (21, 254), (22, 254), (23, 254)])
  observer = manual.read("2024-07-02,1", :day_first)
  allowance: Allowance = each(0..=6)
  day = pair_up(observer, logger, Boundary {}, allowance)[0]
  expect day.automatic is none and day.lost_hours() == 2
  expect day.floor() == if allowance >= 2 { 10 } else { none }
}

test "short days don't lengthen the record" {
  logger = logger_with([(20, none)])
  expect pair_up(manual.read("2024-07-03,1", :day_first), logger, Boundary {}, 6).size == 1
}

test "the days run from either gauge's first to either's last" {
  observer = manual.read("2024-07-03,T\n2024-07-05,2.5", :day_first)
  expect pair_up(observer, logger_with([(20, 1000)]), Boundary {}, 0) == [
    Day { date: july_1 + 1, written: none, automatic: 10 },
    Day { date: july_1 + 2, written: 0, automatic: 0, is_trace: true, line: 1 },
    Day {
      date: july_1 + 3,
      written: none,
      automatic: none,
      partial: Partial { lost_hours: 10, caught: 0 },
    },
    Day { date: july_1 + 4, written: 25, automatic: none, line: 2 },
  ]
}

test "every whole day in the log is found, whatever the boundary" (boundary: Boundary) {
  logger = logger_with([])
  var expected = List<DayNumber>()
  for date in july_1 - 20..july_1 + 20 {
    if hours_of(date, logger, boundary).all(hour => hour is not none) { expected.push(date) }
  }

  expect logged_dates(logger, boundary) == expected and expected.size >= 2
}

test "a doubtful gauge only stands in once it's scaled, and never for a dry day" {
  day = Day { date: july_1, written: none, automatic: 100 }
  expect day.stand_in() == 100
  expect Day { ..day, trust: :scaled(60) }.stand_in() == 167
  expect Day { ..day, trust: :scaled(60), automatic: 0 }.stand_in() is none
  expect Day { ..day, trust: :suspected }.stand_in() is none
  expect Day { ..day, trust: :rejected }.stand_in() is none
}

// The model walks the log and drops each hour into a day, where the code goes from days to hours.
test "each day gets the hours whose middles fall inside it" (
  boundary: Boundary,
  allowance: Allowance,
  seed: u16,
) {
  var rng = random.new(seed), text = "", by_date = Map<Int, List<Int>>()
  minute = rng.below(60)
  for hour in 0..120 {
    if rng.below(100) == 0 { continue }
    tenths = rng.below(50)
    text.add(
      "2024-07-0{1 + hour / 24} {hour % 24}:{minute.zero_pad(2)},{tenths / 10}.{tenths % 10}\n"
    )
    middle = hour * 60 + minute + if boundary.stamping is :hour_end { -30 } else { 30 }
    next_reading = (middle + boundary.lead - boundary.reading_time).floor_div(1440) + 1
    date = july_1 + next_reading - if boundary.dating is :day_before { 1 } else { 0 }
    by_date.get_or_insert(date, []).push(tenths)
  }

  logger = hourly.read(text, :day_first)
  for date, hours in by_date {
    expect total_of(date, logger, boundary) == if hours.size == 24 { hours.sum() } else { none }
  }

  observer = manual.read("2024-06-27,0\n2024-07-10,0", :day_first)
  for day in pair_up(observer, logger, boundary, allowance) {
    hours = by_date.get(day.date) else []
    expect day.lost_hours() == 24 - hours.size
    expect day.floor() == if 24 - allowance <= hours.size < 24 { hours.sum() } else { none }
  }
}
