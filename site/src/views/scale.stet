// Scales and tones for the charts.
import ../rules/days { Day }
import ../rules/values { Value }

pub fn tallest(all: [Day], settled: [Value]) -> Int {
  gauges = all.map(day => max(day.written else 0, day.logged() else 0))
  max(gauges.max() else 0, settled.map(value => value.amount else 0).max() else 0)
}

// The tone in which the logger's figure for a day is drawn.
pub fn logged_tone(day: Day) -> Str {
  if day.is_short() { "at_least" } else { "automatic" }
}

// A round depth that's at least `tallest`, and whose half is a whole number of millimeters. Both
// are in tenths.
pub fn round_top(tallest: Int) -> Int {
  var unit = 10
  loop {
    for steps in [2, 4, 6, 8, 10, 12, 14, 16] {
      if steps * unit >= tallest { return steps * unit }
    }

    unit *= 10
  }
}

pub fn percent(part: Int, whole: Int) -> F64 {
  require whole > 0

  (F64(part) * 100.0 / F64(whole)).round_to(2)
}

expect [0, 20, 21, 1000, 1310, 1601].map(round_top) == [20, 20, 40, 1000, 1400, 2000]
expect percent(1, 3) == 33.33
