import ./amounts
import ./example

fn advice_for(stated: Boundary) -> Boundary? {
  observer = manual.read(example.manual_text(), :day_first)
  logger = hourly.read(example.hourly_text(), :day_first)
  clearly_better(trials(observer, logger, stated), stated)?.boundary
}

test "the true boundary is recovered from a wrong one, and is left alone" {
  right = example.usual_boundary
  expect advice_for(right) is none
  expect advice_for(Boundary { ..right, dating: :day_before }) == right
  expect advice_for(Boundary { ..right, reading_time: 17 * 60 + 30 }) == right
}

test "the gap is the mean difference, once there are ten days to compare" {
  logger = hourly.Record { depths: List<amounts.Microns?>.filled(24 * 20, 100) }
  var observer = manual.Record { entries: Map(), problems: [] }
  for date in 1..=10 {
    observer.entries[date] = manual.Entry { line: date, amount: 20 + date }
  }

  expect mean_gap(observer, logger, Boundary {}) is none

  // The logger has 2.4 mm a day, and the readings that count run from 2.2 to 3.1.
  observer.entries[11] = manual.Entry { line: 11, amount: 31 }
  expect mean_gap(observer, logger, Boundary {}) == 31
}
