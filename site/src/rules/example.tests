import ./days
import ./hourly
import ./ledger { Ledger }
import ./manual
import ./survey

test "just the troubles that were planted are found" {
  (observer, logger) =
    (manual.read(manual_text(), :day_first), hourly.read(hourly_text(), :day_first))
  expect observer.problems == [] and logger.problems == []
  found = survey.of(days.pair_up(observer, logger, usual_boundary, 0), Ledger())
  expect found.days.size == 122
  expect found.items.map(item => {
    (first, last) =
      (Date.from_day_number(item.episode.first), Date.from_day_number(item.episode.last))
    "{first} {last} {item.episode.kind.name} {item.suggestion?.name else "?"}"
  })
    == [
      "2024-06-15 2024-06-16 wrong_date swap",
      "2024-07-04 2024-07-07 lumped spread",
      "2024-07-16 2024-07-20 wrong_date move_earlier",
      "2024-08-03 2024-08-13 clog scale_gauge",
      "2024-08-08 2024-08-08 skipped fill",
      "2024-08-27 2024-08-29 lumped spread",
      "2024-09-03 2024-09-03 mismatch ?",
      "2024-09-19 2024-09-20 skipped fill",
    ]
}
