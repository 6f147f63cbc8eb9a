// Tries every hour as the end of the observer's day, to show whether the stated one is believable.
import ./boundary { Boundary, Dating }
import ./days
import ./hourly
import ./manual

const least_days = 10

// `gap` is the mean difference between the gauges, in hundredths of a millimeter a day. It's none
// if too few days can be compared.
pub data Trial { boundary: Boundary, gap: Int? }

// One trial for each hour of each way of dating a reading, in order of time. They keep the minutes
// of `stated`, so that's always among them.
pub fn trials(observer: manual.Record, logger: hourly.Record, stated: Boundary) -> List<Trial> {
  Dating.all.flat_map(dating => List.filled_by(24, hour => {
    tried = Boundary { ..stated, dating, reading_time: hour * 60 + stated.reading_time % 60 }
    Trial { boundary: tried, gap: mean_gap(observer, logger, tried) }
  }))
}

// A reading that follows a missing one may hold several days' rain, so it's left out.
fn mean_gap(observer: manual.Record, logger: hourly.Record, tried: Boundary) -> Int? {
  var total = 0, count = 0
  for date, entry in observer.entries {
    written = entry.amount else continue
    automatic = days.total_of(date, logger, tried) else continue
    if observer.entries.get(date - 1)?.amount is none { continue }
    total += (written - automatic).abs()
    count += 1
  }

  if count < least_days { none } else { total * 10 / count }
}

// The best trial, if it takes more than a tenth off the stated boundary's gap.
pub fn clearly_better(tried: [Trial], stated: Boundary) -> Trial? {
  stated_gap = try (try tried.first_where(trial => trial.boundary == stated)).gap
  best = try tried.min_by(trial => trial.gap else Int.max_value())
  if (try best.gap) * 10 < stated_gap * 9 { best } else { none }
}
