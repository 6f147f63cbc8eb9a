// How much of the observer's rain the automatic gauge catches.
import time { DayNumber }
import ./days { Day }

// On a day with under 5 mm, one tip of the bucket moves the ratio too much for it to mean anything.
const least_telling = 50

pub data Ratio { date: DayNumber, percent: Int }

// A reading that follows a missing one may hold several days' rain, so it's left out.
pub fn ratios(span: [Day]) -> List<Ratio> {
  var found = List<Ratio>()
  for i, day in span {
    (some(written), some(automatic)) = (day.written, day.automatic) else continue
    if written < least_telling or (i > 0 and span[i - 1].written is none) { continue }
    found.push(Ratio { date: day.date, percent: (automatic * 100 + written / 2) / written })
  }

  found
}

// The median of the wet days' ratios, which one wrong reading can't pull far.
pub fn typical(span: [Day]) -> Int? {
  percents = ratios(span).map(ratio => ratio.percent).sorted()
  if percents.is_empty() { return none }
  (percents[(percents.size - 1) / 2] + percents[percents.size / 2]) / 2
}

// What the gauge catches when it's well. Anything far from 100% is a fault, however long it lasts.
pub fn usual(all: [Day]) -> Int {
  if ratios(all).size < 5 { return 100 }
  (typical(all) else 100).clamp(85, 115)
}
