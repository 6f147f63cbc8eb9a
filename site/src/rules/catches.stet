// How much of the observer's rain the automatic gauge catches.
import time { DayNumber }
import ./days { Day }

// On a day with under 5 mm, one tip of the bucket moves the ratio too much for it to mean anything.
const least_telling = 50

// A short day's ratio comes from its floor.
pub data Ratio { date: DayNumber, percent: Int, is_short: Bool }

// A reading that follows a missing one may hold several days' rain, so it's left out.
pub fn ratios(span: [Day]) -> List<Ratio> {
  var found = List<Ratio>()
  for i, day in span {
    (some(written), some(logged)) = (day.written, day.logged()) else continue
    if written < least_telling or (i > 0 and span[i - 1].written is none) { continue }
    found.push(Ratio {
      date: day.date,
      percent: (logged * 100 + written / 2) / written,
      is_short: day.is_short(),
    })
  }

  found
}

// A floor would understate the catch, and so overstate any rain that's scaled up by it.
pub fn whole_ratios(span: [Day]) -> List<Ratio> { ratios(span).filter(ratio => not ratio.is_short) }

// The median of the wet days' ratios, which one wrong reading can't pull far.
pub fn typical(span: [Day]) -> Int? {
  percents = whole_ratios(span).map(ratio => ratio.percent).sorted()
  if percents.is_empty() { return none }
  (percents[(percents.size - 1) / 2] + percents[percents.size / 2]) / 2
}

// What the gauge catches when it's well. Anything far from 100% is a fault, however long it lasts.
pub fn usual(all: [Day]) -> Int {
  if whole_ratios(all).size < 5 { return 100 }
  (typical(all) else 100).clamp(85, 115)
}
