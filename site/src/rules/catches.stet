// How much of the observer's rain the automatic gauge catches.
import time { DayNumber }
import ./days { Day }

// On a day with under 5 mm, one tip of the bucket moves the ratio too much for it to mean anything.
const least_telling = 50

// These are percentages of the gauge's usual catch. A day between the two says nothing either way.
const low_catch = 78
const recovered_catch = 90

const least_low_days = 4
const least_sound_days = 5
const widest_steady_range = 25

// A short day's ratio comes from its floor.
pub data Ratio { date: DayNumber, percent: Int, is_short: Bool }

// A reading that follows a missing one may hold several days' rain, so it's left out.
pub fn ratios(span: [Day]) -> List<Ratio> {
  var found = List<Ratio>()
  for i, day in span {
    (some(written), some(logged)) = (day.written, day.logged()) else continue
    if written < least_telling or (i > 0 and span[i - 1].written is none) { continue }
    found.push(Ratio {
      date: day.date,
      percent: (logged * 100 + written / 2) / written,
      is_short: day.is_short(),
    })
  }

  found
}

// A floor would understate the catch, and so overstate any rain that's scaled up by it.
pub fn whole_ratios(span: [Day]) -> List<Ratio> { ratios(span).filter(ratio => not ratio.is_short) }

// The median of the wet days' ratios, which one wrong reading can't pull far.
pub fn typical(span: [Day]) -> Int? { median(whole_ratios(span)) }

fn median(telling: [Ratio]) -> Int? {
  percents = telling.map(ratio => ratio.percent).sorted()
  if percents.is_empty() { return none }
  (percents[(percents.size - 1) / 2] + percents[percents.size / 2]) / 2
}

fn Ratio.is_low(self, usual_catch: Int) -> Bool { @percent * 100 < usual_catch * low_catch }

// The low days of each stretch that has enough of them, and no recovery between them.
pub fn low_runs(telling: [Ratio], usual_catch: Int) -> List<List<Ratio>> {
  telling
    .split_where(ratio => ratio.percent * 100 >= usual_catch * recovered_catch)
    .map(run => run.filter(ratio => ratio.is_low(usual_catch)))
    .filter(low => low.size >= least_low_days)
}

// What the gauge catches when it's well, which is on the days outside its clogs. But those are
// found by this figure, so it starts high, and comes down for as long as the days outside them are
// lower.
pub fn usual(all: [Day]) -> Int {
  claim 85 <= result <= 115

  telling = ratios(all)
  var assumed = best_steady(whole_ratios(all))
  loop {
    shown = outside_clogs(telling, assumed)
    if shown >= assumed { return shown }
    assumed = shown
  }
}

// This is only above 100% if the gauge kept that up, since scattered high days may be wrong
// readings.
fn best_steady(whole: [Ratio]) -> Int {
  var best = 100
  for end in least_sound_days..=whole.size {
    percents = whole[end - least_sound_days..end].map(ratio => ratio.percent).sorted()
    if percents[percents.size - 1] - percents[0] <= widest_steady_range {
      best = max(best, percents[0])
    }
  }

  plausible(best)
}

// A gauge that's always a little low never seems to recover, so its clogs may seem to cover the
// record. Then the days on which it wasn't low have to do.
fn outside_clogs(telling: [Ratio], assumed: Int) -> Int {
  runs = low_runs(telling, assumed)
  whole = telling.filter(ratio => not ratio.is_short)
  var sound = whole.filter(ratio => {
    not runs.any(low => low[0].date <= ratio.date <= low[low.size - 1].date)
  })

  if sound.size < least_sound_days { sound = whole.filter(ratio => not ratio.is_low(assumed)) }
  if sound.size < least_sound_days { return 100 }
  plausible(median(sound) else panic("there are sound days"))
}

// Anything far from 100% is a fault, however long it lasts.
fn plausible(percent: Int) -> Int { percent.clamp(85, 115) }
