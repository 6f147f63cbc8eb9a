// Looks for stretches when the automatic gauge caught steadily less, and applies verdicts on them.
import time { DayNumber }
import ./catches { Ratio }
import ./days { Catch, Day, Trust }
import ./episodes { Episode, Finding }
import ./remedies { Remedy }

// These are percentages of the gauge's usual catch. A day between the two says nothing either way.
const low_catch = 78
const recovered_catch = 90

const least_low_days = 4
const longest_reach = 7

// Days in `slips` say nothing about the funnel, and those in `taken` are left out.
pub fn find(all: [Day], slips: [Episode], taken: [Episode]) -> List<Finding> {
  usual = catches.usual(all)
  telling = catches.ratios(all).filter(ratio => not slips.any(slip => slip.covers(ratio.date)))
  runs = telling.split_where(ratio => {
    ratio.percent * 100 >= usual * recovered_catch or taken.any(other => other.covers(ratio.date))
  })

  runs.filter_map(run => {
    low = run.filter(ratio => ratio.percent * 100 < usual * low_catch)
    if low.size < least_low_days { return none }
    clog = Episode {
      kind: :clog,
      first: reach(all, low[0].date, -1, telling, taken),
      last: reach(all, low[low.size - 1].date, 1, telling, taken),
    }

    if taken.any(other => other.clashes_with(clog)) { return none }
    can_scale = scale_for(try clog.days_in(all)) is not none
    Finding { episode: clog, suggestion: if can_scale { :scale_gauge } else { :reject_gauge } }
  })
}

// Nothing shows that the funnel was clear just before the first low day or just after the last.
// So a clog reaches out to the missing readings there, which would be filled from the gauge.
fn reach(all: [Day], from: Int, step: Int, telling: [Ratio], taken: [Episode]) -> DayNumber {
  var farthest = from
  for distance in 1..=longest_reach {
    day = all.get(from + distance * step - all[0].date) else break
    if telling.any(ratio => ratio.date == day.date) { break }
    if taken.any(other => other.covers(day.date)) { break }
    if day.written is none { farthest = day.date }
  }

  farthest
}

pub fn scale_for(span: [Day]) -> Catch? { Catch.of(try catches.typical(span)) }

// How far the gauge is relied on in a clog, given the verdict on it, if there's been one.
pub fn trust_after(verdict: Remedy?, span: [Day]) -> Trust {
  claim (result is :sound) == (verdict == Remedy.trust_gauge)

  match verdict else return :suspected {
    :trust_gauge => :sound
    :scale_gauge if scale_for(span) is some(percent) => :scaled(percent)
    else => :rejected
  }
}
