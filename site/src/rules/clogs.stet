// Looks for stretches when the automatic gauge caught steadily less, and applies verdicts on them.
import time { DayNumber }
import ./catches { Ratio }
import ./days { Catch, Day, Trust }
import ./episodes { Episode, Finding, any_covers }
import ./remedies { Remedy }

const longest_reach = 7

// Days in `slips` say nothing about the funnel, and those in `taken` are left out.
pub fn find(all: [Day], slips: [Episode], taken: [Episode]) -> List<Finding> {
  claim every found in result { found.episode.kind is :clog }
  claim every found in result { not taken.any(other => other.overlaps(found.episode)) }

  // A verdict on some of a clog's days doesn't clear the others.
  spec stretches = low_stretches(all, slips)
  claim every date: Int {
    any_covers(result.map(found => found.episode), date)
      == (any_covers(stretches, date) and not any_covers(taken, date))
  }

  episodes.parts_outside(low_stretches(all, slips), taken).map(clog => finding_for(clog, all))
}

pub fn finding_for(clog: Episode, all: [Day]) -> Finding {
  Finding { episode: clog, suggestion: suggestion_for(clog, all) }
}

// The parts of some clogs that the record covers, since a new one may be shorter.
pub fn within(all: [Day], marked: [Episode]) -> List<Episode> {
  claim every clog in result { clog.kind is :clog }
  claim every date: Int {
    any_covers(result, date) == (any_covers(marked, date) and episodes.is_within(all, date))
  }

  (some(start), some(end)) = (all.first(), all.last()) else return []
  var parts = List<Episode>()
  for clog in marked {
    (first, last) = (max(clog.first, start.date), min(clog.last, end.date))
    if first <= last { parts.push(Episode { kind: :clog, first, last }) }
  }

  parts
}

fn suggestion_for(clog: Episode, all: [Day]) -> Remedy? {
  if scale_for(try clog.days_in(all)) is none { :reject_gauge } else { :scale_gauge }
}

pub fn low_stretches(all: [Day], slips: [Episode]) -> List<Episode> {
  claim every clog in result { clog.kind is :clog }

  telling = catches.ratios(all).filter(ratio => not slips.any(slip => slip.covers(ratio.date)))
  catches.low_runs(telling, catches.usual(all)).flat_map(low => {
    // The clog's own catch says little about distant days, so those get a verdict of their own.
    near = around(low, longest_reach, all, telling)
    [near] + episodes.parts_outside([around(low, all.size, all, telling)], [near])
  })
}

fn around(low: [Ratio], most_days: Int, all: [Day], telling: [Ratio]) -> Episode {
  Episode {
    kind: :clog,
    first: reach(all, low[0].date, -1, most_days, telling),
    last: reach(all, low[low.size - 1].date, 1, most_days, telling),
  }
}

// Nothing shows that the funnel was clear just before the first low day or just after the last.
// So a clog reaches out to the missing readings there, which would be filled from the gauge.
fn reach(all: [Day], from: Int, step: Int, most_days: Int, telling: [Ratio]) -> DayNumber {
  var farthest = from
  for distance in 1..=most_days {
    day = all.get(from + distance * step - all[0].date) else break
    if telling.any(ratio => ratio.date == day.date) { break }
    if day.written is none and day.logged() is not none { farthest = day.date }
  }

  farthest
}

pub fn scale_for(span: [Day]) -> Catch? { Catch.of(try catches.typical(span)) }

// How far the gauge is relied on in a clog, given the verdict on it, if there's been one.
pub fn trust_after(verdict: Remedy?, span: [Day]) -> Trust {
  claim (result is :sound) == (verdict == Remedy.trust_gauge)
  claim (result is :suspected) == (verdict is none)
  claim if result is :scaled(_) { verdict == Remedy.scale_gauge }

  match verdict else return :suspected {
    :trust_gauge => :sound
    :scale_gauge if scale_for(span) is some(percent) => :scaled(percent)
    else => :rejected
  }
}
