// Judges the observer's readings, once the clogs have said how far the gauge can be trusted.
//
// That takes two searches, since lumps and decisions each depend on the other. A search leaves out
// the days of the decisions that are in force, and one that took a figure from the gauge isn't in
// force if a lump's reading may hold the same rain. So `with_lumps` first searches as though those
// figures hadn't been taken, and marks each lump's days. Then `list` searches around the decisions
// that are in force on the marked days, which may be fewer.
import time { DayNumber }
import ./days { Day }
import ./episodes { Episode, Finding }
import ./expectations { Pair, is_plainly_wrong, stand_for }
import ./items { Item, open, settled }
import ./ledger { Decision, Ledger }
import ./leftovers
import ./series
import ./slips

// Sets `lumped_into` on the days before each lump's reading.
pub fn with_lumps(all: [Day], decided: Ledger, pairs: [Pair]) -> List<Day> {
  claim result.size == all.size
  claim every i, day in result { day == Day { ..all[i], lumped_into: day.lumped_into } }

  // No day is marked yet, so no decision has lapsed for a lump.
  standing_but_for_lumps = in_force(decided, all)
  taken = standing_but_for_lumps.flat_map(decision => kept_from_lumps(decision, all))
  var read_on = Map<Int, DayNumber>()
  for finding in search(pairs, taken) {
    lump = finding.episode
    if lump.kind is not :lumped { continue }
    for date in lump.first..lump.last { read_on[date] = lump.last }
  }

  all.map(day => Day { ..day, lumped_into: read_on.get(day.date) })
}

// The days of a decision that can't be in a lump. A blank or a zero that was given the gauge's
// figure still can, since the reading that holds its rain may only have been loaded afterward.
fn kept_from_lumps(decision: Decision, all: [Day]) -> List<Episode> {
  scope = decision.scope()
  if decision.remedy is not :fill | :replace { return scope.stretches() }
  (decision.episode.days_in(all) else [])
    .filter(day => scope.has(day.date) and (day.written else 0) > 0)
    .map(day => Episode { ..decision.episode, first: day.date, last: day.date })
}

// `judged` are the days that `with_lumps` gave.
pub fn list(judged: [Day], decided: Ledger, pairs: [Pair]) -> List<Item> {
  claim every item in result { item.episode.kind is not :clog }
  claim every item in result {
    if item.decision is none { item.is_corrected == is_all_corrected(item.episode, judged) }
  }

  claim every item in result {
    if item.decision is some(decision) {
      decided.decisions.has(decision) and series.outcome(decision, judged) is not none
    }
  }

  claim every decision in decided.decisions {
    if series.outcome(decision, judged) is not none { result.has(settled(decision)) }
  }

  claim if days.are_consecutive(judged) and stand_for(pairs, judged) {
    every day in judged {
      if is_plainly_wrong(day) { result.any(item => item.is_on_reading_of(day.date)) }
    }
  }

  standing = in_force(decided, judged)
  taken = days_settled_by(standing)
  marked = expectations.after_moves(pairs.list(), standing, judged)

  // Marking a reading only adds to the doubts.
  prove if stand_for(pairs, judged) { stand_for(marked, judged) }
  found = search(marked, taken)
  standing.map(settled) + found.map(finding => open_or_corrected(finding, judged))
}

// Days in `taken` are left out.
fn search(pairs: [Pair], taken: [Episode]) -> List<Finding> {
  claim every finding in result { finding.episode.kind is not :clog }
  claim if leftovers.are_consecutive(pairs) {
    every pair in pairs {
      if leftovers.is_doubtful(pair) {
        episodes.any_covers(taken, pair.date) or result.any(it => it.scope().has(pair.date))
      }
    }
  }

  slipped = slips.find(pairs, taken)
  slipped + leftovers.find(pairs, taken + slipped.flat_map(finding => finding.scope().stretches()))
}

fn in_force(decided: Ledger, all: [Day]) -> List<Decision> {
  decided.decisions.filter(decision => series.outcome(decision, all) is not none)
}

fn days_settled_by(decisions: [Decision]) -> List<Episode> {
  claim every date: Int {
    episodes.any_covers(result, date) == decisions.any(decision => decision.scope().has(date))
  }

  decisions.flat_map(decision => decision.scope().stretches())
}

// The other kinds are about more than each day's own figure, so they still need a decision.
fn open_or_corrected(finding: Finding, judged: [Day]) -> Item {
  claim every date: Int { result.scope().has(date) == finding.scope().has(date) }

  is_corrected = finding.episode.kind is :mismatch | :skipped
    and finding.episode.days_in(judged) is some(span)
    and span.all(day => day.correction is not none)
  Item { ..open(finding), is_corrected }
}

pub spec fn is_all_corrected(episode: Episode, all: [Day]) -> Bool {
  span = episode.days_in(all) else return false
  episode.kind is :mismatch | :skipped and every day in span { day.correction is not none }
}
