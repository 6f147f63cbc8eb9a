// Brings the searches and the decisions together. Clogs come first, since they say how far the
// automatic gauge can be relied on when the observer's readings are judged.
import ./catches
import ./clogs
import ./days { Day }
import ./episodes { Episode, Finding }
import ./ledger { Decision, Ledger }
import ./leftovers
import ./remedies { Obstacle, Remedy }
import ./series
import ./slips { Pair }
import ./values { Value }

// An episode as the researcher meets it. It's open until it has a decision.
pub data Item { episode: Episode, suggestion: Remedy? = none, decision: Decision? = none }

// `days` say how far the gauge is trusted, and `values` has one for each of them. `items` are in
// order of date, and `lapsed` has the decisions that no longer stand.
pub data Survey { days: List<Day>, values: List<Value>, items: List<Item>, lapsed: List<Decision> }

pub fn of(paired: [Day], decided: Ledger) -> Survey {
  // No decision alters what either gauge said.
  claim result.days.size == paired.size and result.values.size == paired.size
  claim every i, day in result.days { day == Day { ..paired[i], trust: day.trust } }
  claim result.values == series.reconcile(result.days, decided)

  clog_items = survey_clogs(paired, decided)
  judged = with_trust(paired, clog_items)
  items = clog_items + survey_readings(judged, decided, clog_items.map(item => item.episode))
  Survey {
    days: judged,
    values: series.reconcile(judged, decided),
    items: items.sorted_by(item => item.episode.first),
    lapsed: decided.decisions.filter(decision => not items.any(item => item.decision == decision)),
  }
}

fn survey_clogs(paired: [Day], decided: Ledger) -> List<Item> {
  standing = decided.decisions.filter(it => it.episode.kind is :clog and it.stands_on(paired))
  likely_slips = slips.find(expectations(paired, []), []).map(finding => finding.episode)
  found = clogs.find(paired, likely_slips, standing.map(decision => decision.episode))
  standing.map(settled) + found.map(open)
}

fn survey_readings(judged: [Day], decided: Ledger, clogged: [Episode]) -> List<Item> {
  standing = decided.decisions.filter(decision => series.outcome(decision, judged) is not none)
  taken = standing.map(decision => decision.episode)
  pairs = expectations(judged, clogged)
  slipped = slips.find(pairs, taken)
  others = leftovers.find(pairs, taken + clogged + slipped.map(finding => finding.episode))
  standing.map(settled) + slipped.map(open) + others.map(open)
}

fn settled(decision: Decision) -> Item { Item { episode: decision.episode, decision } }

fn open(finding: Finding) -> Item {
  Item { episode: finding.episode, suggestion: finding.suggestion }
}

// The gauges' own figures pass through untouched.
fn with_trust(paired: [Day], clog_items: [Item]) -> List<Day> {
  claim result.size == paired.size
  claim every i, day in result { day == Day { ..paired[i], trust: day.trust } }

  var judged = paired.list()
  for item in clog_items {
    span = item.episode.days_in(paired) else continue
    trust = clogs.trust_after(item.decision?.remedy, span)
    first = item.episode.first - paired[0].date
    for i in first..first + span.size { judged[i].trust = trust }
  }

  judged
}

// What the observer should have read on each day, allowing for what the gauge was then catching.
// This doesn't depend on a clog's verdict, so giving one doesn't change the other episodes.
fn expectations(all: [Day], clogged: [Episode]) -> List<Pair> {
  var percents = List<Int>.filled(all.size, catches.usual(all))
  for clog in clogged {
    span = clog.days_in(all) else continue
    first = clog.first - all[0].date
    percents[first..first + span.size].fill(catches.typical(span) else continue)
  }

  List.filled_by(all.size, i => Pair {
    date: all[i].date,
    written: all[i].written,
    expected: if percents[i] < days.least_catch {
      none
    } else {
      all[i].automatic.map(caught => caught * 100 / percents[i])
    },
  })
}

// An episode's days, as a decision about it sees them. A verdict on a clog is about the gauge's own
// figures, so it doesn't see its own effect.
pub fn Survey.days_of(self, episode: Episode) -> List<Day>? {
  span = try episode.days_in(@days)
  if episode.kind is :clog { span.map(day => Day { ..day, trust: :sound }) } else { span.list() }
}

// A settled episode that would have to be reopened before this one could be decided.
pub fn Survey.settled_clash(self, episode: Episode) -> Episode? {
  @items.first_where(
    item => item.decision is not none and item.episode.clashes_with(episode)
  )?.episode
}

pub fn obstacle(remedy: Remedy, span: [Day]) -> Obstacle? {
  if remedy is :scale_gauge and clogs.scale_for(span) is none { return Obstacle.no_catch }
  _ = remedies.apply(remedy, span) catch found { return found }
  none
}
