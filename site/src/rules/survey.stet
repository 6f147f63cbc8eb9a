// Brings the searches and the decisions together. Clogs come first, since they say how far the
// automatic gauge can be relied on when the observer's readings are judged.
import time { DayNumber }
import ./clogs
import ./corrections { Correction }
import ./days { Allowance, Day, Trust }
import ./episodes { Episode, Finding }
import ./expectations { Pair, is_plainly_wrong, stand_for }
import ./ledger { Decision, Ledger }
import ./leftovers
import ./remedies { Obstacle, Remedy }
import ./scopes { Scope }
import ./series
import ./slips
import ./values { Value }

// An episode as the researcher meets it. It's open until it has a decision, or `is_corrected` says
// that the corrections of its days settle it.
pub data Item {
  episode: Episode,
  suggestion: Remedy? = none,
  decision: Decision? = none,
  is_corrected: Bool = false,
}

pub fn Item.is_open(self) -> Bool { @decision is none and not @is_corrected }

pub fn Item.scope(self) -> Scope {
  if @decision is some(decision) { return decision.scope() }
  scopes.of_finding(@episode, @suggestion)
}

// Of those that begin on one day, a clog comes first, and then the longest.
fn Item.place(self) -> (Int, Bool, Int) {
  (@episode.first, @episode.kind is not :clog, -@episode.last)
}

// `days` say how far the gauge is trusted, and `values` has one for each of them. `items` are in
// order of date, and `lapsed` has the decisions that no longer stand.
pub data Survey {
  days: List<Day>,
  values: List<Value>,
  items: List<Item>,
  lapsed: List<Decision>,
  lapsed_corrections: List<Correction>,
}

pub fn of(paired: [Day], decided: Ledger) -> Survey {
  // No decision or correction alters what either gauge said.
  claim result.days.size == paired.size and result.values.size == paired.size
  claim every i, day in result.days {
    day == Day {
      ..paired[i],
      trust: day.trust,
      correction: day.correction,
      lumped_into: day.lumped_into,
    }
  }

  claim result.values == series.of(result.days, decided)

  // Every day of a clog that the search finds is in a listed clog, whatever has been decided.
  spec stretches = clogs.low_stretches(paired, likely_slips(paired))
  claim every date: Int {
    if episodes.any_covers(stretches, date) { result.items.any(item => item.is_clog_on(date)) }
  }

  // So is every day of the record that the researcher has called clogged.
  claim every date: Int {
    if episodes.any_covers(decided.clogs(), date) and episodes.is_within(paired, date) {
      result.items.any(item => item.is_clog_on(date))
    }
  }

  // The gauge is distrusted on every day of a clog, unless the verdict is that it's not one.
  claim every item in result.items {
    every day in result.days {
      if item.is_clog_on(day.date) { fits(item.decision?.remedy, day.trust) }
    }
  }

  // In a clog that's open or rejected, no value comes from the gauge, or is shared out by it.
  claim every item in result.items {
    every i, day in result.days {
      if item.is_clog_on(day.date) and item.decision?.remedy is none | some(:reject_gauge) {
        result.values[i].origin is not :automatic | :scaled | :at_least | :spread
          | :spread_lost_hours
      }
    }
  }

  // Nor does one come from a floor in a clog that's scaled.
  claim every item in result.items {
    every i, day in result.days {
      if item.is_clog_on(day.date)
          and item.decision?.remedy == Remedy.scale_gauge
          and day.is_short() {
        result.values[i].origin is :observer | :moved | :spread_evenly | :corrected | :missing
      }
    }
  }

  // Each verdict on a clog is in force for as long as its days have the same figures.
  claim every decision in decided.decisions {
    if decision.episode.kind is :clog and decision.stands_on(paired) {
      result.items.has(settled(decision))
    }
  }

  // An episode about readings is shown as settled just when its decision is in force.
  claim every item in result.items {
    if item.episode.kind is not :clog and item.decision is some(decision) {
      decided.decisions.has(decision) and series.outcome(decision, result.days) is not none
    }
  }

  claim every decision in decided.decisions {
    if series.outcome(decision, result.days) is not none { result.items.has(settled(decision)) }
  }

  // Whatever has been settled, a day that's plainly wrong is open, or has a decision that deals
  // with it.
  claim if days.are_consecutive(paired) {
    every day in result.days {
      if is_plainly_wrong(day) { result.items.any(item => item.is_on_reading_of(day.date)) }
    }
  }

  // No decision drops out of sight.
  claim every decision in decided.decisions {
    result.items.any(item => item.decision == decision) or result.lapsed.has(decision)
  }

  claim every remnant in decided.remnants { result.lapsed.has(remnant) }

  // A correction is in force just while the observer's entry is the same, and is otherwise listed.
  claim every i, day in result.days { day.correction == decided.corrections.standing_on(paired[i]) }
  claim every date: Int {
    if decided.corrections.latest(date) is some(correction) {
      result.days.any(day => day.correction == correction)
        or result.lapsed_corrections.has(correction)
    }
  }

  // Corrections settle nothing but a gap or a disagreement, and only when they cover all of it.
  claim every item in result.items {
    if item.decision is none {
      item.is_corrected == is_all_corrected(item.episode, result.days)
    }
  }

  clog_items = survey_clogs(paired, decided)
  trusted = with_trust(paired, clog_items)
    .map(day => Day { ..day, correction: decided.corrections.standing_on(day) })
  pairs = expectations.of(trusted, clog_items.map(item => item.episode))
  judged = with_lumps(trusted, decided, pairs)
  items = clog_items + survey_readings(judged, decided, pairs)
  Survey {
    days: judged,
    values: series.of(judged, decided),
    items: items.sorted_by(item => item.place()),
    lapsed: decided.decisions.filter(decision => not items.any(item => item.decision == decision))
      + decided.remnants,
    lapsed_corrections: decided.corrections.lapsed(paired),
  }
}

// The episodes that a day is in. One whose decision has lapsed is open, even if no search raises
// it.
pub fn Survey.items_on(self, date: Int) -> List<Item> {
  claim if @has_lapsed_on(date) { result.any(item => item.is_open()) }

  // This is asked of every day, so most episodes are ruled out by their dates alone.
  listed = @items.filter(item => item.episode.covers(date) and item.scope().has(date))
  unlisted = @lapsed.filter(decision => {
    decision.episode.covers(date)
      and decision.scope().has(date)
      and not listed.any(it => it.is_open() and it.episode.clashes_with(decision.episode))
  })

  listed + unlisted.map(decision => Item { episode: decision.episode })
}

pub spec fn Survey.has_lapsed_on(self, date: Int) -> Bool {
  @lapsed.any(decision => decision.scope().has(date))
}

spec fn Item.is_clog_on(self, date: Int) -> Bool {
  @episode.kind is :clog and @episode.first <= date <= @episode.last
}

spec fn Item.is_on_reading_of(self, date: Int) -> Bool {
  @episode.kind is not :clog and @scope().has(date)
}

spec fn is_all_corrected(episode: Episode, all: [Day]) -> Bool {
  span = episode.days_in(all) else return false
  episode.kind is :mismatch | :skipped and every day in span { day.correction is not none }
}

// Whether a day's trust is what a verdict on its clog calls for.
spec fn fits(verdict: Remedy?, trust: Trust) -> Bool {
  remedy = verdict else return trust is :suspected
  match remedy {
    :trust_gauge => trust is :sound
    :scale_gauge => trust is :scaled(_) | :rejected
    else => trust is :rejected
  }
}

// No day has two different verdicts.
spec fn are_consistent(clog_items: [Item]) -> Bool {
  every one in clog_items {
    every other in clog_items {
      not one.episode.overlaps(other.episode) or one.decision?.remedy == other.decision?.remedy
    }
  }
}

fn survey_clogs(paired: [Day], decided: Ledger) -> List<Item> {
  spec stretches = clogs.low_stretches(paired, likely_slips(paired))
  claim every date: Int {
    if episodes.any_covers(stretches, date) { result.any(item => item.is_clog_on(date)) }
  }

  claim every date: Int {
    if episodes.any_covers(decided.clogs(), date) and episodes.is_within(paired, date) {
      result.any(item => item.is_clog_on(date))
    }
  }

  claim are_consistent(result)
  claim every item in result { item.episode.kind is :clog and not item.is_corrected }
  claim every decision in decided.decisions {
    if decision.episode.kind is :clog and decision.stands_on(paired) {
      result.has(settled(decision))
    }
  }

  standing = decided.decisions.filter(it => it.episode.kind is :clog and it.stands_on(paired))
  taken = standing.map(decision => decision.episode)
  marked = episodes.parts_outside(clogs.within(paired, decided.clogs()), taken)
  found = clogs.find(paired, likely_slips(paired), taken + marked)
  standing.map(settled)
    + marked.map(clog => open(clogs.finding_for(clog, paired)))
    + found.map(open)
}

fn likely_slips(paired: [Day]) -> List<Episode> {
  slips.find(expectations.of(paired, []), []).flat_map(finding => finding.scope().stretches())
}

// Days in `taken` are left out.
fn search(pairs: [Pair], taken: [Episode]) -> List<Finding> {
  claim every finding in result { finding.episode.kind is not :clog }
  claim if leftovers.are_consecutive(pairs) {
    every pair in pairs {
      if leftovers.is_doubtful(pair) {
        episodes.any_covers(taken, pair.date) or result.any(it => it.scope().has(pair.date))
      }
    }
  }

  slipped = slips.find(pairs, taken)
  slipped + leftovers.find(pairs, taken + slipped.flat_map(finding => finding.scope().stretches()))
}

fn in_force(decided: Ledger, all: [Day]) -> List<Decision> {
  decided.decisions.filter(decision => series.outcome(decision, all) is not none)
}

// Looks for several days as one as though no blank or zero had been given the gauge's figure, since
// the reading that holds its rain may only have been loaded afterward.
fn with_lumps(all: [Day], decided: Ledger, pairs: [Pair]) -> List<Day> {
  claim result.size == all.size
  claim every i, day in result { day == Day { ..all[i], lumped_into: day.lumped_into } }

  taken = in_force(decided, all).flat_map(decision => {
    if decision.remedy is not :fill | :replace { return decision.scope().stretches() }
    (decision.episode.days_in(all) else [])
      .filter(day => decision.scope().has(day.date) and (day.written else 0) > 0)
      .map(day => Episode { ..decision.episode, first: day.date, last: day.date })
  })

  var readings = Map<Int, DayNumber>()
  for finding in search(pairs, taken) {
    lump = finding.episode
    if lump.kind is not :lumped { continue }
    for date in lump.first..lump.last { readings[date] = lump.last }
  }

  all.map(day => Day { ..day, lumped_into: readings.get(day.date) })
}

fn survey_readings(judged: [Day], decided: Ledger, pairs: [Pair]) -> List<Item> {
  claim every item in result { item.episode.kind is not :clog }
  claim every item in result {
    if item.decision is none { item.is_corrected == is_all_corrected(item.episode, judged) }
  }

  claim every item in result {
    if item.decision is some(decision) {
      decided.decisions.has(decision) and series.outcome(decision, judged) is not none
    }
  }

  claim every decision in decided.decisions {
    if series.outcome(decision, judged) is not none { result.has(settled(decision)) }
  }

  claim if days.are_consecutive(judged) and stand_for(pairs, judged) {
    every day in judged {
      if is_plainly_wrong(day) { result.any(item => item.is_on_reading_of(day.date)) }
    }
  }

  standing = in_force(decided, judged)
  taken = standing.flat_map(decision => decision.scope().stretches())
  marked = expectations.after_moves(pairs.list(), standing, judged)

  // Marking a reading only adds to the doubts.
  prove if stand_for(pairs, judged) { stand_for(marked, judged) }
  found = search(marked, taken)
  standing.map(settled) + found.map(finding => open_or_corrected(finding, judged))
}

fn settled(decision: Decision) -> Item { Item { episode: decision.episode, decision } }

fn open(finding: Finding) -> Item {
  Item { episode: finding.episode, suggestion: finding.suggestion }
}

// The other kinds are about more than each day's own figure, so they still need a decision.
fn open_or_corrected(finding: Finding, judged: [Day]) -> Item {
  is_corrected = finding.episode.kind is :mismatch | :skipped
    and finding.episode.days_in(judged) is some(span)
    and span.all(day => day.correction is not none)
  Item { ..open(finding), is_corrected }
}

// The gauges' own figures pass through untouched.
fn with_trust(paired: [Day], clog_items: [Item]) -> List<Day> {
  proved require are_consistent(clog_items)
  claim result.size == paired.size
  claim every i, day in result { day == Day { ..paired[i], trust: day.trust } }
  claim every item in clog_items {
    every day in result {
      if item.episode.covers(day.date) { fits(item.decision?.remedy, day.trust) }
    }
  }

  trusts = clog_items.map(item => {
    clogs.trust_after(item.decision?.remedy, item.episode.days_in(paired) else [])
  })

  paired.map(day => {
    at = clog_items.find_where(item => item.episode.covers(day.date)) else return day
    Day { ..day, trust: trusts[at] }
  })
}

// An episode's days, as a decision about it sees them. A verdict on a clog is about the gauge's own
// figures, so it doesn't see its own effect.
pub fn Survey.days_of(self, episode: Episode) -> List<Day>? {
  span = try episode.days_in(@days)
  if episode.kind is :clog { span.map(day => Day { ..day, trust: :sound }) } else { span.list() }
}

// The decision that this choice would be, or none if the episode is outside the record.
pub fn Survey.draft(self, episode: Episode, remedy: Remedy) -> Decision? {
  suggestion = @items.first_where(item => item.episode == episode)?.suggestion
  declines_swap = scopes.declines_swap(remedy, suggestion)
  Decision { episode, remedy, seen: ledger.seen_in(try @days_of(episode)), declines_swap }
}

// A settled episode that would have to be reopened before this one could be decided.
pub fn Survey.settled_clash(self, episode: Episode) -> Episode? {
  needed = scopes.to_mark(episode)
  @items.first_where(item => {
    item.decision is some(decision) and decision.scope().clashes_with(needed)
  })?.episode
}

// Why a choice is refused, whether for its own days or for what lies around them.
pub fn Survey.obstacle_to(self, episode: Episode, remedy: Remedy) -> Obstacle? {
  draft = try @draft(episode, remedy)
  others = @items.filter(item => item.episode != episode and item.episode.overlaps(episode))
  if others.any(item => item.decision is some(other) and other.clashes_with(draft)) {
    return Obstacle.settled_between
  }

  span = try @days_of(episode)
  if draft.may_repeat_rain(span) { Obstacle.in_later_reading } else { obstacle(remedy, span) }
}

// A spread that would have to be reopened before this correction could be made.
pub fn Survey.spread_upset_by(self, correction: Correction) -> Episode? {
  spread = try @items.first_where(item => {
    item.decision?.remedy.is_spread() == true and item.episode.covers(correction.date)
  })

  share = @values[correction.date - @days[0].date].amount
  if share == correction.depth.amount() { none } else { spread.episode }
}

pub fn obstacle(remedy: Remedy, span: [Day]) -> Obstacle? {
  // A correction stands for its day's reading, so no choice moves that rain to another day too.
  claim if result is none {
    every value in remedies.apply(remedy, span) {
      if value.origin is :moved and value.amount != 0 {
        any day in span { day.date == value.source and day.correction is none }
      }
    }
  }

  if remedy is :scale_gauge and clogs.scale_for(span) is none { return Obstacle.no_catch }
  given = remedies.apply(remedy, span) catch found { return found }
  if remedies.moves_corrected_rain(given, span) { return Obstacle.corrected_source }
  if remedies.is_upset(remedy, given, span) { Obstacle.corrected_share } else { none }
}

// The least allowance at which a remedy that's refused could be chosen, as the clogs now stand.
pub fn allowance_to_open(remedy: Remedy, span: [Day]) -> Allowance? {
  for allowance in 1..=days.largest_allowance {
    // The days only differ at an allowance that makes one of them short.
    if not span.any(day => day.allowance < allowance and day.lost_hours() == allowance) { continue }
    if obstacle(remedy, span.map(day => Day { ..day, allowance })) is none { return allowance }
  }

  none
}
