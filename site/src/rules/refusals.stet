// Why a choice, a marked episode or a correction is refused, and which of the reasons also make a
// decision lapse. Mistakes in what's typed into a dialog are caught where it's read.
import ./clogs
import ./corrections { Correction }
import ./days { Allowance, Day }
import ./episodes { Episode }
import ./ledger { Decision }
import ./remedies { Remedy }
import ./scopes
import ./survey { Survey }
import ./values { Value }

// `remedies.apply` meets those down to `nothing_missing` as it works out a choice from its days'
// figures. The last five are looked for here.
pub table Obstacle | message: Str {
  one_day          | "This takes at least two days."
  first_has_rain   | "The first day's rain would be lost."
  last_has_rain    | "The last day's rain would be lost."
  no_total         | "The last day has no rain to spread."
  earlier_rain     | "An earlier day has rain of its own."
  too_little       | "There's less than 0.1 mm for each day."
  too_thin         | "Giving each short day 0.1 mm would leave another day's share empty."
  clog_is_open     | "Settle the suspected clog around these days first."
  no_gauge         | "The automatic gauge has no usable total where one is needed."
  gauge_was_dry    | "The automatic gauge caught nothing to go by."
  no_short_day     | "None of these days is short of hours."
  no_rest          | "The reading isn't above the gauge's figures, so there's no rest to give."
  dry_floor        | "A floor of 0.0 doesn't show that a day was dry."
  nothing_missing  | "No reading is missing here."
  no_catch         | "The gauge didn't catch from 20% to 99% of the rain on these days."
  in_later_reading | "A later reading may hold this rain. Settle \"Several days as one\" first."
  settled_between  | "Some of the days between are already settled. Reopen those first."
  corrected_share  | "A day here is corrected, so the shares wouldn't add up. Take that back first."
  corrected_source | "This would move a corrected day's rain. The correction has to be taken back first."
}

// Whether it comes from the episode's own days, and not from what lies around them.
pub fn Obstacle.is_for_own_days(self) -> Bool { self is not :in_later_reading | :settled_between }

// Whether a decision that's already been made lapses while this holds. The other three only stop a
// new one. So a moved day can be corrected afterward, and the move stays in force.
spec fn Obstacle.makes_lapse(self) -> Bool {
  self is not :no_catch | :settled_between | :corrected_source
}

pub fn to_choice(found: Survey, episode: Episode, remedy: Remedy) -> Obstacle? {
  draft = try found.draft(episode, remedy)
  others = found.items.filter(item => item.episode != episode and item.episode.overlaps(episode))
  if others.any(item => item.decision is some(other) and other.clashes_with(draft)) {
    return Obstacle.settled_between
  }

  span = try found.days_of(episode)
  if may_repeat_rain(draft, span) { Obstacle.in_later_reading } else { on_own_days(remedy, span) }
}

pub fn on_own_days(remedy: Remedy, span: [Day]) -> Obstacle? {
  claim if result is some(obstacle) { obstacle.is_for_own_days() }

  // A correction stands for its day's reading, so no choice moves that rain to another day too.
  claim if result is none {
    every value in remedies.apply(remedy, span) {
      if value.origin is :moved and value.amount != 0 {
        any day in span { day.date == value.source and day.correction is none }
      }
    }
  }

  if remedy is :scale_gauge and clogs.scale_for(span) is none { return Obstacle.no_catch }
  given = remedies.apply(remedy, span) catch obstacle { return obstacle }
  if moves_corrected_rain(given, span) { return Obstacle.corrected_source }
  if correction_upsets_spread(remedy, given, span) { Obstacle.corrected_share } else { none }
}

// The values that a decision gives its days, or none while an obstacle makes it lapse.
pub fn values_unless_lapsed(decision: Decision, span: [Day]) -> List<Value>? {
  claim (result is none)
    == (may_repeat_rain(decision, span)
      or (on_own_days(decision.remedy, span) is some(obstacle) and obstacle.makes_lapse()))

  claim if result is some(given) {
    remedies.is_possible(decision.remedy, span)
      and given == remedies.apply(decision.remedy, span)
      and not correction_upsets_spread(decision.remedy, given, span)
  }

  if may_repeat_rain(decision, span) { return none }
  given = remedies.apply(decision.remedy, span) catch _ { return none }
  if correction_upsets_spread(decision.remedy, given, span) { none } else { given }
}

// The least allowance at which a remedy that's refused could be chosen, as the clogs now stand.
pub fn allowance_to_open(remedy: Remedy, span: [Day]) -> Allowance? {
  for allowance in 1..=days.largest_allowance {
    // The days only differ at an allowance that makes one of them short.
    if not span.any(day => day.allowance < allowance and day.lost_hours() == allowance) { continue }
    if on_own_days(remedy, span.map(day => Day { ..day, allowance })) is none { return allowance }
  }

  none
}

// A settled episode that would have to be reopened before this one could be marked.
pub fn settled_in_way_of(found: Survey, episode: Episode) -> Episode? {
  needed = scopes.to_mark(episode)
  found.items.first_where(item => {
    item.decision is some(decision) and decision.scope().clashes_with(needed)
  })?.episode
}

// A spread that would have to be reopened before this correction could be made.
pub fn spread_in_way_of(found: Survey, correction: Correction) -> Episode? {
  spread = try found.items.first_where(item => {
    item.decision?.remedy.is_spread() == true and item.episode.covers(correction.date)
  })

  share = found.values[correction.date - found.days[0].date].amount
  if share == correction.depth.amount() { none } else { spread.episode }
}

// Whether a decision takes rain from the gauge that may also be in a reading which it leaves alone.
pub fn may_repeat_rain(decision: Decision, span: [Day]) -> Bool {
  scope = decision.scope()
  decision.remedy is :fill | :replace and span.any(day => {
    scope.has(day.date) and day.lumped_into is some(reading) and not scope.has(reading)
  })
}

// Whether a correction would take the place of a different share, so that a spread didn't add up.
pub fn correction_upsets_spread(remedy: Remedy, given: [Value], span: [Day]) -> Bool {
  require given.size == span.size
  claim result
    == (remedy.is_spread() and any i, share in given {
      span[i].correction is some(correction) and share.amount != correction.depth.amount()
    })

  if not remedy.is_spread() { return false }
  for i, share in given {
    if values.corrected(span[i]) is some(typed) and typed.amount != share.amount { return true }
  }

  false
}

// Whether a day's rain would go to another, while its correction stayed behind.
fn moves_corrected_rain(given: [Value], span: [Day]) -> Bool {
  corrected = span.filter(day => day.correction is not none and day.has_written_rain())
  given.any(value => value.origin is :moved and corrected.any(day => day.date == value.source))
}
