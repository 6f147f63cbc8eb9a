// Brings the searches and the decisions together. Clogs come first, since they say how far the
// automatic gauge can be relied on when the observer's readings are judged.
import ./clogs
import ./corrections { Correction }
import ./days { Day }
import ./episodes { Episode }
import ./expectations { is_plainly_wrong }
import ./items { Item, settled }
import ./ledger { Decision, Ledger }
import ./readings
import ./remedies { Remedy }
import ./scopes
import ./series
import ./values { Value }
import ./verdicts

// `days` say how far the gauge is trusted, and `values` has one for each of them. `items` are in
// order of date, and `lapsed` has the decisions that no longer stand.
pub data Survey {
  days: List<Day>,
  values: List<Value>,
  items: List<Item>,
  lapsed: List<Decision>,
  lapsed_corrections: List<Correction>,
}

pub fn of(paired: [Day], decided: Ledger) -> Survey {
  // No decision or correction alters what either gauge said.
  claim result.days.size == paired.size and result.values.size == paired.size
  claim every i, day in result.days {
    day == Day {
      ..paired[i],
      trust: day.trust,
      correction: day.correction,
      lumped_into: day.lumped_into,
    }
  }

  claim result.values == series.of(result.days, decided)

  // Every day of a clog that the search finds is in a listed clog, whatever has been decided.
  spec stretches = clogs.low_stretches(paired, verdicts.likely_slips(paired))
  claim every date: Int {
    if episodes.any_covers(stretches, date) { result.items.any(item => item.is_clog_on(date)) }
  }

  // So is every day of the record that the researcher has called clogged.
  claim every date: Int {
    if episodes.any_covers(decided.clogs(), date) and episodes.is_within(paired, date) {
      result.items.any(item => item.is_clog_on(date))
    }
  }

  // The gauge is distrusted on every day of a clog, unless the verdict is that it's not one.
  claim every item in result.items {
    every day in result.days {
      if item.is_clog_on(day.date) { verdicts.fits(item.decision?.remedy, day.trust) }
    }
  }

  // In a clog that's open or rejected, no value comes from the gauge, or is shared out by it.
  claim every item in result.items {
    every i, day in result.days {
      if item.is_clog_on(day.date) and item.decision?.remedy is none | some(:reject_gauge) {
        result.values[i].origin is not :automatic | :scaled | :at_least | :spread
          | :spread_lost_hours
      }
    }
  }

  // Nor does one come from a floor in a clog that's scaled.
  claim every item in result.items {
    every i, day in result.days {
      if item.is_clog_on(day.date)
          and item.decision?.remedy == Remedy.scale_gauge
          and day.is_short() {
        result.values[i].origin is :observer | :moved | :spread_evenly | :corrected | :missing
      }
    }
  }

  // Each verdict on a clog is in force for as long as its days have the same figures.
  claim every decision in decided.decisions {
    if decision.episode.kind is :clog and decision.stands_on(paired) {
      result.items.has(settled(decision))
    }
  }

  // An episode about readings is shown as settled just when its decision is in force.
  claim every item in result.items {
    if item.episode.kind is not :clog and item.decision is some(decision) {
      decided.decisions.has(decision) and series.outcome(decision, result.days) is not none
    }
  }

  claim every decision in decided.decisions {
    if series.outcome(decision, result.days) is not none { result.items.has(settled(decision)) }
  }

  // Whatever has been settled, a day that's plainly wrong is open, or has a decision that deals
  // with it.
  claim if days.are_consecutive(paired) {
    every day in result.days {
      if is_plainly_wrong(day) { result.items.any(item => item.is_on_reading_of(day.date)) }
    }
  }

  // No decision drops out of sight.
  claim every decision in decided.decisions {
    result.items.any(item => item.decision == decision) or result.lapsed.has(decision)
  }

  claim every remnant in decided.remnants { result.lapsed.has(remnant) }

  // A correction is in force just while the observer's entry is the same, and is otherwise listed.
  claim every i, day in result.days { day.correction == decided.corrections.standing_on(paired[i]) }
  claim every date: Int {
    if decided.corrections.latest(date) is some(correction) {
      result.days.any(day => day.correction == correction)
        or result.lapsed_corrections.has(correction)
    }
  }

  // Corrections settle nothing but a gap or a disagreement, and only when they cover all of it.
  claim every item in result.items {
    if item.decision is none {
      item.is_corrected == readings.is_all_corrected(item.episode, result.days)
    }
  }

  clog_items = verdicts.list(paired, decided)
  trusted = verdicts.with_trust(paired, clog_items)
    .map(day => Day { ..day, correction: decided.corrections.standing_on(day) })
  pairs = expectations.of(trusted, clog_items.map(item => item.episode))
  judged = readings.with_lumps(trusted, decided, pairs)
  listed = clog_items + readings.list(judged, decided, pairs)
  Survey {
    days: judged,
    values: series.of(judged, decided),
    items: listed.sorted_by(item => item.place()),
    lapsed: decided.decisions.filter(decision => not listed.any(item => item.decision == decision))
      + decided.remnants,
    lapsed_corrections: decided.corrections.lapsed(paired),
  }
}

// The episodes that a day is in. One whose decision has lapsed is open, even if no search raises
// it.
pub fn Survey.items_on(self, date: Int) -> List<Item> {
  claim if @has_lapsed_on(date) { result.any(item => item.is_open()) }

  // This is asked of every day, so most episodes are ruled out by their dates alone.
  listed = @items.filter(item => item.episode.covers(date) and item.scope().has(date))
  unlisted = @lapsed.filter(decision => {
    decision.episode.covers(date)
      and decision.scope().has(date)
      and not listed.any(it => it.is_open() and it.episode.clashes_with(decision.episode))
  })

  listed + unlisted.map(decision => Item { episode: decision.episode })
}

pub spec fn Survey.has_lapsed_on(self, date: Int) -> Bool {
  @lapsed.any(decision => decision.scope().has(date))
}

// An episode's days, as a decision about it sees them. A verdict on a clog is about the gauge's own
// figures, so it doesn't see its own effect.
pub fn Survey.days_of(self, episode: Episode) -> List<Day>? {
  span = try episode.days_in(@days)
  if episode.kind is :clog { span.map(day => Day { ..day, trust: :sound }) } else { span.list() }
}

// The decision that this choice would be, or none if the episode is outside the record.
pub fn Survey.draft(self, episode: Episode, remedy: Remedy) -> Decision? {
  suggestion = @items.first_where(item => item.episode == episode)?.suggestion
  declines_swap = scopes.declines_swap(remedy, suggestion)
  Decision { episode, remedy, seen: ledger.seen_in(try @days_of(episode)), declines_swap }
}
