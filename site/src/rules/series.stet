// The reconciled record: the observer's readings, as the decisions and the corrections that stand
// have mended them.
import ./days { Day }
import ./ledger { Decision, Ledger }
import ./refusals { correction_upsets_spread, may_repeat_rain }
import ./remedies
import ./values {
  Value, is_dry_on_evidence, is_traceable, observed_rain_in, observed_rain_of, exact_rain_written,
  use_no_reading_twice,
}

// The values that a decision gives its days, or none if it has lapsed or is about a clog.
// It lapses when its figures change, and for most of the reasons that would refuse it afresh.
pub fn outcome(decision: Decision, all: [Day]) -> List<Value>? {
  spec span = decision.episode.days_in(all) else []
  claim (result is not none)
    == (decision.episode.kind is not :clog
      and decision.stands_on(all)
      and not may_repeat_rain(decision, span)
      and remedies.is_possible(decision.remedy, span)
      and not correction_upsets_spread(
        decision.remedy,
        remedies.apply(decision.remedy, span),
        span,
      ))
  claim if result is some(given) { given == remedies.apply(decision.remedy, span) }

  if decision.episode.kind is :clog or not decision.stands_on(all) { return none }
  refusals.values_unless_lapsed(decision, try decision.episode.days_in(all))
}

// The rain that a decision takes out of the record, because the researcher chose not to believe it.
spec fn rain_set_aside(decision: Decision, all: [Day]) -> Int {
  if decision.remedy is not :replace | :discard or outcome(decision, all) is none { return 0 }
  exact_rain_written(decision.episode.days_in(all) else [])
}

// Whether a series has the values that a decision gives, if it gives any.
spec fn carries_out(series: [Value], decision: Decision, all: [Day]) -> Bool {
  (some(given), some(start)) = (outcome(decision, all), all.first()) else return true
  every i, value in given {
    if decision.scope().has(decision.episode.first + i) {
      series.get(decision.episode.first - start.date + i) == value
    }
  }
}

// Whether a spread that's in force adds up to its reading. It's true of any other decision.
spec fn adds_up(series: [Value], decision: Decision, all: [Day]) -> Bool {
  if not decision.remedy.is_spread() or outcome(decision, all) is none { return true }
  (first, last) = (decision.episode.first - all[0].date, decision.episode.last - all[0].date)
  shares = series.slice(first, last + 1) else return false
  values.exact_rain_in(shares) == all[last].written
}

// Whether a decision marks these very entries as missing.
spec fn strikes_out(decision: Decision, all: [Day]) -> Bool {
  span = decision.episode.days_in(all) else return false
  decision.episode.kind is not :clog
    and decision.remedy is :discard
    and decision.seen.size == span.size
    and every i, day in span { decision.seen[i].written == day.written }
}

// The daily record.
pub fn of(all: [Day], ledger: Ledger) -> List<Value> {
  claim result.size == all.size
  claim every i, value in result { is_traceable(value, all[i], all) }

  // A corrected day has the typed figure, and it passes for neither gauge's.
  claim every i, value in result {
    if all[i].correction is some(correction) {
      value.origin is :corrected
        and value.amount == correction.depth.amount()
        and value.is_trace == (correction.depth is :trace)
        and value.source == all[i].date
    }
  }

  // Every other day is as the decisions leave it, so it's dry only on evidence.
  spec uncorrected = reconcile(all, ledger)
  claim every i, value in result {
    if all[i].correction is none {
      value == uncorrected[i]
        and value.origin is not :corrected
        and (value.amount != 0 or is_dry_on_evidence(value, all[i], all))
        and values.respects_lost_hours(value, all[i])
    }
  }

  // Each spread that's in force still adds up, whatever has been corrected.
  claim every decision in ledger.decisions { adds_up(result, decision, all) }

  decided = reconcile(all, ledger)
  series = List.filled_by(all.size, i => values.corrected(all[i]) else decided[i])
  prove every decision in ledger.decisions { adds_up(series, decision, all) } by {
    spread_survives(series, decided, decision, all)
  }

  series
}

// A spread is only in force while each of its corrected days is corrected to its share.
proof fn spread_survives(series: [Value], decided: [Value], decision: Decision, all: [Day]) {
  require series.size == all.size and decided.size == all.size
  require every i, value in series { value == (values.corrected(all[i]) else decided[i]) }
  require carries_out(decided, decision, all) and adds_up(decided, decision, all)
  claim adds_up(series, decision, all)

  if decision.remedy.is_spread() and outcome(decision, all) is some(given) {
    (first, end) = (decision.episode.first - all[0].date, decision.episode.last - all[0].date + 1)
    prove every i in 0..given.size { series[first + i].amount == given[i].amount }
    prove values.exact_rain_in(series[first..end]) == values.exact_rain_in(decided[first..end])
  }
}

// The record as the decisions leave it, before any day is corrected.
pub fn reconcile(all: [Day], ledger: Ledger) -> List<Value> {
  claim result.size == all.size
  claim every i, value in result { is_traceable(value, all[i], all) }
  claim every i, value in result {
    if value.amount == 0 { is_dry_on_evidence(value, all[i], all) }
  }

  claim every i, value in result { values.respects_lost_hours(value, all[i]) }

  // Nothing changes without a standing decision, so a missing reading stays missing until then.
  claim every i, value in result {
    value == values.as_written(all[i])
      or (any decision in ledger.decisions {
        decision.scope().has(all[0].date + i) and outcome(decision, all) is not none
      })
  }

  // Each spread that's in force still adds up, whatever else has been decided.
  claim every decision in ledger.decisions { adds_up(result, decision, all) }

  // Every decision that stands takes effect, and no other decision disturbs it.
  claim every decision in ledger.decisions { carries_out(result, decision, all) }

  // An entry that's been marked as missing stays missing, whatever the gauge comes to say.
  claim every decision in ledger.decisions {
    if strikes_out(decision, all) {
      every i, value in result {
        if decision.episode.covers(all[0].date + i) { value.amount is none }
      }
    }
  }

  // All of the observer's rain is in the series, once, but for what was set aside on purpose.
  claim observed_rain_in(result) + ledger.decisions.sum(decision => rain_set_aside(decision, all))
    == exact_rain_written(all)
  claim if days.are_consecutive(all) { use_no_reading_twice(result) }

  var series = all.map(values.as_written)
  for at, decision in ledger.decisions {
    spec done = ledger.decisions[..at]

    invariant series.size == all.size
    invariant every i, value in series {
      value == values.as_written(all[i]) or any other in done {
        other.scope().has(all[0].date + i)
          and outcome(other, all) is not none
          and (not days.are_consecutive(all) or other.scope().has(value.source))
      }
    }

    invariant every i, value in series {
      is_traceable(value, all[i], all)
        and (value.amount != 0 or is_dry_on_evidence(value, all[i], all))
        and values.respects_lost_hours(value, all[i])
    }

    invariant every other in done { carries_out(series, other, all) }
    invariant observed_rain_in(series) + done.sum(other => rain_set_aside(other, all))
      == exact_rain_written(all)
    invariant if days.are_consecutive(all) { use_no_reading_twice(series) }

    given = outcome(decision, all) else continue
    first = decision.episode.first - all[0].date

    mended = List.filled_by(given.size, i => {
      if decision.scope().has(decision.episode.first + i) { given[i] } else { series[first + i] }
    })

    // No two decisions share a day, so these are still as the observer wrote them.
    spec end = first + given.size
    prove every i in first..end {
      if decision.scope().has(all[0].date + i) { series[i] == values.as_written(all[i]) }
    }

    proof keeps_to_its_days(decision, all, given)
    proof rain_after_mending(series[first..end], mended, all[first..end], given)
    prove rain_set_aside(decision, all) + observed_rain_in(given)
      == exact_rain_written(all[first..end])
    proof no_reading_twice_after_mending(series, first, given, mended, decision)
    series.replace_range(first, first + given.size, mended)
  }

  series
}

// A decision takes no reading from a day that it leaves alone, and gives none to one.
proof fn keeps_to_its_days(decision: Decision, all: [Day], given: [Value]) {
  require outcome(decision, all) == given

  spec span = decision.episode.days_in(all) else []
  claim every i, value in given {
    decision.scope().has(decision.episode.first + i)
      or observed_rain_of(value) == (span[i].written else 0)
  }

  claim every i, value in given {
    if days.are_consecutive(all) and decision.scope().has(decision.episode.first + i) {
      not values.is_observed(value) or decision.scope().has(value.source)
    }
  }
}

// If each day changes by as much as its given value differs from its reading, so do the totals.
proof fn rain_after_mending(before: [Value], after: [Value], span: [Day], given: [Value]) {
  require before.size == after.size == span.size == given.size
  require every i, day in span {
    observed_rain_of(after[i]) - observed_rain_of(before[i])
      == observed_rain_of(given[i]) - (day.written else 0)
  }

  claim observed_rain_in(after) - observed_rain_in(before)
    == observed_rain_in(given) - exact_rain_written(span)

  if span.size > 0 {
    rain_after_mending(before[1..], after[1..], span[1..], given[1..])
  }
}

// A decision's values come from the days that it settles, and no others do.
proof fn no_reading_twice_after_mending(
  series: [Value],
  first: Int,
  given: [Value],
  mended: [Value],
  decision: Decision,
) {
  spec end = first + given.size
  spec start = decision.episode.first - first

  require 0 <= first and end <= series.size and mended.size == given.size
  require every i, value in mended {
    value
      == if decision.scope().has(decision.episode.first + i) { given[i] } else { series[first + i] }
  }

  spec are_apart = (every i, value in given {
    if decision.scope().has(decision.episode.first + i) and values.is_observed(value) {
      decision.scope().has(value.source)
    }
  })
    and every i, value in series {
      (first <= i < end and decision.scope().has(start + i))
        or not values.is_observed(value)
        or not decision.scope().has(value.source)
    }

  claim if are_apart and use_no_reading_twice(series) and use_no_reading_twice(given) {
    use_no_reading_twice(series[..first] + mended + series[end..])
  }
}
