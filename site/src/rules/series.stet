// The reconciled record: the observer's readings, as the decisions that stand have mended them.
import ./days { Day }
import ./ledger { Decision, Ledger }
import ./remedies
import ./values { Value, is_dry_on_evidence, is_traceable, rain_in }

// The values that a decision gives its days, or none if it has lapsed or is about a clog.
pub fn outcome(decision: Decision, all: [Day]) -> List<Value>? {
  if decision.episode.kind is :clog or not decision.stands_on(all) { return none }
  remedies.apply(decision.remedy, try decision.episode.days_in(all)) catch _ { none }
}

pub fn reconcile(all: [Day], ledger: Ledger) -> List<Value> {
  claim result.size == all.size
  claim every i, value in result { is_traceable(value, all[i], all) }
  claim every i, value in result {
    if value.amount == 0 { is_dry_on_evidence(value, all[i], all) }
  }

  // Nothing changes without a decision, so a missing reading stays missing until there is one.
  claim every i, value in result {
    value == values.as_written(all[i])
      or (any decision in ledger.decisions { decision.episode.covers(all[0].date + i) })
  }

  // Each spread that's in force still adds up, whatever else has been decided.
  claim every decision in ledger.decisions {
    if decision.remedy is :spread | :spread_evenly and outcome(decision, all) is not none {
      (first, last) = (decision.episode.first - all[0].date, decision.episode.last - all[0].date)
      rain_in(result[first..last + 1]) == all[last].written
    }
  }

  var series = all.map(values.as_written)
  for decision in ledger.decisions {
    given = outcome(decision, all) else continue
    first = decision.episode.first - all[0].date
    series.replace_range(first, first + given.size, given)
  }

  series
}
