// Lists the clogs, whether found, marked or settled, and says how far each day's gauge is trusted.
import ./clogs
import ./days { Day, Trust }
import ./episodes { Episode }
import ./expectations
import ./items { Item, open, settled }
import ./ledger { Ledger }
import ./remedies { Remedy }
import ./slips

// Whether a day's trust is what a verdict on its clog calls for.
pub spec fn fits(verdict: Remedy?, trust: Trust) -> Bool {
  remedy = verdict else return trust is :suspected
  match remedy {
    :trust_gauge => trust is :sound
    :scale_gauge => trust is :scaled(_) | :rejected
    else => trust is :rejected
  }
}

// No day has two different verdicts.
pub spec fn are_consistent(clog_items: [Item]) -> Bool {
  every one in clog_items {
    every other in clog_items {
      not one.episode.overlaps(other.episode) or one.decision?.remedy == other.decision?.remedy
    }
  }
}

pub fn list(paired: [Day], decided: Ledger) -> List<Item> {
  spec stretches = clogs.low_stretches(paired, likely_slips(paired))
  claim every date: Int {
    if episodes.any_covers(stretches, date) { result.any(item => item.is_clog_on(date)) }
  }

  claim every date: Int {
    if episodes.any_covers(decided.clogs(), date) and episodes.is_within(paired, date) {
      result.any(item => item.is_clog_on(date))
    }
  }

  claim are_consistent(result)
  claim every item in result { item.episode.kind is :clog and not item.is_corrected }
  claim every decision in decided.decisions {
    if decision.episode.kind is :clog and decision.stands_on(paired) {
      result.has(settled(decision))
    }
  }

  standing = decided.decisions.filter(it => it.episode.kind is :clog and it.stands_on(paired))
  taken = standing.map(decision => decision.episode)
  marked = episodes.parts_outside(clogs.within(paired, decided.clogs()), taken)
  found = clogs.find(paired, likely_slips(paired), taken + marked)
  standing.map(settled)
    + marked.map(clog => open(clogs.finding_for(clog, paired)))
    + found.map(open)
}

// A first look for the observer's slips, whose days would otherwise pass for a low catch.
pub fn likely_slips(paired: [Day]) -> List<Episode> {
  slips.find(expectations.of(paired, []), []).flat_map(finding => finding.scope().stretches())
}

// The gauges' own figures pass through untouched.
pub fn with_trust(paired: [Day], clog_items: [Item]) -> List<Day> {
  proved require are_consistent(clog_items)
  claim result.size == paired.size
  claim every i, day in result { day == Day { ..paired[i], trust: day.trust } }
  claim every item in clog_items {
    every day in result {
      if item.episode.covers(day.date) { fits(item.decision?.remedy, day.trust) }
    }
  }

  trusts = clog_items.map(item => {
    clogs.trust_after(item.decision?.remedy, item.episode.days_in(paired) else [])
  })

  paired.map(day => {
    at = clog_items.find_where(item => item.episode.covers(day.date)) else return day
    Day { ..day, trust: trusts[at] }
  })
}
