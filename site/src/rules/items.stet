// The entries in the list of episodes.
import ./episodes { Episode, Finding }
import ./ledger { Decision }
import ./remedies { Remedy }
import ./scopes { Scope }

// An episode as the researcher meets it. It's open until it has a decision, or `is_corrected` says
// that the corrections of its days settle it.
pub data Item {
  episode: Episode,
  suggestion: Remedy? = none,
  decision: Decision? = none,
  is_corrected: Bool = false,
}

pub fn settled(decision: Decision) -> Item { Item { episode: decision.episode, decision } }

pub fn open(finding: Finding) -> Item {
  Item { episode: finding.episode, suggestion: finding.suggestion }
}

pub fn Item.is_open(self) -> Bool { @decision is none and not @is_corrected }

pub fn Item.scope(self) -> Scope {
  if @decision is some(decision) { return decision.scope() }
  scopes.of_finding(@episode, @suggestion)
}

// Of those that begin on one day, a clog comes first, and then the longest.
pub fn Item.place(self) -> (Int, Bool, Int) {
  (@episode.first, @episode.kind is not :clog, -@episode.last)
}

pub spec fn Item.is_clog_on(self, date: Int) -> Bool {
  @episode.kind is :clog and @episode.first <= date <= @episode.last
}

pub spec fn Item.is_on_reading_of(self, date: Int) -> Bool {
  @episode.kind is not :clog and @scope().has(date)
}
