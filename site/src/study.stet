// The researcher's own work, which is the day boundary and the decisions, and what follows from it.
import json { Json }
import storage
import ./originals
import ./rules/boundary { Boundary }
import ./rules/days
import ./rules/episodes { Episode }
import ./rules/example
import ./rules/ledger { Decision, Ledger }
import ./rules/remedies { Remedy }
import ./rules/survey

data Work { boundary: Boundary, ledger: Ledger }
Work is Json

live saved = storage.slot("work", Work { boundary: example.usual_boundary, ledger: Ledger() })

pub live day_boundary = @saved.value.boundary
live paired = days.pair_up(originals.observer, originals.logger, @day_boundary)
pub live found = survey.of(@paired, @saved.value.ledger)
pub live open_count = @found.items.count(item => item.decision is none)

pub fn settle(episode: Episode, remedy: Remedy, note: Str) {
  span = @found.days_of(episode) else return
  decision = Decision { episode, remedy, seen: ledger.seen_in(span), note }
  @saved.change(work => work.ledger.settle(decision))
}

pub fn reopen(episode: Episode) { @saved.change(work => work.ledger.reopen(episode)) }
