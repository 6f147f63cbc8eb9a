// The researcher's own work, which is the day boundary and the decisions, and what follows from it.
import json { Json }
import storage
import ./originals
import ./rules/boundary { Boundary }
import ./rules/days
import ./rules/example
import ./rules/ledger { Ledger }
import ./rules/survey

data Work { boundary: Boundary, ledger: Ledger }
Work is Json

live saved = storage.slot("work", Work { boundary: example.usual_boundary, ledger: Ledger() })

pub live day_boundary = @saved.value.boundary
live paired = days.pair_up(originals.observer, originals.logger, @day_boundary)
pub live found = survey.of(@paired, @saved.value.ledger)
