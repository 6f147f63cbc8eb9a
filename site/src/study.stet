// The researcher's own work, which is the day boundary and the decisions, and what follows from it.
import json { Json }
import storage
import extra/undo { History }
import ./originals
import ./rules/boundary { Boundary }
import ./rules/days
import ./rules/episodes { Episode }
import ./rules/example
import ./rules/fit
import ./rules/ledger { Decision, Ledger }
import ./rules/remedies { Remedy }
import ./rules/survey

data Work { boundary: Boundary, ledger: Ledger, is_on_example: Bool = true }
Work is Json

fn example_work() -> Work { Work { boundary: example.usual_boundary, ledger: Ledger() } }

var history = History<Work>.new()

// Undoing past another tab's change would erase it.
live saved = storage.slot("work", example_work(), on.outside_change: @history.clear())

pub live can_undo = @history.can_undo()
pub live can_redo = @history.can_redo()
pub live decisions = @saved.value.ledger.decisions
pub live day_boundary = @saved.value.boundary
live paired = days.pair_up(originals.observer, originals.logger, @day_boundary)
pub live found = survey.of(@paired, @saved.value.ledger)
pub live open_count = @found.items.count(item => item.decision is none)
pub live trials = fit.trials(originals.observer, originals.logger, @day_boundary)
pub live better_boundary = fit.clearly_better(@trials, @day_boundary)

pub fn set_boundary(stated: Boundary) { change(work => work.boundary = copy stated) }

pub fn settle(episode: Episode, remedy: Remedy, note: Str) {
  span = @found.days_of(episode) else return
  decision = Decision { episode, remedy, seen: ledger.seen_in(span), note }
  change(work => work.ledger.settle(decision))
}

pub fn reopen(episode: Episode) { change(work => work.ledger.reopen(episode)) }

pub fn forget_lapsed() {
  lapsed = @found.lapsed.map(decision => decision.episode)
  change(work => for episode in lapsed { work.ledger.reopen(episode) })
}

// Work on the example is dropped. Work on real records is kept, since these may be a longer copy.
pub fn begin_on_new_records() {
  @saved.change(work => if work.is_on_example {
    work = Work { boundary: Boundary {}, ledger: Ledger(), is_on_example: false }
  })

  @history.clear()
}

pub fn return_to_example() {
  @saved.set(example_work())
  @history.clear()
}

pub fn undo() {
  var work = copy @saved.value
  if @history.undo(edit work) { @saved.set(work) }
}

pub fn redo() {
  var work = copy @saved.value
  if @history.redo(edit work) { @saved.set(work) }
}

// Makes a change as one step that can be undone.
fn change(make_change: pure fn(edit Work)) {
  before = @saved.change(work => {
    unchanged = copy work
    make_change(edit work)
    unchanged
  })

  if before != @saved.value { @history.record(before) }
}
