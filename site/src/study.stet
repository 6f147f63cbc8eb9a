// The researcher's own work, which is the day boundary, the allowance of lost hours, the decisions,
// the corrections and the remarks that they've called harmless, and what follows from it.
// The originals are saved by Storage.set_file, so a change that never uses that leaves them alone.
import json { Json }
import storage
import extra/undo { History }
import ./originals
import ./rules/boundary { Boundary }
import ./rules/corrections { Correction }
import ./rules/days { Allowance, Day }
import ./rules/episodes { Episode }
import ./rules/example
import ./rules/fit
import ./rules/gauges { Gauge }
import ./rules/hourly
import ./rules/ledger { Decision, Ledger }
import ./rules/manual
import ./rules/remarks { Harmless }
import ./rules/remedies { Remedy }
import ./rules/survey

pub data Work {
  boundary: Boundary,
  ledger: Ledger,
  harmless: Harmless = Harmless(),
  allowance: Allowance = 0,
}

// Practice on the example is kept apart, so that it can never be applied to real records.
data Saved { on_example: Work, on_own: Work }
Saved is Json

fn blank_work(stated: Boundary) -> Work { Work { boundary: stated, ledger: Ledger() } }

var history = History<Work>.new()

// Undoing past another tab's change would erase it.
live saved = storage.slot(
  "work",
  Saved { on_example: blank_work(example.usual_boundary), on_own: blank_work(Boundary {}) },
  area: :unsent,
  shows_notice: false,
  on.outside_change: @history.clear(),
)

task forget_history_of_other_records {
  restart on originals.texts

  claim never uses Storage.set_file

  @history.clear()
}

pub live work = if originals.is_example { @saved.value.on_example } else { @saved.value.on_own }

pub live has_save_failed = @saved.has_failed or originals.has_save_failed
pub live is_unreadable = @saved.is_unreadable
pub live can_undo = @history.can_undo()
pub live can_redo = @history.can_redo()
pub live decisions = @work.ledger.decisions
pub live corrections = @work.ledger.corrections
pub live day_boundary = @work.boundary
pub live allowance = @work.allowance
pub live harmless = @work.harmless

// What records will be read with once they're pasted, even if the example is open now.
pub live own_harmless = @saved.value.on_own.harmless

// Reading years of hours takes seconds, so each record only follows its own remarks.
live harmless_by_hand = @harmless.of(:hand_read)
live harmless_by_hour = @harmless.of(:automatic)
pub live observer = manual.read(originals.texts.manual, originals.texts.order, @harmless_by_hand)
pub live logger = hourly.read(originals.texts.hourly, originals.texts.order, @harmless_by_hour)

live paired = days.pair_up(@observer, @logger, @day_boundary, @allowance)
pub live found = survey.of(@paired, @work.ledger)
pub live open_count = @found.items.count(item => item.is_open())
pub live trials = fit.trials(@observer, @logger, @day_boundary)
pub live better_boundary = fit.clearly_better(@trials, @day_boundary)

pub fn set_boundary(stated: Boundary) {
  claim never uses Storage.set_file

  take_step(it => it.boundary = copy stated)
}

pub fn set_allowance(hours: Allowance) {
  claim never uses Storage.set_file

  take_step(it => it.allowance = hours)
}

pub fn settle(episode: Episode, remedy: Remedy, note: Str) {
  claim never uses Storage.set_file

  decision = Decision { ..(@found.draft(episode, remedy) else return), note }
  scope = decision.scope()
  settled = @found.days.filter(day => scope.has(day.date))
  take_step(it => {
    it.ledger.settle(decision)
    if episode.kind is not :clog {
      for day in settled { it.ledger.corrections.keep_only_standing(day) }
    }
  })
}

pub fn reopen(episode: Episode) {
  claim never uses Storage.set_file

  take_step(it => it.ledger.reopen(episode))
}

pub fn correct(day: Day, correction: Correction) {
  claim never uses Storage.set_file

  take_step(it => it.ledger.corrections.correct(day, correction))
}

pub fn take_back_correction(day: Day) {
  claim never uses Storage.set_file

  take_step(it => it.ledger.corrections.take_back(day))
}

pub fn forget_lapsed() {
  claim never uses Storage.set_file

  lapsed = @found.lapsed.map(decision => decision.episode)
  dates = @found.lapsed_corrections.map(correction => correction.date)
  take_step(it => {
    for episode in lapsed { it.ledger.reopen(episode) }

    for date in dates { it.ledger.corrections.forget(date) }
  })
}

pub fn set_harmless(gauge: Gauge, remark_key: Str, is_harmless: Bool) {
  claim never uses Storage.set_file

  take_step(it => it.harmless.set(gauge, remark_key, is_harmless))
}

pub fn remove_own_work() { @saved.change(both => both.on_own = blank_work(Boundary {})) }

pub fn undo() {
  claim never uses Storage.set_file

  var earlier = copy @work
  if @history.undo(edit earlier) { change(it => it = copy earlier) }
}

pub fn redo() {
  claim never uses Storage.set_file

  var later = copy @work
  if @history.redo(edit later) { change(it => it = copy later) }
}

// Makes a change that can be undone.
fn take_step(make_change: pure fn(edit Work)) {
  before = change(make_change)
  if before != @work { @history.record(before) }
}

// Returns the work as it was, which may be newer than this tab has drawn.
fn change(make_change: pure fn(edit Work)) -> ignorable Work {
  is_example = originals.is_example
  @saved.change(both => {
    edit current = if is_example { both.on_example } else { both.on_own }
    before = copy current
    make_change(edit current)
    before
  })
}
