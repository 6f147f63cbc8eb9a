// What the researcher is looking at. None of it is saved.
import time { DayNumber }
import ./originals
import ./rules/episodes { Episode }
import ./rules/items { Item }
import ./rules/ledger { Decision }
import ./rules/refusals
import ./rules/remedies { Remedy }
import ./study { Work }

pub table Screen | label: Str {
  records        | "Records"
  boundary       | "Day boundary"
  episodes       | "Episodes"
  series         | "Daily record"
}

pub var screen = Screen.episodes
var chosen: Episode? = none

// An episode that the researcher has marked by hand. It's only on the list once it's settled.
var marked: Episode? = none

// What the dialog for marking an episode starts from, while it's open.
pub var marking: Episode? = none

// The notes that have been typed on episodes, which wait while the researcher looks elsewhere.
var notes = Map<Episode, Text>()

task keep_practice_notes_apart {
  restart on originals.is_example

  @notes.clear()
}

// The episode that was chosen, or else the first that's open.
pub live current: Item? = study.found.items.first_where(item => item.episode == @chosen)
  else @unlisted
  else study.found.items.first_where(item => item.is_open())

pub live unlisted: Item? = {
  if @marked is some(episode) and @chosen == episode and is_free(episode) {
    Item { episode }
  } else {
    none
  }
}

// A marked episode can be overtaken, as by another tab's decision.
fn is_free(episode: Episode) -> Bool {
  found = study.found
  episode.days_in(found.days) is not none
    and refusals.settled_in_way_of(found, episode) is none
    and not found.items.any(item => item.episode == episode)
}

pub fn show(next: Screen) {
  if next != @screen { Window.scroll("html", 0, 0) }
  @screen = next
}

pub fn start_over(at: Screen) {
  @chosen = none
  show(at)
}

pub fn choose(episode: Episode) { (@chosen, @marked) = (episode, none) }

// An episode that's been redrawn takes its note along.
pub fn choose_marked(episode: Episode) {
  if @marking is some(start) and note_on(episode).is_empty() { write_note(episode, note_on(start)) }
  (@chosen, @marked, @marking) = (episode, episode, none)
}

// Settling an episode replaces a decision on it that has lapsed, so it starts from that one's note.
pub fn note_on(episode: Episode) -> Text {
  @notes.get(episode) else study.decisions.first_where(it => it.episode == episode)?.note else ""
}

pub fn write_note(episode: Episode, take note: Text) { @notes[episode] = note }

// Chooses the episode that a day is in, or offers to mark one there.
pub fn choose_day(date: DayNumber) {
  covering = study.found.items.filter(item => item.scope().has(date))
  if covering.min_by(item => item.episode.size()) is some(item) {
    choose(item.episode)
  } else {
    start_marking(Episode { kind: :mismatch, first: date, last: date })
  }
}

pub fn start_marking(start: Episode) { @marking = start }

pub fn stop_marking() { @marking = none }

// Goes on to the next open episode, or back to the first if there's none later.
pub fn settle(episode: Episode, remedy: Remedy) {
  claim never uses Storage.set_file

  study.settle(episode, remedy, note_on(episode).trim())
  next: read Item? = study.found.items.first_where(item => {
    item.is_open() and item.episode.first >= episode.first
  })

  @chosen = next?.episode
  Window.focus("episode-heading")
}

pub fn reopen(decision: Decision) {
  claim never uses Storage.set_file

  write_note(decision.episode, decision.note)
  study.reopen(decision.episode)
  choose_marked(decision.episode)
  Window.focus("episode-heading")
}

// Moves along the list, and around its ends.
pub fn step(by: Int) {
  items = study.found.items
  if items.is_empty() or @screen is not :episodes { return }
  at = items.find_where(item => item.episode == @current?.episode) else if by > 0 { -1 } else { 0 }
  @chosen = items[(at + by).floor_mod(items.size)].episode
  Window.focus("episode-heading")
}

pub fn undo() {
  claim never uses Storage.set_file

  before = copy study.work
  study.undo()
  show_change_since(before)
}

pub fn redo() {
  claim never uses Storage.set_file

  before = copy study.work
  study.redo()
  show_change_since(before)
}

fn show_change_since(earlier: Work) {
  if earlier.harmless != study.harmless { @screen = :records }
  if earlier.boundary != study.day_boundary or earlier.allowance != study.allowance {
    @screen = :boundary
  }

  if earlier.ledger.corrections != study.corrections { @screen = :series }
  (before, now) = (earlier.ledger.decisions, study.decisions)
  changed = before.filter(it => not now.has(it)) + now.filter(it => not before.has(it))
  if changed.first() is some(decision) { (@screen, @chosen) = (:episodes, decision.episode) }
}
