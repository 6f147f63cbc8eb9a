// What the researcher is looking at. None of it is saved.
import ./rules/episodes { Episode }
import ./rules/ledger { Decision }
import ./rules/remedies { Remedy }
import ./rules/survey { Item }
import ./study

pub table Screen | label: Str {
  records        | "Records"
  boundary       | "Day boundary"
  episodes       | "Episodes"
  series         | "Daily record"
}

pub var screen = Screen.episodes
var chosen: Episode? = none

// The episode that was chosen, or else the first that's open.
pub live current: Item? = study.found.items.first_where(item => item.episode == @chosen)
  else study.found.items.first_where(item => item.decision is none)

pub fn show(next: Screen) { @screen = next }

pub fn start_over(at: Screen) { (@screen, @chosen) = (at, none) }

pub fn choose(episode: Episode) { @chosen = episode }

// Goes on to the next open episode, or back to the first if there's none later.
pub fn settle(episode: Episode, remedy: Remedy, note: Str) {
  study.settle(episode, remedy, note)
  next: read Item? = study.found.items.first_where(item => {
    item.decision is none and item.episode.first >= episode.first
  })

  @chosen = next?.episode
  Window.focus("episode-heading")
}

pub fn reopen(episode: Episode) {
  study.reopen(episode)
  @chosen = episode
  Window.focus("episode-heading")
}

// Moves along the list, and around its ends.
pub fn step(by: Int) {
  items = study.found.items
  if items.is_empty() or @screen is not :episodes { return }
  at = items.find_where(item => item.episode == @current?.episode) else if by > 0 { -1 } else { 0 }
  @chosen = items[(at + by).floor_mod(items.size)].episode
}

pub fn undo() {
  before = copy study.decisions
  study.undo()
  show_change_since(before)
}

pub fn redo() {
  before = copy study.decisions
  study.redo()
  show_change_since(before)
}

fn show_change_since(before: [Decision]) {
  now = study.decisions
  changed = before.filter(it => not now.has(it)) + now.filter(it => not before.has(it))
  if changed.first() is some(decision) { (@screen, @chosen) = (:episodes, decision.episode) }
}
