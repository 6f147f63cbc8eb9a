// What the researcher is looking at. None of it is saved.
import ./rules/episodes { Episode }
import ./rules/remedies { Remedy }
import ./rules/survey { Item }
import ./study

var chosen: Episode? = none

// The episode that was chosen, or else the first that's open.
pub live current: Item? = study.found.items.first_where(item => item.episode == @chosen)
  else study.found.items.first_where(item => item.decision is none)

pub fn choose(episode: Episode) { @chosen = episode }

// Goes on to the next open episode, or back to the first if there's none later.
pub fn settle(episode: Episode, remedy: Remedy, note: Str) {
  study.settle(episode, remedy, note)
  next = study.found.items.first_where(item => {
    item.decision is none and item.episode.first >= episode.first
  })

  @chosen = next?.episode
  Window.focus("episode-heading")
}

pub fn reopen(episode: Episode) {
  study.reopen(episode)
  Window.focus("episode-heading")
}
