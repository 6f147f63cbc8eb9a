// What the researcher is looking at. None of it is saved.
import ./rules/episodes { Episode }
import ./rules/survey { Item }
import ./study

var chosen: Episode? = none

// The episode that was chosen, or else the first that's open.
pub live current: Item? = study.found.items.first_where(item => item.episode == @chosen)
  else study.found.items.first_where(item => item.decision is none)

pub fn choose(episode: Episode) { @chosen = episode }
