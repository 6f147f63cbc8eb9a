// One episode, with its evidence.
import ../rules/catches
import ../rules/survey { Item }
import ../stories
import ../study
import ../words
import ./day_strip { DayStrip }

pub view EpisodePanel(item: Item) {
  live span = study.found.days_of(item.episode) else []
  live usual_catch = catches.usual(study.found.days)

  episode = item.episode

  if @span.is_empty() { return }

  <article class="sheet episode" data-tone={episode.kind.name}>
    <header>
      <h2>
        {episode.kind.label} <span>" · {words.date_range(episode.first, episode.last)}"</span>
      </h2>
    </header>
    <p class="story">
      {stories.facts(episode.kind, @span, @usual_catch)}
      if item.suggestion is some(suggestion) { " {stories.reason_for(suggestion)}" }
    </p>
    <DayStrip span={@span}/>
  </article>
}
