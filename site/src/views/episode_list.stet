import icons { Icon }
import widgets/shortcuts
import ../choices
import ../desk
import ../rules/episodes { Episode }
import ../rules/survey { Item }
import ../study
import ../words

pub view EpisodeList() {
  live items = study.found.items
  live settled = @items.size - study.open_count
  live current_row = @items.find_where(item => item.episode == desk.current?.episode)

  // A long list scrolls to keep the current episode in sight, with a few above it.
  task follow_current {
    restart on @current_row

    if @current_row is some(row) { Window.scroll_to_row("episode-list", "{row}", -160.0) }
  }

  <section class="sheet queue" aria-label="Episode list">
    <header>
      <h2>"Episodes"</h2>
      <span class="tally">"{@settled} of {@items.size} settled"</span>
    </header>
    <progress aria-label="Episodes settled" value={@settled} max={max(@items.size, 1)}></progress>
    <ol id="episode-list">
      for i, item in @items key i row_height 52 { <Entry number={i + 1} item={item}/> }
    </ol>
    <button class="small" on.click={mark_episode()}>
      <Icon name={icons.plus}/>"Mark an episode"
    </button>
    if @items.size > 1 {
      <small class="muted wide-only">
        <shortcuts.KeyCaps keys="j"/>" and "<shortcuts.KeyCaps keys="k"/>" move along the list."
      </small>
    }
  </section>
}

fn mark_episode() {
  date = desk.current?.episode.first else study.found.days[0].date
  desk.start_marking(Episode { kind: :mismatch, first: date, last: date })
}

view Entry(number: Int, item: Item) {
  episode = item.episode
  dates = words.date_range(episode.first, episode.last)

  <li data-tone={episode.kind.name}>
    <button
      class="plain"
      aria-label="{episode.kind.label}, {dates}"
      aria-current={desk.current?.episode == episode}
      on.click={desk.choose(episode)}
    >
      <span class="pin" class.settled={item.decision is not none}>"{number}"</span>
      <span class="what">
        <strong>{episode.kind.label}</strong>
        <small>{dates}</small>
        if item.decision is some(decision) {
          <small class="done">{choices.title(episode.kind, decision.remedy)}</small>
        }
      </span>
      if item.decision is not none { <Icon name={icons.check}/> }
    </button>
  </li>
}
