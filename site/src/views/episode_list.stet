import ../desk
import ../rules/survey { Item }
import ../study
import ../words

pub view EpisodeList() {
  live items = study.found.items

  <section class="sheet queue" aria-label="Episode list">
    <header><h2>"Episodes"</h2></header>
    <ol>
      for i, item in @items key item.episode { <Entry number={i + 1} item={item}/> }
    </ol>
  </section>
}

view Entry(number: Int, item: Item) {
  episode = item.episode
  dates = words.date_range(episode.first, episode.last)

  <li data-tone={episode.kind.name}>
    <button
      class="plain"
      aria-label="{episode.kind.label}, {dates}"
      aria-current={desk.current?.episode == episode}
      on.click={desk.choose(episode)}
    >
      <span class="pin">"{number}"</span>
      <span class="what">
        <strong>{episode.kind.label}</strong>
        <small>{dates}</small>
      </span>
    </button>
  </li>
}
