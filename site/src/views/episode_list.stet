// Every episode in order of date, and how many are settled.
import icons { Icon }
import widgets/shortcuts
import ../choices
import ../desk
import ../rules/episodes { Episode }
import ../rules/items { Item }
import ../study
import ../words

const row_pixels = 52

pub view EpisodeList() {
  var clicked_row: Int? = none

  live items = study.found.items
  live settled = @items.size - study.open_count
  live current_row = @items.find_where(item => item.episode == desk.current?.episode)

  // A long list scrolls to keep the current episode in sight, but never under the pointer.
  task follow_current {
    restart on @current_row

    row = @current_row else return
    if row != replace(edit @clicked_row, none) {
      Window.scroll("episode-list", 0, max(row - 2, 0) * row_pixels)
    }
  }

  fn choose(row: Int) {
    @clicked_row = row
    desk.choose(@items[row].episode)
  }

  <section class="sheet queue" aria-label="Episode list">
    <header>
      <h2>"Episodes"</h2>
      <span class="tally">"{@settled} of {@items.size} settled"</span>
    </header>
    <progress aria-label="Episodes settled" value={@settled} max={max(@items.size, 1)}></progress>
    <ol id="episode-list">
      for i, item in @items key i row_height 52 {
        <Entry number={i + 1} item={item} on.choose={choose(i)}/>
      }
    </ol>
    <button class="small" on.click={mark_episode()}>
      <Icon name={icons.plus}/>"Mark an episode"
    </button>
    if @items.size > 1 {
      <small class="muted wide-only">
        <shortcuts.KeyCaps keys="j"/>" and "<shortcuts.KeyCaps keys="k"/>" move along the list."
      </small>
    }
  </section>
}

fn mark_episode() {
  date = desk.current?.episode.first else study.found.days[0].date
  desk.start_marking(Episode { kind: :mismatch, first: date, last: date })
}

view Entry(number: Int, item: Item, on.choose) {
  episode = item.episode
  dates = words.date_range(episode.first, episode.last)

  <li data-tone={episode.kind.name} style.height="{row_pixels}px">
    <button
      class="plain"
      aria-label="{episode.kind.label}, {dates}{if item.is_open() { "" } else { ", settled" }}"
      aria-current={desk.current?.episode == episode}
      on.click={on.choose()}
    >
      <span class="pin" class.settled={not item.is_open()}>"{number}"</span>
      <span class="what">
        <strong>{episode.kind.label}</strong>
        <small>{dates}</small>
      </span>
      if choices.settlement(item) is some(title) {
        <span class="done" data-tip={title}>
          <Icon name={icons.check}/>
        </span>
      }
    </button>
  </li>
}
