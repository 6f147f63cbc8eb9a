// The whole season at a glance. The daily record rises above the line and the automatic gauge hangs
// below it, so where they agree, one is the other's reflection.
import time { Date }
import ../desk
import ../rules/days { Day }
import ../rules/episodes { Episode }
import ../rules/items { Item }
import ../rules/values { Origin, Value }
import ../study
import ../words
import ./scale { percent, round_top }

// This many days fit across the chart. A longer record slides past it.
const most_days = 153

pub view SeasonChart() {
  // Sliding only lasts until another episode is chosen, and the chart goes to that.
  var slid: (Episode?, Int)? = none

  live episode = desk.current?.episode
  live last_start = max(study.found.days.size - most_days, 0)
  live wanted_start = match @slid {
    some((during, to)) if during == @episode => to
    else => start_around(@episode)
  }

  live start = @wanted_start.clamp(0, @last_start)
  live shown = study.found.days[@start..].first_items(most_days).list()
  live shown_values = study.found.values[@start..].first_items(most_days).list()
  live top = round_top(scale.tallest(@shown, @shown_values))

  // One that the search raises again has its band already.
  live lapsed_episodes: List<Episode> =
    lapsed_stretches().filter(lapsed => not study.found.items.any(item => item.episode == lapsed))

  <section class="sheet season" aria-label="Both gauges, day by day">
    <header>
      <h2>{words.date_range(@shown[0].date, @shown[@shown.size - 1].date)}</h2>
      <Legend used={@shown_values} has_floor={@shown.any(day => day.is_short())}/>
    </header>
    <div class="frame">
      <div class="axis" aria-hidden="true">
        for i, tenths in [@top, @top / 2, 0, @top / 2, @top] key i {
          <span>
            if i == 0 { "{tenths / 10} mm" } else { "{tenths / 10}" }
          </span>
        }
      </div>
      <div class="plot">
        <span class="half-name upper">
          // A typed figure mustn't pass for the observer's.
          if @shown.any(day => day.correction is not none) { "Daily record" } else { "Hand-read" }
        </span>
        <span class="half-name lower">"Automatic"</span>
        for i, day in @shown key day.date {
          <Column day={day} value={@shown_values[i]} top={@top} is_first={i == 0}/>
        }
        for episode in @lapsed_episodes key episode {
          <Band number={none} item={Item { episode }} shown={@shown}/>
        }
        for i, item in study.found.items key item.episode {
          <Band number={i + 1} item={item} shown={@shown}/>
        }
        if desk.unlisted is some(item) { <Band number={none} item={item} shown={@shown}/> }
      </div>
    </div>
    if @last_start > 0 {
      <div class="slider">
        {words.long_date(study.found.days[0].date)}
        <input
          type="range"
          aria-label="Slide through the record"
          aria-valuetext="From {words.long_date(@shown[0].date)}"
          min="0"
          max={@last_start}
          value={@start}
          on.input={@slid = (@episode, value)}
        />
        {words.long_date(study.found.days[study.found.days.size - 1].date)}
      </div>
    }
  </section>
}

// A lapsed correction is shaded as a disagreement on its one day.
fn lapsed_stretches() -> List<Episode> {
  decided = study.found.lapsed.map(decision => decision.episode)
  corrected = study.found.lapsed_corrections.map(correction => Episode {
    kind: :mismatch,
    first: correction.date,
    last: correction.date,
  })

  decided + corrected.filter(episode => not decided.has(episode))
}

fn start_around(current: Episode?) -> Int {
  episode = current else return 0
  episode.first - study.found.days[0].date - max((most_days - episode.size()) / 2, 7)
}

view Legend(used: [Value], has_floor: Bool) {
  <div class="legend">
    for origin in Origin.all {
      is_drawn = (origin is :at_least and has_floor) or used.any(value => value.origin == origin)
      if origin is :observer | :automatic | :missing or is_drawn {
        <span class="keyed" data-tone={origin.name}>{origin.label}</span>
      }
    }
    if used.any(value => value.origin is not :observer | :missing) {
      <span class="keyed was">"Was written"</span>
    }
  </div>
}

// An outline stays where a decision has changed what the observer wrote.
view Column(day: Day, value: Value, top: Int, is_first: Bool) {
  date = Date.from_day_number(day.date)

  <div
    class="day"
    role="presentation"
    class.new-month={date.day == 1}
    data-date="{date}"
    data-tip={tip(day, value)}
    on.click={desk.choose_day(day.date)}
  >
    <div class="half upper" class.gap={value.amount is none}>
      if value.amount is some(amount) and amount > 0 {
        <div class="bar" data-tone={value.origin.name} style.height="{percent(amount, top)}%"></div>
      }
      if day.written is some(written) and written > 0 and written != value.amount {
        <div class="outline" style.height="{percent(written, top)}%"></div>
      }
    </div>
    <div class="half lower" class.gap={day.logged() is none} class.short={day.is_short()}>
      if day.logged() is some(amount) and amount > 0 {
        <div
          class="bar"
          data-tone={scale.logged_tone(day)}
          style.height="{percent(amount, top)}%"
        ></div>
      }
    </div>
    if date.day == 1 or (is_first and date.day < 20) {
      <span class="month">{words.month_of(day.date)}</span>
    }
  </div>
}

// Shades an episode's days, under a pin that chooses it. A clog shades the automatic gauge's half.
view Band(number: Int?, item: Item, shown: [Day]) {
  episode = item.episode
  first = max(episode.first - shown[0].date, 0)
  end = min(episode.last - shown[0].date + 1, shown.size)

  if first >= end { return }

  // A middle that's left to others may have their pin, so this one then goes over its first day.
  days_under_pin = if item.scope().is_hollow() { 1 } else { end - first }

  <div
    class="band"
    class.settled={not item.is_open()}
    class.current={desk.current?.episode == episode}
    data-tone={episode.kind.name}
    style.left="{percent(first, shown.size)}%"
    style.width="{percent(end - first, shown.size)}%"
  >
    if number is some(place) {
      <button
        class="plain pin"
        class.settled={not item.is_open()}
        style.left="{percent(days_under_pin, 2 * (end - first))}%"
        aria-label="Episode {place}"
        data-tip="{episode.kind.label}, {words.date_range(episode.first, episode.last)}"
        on.click={desk.choose(episode)}
      >
        "{place}"
      </button>
    }
  </div>
}

fn tip(day: Day, value: Value) -> Text {
  written = words.depth(day.written, is_trace: day.is_trace)
  gauges = "{words.short_date(day.date)}: hand-read {written}, automatic {words.logged(day)}"
  if value == values.as_written(day) { return gauges }
  "{gauges}, {if value.origin is :corrected { "corrected to" } else { "settled as" }} {words.settled(value)}"
}
