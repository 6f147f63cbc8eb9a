// One episode: its evidence, the choices, and what the chosen one makes of its days.
import icons { Icon }
import ../desk
import ../rules/amounts { millimeters }
import ../rules/catches
import ../rules/clogs
import ../rules/days { Day }
import ../rules/episodes { Kind }
import ../rules/remedies { Remedy }
import ../rules/survey { Item }
import ../rules/values { Value }
import ../stories
import ../study
import ../words
import ./day_strip { DayStrip }
import ./decision_form { CorrectedVerdict, DecisionForm, Verdict }

pub view EpisodePanel(item: Item) {
  // An episode that's reopened starts from the choice that it had.
  var picked: Remedy? = item.decision?.remedy

  live span = study.found.days_of(item.episode) else []
  live usual_catch = catches.usual(study.found.days)
  live lost_hours = stories.lost_hours(@span)
  live corrected = @span.filter_map(day => words.short_date(try day.correction?.date))
  live remedy =
    item.decision?.remedy else if_possible(item.episode.kind, @picked else item.suggestion, @span)
  live outcome = @remedy.map(chosen => preview(item.episode.kind, chosen, @span))

  // Corrections don't replace a decision that has lapsed, so there has to be a way to make another.
  live has_lapsed = study.found.lapsed.any(decision => decision.episode.clashes_with(item.episode))

  episode = item.episode

  if @span.is_empty() { return }

  <article class="sheet episode" data-tone={episode.kind.name}>
    <header>
      <h2 id="episode-heading" tabindex="-1">
        {episode.kind.label}
        <span>" · {words.date_range(episode.first, episode.last)}"</span>
      </h2>
      if item.is_open() {
        <div class="row">
          if item == desk.unlisted {
            <button class="small ghost" on.click={desk.start_over(:episodes)}>"Drop it"</button>
          }
          <button class="small ghost" on.click={desk.start_marking(episode)}>
            <Icon name={icons.pencil}/>"Change dates or kind"
          </button>
        </div>
      }
    </header>
    <p class="story">
      {stories.facts(episode.kind, @span, @usual_catch)}
      if item.suggestion is some(suggestion) { " {stories.reason_for(suggestion)}" }
    </p>
    if not @lost_hours.is_empty() { <p class="lost-hours muted">{@lost_hours}</p> }
    <DayStrip episode={episode} outcome={@outcome else []}/>
    if episode.kind is not :clog and not item.is_corrected and not @corrected.is_empty() {
      <p class="corrected muted">
        "The daily record has your own figure for {@corrected.join(", ")}, whatever is chosen here."
      </p>
    }
    if @remedy is some(:spread | :spread_evenly | :spread_lost_hours) and @outcome is some(shares) {
      <p class="sum">{addition(shares)}", exactly as recorded."</p>
    }
    if item.is_corrected { <CorrectedVerdict/> }
    if item.decision is some(decision) {
      <Verdict decision={decision}/>
    } else if item.is_open() or @has_lapsed {
      <DecisionForm item={item} span={@span} picked={@remedy} on.pick={@picked = value}/>
    }
  </article>
}

fn if_possible(kind: Kind, wanted: Remedy?, span: [Day]) -> Remedy? {
  remedy = try wanted
  if not kind.remedies(span).has(remedy) { return none }
  if span.is_empty() or survey.obstacle(remedy, span) is not none { none } else { remedy }
}

// A verdict on a clog changes no reading, so its preview is what the gauge could then supply.
fn preview(kind: Kind, remedy: Remedy, span: [Day]) -> List<Value> {
  if kind is :clog {
    trust = clogs.trust_after(remedy, span)
    return span.map(day => values.from_gauge(Day { ..day, trust }))
  }

  remedies.apply(remedy, span) catch _ { panic("only a possible remedy is previewed") }
}

fn addition(shares: [Value]) -> Text {
  terms = shares.filter_map(share => share.amount.map(millimeters))
  "{terms.join(" + ")} = {words.mm(values.rain_in(shares))}"
}

test "a choice that isn't offered for these days isn't left picked" {
  day = Day { date: 0, written: none, automatic: 0 }
  expect if_possible(:skipped, :keep, [day]) == Remedy.keep
  expect if_possible(:skipped, :keep, [Day { ..day, written: 0 }]) is none
}
