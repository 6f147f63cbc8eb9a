// One episode: its evidence, the choices, and what the chosen one makes of its days.
import icons { Icon }
import ../desk
import ../rules/amounts { millimeters }
import ../rules/catches
import ../rules/clogs
import ../rules/days { Day }
import ../rules/episodes { Episode }
import ../rules/items { Item }
import ../rules/ledger { Decision, Ledger }
import ../rules/refusals
import ../rules/remedies { Remedy }
import ../rules/scopes
import ../rules/survey { Survey }
import ../rules/values { Value }
import ../stories
import ../study
import ../words
import ./day_strip { DayStrip }
import ./decision_form { CorrectedVerdict, DecisionForm, Verdict }

pub view EpisodePanel(item: Item) {
  // An episode that's reopened starts from the choice that it had.
  var picked: Remedy? = item.decision?.remedy

  live span = study.found.days_of(item.episode) else []

  // The search may not know of a clog that's marked by hand.
  live usual_catch =
    catches.usual(study.found.days.filter(day => not item.episode.covers(day.date)))
  live lost_hours = stories.lost_hours(@span)
  live corrected = @span.filter_map(day => words.short_date(try day.correction?.date))
  live choice =
    item.decision else if_possible(study.found, item.episode, @picked else item.suggestion)
  live remedy = @choice?.remedy
  live outcome = @choice.map(chosen => preview(study.found, chosen, @span))

  // Corrections don't replace a decision that has lapsed, so there has to be a way to make another.
  live has_lapsed =
    study.found.lapsed.any(it => it.scope().clashes_with(scopes.whole(item.episode)))

  episode = item.episode

  if @span.is_empty() { return }

  <article class="sheet episode" data-tone={episode.kind.name}>
    <header>
      <h2 id="episode-heading" tabindex="-1">
        {episode.kind.label}
        <span>" · {words.date_range(episode.first, episode.last)}"</span>
      </h2>
      if item.is_open() {
        <div class="row">
          if item == desk.unlisted {
            <button class="small ghost" on.click={desk.start_over(:episodes)}>"Drop it"</button>
          }
          <button class="small ghost" on.click={desk.start_marking(episode)}>
            <Icon name={icons.pencil}/>"Change dates or kind"
          </button>
        </div>
      }
    </header>
    <p class="story">
      {stories.facts(episode.kind, @span, @usual_catch)}
      if item.suggestion is some(suggestion) { " {stories.reason_for(suggestion)}" }
    </p>
    if not @lost_hours.is_empty() { <p class="lost-hours muted">{@lost_hours}</p> }
    <DayStrip episode={episode} outcome={@outcome else []}/>
    if episode.kind is not :clog and not item.is_corrected and not @corrected.is_empty() {
      <p class="corrected muted">
        "The daily record has your own figure for {@corrected.join(", ")}, whatever is chosen here."
      </p>
    }
    if @remedy?.is_spread() == true and @outcome is some(shares) {
      <p class="sum">{addition(shares)}", exactly as recorded."</p>
    }
    if item.is_corrected { <CorrectedVerdict/> }
    if item.decision is some(decision) {
      <Verdict decision={decision}/>
    } else if item.is_open() or @has_lapsed {
      <DecisionForm item={item} span={@span} picked={@remedy} on.pick={@picked = value}/>
    }
  </article>
}

fn if_possible(found: Survey, episode: Episode, wanted: Remedy?) -> Decision? {
  remedy = try wanted
  if not episode.kind.remedies(try found.days_of(episode)).has(remedy) { return none }
  if refusals.to_choice(found, episode, remedy) is none {
    found.draft(episode, remedy)
  } else {
    none
  }
}

// A verdict on a clog changes no reading, so its preview is what the gauge could then supply.
fn preview(found: Survey, choice: Decision, span: [Day]) -> List<Value> {
  if choice.episode.kind is :clog {
    trust = clogs.trust_after(choice.remedy, span)
    return span.map(day => values.from_gauge(Day { ..day, trust }))
  }

  given = remedies.apply(choice.remedy, span) catch _ {
    panic("only a possible remedy is previewed")
  }

  List.filled_by(span.size, i => {
    date = span[i].date
    if choice.scope().has(date) { given[i] } else { found.values[date - found.days[0].date] }
  })
}

fn addition(shares: [Value]) -> Text {
  terms = shares.filter_map(share => share.amount.map(millimeters))
  "{terms.join(" + ")} = {words.mm(values.rain_in(shares))}"
}

test "a choice that isn't offered for these days isn't left picked" {
  day = Day { date: 0, written: none, automatic: 0 }
  gap = Episode { kind: :skipped, first: 0, last: 0 }
  expect if_possible(survey.of([day], Ledger()), gap, :keep)?.remedy == Remedy.keep
  expect if_possible(survey.of([Day { ..day, written: 0 }], Ledger()), gap, :keep) is none
}
