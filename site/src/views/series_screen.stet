// The one daily record, and its export.
import icons { Icon }
import ../desk
import ../downloads
import ../originals
import ../report
import ../rules/totals
import ../study
import ../words
import ./day_table { DayTable }
import ./register { Register }

pub view SeriesScreen() {
  live lines = report.lines(study.found)

  <section class="sheet">
    <header>
      <h2>"{originals.station}: daily record"</h2>
      <button class="primary" on.click={export_series()}>
        <Icon name={icons.download}/>"Export CSV"
      </button>
    </header>
    if study.open_count > 0 {
      <div class="notice unsettled" data-tone="clog">
        <p>
          "{study.open_count.with_noun("episode is", "episodes are")} still open. Those days stay as the observer wrote them unless you correct them, and the export marks them UNSETTLED."
        </p>
        <button class="small" on.click={desk.start_over(:episodes)}>"Go to the next one"</button>
      </div>
    }
    <Figures/>
    <Register lines={@lines}/>
  </section>
  <DayTable lines={@lines}/>
}

view Figures() {
  live total = totals.of(study.found.values, study.found.values.size)

  // On a tie, the day that has only a floor may well have been wetter.
  live wettest = study.found.values.find_max_by(value => (value.amount else 0, value.is_floor()))

  <dl class="stats">
    <div>
      <dt>"Total rain"</dt>
      <dd>{words.total(@total)}</dd>
      <dd>"over {study.found.days.size.with_noun("day", "days")}"</dd>
    </div>
    <div>
      <dt>"Rainy days"</dt><dd>{words.rainy_days(@total)}</dd><dd>"with 2.5 mm or more"</dd>
    </div>
    if @wettest is some(at) and (study.found.values[at].amount else 0) > 0 {
      <div>
        <dt>"Wettest day"</dt>
        <dd>{words.settled(study.found.values[at])}</dd>
        <dd>{words.long_date(study.found.days[at].date)}</dd>
      </div>
    }
    <div>
      <dt>"Missing days"</dt>
      <dd>{@total.missing_days.with_commas()}</dd>
      <dd>"never counted as dry"</dd>
    </div>
  </dl>
}

fn export_series() {
  text = report.as_csv(study.found, study.day_boundary, study.logger.minute)
  downloads.offer("daily record", text)
}
