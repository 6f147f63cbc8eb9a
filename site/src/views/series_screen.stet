// The one daily record, and its export.
import icons { Icon }
import ../desk
import ../downloads
import ../originals
import ../report
import ../study
import ./day_table { DayTable }

pub view SeriesScreen() {
  live lines = report.lines(study.found)

  <section class="sheet">
    <header>
      <h2>"{originals.station}: daily record"</h2>
      <button class="primary" on.click={export_series()}>
        <Icon name={icons.download}/>"Export CSV"
      </button>
    </header>
    if study.open_count > 0 {
      <div class="notice unsettled" data-tone="clog">
        <p>
          "{study.open_count.with_noun("episode is", "episodes are")} still open. Those days stay as the observer wrote them, and the export marks them UNSETTLED."
        </p>
        <button class="small" on.click={desk.start_over(:episodes)}>"Go to the next one"</button>
      </div>
    }
  </section>
  <DayTable lines={@lines}/>
}

fn export_series() {
  text = report.as_csv(study.found, study.day_boundary, originals.logger.minute)
  downloads.offer("daily record", text)
}
