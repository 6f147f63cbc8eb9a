// The two originals, which can be read and downloaded but not edited.
import icons { Icon }
import extra/code_view
import ../downloads
import ../intake { Intake }
import ../originals
import ../rules/gauges { Gauge }
import ../rules/outline { Outline }
import ../rules/remarks { Count }
import ../study
import ./record_summary { RecordSummary }
import ./remark_list { RemarkList }

pub view RecordsScreen() {
  if intake.is_pasting { <Intake/> } else { <Loaded/> }
}

view Loaded() {
  live daily = outline.of_manual(study.observer)
  live by_hour = outline.of_hourly(study.logger)

  <section class="sheet">
    <header>
      <div>
        <h2>{originals.station}</h2>
        <span class="muted">
          "The originals are kept just as they came. Nothing that you settle is written into them."
        </span>
      </div>
      if not originals.is_example {
        <div class="row">
          <button class="ghost" on.click={intake.remove_records()}>
            "Remove from this browser"
          </button>
          <button on.click={intake.begin()}>"Load other records"</button>
        </div>
      }
    </header>
  </section>
  <div class="pair">
    <Original
      gauge={:hand_read}
      text={originals.texts.manual}
      read={@daily}
      costly={study.observer.costly}
    />
    <Original
      gauge={:automatic}
      text={originals.texts.hourly}
      read={@by_hour}
      costly={study.logger.costly}
    />
  </div>
}

view Original(gauge: Gauge, text: Str, read: Outline, costly: [Count]) {
  <section class="sheet" data-gauge={gauge.name}>
    <header>
      <h2 class="keyed" data-tone={gauge.tone}>{gauge.title}</h2>
      <button
        class="small"
        aria-label="Download the {gauge.title.lower_ascii()}"
        on.click={downloads.offer(gauge.title, text)}
      >
        <Icon name={icons.download}/>"Download"
      </button>
    </header>
    <RecordSummary read={read} text={text} unit={gauge.unit}/>
    <RemarkList gauge={gauge} costly={costly}/>
    <code_view.Code text={text} title="Read only"/>
  </section>
}
