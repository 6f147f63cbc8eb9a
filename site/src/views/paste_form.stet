// Takes in a new pair of records.
import icons { Icon }
import uploads
import extra/code_view
import ../originals { Originals }
import ../rules/cells { DateOrder }
import ../rules/gauges { Gauge }
import ../rules/hourly
import ../rules/manual
import ../rules/outline { Outline }
import ../rules/remarks
import ../study
import ./record_summary { RecordSummary }

pub view PasteForm(edit draft: Originals, on.use, on.cancel) {
  live observer = manual.read(@draft.manual, @draft.order, study.own_harmless.of(:hand_read))
  live logger = hourly.read(@draft.hourly, @draft.order, study.own_harmless.of(:automatic))
  live daily = outline.of_manual(@observer)
  live by_hour = outline.of_hourly(@logger)

  // A remark can only be called harmless once its record is loaded, so none may keep a record out.
  live hand_remarks = remarks.callable(@observer.costly)
  live logger_remarks = remarks.callable(@logger.costly)
  live daily_at_best = outline.of_manual(manual.read(@draft.manual, @draft.order, @hand_remarks))
  live by_hour_at_best = if @logger_remarks.is_empty() {
    @by_hour
  } else {
    outline.of_hourly(hourly.read(@draft.hourly, @draft.order, @logger_remarks))
  }

  objection = if outline.objection(@daily, @by_hour) is none {
    none
  } else {
    outline.objection(@daily_at_best, @by_hour_at_best)
  }

  <form on.submit={if objection is none { on.use() }}>
    <div class="pair">
      <PasteBox
        gauge={:hand_read}
        text={edit @draft.manual}
        read={@daily}
        loaded={originals.texts.manual}
      >
        "One line a day: a date, then millimeters. A blank, NA or -999 is no reading, and T is a trace."
      </PasteBox>
      <PasteBox
        gauge={:automatic}
        text={edit @draft.hourly}
        read={@by_hour}
        loaded={originals.texts.hourly}
      >
        "One line an hour, dry hours too: a date and time, then the millimeters that fell in that hour."
      </PasteBox>
    </div>
    if @hand_remarks.any(id => not study.own_harmless.of(:hand_read).has(id))
        or @logger_remarks.any(id => not study.own_harmless.of(:automatic).has(id)) {
      <p class="alert">
        "Some lines are lost to a remark. Once the records are loaded, you can call it harmless on the Records tab."
      </p>
    }
    <div class="sheet finish">
      <label>
        "Station" <input placeholder="Optional" maxlength="80" value={edit @draft.station}/>
      </label>
      <label>
        "03/07/2024 means"
        <select value={edit @draft.order}>
          for order in DateOrder.all { <option value={order.name}>{order.label}</option> }
        </select>
      </label>
      <p class="objection" role="status">{objection else "Nothing leaves this browser."}</p>
      <button type="button" on.click={on.cancel()}>"Cancel"</button>
      <button class="primary" disabled={objection is not none}>"Use these records"</button>
    </div>
  </form>
}

view PasteBox(gauge: Gauge, edit text: Text, read: Outline, loaded: Str, children: view()) {
  var is_file_unreadable = false

  action open(files: List<File>) {
    restart if running

    // Reading it as text would drop a byte-order mark, which is part of the original.
    bytes = await Files.read_bytes(files.first() else return)
    contents = bytes?.into_text()
    @is_file_unreadable = contents is none
    if contents is some(opened) { @text = opened }
  }

  <uploads.DropZone class="sheet" data-gauge={gauge.name} on.files={open(value)}>
    <header>
      <h2 class="keyed" data-tone={gauge.tone}>{gauge.title}</h2>
      <div class="row">
        if not originals.is_example and @text.is_empty() {
          <button type="button" class="small ghost" on.click={@text = loaded}>
            "Reuse the loaded one"
          </button>
        }
        <uploads.FileButton class="small" multiple={false} on.files={open(value)}>
          <Icon name={icons.folder_open}/>"Open a file"
        </uploads.FileButton>
      </div>
    </header>
    <p class="muted">children()</p>
    // Excel copies a picture along with its cells, which the drop zone would take as a file.
    <code_view.CodeField
      aria-label={gauge.title}
      placeholder={gauge.sample}
      value={edit @text}
      on.paste={event.stop_propagation()}
    />
    if @is_file_unreadable {
      <p class="alert danger" role="alert">
        "That file isn't UTF-8 text. Save it as CSV, or paste its cells here."
      </p>
    }
    if read.dates is none and read.problems.is_empty() and not @text.is_blank() {
      <p class="alert warning">"No line begins with a date such as 2024-07-03."</p>
    }
    <RecordSummary read={read} text={@text} unit={gauge.unit}/>
  </uploads.DropZone>
}
