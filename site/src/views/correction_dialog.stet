// Lets the researcher type a day's figure, change it or take it back.
import widgets/dialog
import ../rules/amounts { millimeters }
import ../rules/corrections { Correction }
import ../rules/days { Day }
import ../rules/refusals
import ../study
import ../words

pub view CorrectionDialog(day: Day, on.close) {
  // A correction that has lapsed is the likeliest start for the next one.
  var depth = study.corrections.latest(day.date).map(as_typed) else ""
  var reason: Text = study.corrections.latest(day.date)?.reason else ""
  var objection: Text? = none

  fn save() {
    correction = corrections.read(day, @depth, @reason) catch refusal {
      @objection = Text(refusal.message)
      return
    }

    if refusals.spread_in_way_of(study.found, correction) is some(spread) {
      @objection = "This day has a share of a spread, which has to add up to the reading exactly. Reopen {words.date_range(spread.first, spread.last)} on Episodes first."
      return
    }

    study.correct(day, correction)
    on.close()
  }

  fn take_back() {
    study.take_back_correction(day)
    on.close()
  }

  <dialog.Dialog aria-label="Correct a day" on.close={on.close()}>
    <form on.submit={save()} on.input={@objection = none}>
      <h2>"Correct {words.long_date(day.date)}"</h2>
      <p class="muted">
        "Hand-read {words.depth(day.written, is_trace: day.is_trace)}, automatic {words.logged(day)}."
      </p>
      <label>
        "Depth"
        <input aria-label="Depth" autocomplete="off" value={edit @depth}/>
        <small>"In millimeters, to a tenth, or T for a trace."</small>
      </label>
      <label>
        "Reason"
        <input aria-label="Reason" value={edit @reason}/>
        <small>"It goes in the export's note."</small>
      </label>
      if @objection is some(message) { <p class="alert warning" role="alert">{message}</p> }
      <footer>
        if day.correction is not none {
          <button type="button" class="ghost" on.click={take_back()}>"Take it back"</button>
        }
        <button type="button" on.click={on.close()}>"Cancel"</button>
        <button class="primary">"Use this figure"</button>
      </footer>
    </form>
  </dialog.Dialog>
}

fn as_typed(correction: Correction) -> Text {
  if correction.depth is :trace { "T" } else { millimeters(correction.depth.amount()) }
}
