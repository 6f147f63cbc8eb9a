// What the researcher should know, whichever screen is open.
import ../choices
import ../desk
import ../intake
import ../originals
import ../rules/corrections { Correction }
import ../rules/ledger { Decision }
import ../study
import ../words

pub view ExampleNotice() {
  if not originals.is_example or (intake.is_pasting and desk.screen is :records) { return }

  <div class="notice example" data-tone="automatic">
    <p>
      "This is a made-up monsoon to practice on. Settle its episodes, and watch the two gauges come into line."
    </p>
    <button class="small" on.click={intake.begin()}>"Paste your own records"</button>
  </div>
}

pub view UnsavedNotice() {
  if study.has_save_failed {
    <div class="notice unsaved" data-tone="mismatch" role="alert">
      <p>
        "This browser couldn't save your work. Export the daily record before you close the page."
      </p>
    </div>
  }
}

pub view UnreadableNotice() {
  if originals.is_unreadable {
    <div class="notice unreadable" data-tone="mismatch" role="alert">
      <p>"Your saved records can't be read. Paste the same ones again to go on with your work."</p>
    </div>
  }
  if study.is_unreadable {
    <div class="notice unreadable" data-tone="mismatch" role="alert">
      <p>"Your saved decisions can't be read, so they and the day boundary have started afresh."</p>
    </div>
  }
}

pub view LapsedNotice() {
  lapsed =
    study.found.lapsed.map(describe) + study.found.lapsed_corrections.map(describe_correction)

  if lapsed.is_empty() { return }

  <div class="notice lapsed" data-tone="clog" role="status">
    <p>
      "{lapsed.size.with_noun("decision is", "decisions are")} set aside, because the figures have changed since: {lapsed.first_items(3).join("; ")}{if lapsed.size > 3 { "; and more" } else { "" }}. Those days are unsettled."
    </p>
    <button class="small" on.click={study.forget_lapsed()}>"Forget"</button>
  </div>
}

fn describe(decision: Decision) -> Text {
  episode = decision.episode
  title = choices.title(episode.kind, decision.remedy).lower_ascii()
  "{title}, {words.date_range(episode.first, episode.last)}"
}

fn describe_correction(correction: Correction) -> Text {
  depth = words.depth(correction.depth.amount(), is_trace: correction.depth is :trace)
  "correction to {depth}, {words.long_date(correction.date)}"
}
