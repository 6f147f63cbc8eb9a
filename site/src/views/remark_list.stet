// The remarks that cost a record's lines their reading, and those that have been called harmless.
import ../rules/gauges { Gauge }
import ../rules/remarks { Count }
import ../study

const most_remarks = 20

pub view RemarkList(gauge: Gauge, costly: [Count]) {
  live listing = remarks.listing(costly, study.harmless.of(gauge), most_remarks)

  if @listing.shown.is_empty() { return }

  <div class="remarks">
    <h3>"Remarks that cost lines their reading"</h3>
    <p class="muted">"Call one harmless, and this record is read as if it weren't there."</p>
    <ul class="list">
      for count in @listing.shown { <Entry gauge={gauge} count={count}/> }
    </ul>
    if @listing.more > 0 {
      <p class="muted more">"…and {@listing.more.with_commas()} more."</p>
    }
  </div>
}

view Entry(gauge: Gauge, count: Count) {
  is_harmless = study.harmless.of(gauge).has(count.id)
  verb = if is_harmless { "Take back" } else { "Call harmless" }

  <li>
    <code>{count.remark}</code>
    <span class="muted">{count.lines.with_noun("line", "lines")}</span>
    if is_harmless { <span class="badge success">"Harmless"</span> }
    if remarks.can_be_harmless(count.remark) {
      <button
        class="small end"
        aria-label="{verb}: {count.remark}, in the {gauge.title.lower_ascii()}"
        on.click={study.set_harmless(gauge, count.id, not is_harmless)}
      >
        {verb}
      </button>
    } else {
      <small class="end">"Can't be harmless"</small>
    }
  </li>
}
