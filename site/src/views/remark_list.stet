// The remarks that cost a record's lines their reading.
import ../rules/remarks { Count }

const most_remarks = 20

pub view RemarkList(costly: [Count]) {
  if costly.is_empty() { return }

  <div class="remarks">
    <h3>"Remarks that cost lines their reading"</h3>
    <ul class="list">
      for count in costly.first_items(most_remarks) {
        <li>
          <code>{count.remark.first_chars(60)}</code>
          <span class="muted">{count.lines.with_noun("line", "lines")}</span>
        </li>
      }
    </ul>
    if costly.size > most_remarks {
      <p class="muted more">"…and {(costly.size - most_remarks).with_commas()} more."</p>
    }
  </div>
}
