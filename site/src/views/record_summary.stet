// Says what was read from a record, and which of its lines couldn't be used.
import ../rules/cutting
import ../rules/outline { Outline }
import ../rules/rows { Problem }
import ../words

const most_problems = 50

// `unit` is what the record has one depth for.
pub view RecordSummary(read: Outline, text: Str, unit: Str) {
  if read.dates is some((first, last)) {
    <p class="summary">
      <strong>{read.read.with_noun(unit, "{unit}s")}</strong>
      " read, {read.missing.with_commas()} missing, {words.date_range(first, last)}"
    </p>
  }
  if not read.problems.is_empty() { <Problems problems={read.problems} text={text}/> }
}

view Problems(problems: [Problem], text: Str) {
  lines = cutting.lines_of(text)

  <div class="problems">
    <strong>
      "{problems.size.with_noun("line", "lines")} can't be used. Nothing there counts as rain, or as dry."
    </strong>
    <ul tabindex="0" aria-label="Lines that can't be used">
      for problem in problems.first_items(most_problems) key problem.line {
        <li>
          "Line {problem.line} {problem.fault.message}: "
          <code>{(lines.get(problem.line - 1) else "").first_chars(60)}</code>
        </li>
      }
      if problems.size > most_problems {
        <li>"…and {(problems.size - most_problems).with_commas()} more."</li>
      }
    </ul>
  </div>
}
