// An episode under the magnifying glass. Each day has a column, with the logger's hours falling
// from the top, and below them what each gauge held.
import ../originals
import ../rules/amounts { Microns, millimeters }
import ../rules/days { Day }
import ../rules/values { Value }
import ../study
import ../words
import ./scale { percent }

// A gap can last for years, so only the start of a long episode is drawn.
const most_columns = 62

// `outcome` has the values that a remedy gives the days, once one has been picked.
pub view DayStrip(span: [Day], outcome: List<Value>?, outcome_name: Str) {
  live shown = span.first_items(most_columns).list()
  live hours = @shown.map(day => days.hours_of(day.date, originals.logger, study.day_boundary))
  live wettest_hour = max(@hours.flatten().map(hour => hour else 0).max() else 0, 1000)
  live tallest = max(scale.tallest(@shown, (outcome else []).first_items(most_columns)), 10)

  <div class="strip" tabindex="0" role="group" aria-label="The episode's days">
    <table style.min-width="{7 + @shown.size * 4}rem">
      <thead>
        <tr>
          <td>"mm"</td>
          for day in @shown key day.date { <th scope="col">{words.short_date(day.date)}</th> }
        </tr>
      </thead>
      <tbody>
        <tr class="hours">
          <th scope="row">"Hour by hour"</th>
          for i, day in @shown key day.date {
            <td><Hours depths={@hours[i]} wettest={@wettest_hour}/></td>
          }
        </tr>
        <tr class="glasses" aria-hidden="true">
          <th></th>
          for i, day in @shown key day.date {
            <td>
              <Glass amount={day.automatic} tallest={@tallest} tone="automatic"/>
              <Glass amount={day.written} tallest={@tallest} tone="observer"/>
              if outcome?.get(i) is some(value) {
                <span class="becomes">"›"</span>
                <Glass amount={value.amount} tallest={@tallest} tone={value.origin.name}/>
              }
            </td>
          }
        </tr>
        <tr class="automatic">
          <th scope="row"><span class="keyed" data-tone="automatic">"Automatic"</span></th>
          for day in @shown key day.date { <Figure amount={day.automatic}/> }
        </tr>
        <tr class="written">
          <th scope="row"><span class="keyed" data-tone="observer">"Hand-read"</span></th>
          for day in @shown key day.date { <Figure amount={day.written} is_trace={day.is_trace}/> }
        </tr>
        <tr class="outcome">
          <th scope="row">{outcome_name}</th>
          for i, day in @shown key day.date {
            if outcome?.get(i) is some(value) {
              <Figure
                amount={value.amount}
                is_trace={value.is_trace}
                data-tone={value.origin.name}
              />
            } else {
              <td class="absent">"?"</td>
            }
          }
        </tr>
      </tbody>
    </table>
  </div>
  if span.size > most_columns {
    <p class="muted">"These are the first {most_columns} of {span.size.with_commas()} days."</p>
  }
}

view Hours(depths: [Microns?], wettest: Int) {
  reported = depths.count(hour => hour is not none)

  <svg
    viewBox="0 0 24 100"
    preserveAspectRatio="none"
    role="img"
    aria-label="{reported} of 24 hours reported"
  >
    for i, hour in depths key i {
      match hour {
        none => <rect class="unreported" x={i} width="1" height="100"/>
        some(0) => {}
        some(microns) => <rect class="rain" x={i} width="0.8" height={percent(microns, wettest)}/>
      }
    }
  </svg>
}

view Glass(amount: Int?, tallest: Int, tone: Str) {
  <span class="glass" class.unread={amount is none} data-tone={tone}>
    <span class="water" style.height="{percent(amount else 0, tallest)}%"></span>
  </span>
}

view Figure(amount: Int?, is_trace: Bool = false, ...td) {
  <td class.absent={amount is none} ...>
    if is_trace { "trace" } else { {amount.map(millimeters) else "missing"} }
  </td>
}
