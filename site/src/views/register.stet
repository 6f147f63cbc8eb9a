// The record as an observer's register, with a row for each month and a box for each day.
import time { Date }
import ../report { Line }
import ../rules/amounts { millimeters }
import ../rules/totals
import ../rules/values { Origin }
import ../words

pub view Register(lines: [Line]) {
  live months: List<List<Line>> = lines
    .chunks_by(line => Date.from_day_number(line.day.date).year_month())
    .map(month => month.list())

  <div class="legend origins">
    for origin in Origin.all {
      count = lines.count(line => line.value.origin == origin)
      if count > 0 {
        <span class="keyed" data-tone={origin.name}>"{origin.label}: {count.with_commas()}"</span>
      }
    }
    if lines.any(line => line.is_open()) { <span>"Underlined days are unsettled."</span> }
  </div>
  <div class="register" tabindex="0" role="group" aria-label="The record, month by month">
    <div class="month-row heading" aria-hidden="true">
      <span></span>
      for day in 1..=31 { <span>"{day}"</span> }
      <span class="total">"Total"</span>
    </div>
    for month in @months key month[0].day.date row_height 36 { <Month lines={month}/> }
  </div>
}

view Month(lines: [Line]) {
  first = Date.from_day_number(lines[0].day.date)
  total = totals.of(lines.map(line => line.value), time.days_in_month(first.year, first.month))

  <div class="month-row">
    <span class="name">"{words.month_of(lines[0].day.date)} {first.year}"</span>
    for line in lines key line.day.date { <Box line={line}/> }
    <span class="total">{words.total(total)}</span>
  </div>
}

view Box(line: Line) {
  value = line.value

  <span
    class="box"
    class.open={line.is_open()}
    data-tone={value.origin.name}
    data-strength={strength(value.amount else 0)}
    data-tip="{words.short_date(line.day.date)}: {words.settled(value)}. {line.explanation}."
    style.grid-column-start={Date.from_day_number(line.day.date).day + 1}
  >
    match value.amount {
      none => "?"
      some(0) => if value.is_trace { "T" } else { "0" }
      some(amount) => "{words.floor_sign(value.is_floor())}{millimeters(amount)}"
    }
  </span>
}

// India's weather service draws these lines between kinds of rain.
table strength(tenths: Int) -> Str {
  0         => "dry"
  1..=155   => "light"
  156..=644 => "moderate"
  else      => "heavy"
}
