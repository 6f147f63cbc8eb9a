// An episode under the magnifying glass. Each day has a column, with the logger's hours falling
// from the top, and below them what each gauge held. Its neighbors are drawn faintly beside it.
import ../rules/amounts { Microns, millimeters }
import ../rules/days { Day }
import ../rules/episodes { Episode }
import ../rules/values { Value }
import ../study
import ../words
import ./scale { percent }

// A gap can last for years, so only the start of a long episode is drawn.
const most_days = 62

data Column { day: Day, hours: List<Microns?>, is_neighbor: Bool, outcome: Value? }

fn columns_for(episode: Episode, outcome: [Value]) -> List<Column> {
  margin = if episode.size() <= 2 { 2 } else if episode.size() <= 9 { 1 } else { 0 }
  (first, last) =
    (episode.first - margin, min(episode.last + margin, episode.first + most_days - 1))
  study.found.days.filter(day => first <= day.date <= last).map(day => Column {
    day,
    hours: days.hours_of(day.date, study.logger, study.day_boundary),
    is_neighbor: not episode.covers(day.date),
    outcome: outcome_on(day, episode, outcome),
  })
}

// A clog's outcome is what the gauge could supply, so a typed figure has no place in it.
fn outcome_on(day: Day, episode: Episode, outcome: [Value]) -> Value? {
  given: Value? = outcome.get(day.date - episode.first)
  if episode.kind is :clog or not episode.covers(day.date) { return given }
  values.corrected(day) else given
}

// `outcome` has the values that a remedy gives the days, and is empty until one has been picked.
pub view DayStrip(episode: Episode, outcome: [Value]) {
  live columns = columns_for(episode, outcome)

  <div class="strip" tabindex="0" role="group" aria-label="The episode's days">
    <table style.--columns={@columns.size} style.--days={min(episode.size(), most_days)}>
      <thead>
        <tr>
          <td>"mm"</td>
          for column in @columns key column.day.date {
            <th scope="col" class.neighbor={column.is_neighbor}>
              {words.short_date(column.day.date)}
            </th>
          }
        </tr>
      </thead>
      <tbody>
        <HoursRow columns={@columns}/>
        <GlassesRow columns={@columns}/>
        <GaugeRows columns={@columns}/>
        <OutcomeRow
          columns={@columns}
          name={if episode.kind is :clog { "Usable" } else { "Daily record" }}
        />
      </tbody>
    </table>
  </div>
  if episode.size() > most_days {
    <p class="muted">"These are the first {most_days} of {episode.size().with_commas()} days."</p>
  }
}

view HoursRow(columns: [Column]) {
  wettest =
    max(columns.flat_map(column => column.hours.map(hour => hour else 0)).max() else 0, 1000)

  <tr class="hours">
    <th scope="row">"Hour by hour"</th>
    for column in columns key column.day.date {
      <td class.neighbor={column.is_neighbor}><Hours depths={column.hours} wettest={wettest}/></td>
    }
  </tr>
}

view Hours(depths: [Microns?], wettest: Int) {
  reported = depths.count(hour => hour is not none)

  <svg
    viewBox="0 0 24 100"
    preserveAspectRatio="none"
    role="img"
    aria-label="{reported} of 24 hours reported"
  >
    for i, hour in depths key i {
      match hour {
        none => <rect class="unreported" x={i} width="1" height="100"/>
        some(0) => {}
        some(microns) => <rect class="rain" x={i} width="0.8" height={percent(microns, wettest)}/>
      }
    }
  </svg>
}

view GlassesRow(columns: [Column]) {
  outcomes = columns.filter_map(column => column.outcome)
  tallest = max(scale.tallest(columns.map(column => column.day), outcomes), 10)

  <tr class="glasses" aria-hidden="true">
    <th></th>
    for column in columns key column.day.date {
      <td class.neighbor={column.is_neighbor}>
        <Glass amount={column.day.logged()} tallest={tallest} tone={scale.logged_tone(column.day)}/>
        <Glass amount={column.day.written} tallest={tallest} tone="observer"/>
        if column.outcome is some(value) {
          <span class="becomes">"›"</span>
          <Glass amount={value.amount} tallest={tallest} tone={value.origin.name}/>
        }
      </td>
    }
  </tr>
}

view Glass(amount: Int?, tallest: Int, tone: Str) {
  <span class="glass" class.unread={amount is none} data-tone={tone}>
    <span class="water" style.height="{percent(amount else 0, tallest)}%"></span>
  </span>
}

view GaugeRows(columns: [Column]) {
  <tr class="automatic">
    <th scope="row"><span class="keyed" data-tone="automatic">"Automatic"</span></th>
    for column in columns key column.day.date {
      <Figure
        amount={column.day.logged()}
        is_floor={column.day.is_short()}
        class.neighbor={column.is_neighbor}
      />
    }
  </tr>
  <tr class="written">
    <th scope="row"><span class="keyed" data-tone="observer">"Hand-read"</span></th>
    for column in columns key column.day.date {
      <Figure
        amount={column.day.written}
        is_trace={column.day.is_trace}
        class.neighbor={column.is_neighbor}
      />
    }
  </tr>
}

view OutcomeRow(columns: [Column], name: Str) {
  <tr class="outcome">
    <th scope="row">{name}</th>
    for column in columns key column.day.date {
      if column.outcome is some(value) {
        <Figure
          amount={value.amount}
          is_trace={value.is_trace}
          is_floor={value.is_floor()}
          data-tone={value.origin.name}
        />
      } else if column.is_neighbor {
        <td class="neighbor"></td>
      } else {
        <td class="absent">"?"</td>
      }
    }
  </tr>
}

view Figure(amount: Int?, is_trace: Bool = false, is_floor: Bool = false, ...td) {
  <td class.absent={amount is none} ...>
    if is_trace {
      "trace"
    } else {
      "{words.floor_sign(is_floor)}{amount.map(millimeters) else "missing"}"
    }
  </td>
}
