// The daily record as it leaves the page, with the origin of every value.
import csv
import time { Date }
import ./choices
import ./rules/amounts { Tenths, millimeters }
import ./rules/boundary { Boundary }
import ./rules/days { Day }
import ./rules/hourly { Minute }
import ./rules/survey { Item, Survey }
import ./rules/values { Value }
import ./words

// `items` are the episodes that the day is in. There may be a clog and one other.
pub data Line { day: Day, value: Value, explanation: Text, items: List<Item> }

pub fn lines(found: Survey) -> List<Line> {
  claim result.size == found.days.size
  claim every i, line in result { line.day == found.days[i] and line.value == found.values[i] }

  List.filled_by(found.days.size, i => {
    (day, value) = (found.days[i], found.values[i])
    source = found.days[value.source - found.days[0].date]
    Line {
      day,
      value,
      explanation: explain(value, source),
      items: found.items.filter(item => item.episode.covers(day.date)),
    }
  })
}

fn explain(value: Value, source: Day) -> Text {
  line = if source.line is some(number) { "line {number}" } else { "no line" }
  date = words.long_date(source.date)
  match value.origin {
    :observer => "Hand-read, {line}"
    :moved => "Entered under {date}, {line}"
    :spread | :spread_evenly => "Share of the {words.depth(source.written)} read on {date}, {line}"
    :automatic => "The logger's 24 hours"
    :scaled => {
      :scaled(percent) = source.trust else panic("only a scaled gauge gives a scaled value")
      "The logger's {words.depth(source.automatic)}, taken as {percent}% of the rain"
    }
    :missing => if source.written is none { "No reading" } else { "Entry moved or set aside" }
  }
}

pub fn Line.is_open(self) -> Bool { @items.any(item => item.decision is none) }

// A spreadsheet adds up a blank as zero, so a missing depth is written as NA.
fn depth_cell(amount: Tenths?) -> Text {
  claim (result == "NA") == (amount is none)

  millimeters(amount else return "NA")
}

const headings: List<Text> = [
  "date", "rain_mm", "trace", "origin", "source_date", "explanation", "hand_read_mm",
  "automatic_mm", "logger_hours", "episode", "decision", "note",
]

pub fn as_csv(found: Survey, boundary: Boundary, minute: Minute) -> Text {
  var out = csv.Writer.for_people(',')
  out.write_row(headings)
  for line in lines(found) {
    first_hour = boundary.first_hour(line.day.date, minute)
    out.write_row([
      "{Date.from_day_number(line.day.date)}",
      depth_cell(line.value.amount),
      if line.value.is_trace { "yes" } else { "" },
      line.value.origin.name,
      if line.value.amount is none { "" } else { "{Date.from_day_number(line.value.source)}" },
      line.explanation,
      depth_cell(line.day.written),
      depth_cell(line.day.automatic),
      "{stamp(first_hour, minute)} to {stamp(first_hour + 23, minute)}",
      line.items.map(item => Text(item.episode.kind.label)).join("; "),
      line.items.map(decision_cell).join("; "),
      line.items.filter_map(item => item.decision?.note).filter(note => note != "").join("; "),
    ])
  }

  out.take_text()
}

fn stamp(hour: Int, minute: Minute) -> Text {
  "{Date.from_day_number(hour.floor_div(24))} {words.clock(hour.floor_mod(24) * 60 + minute)}"
}

fn decision_cell(item: Item) -> Text {
  decision = item.decision else return "UNSETTLED"
  choices.title(item.episode.kind, decision.remedy)
}
