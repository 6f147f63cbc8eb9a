// The daily record as it leaves the page, with the origin of every value.
import csv
import time { Date, DayNumber }
import ./choices
import ./rules/amounts { Tenths, millimeters, tenths_in }
import ./rules/boundary { Boundary }
import ./rules/days { Day }
import ./rules/hourly { Minute }
import ./rules/items { Item }
import ./rules/ledger { Decision, Ledger }
import ./rules/series
import ./rules/survey { Survey }
import ./rules/values { Value }
import ./words

// `items` are the episodes that the day is in. There may be a clog and one other.
pub data Line {
  day: Day,
  value: Value,
  explanation: Text,
  items: List<Item>,
  has_lapsed_correction: Bool,
}

pub fn lines(found: Survey) -> List<Line> {
  claim result.size == found.days.size
  claim every i, line in result { line.day == found.days[i] and line.value == found.values[i] }

  // No day of a lapsed decision looks as though nothing were open.
  claim every line in result {
    if found.has_lapsed_on(line.day.date) { line.is_open() }
  }

  // Nor does the day of a lapsed correction.
  claim every line in result {
    if found.lapsed_corrections.any(it => it.date == line.day.date) { line.is_open() }
  }

  List.filled_by(found.days.size, i => {
    (day, value) = (found.days[i], found.values[i])
    source = found.days[value.source - found.days[0].date]
    Line {
      day,
      value,
      explanation: explain(value, day, source),
      items: found.items_on(day.date),
      has_lapsed_correction: found.lapsed_corrections.any(it => it.date == day.date),
    }
  })
}

fn explain(value: Value, day: Day, source: Day) -> Text {
  line = if source.line is some(number) { "line {number}" } else { "no line" }
  date = words.long_date(source.date)
  match value.origin {
    :observer => "Hand-read, {line}"
    :moved => "Entered under {date}, {line}"
    :spread | :spread_evenly | :spread_lost_hours => {
      share = "Share of the {words.depth(source.written)} read on {date}, {line}"
      is_from_floor = day.is_short() and value.origin is not :spread_evenly
      if is_from_floor { "{share}, {on_short_day(day)}" } else { share }
    }
    :automatic => "The logger's 24 hours"
    :at_least => "At least this much, from the logger's other hours {on_short_day(day)}"
    :scaled => {
      :scaled(percent) = source.trust else panic("only a scaled gauge gives a scaled value")
      "The logger's {words.depth(source.automatic)}, taken as {percent}% of the rain"
    }
    :corrected if day.written is none => "Typed as a correction, where the observer had no reading"
    :corrected => {
      entry = words.depth(day.written, is_trace: day.is_trace)
      "Typed as a correction, where the observer wrote {entry} on {line}"
    }
    :missing => if source.written is none { "No reading" } else { "Entry moved or set aside" }
  }
}

fn on_short_day(day: Day) -> Text {
  "on a short day that lost {day.lost_hours().with_noun("hour", "hours")}"
}

pub fn Line.is_open(self) -> Bool { @has_lapsed_correction or @items.any(item => item.is_open()) }

// A spreadsheet adds up a blank as zero, so a missing depth is written as NA.
fn depth_cell(amount: Tenths?) -> Text {
  claim (result == "NA") == (amount is none)
  claim tenths_in(result) == amount

  millimeters(amount else return "NA")
}

const headings: List<Text> = [
  "date", "rain_mm", "trace", "origin", "source_date", "explanation", "hand_read_mm",
  "automatic_mm", "logger_hours", "episode", "decision", "note", "hours_reported",
  "automatic_at_least_mm",
]

// Whether a cell is NA for a missing depth, and otherwise reads back as the same tenths.
spec fn spells(cell: [u8], amount: Tenths?) -> Bool {
  if amount is some(tenths) { tenths_in(cell) == tenths } else { cell == "NA" }
}

// Whether a row has a day's date, its value with its origin, and both gauges' figures.
spec fn tells(row: [Text], day: Day, value: Value) -> Bool {
  row.size == 14
    and row[0] == iso_date(day.date)
    and spells(row[1], value.amount)
    and (row[2] == "yes") == value.is_trace
    and row[3] == value.origin.name
    and (value.amount is none or row[4] == iso_date(value.source))
    and spells(row[6], day.written)
    and spells(row[7], day.automatic)
    and row[12].parse_digits(10) == 24 - day.lost_hours()
    and spells(row[13], day.floor())
}

// Whether a CSV reader finds these cells in a file, once any ' that guards a formula is taken off.
spec fn holds_table(file: [u8], rows: [List<Text>]) -> Bool {
  cells = csv.table_of(file, ',')
  cells.size == rows.size and every i, row in rows {
    cells[i].size == row.size
      and every j, cell in row { csv.reads_back_as(cells[i][j], cell, true) }
  }
}

pub fn as_csv(found: Survey, boundary: Boundary, minute: Minute) -> Text {
  claim holds_table(result, as_table(found, boundary, minute))

  write(as_table(found, boundary, minute))
}

fn as_table(found: Survey, boundary: Boundary, minute: Minute) -> List<List<Text>> {
  claim result.size == found.days.size + 1 and result[0].size == 14
  claim result[0][..8] == [
    "date", "rain_mm", "trace", "origin", "source_date", "explanation", "hand_read_mm",
    "automatic_mm",
  ]
  claim result[0][12..] == ["hours_reported", "automatic_at_least_mm"]
  claim every i in 1..result.size { tells(result[i], found.days[i - 1], found.values[i - 1]) }
  claim every i in 1..result.size {
    if found.has_lapsed_on(found.days[i - 1].date) { result[i][10].contains("UNSETTLED") }
  }

  claim every i in 1..result.size {
    if found.lapsed_corrections.any(it => it.date == found.days[i - 1].date) {
      result[i][10].contains("UNSETTLED")
    }
  }

  [headings] + lines(found).map(line => row_for(line, boundary, minute))
}

spec fn rain_in_rows(rows: [List<Text>]) -> Int {
  rows.sum(row => tenths_in(row.get(1) else "") else 0)
}

// In the file, a spread's cells of rain_mm add up to the hand_read_mm of its last day.
pub proof fn spreads_add_up(
  found: Survey,
  decided: Ledger,
  decision: Decision,
  boundary: Boundary,
  minute: Minute,
  rows: [List<Text>],
) {
  require series.of(found.days, decided) == found.values
  require as_table(found, boundary, minute) == rows
  require decided.decisions.has(decision) and decision.remedy.is_spread()
  require series.outcome(decision, found.days) is not none

  spec first = decision.episode.first - found.days[0].date
  spec last = decision.episode.last - found.days[0].date
  claim rain_in_rows(rows[first + 1..last + 2]) == tenths_in(rows[last + 1][6])

  prove found.days[last].written == tenths_in(rows[last + 1][6])
  sums_agree(rows[first + 1..last + 2], found.values[first..last + 1])
}

proof fn sums_agree(rows: [List<Text>], given: [Value]) {
  require rows.size == given.size
  require every i, row in rows { spells(row.get(1) else "", given[i].amount) }
  claim rain_in_rows(rows) == given.sum(value => Int(value.amount else 0))

  if rows.size > 0 { sums_agree(rows[1..], given[1..]) }
}

fn row_for(line: Line, boundary: Boundary, minute: Minute) -> List<Text> {
  claim tells(result, line.day, line.value)
  claim if line.is_open() { result[10].contains("UNSETTLED") }

  first_hour = boundary.first_hour(line.day.date, minute)
  var kinds = line.items.map(item => Text(item.episode.kind.label))
  var verdicts = line.items.map(decision_cell)

  // An open episode about the day's reading has marked it already.
  is_marked = line.items.any(item => item.is_open() and item.episode.kind is not :clog)
  if line.has_lapsed_correction and not is_marked {
    kinds.push("Correction")
    verdicts.push("UNSETTLED")
  }

  notes = line.items.filter_map(item => item.decision?.note) + [line.day.correction?.reason else ""]
  proof joined_contains(verdicts, "; ", "UNSETTLED")
  [
    iso_date(line.day.date),
    depth_cell(line.value.amount),
    if line.value.is_trace { "yes" } else { "" },
    line.value.origin.name,
    if line.value.amount is none { "" } else { iso_date(line.value.source) },
    line.explanation,
    depth_cell(line.day.written),
    depth_cell(line.day.automatic),
    "{stamp(first_hour, minute)} to {stamp(first_hour + 23, minute)}",
    kinds.join("; "),
    verdicts.join("; "),
    notes.filter(note => note != "").join("; "),
    "{24 - line.day.lost_hours()}",
    depth_cell(line.day.floor()),
  ]
}

// A joined text contains each of its parts.
proof fn joined_contains(parts: [Text], separator: [u8], part: [u8]) {
  claim if parts.any(it => it == part) { parts.join(separator).contains(part) }

  if parts.size > 1 {
    joined_contains(parts[..parts.size - 1], separator, part)
    spec start = parts[..parts.size - 1].join(separator)
    prove appears_at(parts.join(separator), parts[parts.size - 1], start.size + separator.size)
  }
}

fn write(rows: [List<Text>]) -> Text {
  proved require every row in rows { row.size == 14 }
  claim holds_table(result, rows)

  var out = csv.Writer.for_people(',')
  for at, row in rows {
    // The text so far reads back as the rows so far.
    invariant csv.is_written_table(out.pending_text(), rows[..at], ',', true)

    spec before = out.pending_text()
    out.write_row(row)
    proof csv.written_table_grows(out.pending_text(), before, rows, at, out)
  }

  proof csv.written_table_reads_back(out.pending_text(), rows, ',', true)
  out.take_text()
}

fn iso_date(day: DayNumber) -> Text { "{Date.from_day_number(day)}" }

fn stamp(hour: Int, minute: Minute) -> Text {
  "{Date.from_day_number(hour.floor_div(24))} {words.clock(hour.floor_mod(24) * 60 + minute)}"
}

fn decision_cell(item: Item) -> Text { choices.settlement(item) else "UNSETTLED" }
