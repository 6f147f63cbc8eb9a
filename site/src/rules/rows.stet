// Cuts a pasted record into rows, and says what's wrong with those that can't be used.
import csv
import time { DayNumber }
import ./cells { ClockTime, DateOrder, Depth }

pub table Fault | message: Str {
  no_date       | "doesn't begin with a date such as 2024-07-03"
  no_time       | "has no time of day, such as 09:00"
  no_depth      | "has no depth that can be read as millimeters"
  two_numbers   | "has more than one number, so it's unclear which is the rain"
  disowned      | "has a depth, and also says that there was no reading"
  too_fine      | "is finer than a tenth of a millimeter"
  too_deep      | "is too deep to be rain, or is a code for no reading"
  conflict      | "repeats another line's date or hour with a different depth, so neither is used"
  off_the_hour  | "isn't a whole number of hours from the other lines"
  other_zone    | "names a different time zone from the first line"
  stray_date    | "is dated far from every other line"
}

// Lines count from 1.
pub data Problem { line: Int, fault: Fault }

pub data Row { line: Int, day: DayNumber, time: ClockTime?, depth: Depth }

pub data Rows { usable: List<Row>, problems: List<Problem> }

// Skips blank lines, comments that begin with #, and headings above the first row.
pub fn read(text: Str, order: DateOrder) -> Rows {
  var usable = List<Row>(), problems = List<Problem>()
  for index, untrimmed in lines_of(text) {
    line = untrimmed.trim_prefix("\u{feff}").trim()
    if line.is_empty() or line.starts_with("#") { continue }
    row_cells = cells_of(line)
    is_heading = usable.is_empty() and not (row_cells[0].get(0)?.is_digit() else false)
    if is_heading { continue }

    usable.push(read_row(row_cells, index + 1, order) catch fault {
      problems.push(Problem { line: index + 1, fault })
      continue
    })
  }

  set_strays_aside(Rows { usable, problems })
}

pub fn lines_of(text: Str) -> List<Str> {
  if text.has('\n') { text.lines() } else { text.split('\r').list() }
}

const separators = ascii_set("\t;,")

// Whichever separator follows the date is the line's, since a later comma may be a decimal mark.
fn cells_of(line: Str) -> List<Text> {
  at = line.find_in(separators) else return line.words().list().map(word => Text(word))
  separator = csv.Separator(line[at])
  parsed = csv.rows(line, separator) catch _ { return [line] }
  (parsed.first() else return [line]).map(cell => Text(cell.trim()))
}

// The time may share the date's cell, or have the next one.
fn read_row(row_cells: [Text], line: Int, order: DateOrder) -> Row {
  (date_cell, joined_time) = split_date_and_time(row_cells[0])
  day = cells.read_date(date_cell, order) else fail Fault.no_date
  own_time = cells.read_time(row_cells.get(1) else "")
  time = if joined_time is some(cell) {
    some(cells.read_time(cell) else fail Fault.no_time)
  } else {
    own_time
  }

  rest = row_cells[if joined_time is none and own_time is not none { 2 } else { 1 }..]
  Row { line, day, time, depth: depth_in(rest) }
}

// `rest` are the cells after the date and the time. Words after the depth are remarks.
fn depth_in(rest: [Text]) -> Depth {
  claim if succeeds { cells.read_depth(rest.first() else "") == result }

  // A line that has a mark for no reading, in any of its cells, is never dry.
  claim if succeeds and result is :trace | :measured(0) {
    every cell in rest { cell == "" or cells.read_depth(cell) != Depth.missing }
  }

  // One that's flagged M or missing has no depth at all.
  claim if succeeds and result is not :missing {
    every cell in rest { cell.lower_ascii() is not "m" | "missing" }
  }

  claim if rest.size == 1 and cells.read_depth(rest[0]) is not none { succeeds }

  depth = cells.read_depth(rest.first() else "") else fail Fault.no_depth
  if rest.size < 2 { return depth }
  remarks = rest[1..]
  if remarks.any(cell => cells.read_depth(cell) is some(:measured(_))) { fail Fault.two_numbers }
  if cells.is_disowned(depth, remarks) { fail Fault.disowned }
  depth
}

fn split_date_and_time(cell: Str) -> (Str, Str?) {
  if not cell.has(':') { return (cell, none) }
  (date, time) = cell.cut(if cell.has(' ') { ' ' } else { 'T' })
  (date, time?.trim())
}

const stray_days = 300

// A mistyped year would stretch the record over years of nothing, so a date that has no neighbor
// within `stray_days` is refused. Two dates alone don't show which of them is the stray.
fn set_strays_aside(take rows: Rows) -> Rows {
  var dates = rows.usable.map(row => row.day).sorted()
  dates.dedup()
  if dates.size < 3 { return rows }

  var strays = Set<DayNumber>()
  for i, date in dates {
    follows_another = i > 0 and date - dates[i - 1] <= stray_days
    precedes_another = i + 1 < dates.size and dates[i + 1] - date <= stray_days
    if not follows_another and not precedes_another { strays.add(date) }
  }

  for row in rows.usable.filter(row => strays.has(row.day)) {
    rows.problems.push(Problem { line: row.line, fault: :stray_date })
  }

  rows.usable.retain(row => not strays.has(row.day))
  rows
}
