// Judges the lines of a pasted record, and says what's wrong with those that can't be used.
import time { DayNumber }
import ./cells { ClockTime, DateOrder, Depth }
import ./cutting { Cut, Split, cut, has_figure, is_comment, lines_of }
import ./gauges { Gauge }
import ./remarks { Count, Tally }

pub table Fault | message: Str {
  no_date       | "doesn't begin with a date such as 2024-07-03"
  no_time       | "has no time of day, such as 09:00"
  no_depth      | "has no depth that can be read as millimeters"
  two_numbers   | "has more than one number, so it's unclear which is the rain"
  disowned      | "has a depth, and also says that there was no reading"
  doubtful_dry  | "is dry, but has a flag or a remark that might mean that there was no reading"
  doubtful_rain | "has a flag or a remark that might mean that its rain is wrong"
  too_fine      | "is finer than a tenth of a millimeter"
  too_deep      | "is too deep to be rain, or is a code for no reading"
  conflict      | "repeats another line's date or hour with a different depth, so neither is used"
  two_times     | "is for a date that has readings at different times, so none of them is used"
  in_doubt      | "shares its date or hour with a line that can't be used"
  off_the_hour  | "isn't a whole number of hours from the other lines"
  other_zone    | "names a different time zone from the first line"
  stray_date    | "is dated far from every other line"
}

// Lines count from 1.
pub data Problem { line: Int, fault: Fault }

pub data Row { line: Int, day: DayNumber, time: ClockTime?, depth: Depth }

pub data Stamp { day: DayNumber, time: ClockTime? }

// `doubted` has the stamps of the lines that can't be read, where those can be made out. Such a
// line may hold the true reading, so another line for the same time can't be relied on.
// `costly` has the remarks that cancel a depth, or would if they weren't waived, commonest first.
// `cancelled` has each date on which such a remark refused a line, with that line's number.
pub data Rows {
  usable: List<Row>,
  problems: List<Problem>,
  doubted: List<Stamp>,
  costly: List<Count> = [],
  cancelled: Map<DayNumber, Int> = Map(),
}

// How a record is to be read. `called_harmless` has remarks by their keys.
pub data Terms { order: DateOrder, gauge: Gauge, called_harmless: Set<Text> = Set() }

// Skips blank lines, comments that begin with #, and headings above the first row.
pub fn read(text: Str, terms: Terms) -> Rows {
  spec lines = lines_of(text)

  // No line that could hold a reading is dropped in silence.
  claim every i, line in lines {
    is_comment(line) or not has_figure(line) or result.accounts_for(i + 1)
  }

  // Each row is what its own line says.
  claim every row in result.usable {
    1 <= row.line <= lines.size
      and read_line(cut(lines[row.line - 1]), row.line, terms) == :row(row)
  }

  // A good line is only left out along with all the others for its date, so none is outvoted.
  claim every i, line in lines {
    if not is_comment(line) and read_line(cut(line), i + 1, terms) is :row(row) {
      result.usable.has(row) or result.usable.all(other => other.day != row.day)
    }
  }

  // A line that's refused puts its date, or its hour, in doubt.
  claim every i, line in lines {
    if not is_comment(line) and read_line(cut(line), i + 1, terms) is :refused(_) {
      if stamp_of(line, terms.order) is some(stamp) { result.doubted.has(stamp) }
    }
  }

  var found = Rows { usable: [], problems: [], doubted: [] }, tally = Tally()
  for index, line in lines_of(text) {
    // Each line so far that could hold a reading is a row or a problem.
    invariant every i in 0..index {
      is_comment(lines[i]) or not has_figure(lines[i]) or found.accounts_for(i + 1)
    }

    // Each row so far is what its own line says.
    invariant every row in found.usable {
      1 <= row.line <= index and read_line(cut(lines[row.line - 1]), row.line, terms) == :row(row)
    }

    // Each good line is a row, and each of the others has put its stamp in doubt.
    invariant every i in 0..index {
      is_comment(lines[i]) or match read_line(cut(lines[i]), i + 1, terms) {
        :row(row) => found.usable.has(row)
        :refused(_) => if stamp_of(lines[i], terms.order) is some(stamp) {
          found.doubted.has(stamp)
        }
      }
    }

    if is_comment(line) { continue }
    line_cut = cut(line)
    costly = costly_remarks(line_cut.cells, terms)
    tally.add_line(costly)
    match read_line(line_cut, index + 1, terms) {
      :row(row) => found.usable.push(row)
      :refused(fault) => {
        is_heading = found.usable.is_empty() and not has_figure(line)
        if not is_heading { found.problems.push(Problem { line: index + 1, fault }) }
        if stamp_of(line, terms.order) is some(stamp) {
          found.doubted.push(stamp)
          if not costly.is_empty() { found.cancelled[stamp.day] = index + 1 }
        }
      }
    }
  }

  found.costly = tally.commonest_first()
  set_strays_aside(found)
}

spec fn Rows.accounts_for(self, line: Int) -> Bool {
  @usable.any(row => row.line == line) or @problems.any(problem => problem.line == line)
}

// Whether a line's cells bear out a depth. One of them has to give it, and no other may be a second
// depth or say that there was no reading. A dry depth, or a logger's, also takes that the others
// are harmless, or that the researcher has called them so.
spec fn bear_out(row_cells: [Text], depth: Depth, terms: Terms) -> Bool {
  if depth is :missing { return true }
  is_fragile = depth is :trace | :measured(0) or terms.gauge is :automatic
  row_cells.any(cell => cells.read_depth(cell) == depth) and every i, cell in row_cells {
    is_stamp = i == 0 or (i == 1 and cells.read_time(cell) is not none)
    is_flag = remarks.says_no_reading(cell)
    is_mark = cell != "" and cells.read_depth(cell) == Depth.missing
    is_unknown = not remarks.is_harmless(cell)
    is_called = terms.called_harmless.has(remarks.key_of(cell))
    is_stamp
      or cells.read_depth(cell) == depth
      or not (is_flag
        or remarks.is_depth(cell)
        or (is_fragile and (is_mark or is_unknown) and not is_called))
  }
}

type Line = row(Row) | refused(Fault)

fn read_line(line: Cut, number: Int, terms: Terms) -> Line {
  claim if result is :row(row) { row.line == number }
  claim if result is :row(row) { bear_out(line.cells, row.depth, terms) }
  claim if line.is_depth_unclear { result is :refused(_) }

  :row(read_row(line, number, terms) catch fault { return :refused(fault) })
}

fn read_row(line: Cut, number: Int, terms: Terms) -> Row {
  claim if succeeds { bear_out(line.cells, result.depth, terms) }

  split = cutting.split_stamp(line.cells)
  stamp = read_stamp(split, terms.order)
  if line.is_depth_unclear { fail Fault.no_depth }
  Row { line: number, day: stamp.day, time: stamp.time, depth: depth_in(split.rest, terms) }
}

fn read_stamp(split: Split, order: DateOrder) -> Stamp {
  day = cells.read_date(split.date, order) else fail Fault.no_date
  time = split.time else return Stamp { day, time: none }
  Stamp { day, time: cells.read_time(time) else fail Fault.no_time }
}

// As much as can be made out of the stamp of a line that's refused.
fn stamp_of(line: Str, order: DateOrder) -> Stamp? {
  words = cutting.first_words(line)
  if words.is_empty() { return none }
  split = cutting.split_stamp(words)
  Stamp { day: try cells.read_date(split.date, order), time: cells.read_time(split.time else "") }
}

// A remark costs nothing on a line whose stamp or depth can't be read anyway.
fn costly_remarks(row_cells: [Text], terms: Terms) -> List<Text> {
  if row_cells.size < 3 { return [] }
  split = cutting.split_stamp(row_cells)
  if split.rest.size < 2 { return [] }
  depth = cells.read_depth(split.rest[0]) else return []
  costly = split.rest[1..].filter(remark => remarks.cancels(remark, depth, terms.gauge))
  if costly.is_empty() { return [] }
  _ = read_stamp(split, terms.order) catch _ { return [] }
  costly
}

// `rest` are the cells after the date and the time. Words after the depth are remarks.
fn depth_in(rest: [Text], terms: Terms) -> Depth {
  claim if succeeds { cells.read_depth(rest.first() else "") == result }

  // A line that has a mark for no reading is never dry, unless that's been called harmless.
  claim if succeeds and result is :trace | :measured(0) {
    every cell in rest {
      cell == ""
        or cells.read_depth(cell) != Depth.missing
        or terms.called_harmless.has(remarks.key_of(cell))
    }
  }

  // Nor is one that says anything else, unless that's known to be harmless. A logger's rain is held
  // to the same rule.
  claim if succeeds and result is not :missing {
    if result is :trace | :measured(0) or terms.gauge is :automatic {
      every i in 1..rest.size {
        remarks.is_harmless(rest[i]) or terms.called_harmless.has(remarks.key_of(rest[i]))
      }
    }
  }

  // One that's flagged M, or has a phrase for no reading or a second depth, has no depth at all.
  claim if succeeds and result is not :missing {
    every i in 1..rest.size {
      not remarks.says_no_reading(rest[i]) and not remarks.is_depth(rest[i])
    }
  }

  claim if rest.size == 1 and cells.read_depth(rest[0]) is not none { succeeds }

  // An observer's rain is lost to nothing but such a remark, or a second depth.
  claim if terms.gauge is :hand_read
      and cells.read_depth(rest.first() else "") is some(:measured(rain)) {
    rain == 0
      or succeeds
      or rest[1..].any(cell => remarks.says_no_reading(cell) or remarks.is_depth(cell))
  }

  depth = cells.read_depth(rest.first() else "") else fail Fault.no_depth
  if rest.size < 2 { return depth }
  if rest[1..].any(remark => remarks.is_depth(remark)) { fail Fault.two_numbers }
  doubts = rest[1..].filter(remark => {
    remarks.cancels(remark, depth, terms.gauge)
      and not remarks.is_waived(remark, terms.called_harmless)
  })

  if doubts.is_empty() { return depth }
  if doubts.any(remark => remarks.hints_at_no_reading(remark)) { fail Fault.disowned }
  fail if depth is :trace | :measured(0) { Fault.doubtful_dry } else { Fault.doubtful_rain }
}

const stray_days = 300

// A mistyped year would stretch the record over years of nothing, so a date that has no neighbor
// within `stray_days` is refused. Two dates alone don't show which of them is the stray.
fn stray_dates(usable: [Row]) -> Set<DayNumber> {
  var dates = usable.map(row => row.day).sorted(), strays = Set<DayNumber>()
  dates.dedup()
  if dates.size < 3 { return strays }

  for i, date in dates {
    follows_another = i > 0 and date - dates[i - 1] <= stray_days
    precedes_another = i + 1 < dates.size and dates[i + 1] - date <= stray_days
    if not follows_another and not precedes_another { strays.add(date) }
  }

  strays
}

// The cancelled dates that come before or after all of the rows, and aren't strays.
pub fn Rows.cancelled_at_ends(self) -> List<(DayNumber, Int)> {
  dates = @usable.map(row => row.day)
  (some(first), some(last)) = (dates.min(), dates.max()) else return []
  @cancelled.map((date, line) => (date, line)).filter(((date, _)) => {
    first - stray_days <= date < first or last < date <= last + stray_days
  })
}

fn set_strays_aside(take rows: Rows) -> Rows {
  claim every line: Int {
    if (old rows).accounts_for(line) { result.accounts_for(line) }
  }

  claim every row in result.usable { (old rows).usable.has(row) }
  claim every row in (old rows).usable {
    result.usable.has(row) or result.usable.all(other => other.day != row.day)
  }

  claim result.doubted == (old rows).doubted

  strays = stray_dates(rows.usable)
  astray = rows.usable.filter(row => strays.has(row.day))
  rows.problems += astray.map(row => Problem { line: row.line, fault: :stray_date })
  rows.usable.retain(row => not strays.has(row.day))
  rows
}
