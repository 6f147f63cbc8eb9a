import ./amounts { Tenths }
import ./corrections
import ./days { Day, Partial, SomeHours }
import ./gauges { Gauge }
import ./ledger { Ledger }
import ./rows { Problem }

pub const july_1 = 19_905

// Days that are dated from 0, given each gauge's depths.
pub fn days_of(written: [Tenths?], automatic: [Tenths?]) -> List<Day> {
  expect written.size == automatic.size
  List.filled_by(written.size, i => Day { date: i, written: written[i], automatic: automatic[i] })
}

// The same days with an allowance of 2 hours, once some have each lost a number of dry hours.
pub fn losing(whole: [Day], losses: [(Int, SomeHours)]) -> List<Day> {
  var all = whole.map(day => Day { ..day, allowance: 2 })
  for (at, lost_hours) in losses {
    caught = all[at].automatic else panic("only a whole day can lose hours")
    all[at] = Day { ..all[at], automatic: none, partial: Partial { lost_hours, caught } }
  }

  all
}

pub fn correct(edit decided: Ledger, day: Day, depth: Str) {
  decided.corrections.correct(day, corrections.read(day, depth, "Register"))
}

// What may follow a stamp, and what it means. A model looks that up here, and reads no text.
pub table Cell    | text: Str      | tenths: Int? | is_readable: Bool {
  dry             | "0"            | 0            | true
  dry_with_remark | "0.0,clear"    | 0            | true
  trace           | "T"            | 0            | true
  wet             | "40.5"         | 405          | true
  wet_with_dash   | "40.50,-"      | 405          | true
  blank           | ""             | none         | true
  coded           | "-999"         | none         | true
  flagged_dry     | "0,M"          | none         | false
  flagged_wet     | "40.5,missing" | none         | false
  unknown_flag    | "0,ERR"        | none         | false
  mistyped        | "4O.5"         | none         | false
  unclosed        | "\"0"          | none         | false
}

// Words that loggers and observers write after a depth. Joined at random, they make up remarks.
pub table Word | text: Str {
  ok           | "OK"
  no           | "no"
  rain         | "rain"
  negation     | "Not"
  read         | "read"
  data         | "data"
  missing      | "missing"
  yesterday    | "yesterday"
  flag         | "M"
  error        | "ERR"
  empty        | "NA"
  dash         | "-"
  code         | "-999"
  number       | "12"
}

// The lists that are drawn are long, and the remarks that matter are short.
pub type Remark = (Word, Word?, Word?)

pub fn words_of(remark: Remark) -> List<Text> {
  [some(remark.0), remark.1, remark.2].filter_map(word => Text((try word).text))
}

// With only four dates or hours, lines often repeat one.
pub type Slot = Int where 0 <= it < 4

// Only an observer's rain stands beside a dash.
fn Cell.as_read_from(self, gauge: Gauge) -> Cell {
  if self is :wet_with_dash and gauge is :automatic { :flagged_wet } else { self }
}

pub fn agreed_tenths(lines: [(Slot, Cell)], slot: Int, gauge: Gauge) -> Int? {
  given = lines.filter(line => line.0 == slot).map(line => line.1.as_read_from(gauge).tenths)
  first = try given.first()
  if given.all(tenths => tenths == first) { first } else { none }
}

// Each line that can't be read is listed, and no line is listed twice.
pub fn expect_listed(lines: [(Slot, Cell)], problems: [Problem], gauge: Gauge) {
  for i, line in lines {
    times = problems.count(problem => problem.line == i + 1)
    expect times == 1 or (times == 0 and line.1.as_read_from(gauge).is_readable)
  }
}
