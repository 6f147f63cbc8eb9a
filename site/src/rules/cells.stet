// Reads the cells of a pasted row: a date, a time of day and a depth of rain.
import time { Date, DayNumber }
import ./punctuation

pub const minutes_in_day = 1440

// Which number comes first in a date such as 03/07/2024.
pub table DateOrder | label: Str {
  day_first         | "3 July (day first)"
  month_first       | "March 7 (month first)"
}

pub type Depth = measured(microns: Int) | trace | missing

const date_marks = ascii_set("-/.")

// Reads 2024-07-03, 03/07/2024 or 3-Jul-2024. The year has to have all four digits.
pub fn read_date(cell: Str, order: DateOrder) -> DayNumber? {
  [first, second, third] = cell.split_in(date_marks) else return none
  (year, month, day) = if first.size == 4 {
    (first, second, third)
  } else if order == :month_first and second.parse_digits(10) is not none {
    (third, first, second)
  } else {
    (third, second, first)
  }

  date = try Date.of(try year.parse_digits(10), try read_month(month), try day.parse_digits(10))
  if 1800 <= date.year <= 2199 { date.day_number() } else { none }
}

fn read_month(cell: Str) -> Int? {
  if cell.parse_digits(10) is some(number) { return number }
  1 + try time.month_names.find_where(name => name.first_bytes(3).equals_no_case_ascii(cell))
}

// A time of day, with the zone that was written after it, such as "Z" or "+05:30", if any.
pub data ClockTime { minute: Int, zone: Text }

const zone_marks = ascii_set("Z+-")

// Reads 9:00 or 09:00:00. Many loggers call the end of a day 24:00, so that's allowed too.
pub fn read_time(cell: Str) -> ClockTime? {
  zone_start = cell.find_in(zone_marks) else cell.size
  (hours, some(rest)) = cell[..zone_start].cut(':') else return none
  (minutes, seconds) = rest.cut(':')
  (hour, minute) = (try hours.parse_digits(10), try minutes.parse_digits(10))
  if hour > 24 or minute > 59 or hour * 60 + minute > minutes_in_day { return none }
  if seconds is some(digits) and digits.to_float() is none { return none }

  // In "09:00Z 12,0", the 12 isn't part of the zone, and the 0 isn't the depth.
  if cell.find_in(punctuation.cell_breaks) is not none { return none }
  ClockTime { minute: hour * 60 + minute, zone: cell[zone_start..] }
}

const missing_marks: List<Text> = [
  "", "-", "--", "–", "—", "?", "*", "m", "na", "n/a", "nan", "null", "missing",
]

const missing_codes = [-99.0, -99.9, -99.99, -999.0, -999.9, -9999.0]
const trace_marks: List<Text> = ["t", "tr", "trace"]

// Reads millimeters, a mark for a trace or a mark for no reading. A blank cell is no reading.
pub fn read_depth(cell: Str) -> Depth? {
  claim if cell == "" or missing_marks.has(cell.lower_ascii()) { result == some(Depth.missing) }

  // Nothing is read as dry but a zero that's written out, or a mark for a trace.
  claim if result == some(Depth.measured(0)) {
    cell.has('0') and every byte in cell.bytes { byte is '0'..='9' | '.' | ',' }
  }

  claim if result == some(Depth.trace) { cell.lower_ascii() is "t" | "tr" | "trace" }

  word = cell.lower_ascii().replace(",", ".")
  if cell == "" or missing_marks.has(word) { return Depth.missing }
  if trace_marks.has(word) { return Depth.trace }
  if word.starts_with("-") and missing_codes.has(try word.to_float()) { return Depth.missing }
  Depth.measured(try read_microns(word))
}

// Digits past the third decimal only come from a spreadsheet's floating point, so they're rounded.
fn read_microns(number: Str) -> Int? {
  (whole, fraction) = number.cut('.')
  decimals = fraction else ""
  if whole.size > 6 or number == "." or not decimals.bytes.all(byte => byte.is_digit()) {
    return none
  }

  ten_thousandths = try "{whole}{decimals.pad_end(4, '0').first_bytes(4)}".parse_digits(10)
  (ten_thousandths + 5) / 10
}
