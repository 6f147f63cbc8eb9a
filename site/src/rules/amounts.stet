// Depths of rain. They're whole numbers, so that sums are exact.

// A depth in tenths of a millimeter, which is what an observer reads and what the page exports.
pub type Tenths = Int where 0 <= it <= 1_000_000

// One hour's depth in thousandths of a millimeter. A tipping bucket often holds 0.25 or 0.254 mm,
// so rounding each hour to a tenth would bias the day's total.
pub type Microns = Int where 0 <= it <= 500_000

// What a reader makes of digits, a point and one more digit.
pub spec fn tenths_in(written: [u8]) -> Int? {
  if written.size < 3 or written[written.size - 2] != '.' { return none }
  whole = written[..written.size - 2].parse_digits(10) else return none
  tenth = written[written.size - 1..].parse_digits(10) else return none
  whole * 10 + tenth
}

// Writes tenths as millimeters, such as "12.5".
pub fn millimeters(tenths: Int) -> Text {
  require tenths >= 0
  claim tenths_in(result) == tenths

  "{tenths / 10}.{tenths % 10}"
}

// Rounds to the nearest tenth of a millimeter, and a half upward.
pub fn nearest_tenth(microns: Int) -> Int {
  require microns >= 0
  claim -50 < result * 100 - microns <= 50

  (microns + 50) / 100
}

expect millimeters(0) == "0.0"
expect millimeters(7) == "0.7"
expect millimeters(15_633) == "1563.3"
expect nearest_tenth(249) == 2
expect nearest_tenth(250) == 3
