import ./amounts

fn date_text(cell: Str, order: DateOrder = :day_first) -> Text {
  "{Date.from_day_number(read_date(cell, order) else return "unreadable")}"
}

expect date_text("2024-07-03") == "2024-07-03"
expect date_text("2024/7/3", order: :month_first) == "2024-07-03"
expect date_text("03/07/2024") == "2024-07-03"
expect date_text("03/07/2024", order: :month_first) == "2024-03-07"
expect date_text("3-JUL-2024", order: :month_first) == "2024-07-03"

test "a date that's impossible or incomplete isn't guessed at" {
  for cell in ["2023-02-29", "03/07/24", "2024-07", "0224-07-03", "13/13/2024", "date", ""] {
    expect date_text(cell) == "unreadable"
  }
}

expect read_time("8:30") == ClockTime { minute: 510, zone: "" }
expect read_time("24:00") == ClockTime { minute: 1440, zone: "" }
expect read_time("03:00:00.000Z") == ClockTime { minute: 180, zone: "Z" }
expect read_time("08:30+05:30") == ClockTime { minute: 510, zone: "+05:30" }

expect ["24:01", "9:60", "9", "9:00pm", "9:00:00 PM", "9:00Z 12"].all(
  cell => read_time(cell) is none
)

expect read_depth("0") == Depth.measured(0)
expect read_depth("12,5") == Depth.measured(12_500)
expect read_depth(".254") == Depth.measured(254)
expect read_depth("0.59999999999") == Depth.measured(600)
expect read_depth("Tr") == Depth.trace

test "each depth that the page writes reads back the same" (tenths: amounts.Tenths) {
  expect read_depth(amounts.millimeters(tenths)) == Depth.measured(tenths * 100)
}

test "a mark for no reading is never read as zero" {
  cell = each("", "-", "NA", "NaN", "M", "*", "-999", "-99.9", "-9999.0")
  expect read_depth(cell) == Depth.missing
}

test "what isn't a depth is refused" {
  cell = each("-3", "-0", ".", "1.2.3", "12 mm", "1e3", "wet")
  expect read_depth(cell) is none
}

test "any cell can be tried without a panic" (cell: Text, order: DateOrder) {
  _ = (read_date(cell, order), read_time(cell), read_depth(cell))
}
