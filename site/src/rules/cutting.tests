import csv

test "cells that are written as CSV are read back" (said: List<Text>) {
  separator = each<csv.Separator>(',', ';', '\t')
  given =
    ["2024-07-03", "8.0"] + said.filter(cell => not cell.is_blank() and not cell.has_controls())
  var line = ""
  csv.add_exact_row(edit line, given, separator)
  expect separated_cells_of(line.trim_end(), Ascii(separator))
    == given.map(cell => Text(cell.trim()))
}

test "a figure that runs on past a comma isn't cut out as the depth" {
  line = "2024-07-03 {each("12,5mm", "0830,NA", "0830,")}"
  expect cut(line) == Cut { cells: ["2024-07-03"], is_depth_unclear: true }
}

expect cut("2024-07-03 09:00 12,5") == Cut { cells: ["2024-07-03", "09:00", "12", "5"] }
expect cut("2024-07-03 8.0, heavy rain") == Cut { cells: ["2024-07-03", "8.0", "heavy rain"] }
