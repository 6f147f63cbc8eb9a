const july_3 = 19_907

fn faults(text: Str) -> List<(Int, Fault)> {
  read(text, :day_first, :hand_read).problems.map(problem => (problem.line, problem.fault))
}

test "cells may be separated in any of the usual ways" {
  line = each(
    "2024-07-03 09:00,12.5",
    "2024-07-03T09:00, 12.5",
    "2024-07-03\t09:00\t12,5",
    "03.07.2024;09:00;12,5;hail",
    "2024-07-03  09:00  12.5",
    `"2024-07-03 09:00","12.5"`,
  )
  time = ClockTime { minute: 540, zone: "" }
  expect read(line, :day_first, :hand_read).usable
    == [Row { line: 1, day: july_3, time, depth: :measured(12_500) }]
}

test "headings, comments and blank lines are skipped, and still count as lines" {
  rows =
    read("\u{feff}Station 43003\r\ndate,mm\r\n\r\n# wet\r\n2024-07-03,\r\n", :day_first, :hand_read)
  expect rows.usable == [Row { line: 5, day: july_3, time: none, depth: :missing }]
  expect rows.problems == []
}

test "a mistyped row above the first good one is listed, and isn't taken for a heading" {
  line = each("l/07/2024,4", "Jul 1 2024,4", "Jul 1 2024 NA", "Monday,4", ",12.5", "20240701,T")
  expect faults("date,rain_24h\n{line}\n2024-07-02,1") == [(2, :no_date)]
}

expect read("Jul-3-2024,1", :month_first, :hand_read).usable.map(row => Int(row.day)) == [july_3]

expect faults("3-OCT-2024 09:00,1\n2024-10-03 10:00,1,hail; wind") == []
expect faults("2024-07-03,1\ntotal,1") == [(2, :no_date)]
expect faults("2024-06-31,1") == [(1, :no_date)]
expect faults("2024-07-03,lots") == [(1, :no_depth)]
expect faults("2024-07-03,12,5") == [(1, :two_numbers)]
expect faults("2024-07-03 9:00 PM,1") == [(1, :no_time)]
expect faults("2024-07-03,1\n2042-07-04,1\n2024-07-05,1") == [(2, :stray_date)]
expect faults("2024-07-03,1\r2024-07-04,?!") == [(2, :no_depth)]

test "a line that says that there was no reading isn't dry" {
  depth = each("0", "0.0", "T")
  remark = each("M", "missing", "NA", "-999", "-", "*", ",m", "ok,M", "Data missing", "not read")
  expect faults("2024-07-03,{depth},{remark}") == [(1, :disowned)]
  expect faults("2024-07-03 15:00 {depth} {remark.replace(",", " ")}") == [(1, :disowned)]
}

test "rain stands beside a mark for no remark, but not beside a flag" {
  expect faults("2024-07-03,4,NA\n2024-07-04,4,-\n2024-07-05,4,*") == []
  expect faults("2024-07-03,4,M\n2024-07-04,4,no data") == [(1, :disowned), (2, :disowned)]
}

expect faults("2024-07-03,0,\n2024-07-04,0,OK\n2024-07-05,0,mist\n2024-07-06,NA,M") == []

test "however its separators are mixed, a line gives its whole depth or none" {
  gaps = [",", ";", "\t", " "]
  (first, second) = (gaps[each(0..4)], gaps[each(0..4)])
  line = "2024-07-03{first}09:00{each("", "Z", "+05:30")}{second}12,0"
  rows = read(line, :day_first, :hand_read)
  expect rows.usable.all(row => row.depth == :measured(12_000))
  expect rows.usable.size + rows.problems.size == 1
}

test "any text can be read without a panic" (text: Text, order: DateOrder, gauge: Gauge) {
  _ = read(text, order, gauge)
}

type Width = Int where 3 <= it <= 20

test "a line that gives a depth is listed once its date turns to hashes, wherever it stands" (
  width: Width,
  tenths: u16?,
  is_first: Bool,
) {
  (gap, quote) = each((",", ""), (" ; ", ""), ("\t", ""), (" ", ""), (",", "\""))
  hashes = "#".repeat(width)
  time = each(none, some("09:00"), some(hashes[..]))
  depth = if tenths is some(amount) { "{amount / 10}.{amount % 10}" } else { "T" }
  given = [some(hashes[..]), time, some(depth[..])].filter_map(cell => "{quote}{try cell}{quote}")
  line = given.join(gap)
  text = if is_first { "{line}\n2024-07-02,1" } else { "2024-07-02,1\n{line}" }
  expect faults(text) == [(if is_first { 1 } else { 2 }, Fault.no_date)]
}

test "any other line that begins with # is a comment" {
  line = each("###", "####,", "####,NA", "####,####", "##,7", "### Season 2024", "#2024-07-03,7")
  expect faults("2024-07-02,1\n{line}") == []
}

fn costly(lines: [Str], gauge: Gauge) -> List<(Text, Int)> {
  text = lines.map(line => "2024-07-03 09:00,{line}\n").join("")
  read(text, :day_first, gauge).costly.map(count => (count.remark, count.lines))
}

test "each remark that cancels a depth is counted once for each line, commonest first" {
  lines: List<Str> = [
    "0,ERR,ok",
    "0,Écluse",
    "T, écluse\u{a0},ÉCLUSE",
    "4,hail,écluse",
    "NA,away",
    "wet,away",
    "4,M",
    "12,5",
  ]
  expect costly(lines, :hand_read) == [("Écluse", 2), ("ERR", 1), ("M", 1), ("5", 1)]
  expect costly(lines, :automatic) == [("Écluse", 3), ("ERR", 1), ("hail", 1), ("M", 1), ("5", 1)]
}
