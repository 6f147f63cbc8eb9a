import ./helpers { Remark, july_1, words_of }

const july_3 = july_1 + 2
const by_hand = Terms { order: :day_first, gauge: :hand_read }

fn faults(text: Str) -> List<(Int, Fault)> {
  read(text, by_hand).problems.map(problem => (problem.line, problem.fault))
}

test "cells may be separated in any of the usual ways" {
  line = each(
    "2024-07-03 09:00,12.5",
    "2024-07-03T09:00, 12.5",
    "2024-07-03\t09:00\t12,5",
    "03.07.2024;09:00;12,5;hail",
    "2024-07-03  09:00  12.5",
    `"2024-07-03 09:00","12.5"`,
    `" 2024-07-03 09:00 ", "12.5"`,
    `"2024-07-03 ","09:00","12,5"`,
  )
  time = ClockTime { minute: 540, zone: "" }
  expect read(line, by_hand).usable
    == [Row { line: 1, day: july_3, time, depth: :measured(12_500) }]
}

test "headings, comments and blank lines are skipped, and still count as lines" {
  rows = read("\u{feff}Station 43003\r\ndate,mm\r\n\r\n# wet\r\n2024-07-03,\r\n", by_hand)
  expect rows.usable == [Row { line: 5, day: july_3, time: none, depth: :missing }]
  expect rows.problems == []
}

test "a mistyped row above the first good one is listed, and isn't taken for a heading" {
  line = each("l/07/2024,4", "Jul 1 2024,4", "Jul 1 2024 NA", "Monday,4", ",12.5", "20240701,T")
  expect faults("date,rain_24h\n{line}\n2024-07-02,1") == [(2, :no_date)]
}

expect read("Jul-3-2024,1", Terms { ..by_hand, order: :month_first }).usable
    .map(row => Int(row.day))
  == [july_3]

expect faults("3-OCT-2024 09:00,1\n2024-10-03 10:00,1,hail; wind") == []
expect faults("2024-07-03,1\ntotal,1") == [(2, :no_date)]
expect faults("2024-06-31,1") == [(1, :no_date)]
expect faults("2024-07-03,lots") == [(1, :no_depth)]
expect faults("2024-07-03,12,5") == [(1, :two_numbers)]
expect faults("2024-07-03 9:00 PM,1") == [(1, :no_time)]
expect faults("2024-07-03,1\n2042-07-04,1\n2024-07-05,1") == [(2, :stray_date)]
expect faults("2024-07-03,1\r2024-07-04,?!") == [(2, :no_depth)]

test "a line that says that there was no reading isn't dry" {
  depth = each("0", "0.0", "T")
  remark = each("M", "missing", "NA", "-999", "-", "*", ",m", "ok,M", "Data missing", "not read")
  expect faults("2024-07-03,{depth},{remark}") == [(1, :disowned)]
  expect faults("2024-07-03 15:00 {depth} {remark.replace(",", " ")}") == [(1, :disowned)]
}

test "rain stands beside a mark for no remark, but not beside a flag" {
  expect faults("2024-07-03,4,NA\n2024-07-04,4,-\n2024-07-05,4,*") == []
  expect faults("2024-07-03,4,M\n2024-07-04,4,no data") == [(1, :disowned), (2, :disowned)]
}

expect faults("2024-07-03,0,\n2024-07-04,0,OK\n2024-07-05,0,mist\n2024-07-06,NA,M") == []

test "however its separators are mixed, a line gives its whole depth or none" {
  gaps = [",", ";", "\t", " "]
  (first, second) = (gaps[each(0..4)], gaps[each(0..4)])
  line = "2024-07-03{first}09:00{each("", "Z", "+05:30")}{second}12,0"
  rows = read(line, by_hand)
  expect rows.usable.all(row => row.depth == :measured(12_000))
  expect rows.usable.size + rows.problems.size == 1
}

test "any text can be read without a panic" (text: Text, terms: Terms) { _ = read(text, terms) }

type Width = Int where 3 <= it <= 20

test "a line that gives a depth is listed once its date is hashes or an error, wherever it stands" (
  width: Width,
  tenths: u16?,
  is_first: Bool,
) {
  (gap, quote) = each((",", ""), (" ; ", ""), ("\t", ""), (" ", ""), (",", "\""))
  hidden: Text = each("#".repeat(width), "#N/A", "#VALUE!", "#REF!")
  time = each(none, some("09:00"), some(hidden[..]))
  depth = if tenths is some(amount) { "{amount / 10}.{amount % 10}" } else { "T" }
  given = [some(hidden[..]), time, some(depth[..])].filter_map(cell => "{quote}{try cell}{quote}")
  line = given.join(gap)
  text = if is_first { "{line}\n2024-07-02,1" } else { "2024-07-02,1\n{line}" }
  expect faults(text) == [(if is_first { 1 } else { 2 }, Fault.no_date)]
}

test "any other line that begins with # is a comment" {
  line = each(
    "###",
    "####,",
    "####,NA",
    "####,####",
    "##,7",
    "### Season 2024",
    "#2024-07-03,7",
    "#N/A",
    "#REF!,#REF!",
    "#N/A means away,7",
  )
  expect faults("2024-07-02,1\n{line}") == []
}

fn costly(lines: [Str], gauge: Gauge) -> List<(Text, Int)> {
  text = lines.map(line => "2024-07-03 09:00,{line}\n").join("")
  read(text, Terms { order: :day_first, gauge }).costly.map(count => (count.remark, count.lines))
}

test "each remark that cancels a depth is counted once for each line, commonest first" {
  lines: List<Str> = [
    "0,ERR,ok",
    "0,Écluse",
    "T, écluse\u{a0},ÉCLUSE",
    "4,hail,écluse",
    "NA,away",
    "wet,away",
    "4,M",
    "12,5",
  ]
  expect costly(lines, :hand_read) == [("Écluse", 2), ("ERR", 1), ("M", 1), ("5", 1)]
  expect costly(lines, :automatic) == [("Écluse", 3), ("ERR", 1), ("hail", 1), ("M", 1), ("5", 1)]
}

test "a line is read as if the remarks that are called harmless weren't there" (
  gauge: Gauge,
  given: List<(Remark, Bool)>,
) {
  said = given.first_items(3).map(pair => (words_of(pair.0).join(" "), pair.1))
  called_harmless = Set.of(said.filter(pair => pair.1).map(pair => pair.0.lower_ascii()))
  left = said.filter(pair => {
    pair.0.lower_ascii() is "m" | "missing" | "no data" | "not read" | "12" | "-999"
      or not called_harmless.has(pair.0.lower_ascii())
  })

  start = "2024-07-03 09:00,{each("0", "T", "4.2", "NA", "-", "", "M")}"
  terms = Terms { order: :day_first, gauge }
  whole = read(start + said.map(pair => ", {pair.0}").join(""), Terms { ..terms, called_harmless })
  bare = read(start + left.map(pair => ",{pair.0}").join(""), terms)
  expect (whole.usable, whole.problems, whole.doubted) == (bare.usable, bare.problems, bare.doubted)
}

test "a flag, a phrase for no reading, a number or a code can't be called harmless" {
  remark =
    each("M", "m\u{a0}", "Missing", "No Data", "not observed", "0", "12,5", "-3", "-999", "+1")
  terms = Terms { ..by_hand, called_harmless: Set.of([remarks.key_of(remark)]) }
  expect not remarks.can_be_harmless(remark) and read("2024-07-03;0;{remark}", terms).usable == []
}

expect ["NA", "-", "NaN", "G", "Pune 2", "not read yesterday"].all(
  it => remarks.can_be_harmless(it)
)

table Mark  | text: Str {
  nothing   | ""
  quote     | "\""
  comma     | ","
  semicolon | ";"
}

// Marks go before the first word and after each. A remark that's only known whole gets none inside.
fn with_marks(words: [Text], marks: [Str]) -> Text {
  whole = words.join(" ")
  if remarks.is_harmless(whole) or remarks.says_no_reading(whole) {
    return "{marks[0]}{whole}{marks[1]}"
  }

  "{marks[0]}{List.filled_by(words.size, i => "{words[i]}{marks[i + 1]}").join(" ")}"
}

test "a line is read as if its remark had no punctuation" (
  gauge: Gauge,
  remark: Remark,
  drawn: (Mark, Mark, Mark, Mark),
) {
  gap = each(",", ", ", ";", "\t", " ")
  words = words_of(remark)
  marks: List<Str> = [drawn.0, drawn.1, drawn.2, drawn.3].map(mark => {
    // Some marks change what's said: the line's separator begins another remark, and 12" is inches.
    changes_figure = words.any(word => word is "12" | "M") and (mark is :quote or gap != " ")
    if changes_figure or mark.text == gap.trim() { "" } else { mark.text }
  })

  start = "2024-07-03{each("", " 09:00")}{gap}{each("0", "T", "4.2", "NA")}{gap}"
  terms = Terms { order: :day_first, gauge }
  plain = read(start + words.join(" "), terms)
  marked = read(start + with_marks(words, marks), terms)
  expect marked.usable == plain.usable and marked.doubted == plain.doubted
  expect marked.problems.all(problem => problem.fault is not :no_date | :no_time | :no_depth)
}

fn depth_of(rest: Str) -> Depth? { read("2024-07-03{rest}", by_hand).usable.first()?.depth }

test "rain stands beside quotation marks that don't pair, and beside a comma after the depth" {
  rest = each(
    `,8.0,5" funnel`,
    `,8.0,"big hail`,
    `,8.0,"big" hail, 2" across`,
    `,8.0,"hail 1/2"" across, 12, or so"`,
    `,8.0,"`,
    ` 8.0 hail 2" across, or so`,
    ` 8.0, 2" hail`,
    " 8.0;heavy",
    " 8.0, missing lid",
    " 09:00 8.0, heavy",
  )
  expect depth_of(rest) == Depth.measured(8_000)
}

test "punctuation turns no doubtful figure into a depth" {
  rest = each(
    " 12,5 heavy",
    " 12,5mm",
    " 0830,NA",
    " 0830,",
    " 0830\tNA",
    " 8.0 heavy,12",
    " 8.0 M, away",
    " 8.0, not read",
    `,8.0,"missing`,
    `,"8.0`,
    `,0,"`,
  )
  expect depth_of(rest) is none and faults("2024-07-03{rest}").size == 1
}
