import ./helpers { Cell, Remark, Slot, agreed_tenths, expect_listed, july_1, words_of }

fn amounts_in(record: Record, days: Int) -> List<Tenths?> {
  List.filled_by(days, i => record.entries.get(july_1 + i)?.amount)
}

test "a blank, a code and an absent date are all missing, and a trace is not" {
  record = read("2024-07-05,T\n2024-07-01,12.70\n2024-07-02,\n2024-07-03,-999", :day_first)
  expect amounts_in(record, 5) == [127, none, none, none, 0]
  expect record.entries.get(july_1 + 4) == Entry { line: 1, amount: 0, is_trace: true }
  expect record.problems == []
}

test "a depth that can't be trusted is reported, and is missing" {
  record = read("2024-07-01,1.25\n2024-07-02,999.9\n2024-07-03,9999\n2024-07-04,1563.3", :day_first)
  expect amounts_in(record, 4) == [none, none, none, 15_633]
  expect record.problems.map(problem => problem.fault) == [:too_fine, :too_deep, :too_deep]
}

test "a date may be repeated only with the same depth" {
  text = "2024-07-01,4\n2024-07-01,4.0\n2024-07-02,0\n2024-07-02,9\n2024-07-02,0"
  record = read(text, :day_first)
  expect amounts_in(record, 2) == [40, none]
  expect record.problems.map(problem => (problem.line, problem.fault))
    == [(4, Fault.conflict), (5, Fault.conflict)]
}

test "a line that can't be read leaves its date missing, whatever another line says" {
  garbled = each("4O.5", "40,5", "0,M", "\"40.5", "9:00 PM,40.5")
  separator = each(",", " ")
  bad = "2024-07-02{separator}{garbled}"
  text = each("2024-07-02,0\n{bad}", "{bad}\n2024-07-02,T")
  record = read("2024-07-01,0\n{text}\n2024-07-03,0", :day_first)
  expect amounts_in(record, 3) == [0, none, 0]
  expect record.problems.map(problem => problem.line) == [2, 3]
}

test "a zero beside something that isn't understood is missing, and is listed" {
  rest = each("0,ERR", "0,#N/A", "0.0,(M)", "T,gauge broken", "0,-6999", "0,5mm", "09:00Z;12,0")
  record = read("2024-07-01,{rest}", :day_first)
  expect amounts_in(record, 1) == [none] and record.problems.size == 1
}

// The page's list has a row for each line, and can't have two for one.
test "a line with two faults is listed once" {
  record = read("2024-07-01,0\n2024-07-01,1.25", :day_first)
  expect amounts_in(record, 1) == [none]
  expect record.problems == [Problem { line: 2, fault: :too_fine }]
}

type Reading = Int where 0 <= it <= 9000

test "what's written reads back the same" (readings: List<Reading?>) {
  var text = ""
  for i, reading in readings {
    depth = if reading is some(tenths) { amounts.millimeters(tenths) } else { "" }
    text.add("{time.Date.from_day_number(july_1 + i)},{depth}\n")
  }

  expect amounts_in(read(text, :day_first), readings.size)
    == readings.map(it => it.map(n => Tenths(n)))
}

test "a date has a reading just when all of its lines give the same one" (
  lines: List<(Slot, Cell)>,
) {
  text = lines.map(line => "2024-07-0{1 + line.0},{line.1.text}\n").join("")
  record = read(text, :day_first)
  for slot, amount in amounts_in(record, 4) {
    expect amount == agreed_tenths(lines, slot, :hand_read)
  }

  expect_listed(lines, record.problems, :hand_read)
}

test "only a whole remark that says so cancels an observer's rain" {
  gap = each(",", " ")
  cells = ["12,funnel cracked", "25,includes missing day", "0,not read yesterday", "25,Not read"]
  text = List.filled_by(4, i => "2024-07-0{i + 1},{cells[i]}\n").join("").replace(",", gap)
  record = read(text, :day_first)
  expect amounts_in(record, 4) == [120, 250, none, none]
  expect record.problems.map(problem => problem.line) == [3, 4]
}

// These are copied from README.md.
const cancelling: List<Text> = [
  "m", "missing", "no data", "no reading", "not read", "not recorded", "not measured",
  "not observed",
]

test "each way of saying that there was no reading cancels rain, in any letter case" {
  said = cancelling[each(0..cancelling.size)]
  line = "2024-07-01{each(",25,", " 25 ", ";25;hail; ")}{each(copy said, said.upper_ascii())}"
  expect read(line, :day_first).problems == [Problem { line: 1, fault: :disowned }]
}

test "an observer's rain is lost just to a number, or a whole remark for no reading" (
  first: Remark,
  second: Remark?,
) {
  given = [some(first), second].filter_map(remark => words_of(try remark))
  in_cells = given.map(words => words.join(" "))
  is_lost = in_cells.any(remark => remark == "12" or cancelling.has(remark.lower_ascii()))
  expect amounts_in(read("2024-07-01,25,{in_cells.join(",")}", :day_first), 1)[0]
    == if is_lost { none } else { 250 }

  spaced = in_cells.join(" ")
  is_lost_by_spaces =
    cancelling.has(spaced.lower_ascii()) or given.any(words => words.has("M") or words.has("12"))
  expect amounts_in(read("2024-07-01 25 {spaced}", :day_first), 1)[0]
    == if is_lost_by_spaces { none } else { 250 }
}

test "readings at two times of one date make it missing, and both are listed" {
  record = read("2024-07-02 08:30,5\n2024-07-02 17:30,5", :day_first)
  expect amounts_in(record, 2) == [none, none]
  expect record.problems.map(problem => problem.line) == [1, 2]
}

test "an equal line at the same time, or at none, is a repeat" {
  record = read("2024-07-02 08:30,5\n2024-07-02{each(" 08:30", "T8:30:00", "")},5", :day_first)
  expect amounts_in(record, 2) == [none, 50] and record.problems == []
}

table When | text: Str {
  unstated | ""
  morning  | " 08:30"
  evening  | " 17:30"
}

test "a date with two stated times is missing, with all of its lines listed" (
  lines: List<(Slot, Cell, When)>,
) {
  readable = lines.filter(line => line.1.is_readable).first_items(6)
  text = readable.map(line => "2024-07-0{1 + line.0}{line.2.text},{line.1.text}\n").join("")
  record = read(text, :day_first)
  untimed = readable.map(line => (line.0, line.1))
  for slot, amount in amounts_in(record, 4) {
    times = readable.filter(line => line.0 == slot and line.1.tenths is not none).map(it => it.2)
    is_twice = times.has(:morning) and times.has(:evening)
    expect amount == if is_twice { none } else { agreed_tenths(untimed, slot, :hand_read) }
    for i, line in readable {
      if is_twice and line.0 == slot { expect record.problems.any(it => it.line == i + 1) }
    }
  }

  expect_listed(untimed, record.problems, :hand_read)
}

test "a date that a spreadsheet shows as hashes is listed, and blocks nothing" {
  text = "2024-07-01,4\n########,7\n# checked, 7 July\n########\n2024-07-03,0"
  record = read(text, :day_first)
  expect amounts_in(record, 3) == [40, none, 0]
  expect record.problems == [Problem { line: 2, fault: :no_date }]
}

test "the record reaches to a reading that's lost to a remark, unless its date is a stray" {
  text = "2024-07-01,0,ERR\n2024-07-02,4\n2024-07-03,4,M\n2024-07-09,signed\n2042-07-04,0,ERR"
  record = read(text, :day_first)
  expect record.entries.keys().sorted() == [july_1, july_1 + 1, july_1 + 2]
  expect amounts_in(record, 3) == [none, 40, none]
}

test "rain stands beside a code for no reading" {
  expect amounts_in(read("2024-07-01,25,-999", :day_first), 1) == [250]
}

test "a date that a spreadsheet shows as an error is listed" {
  record = read("2024-07-01,5\n#N/A,40\n2024-07-03,5", :day_first)
  expect amounts_in(record, 3) == [50, none, 50]
  expect record.problems == [Problem { line: 2, fault: :no_date }]
}
