import ./helpers { Cell, Remark, Slot, agreed_tenths, expect_listed, july_1, words_of }

fn faults(record: Record) -> List<(Int, Fault)> {
  record.problems.map(problem => (problem.line, problem.fault))
}

test "hours may come in any order, and those that aren't there are missing" {
  text = "2024-07-02 02:00,0.254\n2024-07-01 24:00,3\n2024-07-01 22:00,0\n2024-07-01 23:00,NA"
  record = read(text, :day_first)
  expect record.first_hour == july_1 * 24 + 22
  expect record.depths == [0, none, 3000, none, 254]
  expect record.at(july_1 * 24 + 21) is none and record.at(july_1 * 24 + 27) is none
  expect faults(record) == []
}

test "stamps may all be on the half hour" {
  record = read("2024-07-01 08:30,1\n2024-07-01 09:30,2", :day_first)
  expect record.minute == 30 and record.depths == [1000, 2000]
}

test "a log of half hours gives no hours at all" {
  text = "2024-07-01 08:00,1\n2024-07-01 08:30,1\n2024-07-01 09:00,1\n2024-07-01 09:30,1"
  expect read(text, :day_first).depths == [none, none]
}

test "an hour in doubt is reported, and is missing" {
  text = """
    2024-07-01T01:00Z,1
    2024-07-01T01:00Z,1
    2024-07-01T02:00Z,0
    2024-07-01T02:00Z,4
    2024-07-01T03:00+01:00,0
    2024-07-01T04:00Z,999
    2024-07-01,5
    """
  record = read(text, :day_first)
  expect record.depths == [1000, none, none, none]
  expect faults(record) == [(4, :conflict), (5, :other_zone), (6, :too_deep), (7, :no_time)]
}

test "a line that can't be read leaves its hour missing, whatever another line says" {
  bad = each(
    "2024-07-01 02:00,4O.5",
    "2024-07-01T02:00,0,M",
    "2024-07-01;02:00;wet",
    "2024-07-01 02:30 4,5",
    `"2024-07-01 02:00","4.5`,
  )
  text = each("2024-07-01 02:00,0\n{bad}", "{bad}\n2024-07-01 02:00,0")
  record = read("2024-07-01 01:00,0\n{text}\n2024-07-01 03:00,0", :day_first)
  expect record.depths == [0, none, 0]
  expect record.problems.map(problem => problem.line) == [2, 3]
}

expect read("", :day_first) == Record {}

test "an hour has a depth just when all of its lines give the same one" (
  lines: List<(Slot, Cell)>,
) {
  text = lines.map(line => "2024-07-01 0{line.0}:00,{line.1.text}\n").join("")
  record = read(text, :day_first)
  for slot in 0..4 {
    expect record.at(july_1 * 24 + slot)
      == agreed_tenths(lines, slot, :automatic).map(tenths => tenths * 100)
  }

  expect_listed(lines, record.problems, :automatic)
}

test "an hour's rain stands beside just the remarks that its zero would" (
  first: Remark,
  second: Remark?,
) {
  gap = each(",", " ")
  said = [some(first), second].filter_map(remark => words_of(try remark).join(" ")).join(gap)
  record =
    read("2024-07-01T01:00{gap}0{gap}{said}\n2024-07-01T02:00{gap}4.2{gap}{said}", :day_first)
  listed = record.problems.map(problem => problem.line)
  expect (record.depths == [0, 4200] and listed == []) or (record.depths == [] and listed == [1, 2])
}
