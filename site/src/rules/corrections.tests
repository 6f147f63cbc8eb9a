import ./amounts { millimeters }

const day = Day { date: 3, written: 1310, automatic: 128 }

fn typed(depth: Str) -> Typed { read(day, depth, "Register").depth }

test "a depth is 0 to 2,000 mm, to a tenth, or a trace" {
  (text, tenths) = each<(Str, TypedTenths)>(
    ("0", 0),
    (" 13.1 ", 131),
    ("9.70", 97),
    (".5", 5),
    ("999.9", 9999),
    ("2000", 20_000),
  )
  expect typed(text) == :measured(tenths)
  expect typed(each("T", "t", "trace")) == :trace
}

test "each depth reads back as the page writes it" {
  for tenths in 0..=20_000 { expect typed(millimeters(tenths)).amount() == tenths }
}

test "anything else is refused, and never rounded or taken as dry" {
  expect typed(
    each("", " ", ".", "NA", "-", "-1", "-0", "-999", "1e2", "1.2.3", "5 mm")
  ) fails Refusal.not_a_depth
  expect typed(each("9.75", "0.0001")) fails Refusal.too_fine
  expect typed(each("2000.1", "99999999999999999999999")) fails Refusal.too_deep
  expect typed(each("1,500", "13,1")) fails Refusal.has_comma
}

test "a reason is trimmed, and can't be blank" {
  expect read(day, "1", " Register ").reason == "Register"
  expect read(day, "1", each("", "   ", "\u{a0}\t")) fails Refusal.no_reason
}

fn correct(edit all: Corrections, on: Day, depth: Str) {
  all.correct(on, read(on, depth, "Register"))
}

test "a correction can be changed, and taking it back doesn't bring out the earlier figure" {
  var all = Corrections()
  correct(edit all, day, "13.1")
  correct(edit all, day, "13.2")
  expect all.standing_on(day)?.depth == Typed.measured(132)
  all.take_back(day)
  expect all == Corrections()
}

test "a correction stands on the observer's entry alone" {
  dry = Day { ..day, written: 0 }
  var all = Corrections()
  correct(edit all, dry, "4")
  expect all.standing_on(Day { ..dry, automatic: none, line: 9, trust: :rejected }) is not none
  expect all.standing_on(Day { ..dry, is_trace: true }) is none
  expect all.standing_on(Day { ..dry, written: none }) is none
  expect all.standing_on(Day { ..dry, date: 4 }) is none
}

test "a lapsed correction can't come back from under a new one, until that's taken back" {
  retyped = Day { ..day, written: 1300 }
  var all = Corrections()
  correct(edit all, day, "13.1")
  before = copy all
  correct(edit all, retyped, "13")
  expect all.standing_on(day) is none
  all.take_back(retyped)
  expect all == before
}
