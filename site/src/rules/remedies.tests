import ./helpers { days_of, losing }

fn amounts_after(remedy: Remedy, span: [Day]) -> List<Tenths?> {
  apply(remedy, span).map(value => value.amount)
}

fn origins_after(remedy: Remedy, span: [Day]) -> List<Origin> {
  apply(remedy, span).map(value => value.origin)
}

test "a total is spread in the gauge's proportions, or evenly" {
  span = days_of([none, 0, 1000], [300, 0, 600])
  expect amounts_after(:spread, span) == [333, 0, 667]
  expect amounts_after(:spread_evenly, span) == [333, 334, 333]
  expect apply(:spread, span).all(value => value.origin is :spread and value.source == 2)
}

test "a share that's too small to show is a trace, unless the gauge was dry" {
  given = apply(:spread, days_of([none, none, none, 300], [2, 0, 600, 700]))
  expect given.map(value => value.amount) == [0, 0, 139, 161]
  expect given.map(value => value.is_trace) == [true, false, false, false]
}

test "a spread that would lose rain or invent a dry day is refused" {
  expect apply(:spread, days_of([5, 100], [50, 50])) fails :earlier_rain
  expect apply(:spread, days_of([none, 100], [none, 50])) fails :no_gauge
  expect apply(:spread, days_of([none, 100], [0, 0])) fails :gauge_was_dry
  expect apply(:spread, days_of([none, 0], [50, 50])) fails :no_total
  expect apply(:spread_evenly, days_of([none, none, 2], [0, 0, 0])) fails :too_little
  expect apply(:spread_evenly, days_of([9], [9])) fails :one_day
}

// Three days that were read as one. The second lost an hour and caught nothing, and the third lost
// two.
fn short_lump(total: Tenths) -> List<Day> {
  losing(days_of([none, none, total], [300, 0, 100]), [(1, 1), (2, 2)])
}

// The same, where the first two days each lost an hour and caught nothing.
fn drizzle(total: Tenths) -> List<Day> {
  losing(days_of([none, none, total], [0, 0, 2]), [(0, 1), (1, 1)])
}

test "floors are weights, and a short day gets at least a tenth" {
  expect amounts_after(:spread, short_lump(1000)) == [749, 1, 250]
  expect amounts_after(:spread, short_lump(400)) == [299, 1, 100]
  expect amounts_after(:spread, drizzle(3)) == [1, 1, 1]
  expect apply(:spread, drizzle(2)) fails :too_thin
}

test "a short day whose share rounds to nothing gets a tenth, and isn't a trace" {
  given = apply(:spread, losing(days_of([none, none, 300], [2, 600, 700]), [(0, 1)]))
  expect given.map(value => value.amount) == [1, 139, 160] and not given[0].is_trace
}

test "a floor is no weight unless the gauge is sound, and floors of 0.0 are nothing to go by" {
  var span = short_lump(1000)
  span[2].trust = each(days.Trust.suspected, :rejected, :scaled(50))
  expect apply(:spread, span) fails :clog_is_open | :no_gauge
  expect apply(:spread, losing(days_of([none, 50], [0, 0]), [(0, 1)])) fails :gauge_was_dry
}

test "a swap exchanges the first and last entries, even a missing one" {
  span = days_of([none, 7, 420], [410, 7, 0])
  expect amounts_after(:swap, span) == [420, 7, none]
  expect origins_after(:swap, span) == [:moved, :observer, :missing]
}

test "a run of readings moves by a day, and the gauge supplies the date that it leaves" {
  late = days_of([0, 200, 350], [190, 340, 80])
  expect amounts_after(:move_earlier, late) == [200, 350, 80]
  expect origins_after(:move_earlier, late) == [:moved, :moved, :automatic]
  expect apply(:move_later, late) fails :last_has_rain

  early = days_of([200, 350, none], [none, 190, 340])
  expect amounts_after(:move_later, early) == [none, 200, 350]
  expect apply(:move_earlier, early) fails :first_has_rain
}

test "only missing readings are filled, and only where the gauge has a figure" {
  expect amounts_after(:fill, days_of([none, 50, none], [0, 44, none])) == [0, 50, none]
  expect apply(:fill, days_of([none], [none])) fails :no_gauge
  expect apply(:fill, days_of([3], [3])) fails :nothing_missing
}

test "a floor above 0.0 fills a gap, or the date that a move leaves, and never replaces a reading" {
  gap = losing(days_of([none, none, none], [120, 0, 80]), [(0, 1), (1, 1), (2, 3)])
  expect amounts_after(:fill, gap) == [120, none, none]
  expect origins_after(:fill, gap) == [:at_least, :missing, :missing]
  expect apply(:fill, gap[1..2]) fails :dry_floor

  late = losing(days_of([0, 200, 350], [190, 340, 80]), [(2, 2)])
  expect apply(:move_earlier, late)[2] == Value { amount: 80, origin: :at_least, source: 2 }
  early = losing(days_of([200, 350, 0], [0, 190, 340]), [(0, 2)])
  expect amounts_after(:move_later, early) == [none, 200, 350]
  expect apply(:replace, late) fails :no_gauge
}

test "a gauge under suspicion gives nothing until it's scaled" {
  day = Day { date: 0, written: none, automatic: 100, trust: :suspected }
  expect apply(:fill, [day]) fails :clog_is_open
  expect apply(:fill, [Day { ..day, trust: :scaled(50) }])
    == [Value { amount: 200, origin: :scaled, source: 0 }]
}

test "a reading can be kept, replaced or discarded" {
  span = days_of([1250], [120])
  expect amounts_after(:keep, span) == [1250]
  expect amounts_after(:replace, span) == [120]
  expect amounts_after(:discard, span) == [none]
  expect apply(:replace, days_of([1250], [none])) fails :no_gauge
}

test "moving or spreading readings neither loses nor repeats any of their rain" (span: List<Day>) {
  if span.is_empty() { return }
  for remedy in [Remedy.swap, :move_earlier, :move_later, :spread, :spread_evenly, :fill] {
    given = apply(remedy, span) catch _ { continue }
    expect values.rain_in(
      given.filter(value => value.origin is not :automatic | :scaled | :at_least)
    ) == rain_written(span)
  }
}
