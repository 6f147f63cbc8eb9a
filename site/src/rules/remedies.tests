import ./helpers { days_of, losing }

fn amounts_after(remedy: Remedy, span: [Day]) -> List<Tenths?> {
  apply(remedy, span).map(value => value.amount)
}

fn origins_after(remedy: Remedy, span: [Day]) -> List<Origin> {
  apply(remedy, span).map(value => value.origin)
}

test "a total is spread in the gauge's proportions, or evenly" {
  span = days_of([none, 0, 1000], [300, 0, 600])
  expect amounts_after(:spread, span) == [333, 0, 667]
  expect amounts_after(:spread_evenly, span) == [333, 334, 333]
  expect apply(:spread, span).all(value => value.origin is :spread and value.source == 2)
}

test "a share that's too small to show is a trace, unless the gauge was dry" {
  given = apply(:spread, days_of([none, none, none, 300], [2, 0, 600, 700]))
  expect given.map(value => value.amount) == [0, 0, 139, 161]
  expect given.map(value => value.is_trace) == [true, false, false, false]
}

test "a spread that would lose rain or invent a dry day is refused" {
  expect apply(:spread, days_of([5, 100], [50, 50])) fails :earlier_rain
  expect apply(:spread, days_of([none, 100], [none, 50])) fails :no_gauge
  expect apply(:spread, days_of([none, 100], [0, 0])) fails :gauge_was_dry
  expect apply(:spread, days_of([none, 0], [50, 50])) fails :no_total
  expect apply(:spread_evenly, days_of([none, none, 2], [0, 0, 0])) fails :too_little
  expect apply(:spread_evenly, days_of([9], [9])) fails :one_day
}

// Three days that were read as one. The second lost an hour and caught nothing, and the third lost
// two.
fn short_lump(total: Tenths) -> List<Day> {
  losing(days_of([none, none, total], [300, 0, 100]), [(1, 1), (2, 2)])
}

// The same, where the first two days each lost an hour and caught nothing.
fn drizzle(total: Tenths) -> List<Day> {
  losing(days_of([none, none, total], [0, 0, 2]), [(0, 1), (1, 1)])
}

test "floors are weights, and a short day gets at least a tenth" {
  expect amounts_after(:spread, short_lump(1000)) == [749, 1, 250]
  expect amounts_after(:spread, short_lump(400)) == [299, 1, 100]
  expect amounts_after(:spread, drizzle(3)) == [1, 1, 1]
  expect apply(:spread, drizzle(2)) fails :too_thin
}

test "a short day whose share rounds to nothing gets a tenth, and isn't a trace" {
  given = apply(:spread, losing(days_of([none, none, 300], [2, 600, 700]), [(0, 1)]))
  expect given.map(value => value.amount) == [1, 139, 160] and not given[0].is_trace
}

test "a floor is no weight unless the gauge is sound, and floors of 0.0 are nothing to go by" {
  var span = short_lump(1000)
  span[2].trust = each(days.Trust.suspected, :rejected, :scaled(50))
  expect apply(each(Remedy.spread, :spread_lost_hours), span) fails :clog_is_open | :no_gauge
  expect apply(:spread, losing(days_of([none, 50], [0, 0]), [(0, 1)])) fails :gauge_was_dry
}

test "the rest of a reading goes equally to the lost hours" {
  expect amounts_after(:spread_lost_hours, short_lump(1000)) == [300, 200, 500]
  expect amounts_after(:spread_lost_hours, drizzle(3)) == [1, 1, 1]
  expect apply(:spread_lost_hours, short_lump(1000))
    .all(value => value.origin is :spread_lost_hours and value.source == 2)
}

test "a whole day in a scaled clog keeps its scaled figure, and gets none of the rest" {
  var span = short_lump(1000)
  span[0].trust = :scaled(50)
  expect amounts_after(:spread_lost_hours, span) == [600, 100, 300]
}

test "giving the rest takes a lump, a figure for each day, a short day and a rest" {
  expect apply(:spread_lost_hours, short_lump(400)) fails :no_rest
  expect apply(:spread_lost_hours, drizzle(2)) fails :no_rest
  expect apply(:spread_lost_hours, days_of([none, 90], [10, 10])) fails :no_short_day
  expect apply(:spread_lost_hours, losing(days_of([none, 90], [10, 10]), [(0, 3)])) fails :no_gauge
  expect apply(:spread_lost_hours, losing(days_of([5, 90], [10, 10]), [(0, 1)])) fails :earlier_rain
  dry = losing(days_of([none, 1], [0, 0]), [(0, 1), (1, 1)])
  expect apply(:spread_lost_hours, dry) fails :too_thin
}

type Few = Int where 0 <= it <= 2
type Drops = Int where 1 <= it <= 40

// The model rounds each running total of the exact shares, and then moves one tenth at a time.
// The depths are so small that it often has to.
fn modeled(total: Int, logged: [(Few, Few)], is_by_gauge: Bool) -> List<Int>? {
  rest = if is_by_gauge { total } else { total - logged.sum(day => Int(day.0)) }
  weights = logged.map(day => Int(if is_by_gauge { day.0 } else { day.1 }))
  if rest <= 0 or weights.sum() == 0 { return none }
  running = List.filled_by(logged.size + 1, i => {
    (2 * rest * weights[..i].sum() + weights.sum()) / (2 * weights.sum())
  })

  var given = List.filled_by(logged.size, i => {
    running[i + 1] - running[i] + if is_by_gauge { 0 } else { logged[i].0 }
  })

  for i, day in logged {
    if day.1 == 0 or given[i] > 0 { continue }
    largest = try given.find(try given.max())
    given[largest] -= 1
    if given[largest] == 0 { return none }
    given[i] += 1
  }

  given
}

// Each day has the tenths that the logger caught, and the hours that it lost.
test "both spreads over short days match a plain model" (total: Drops, drawn: List<(Few, Few)>) {
  logged = drawn.first_items(8)
  if logged.size < 2 { return }
  var written = List<Tenths?>.filled(logged.size, none)
  written[logged.size - 1] = total
  whole = days_of(written, logged.map(day => some(Tenths(day.0))))
  span = losing(
    whole,
    whole.filter_map(day => (Int(day.date), try days.SomeHours.of(logged[day.date].1))),
  )
  remedy = each(Remedy.spread, :spread_lost_hours)
  given: List<Int>? = apply(remedy, span).map(value => Int(value.amount else -1)) catch _ { none }
  expect given == modeled(total, logged, remedy is :spread)
}

test "a swap exchanges the first and last entries, even a missing one" {
  span = days_of([none, 7, 420], [410, 7, 0])
  expect amounts_after(:swap, span) == [420, 7, none]
  expect origins_after(:swap, span) == [:moved, :observer, :missing]
}

test "a run of readings moves by a day, and the gauge supplies the date that it leaves" {
  late = days_of([0, 200, 350], [190, 340, 80])
  expect amounts_after(:move_earlier, late) == [200, 350, 80]
  expect origins_after(:move_earlier, late) == [:moved, :moved, :automatic]
  expect apply(:move_later, late) fails :last_has_rain

  early = days_of([200, 350, none], [none, 190, 340])
  expect amounts_after(:move_later, early) == [none, 200, 350]
  expect apply(:move_earlier, early) fails :first_has_rain
}

test "only missing readings are filled, and only where the gauge has a figure" {
  expect amounts_after(:fill, days_of([none, 50, none], [0, 44, none])) == [0, 50, none]
  expect apply(:fill, days_of([none], [none])) fails :no_gauge
  expect apply(:fill, days_of([3], [3])) fails :nothing_missing
}

test "a floor above 0.0 fills a gap, or the date that a move leaves, and never replaces a reading" {
  gap = losing(days_of([none, none, none], [120, 0, 80]), [(0, 1), (1, 1), (2, 3)])
  expect amounts_after(:fill, gap) == [120, none, none]
  expect origins_after(:fill, gap) == [:at_least, :missing, :missing]
  expect apply(:fill, gap[1..2]) fails :dry_floor

  late = losing(days_of([0, 200, 350], [190, 340, 80]), [(2, 2)])
  expect apply(:move_earlier, late)[2] == Value { amount: 80, origin: :at_least, source: 2 }
  early = losing(days_of([200, 350, 0], [0, 190, 340]), [(0, 2)])
  expect amounts_after(:move_later, early) == [none, 200, 350]
  expect apply(:replace, late) fails :no_gauge
}

test "a gauge under suspicion gives nothing until it's scaled" {
  day = Day { date: 0, written: none, automatic: 100, trust: :suspected }
  expect apply(:fill, [day]) fails :clog_is_open
  expect apply(:fill, [Day { ..day, trust: :scaled(50) }])
    == [Value { amount: 200, origin: :scaled, source: 0 }]
}

test "a reading can be kept, replaced or discarded" {
  span = days_of([1250], [120])
  expect amounts_after(:keep, span) == [1250]
  expect amounts_after(:replace, span) == [120]
  expect amounts_after(:discard, span) == [none]
  expect apply(:replace, days_of([1250], [none])) fails :no_gauge
}

test "moving or spreading readings neither loses nor repeats any of their rain" (span: List<Day>) {
  if span.is_empty() { return }
  for remedy in [
    Remedy.swap,
    :move_earlier,
    :move_later,
    :spread,
    :spread_evenly,
    :spread_lost_hours,
    :fill,
  ] {
    given = apply(remedy, span) catch _ { continue }
    expect values.rain_in(
      given.filter(value => value.origin is not :automatic | :scaled | :at_least)
    ) == rain_written(span)
  }
}
