// What's raised about the observer's readings.
import ./amounts { Tenths }
import ./helpers { days_of, losing }
import ./refusals
import ./remedies { Remedy }
import ./survey
import ./survey_helpers { Depth, clean_season, listed, mark, settle, still_open, with_sound_days }
import ./values

// Gaps and disagreements

fn episodes_in(written: [Tenths?], automatic: [Tenths?]) -> List<Text> {
  listed(survey.of(days_of(written, automatic), Ledger()))
}

expect episodes_in([], []) == []
expect episodes_in([none, none, 380, none], [200, 300, 370, none]) == ["skipped 0-1", "skipped 3-3"]

test "a reading after a gap is in doubt when the logger can't account for it" {
  expect episodes_in([none, 380], [none, none]) == ["lumped 0-1"]
  expect episodes_in([none, 380], [none, 100]) == ["lumped 0-1"]
  expect episodes_in([none, 0], [none, none]) == ["skipped 0-0"]
}

test "a wild reading and a false zero are each raised, and an ordinary difference isn't" {
  expect episodes_in([600, 1250, 0, 0], [450, 120, 49, 50]) == ["mismatch 1-1", "mismatch 3-3"]
}

// Short days

test "slips are looked for with floors as though they were totals" {
  lump = losing(days_of([100, 0, 0, 900, 50], [100, 600, 200, 100, 50]), [(2, 1)])
  expect listed(survey.of(lump, Ledger())) == ["lumped 1-3"]

  swapped = losing(days_of([50, 0, 400, 50], [50, 400, 0, 50]), [(1, 1)])
  var decided = Ledger()
  found = survey.of(swapped, decided)
  expect listed(found) == ["wrong_date 1-2"] and found.items[0].suggestion == :swap
  settle(edit decided, found, 0, :swap)
  expect survey.of(swapped, decided).values.map(value => value.amount) == [50, 400, 0, 50]
}

test "a reading that's far above the floors is raised as a lump, with no suggestion" {
  whole = days_of([100, none, none, 1000, 50], [100, 300, 0, 100, 50])
  found = survey.of(losing(whole, [(2, 1), (3, 2)]), Ledger())
  expect listed(found) == ["lumped 1-3"] and found.items[0].suggestion is none
}

fn disagrees_with_floor(written: Tenths, floor: Tenths, usual_percent: Int = 100) -> Bool {
  var readings = List<Tenths?>.filled(5, 1000), caught = List<Tenths?>.filled(5, usual_percent * 10)
  readings.push(written)
  caught.push(floor)
  listed(survey.of(losing(days_of(readings, caught), [(5, 1)]), Ledger())) == ["mismatch 5-5"]
}

test "a short day disagrees only when its floor is well above the reading" {
  expect not disagrees_with_floor(400, 100)
  expect disagrees_with_floor(0, 50) and not disagrees_with_floor(0, 49)
  expect disagrees_with_floor(10, 110) and not disagrees_with_floor(10, 109)
  expect disagrees_with_floor(300, 500) and not disagrees_with_floor(301, 500)
}

test "a floor isn't scaled up into a disagreement, and raises none that a total wouldn't" {
  expect not disagrees_with_floor(0, 49, usual_percent: 90)
  expect not disagrees_with_floor(0, 50, usual_percent: 110)
}

test "filling isn't suggested for a floor of 0.0" {
  found = survey.of(losing(days_of([none], [0]), [(0, 1)]), Ledger())
  expect found.items.map(item => item.suggestion) == [Remedy.keep]
}

// Several days as one

type Days = Int where 2 <= it <= 6

test "days that were read as one are found, and spread close to the truth" (seed: u16, size: Days) {
  truth = clean_season(seed)
  var lumped = copy truth, decided = Ledger()
  for i in 20..20 + size { lumped[i].written = none }

  lumped[19 + size].written = values.rain_written(truth[20..20 + size])
  found = survey.of(lumped, decided)
  expect listed(found) == ["lumped 20-{19 + size}"] and found.items[0].suggestion == :spread

  settle(edit decided, found, 0, :spread)
  mended = survey.of(lumped, decided).values
  expect values.rain_in(mended) == values.rain_written(truth)
  for i, value in mended {
    (some(amount), some(real)) = (value.amount, truth[i].written) else panic("a day is missing")
    expect (amount - real).abs() * 5 <= real
  }
}

// Takes the gauge's figure for each open gap and false zero that it can.
fn take_from_gauge(edit decided: Ledger, paired: [Day]) {
  found = survey.of(paired, decided)
  for i, item in found.items {
    remedy: Remedy = if item.episode.kind is :skipped { :fill } else { :replace }
    is_false_zero = item.episode.kind is :mismatch and paired[item.episode.first].written == 0
    if not item.is_open() or not (item.episode.kind is :skipped or is_false_zero) { continue }
    if refusals.to_choice(found, item.episode, remedy) is none {
      settle(edit decided, found, i, remedy)
    }
  }
}

test "a record that's mended from the gauge as it grows has the lumps that it has afresh" (
  depths: List<(Depth, Depth, Bool)>,
) {
  paired = with_sound_days(depths)
  var decided = Ledger()
  for size in 1..=min(depths.size, 17) { take_from_gauge(edit decided, paired[..size]) }

  found = survey.of(paired, decided)
  lumps = survey.of(paired, Ledger()).items.filter(item => item.episode.kind is :lumped)
  for lump in lumps {
    // A fill that stands elsewhere can make a wrong date the best account of these days.
    is_misdated = found.items.any(item => {
      item.is_open() and item.episode.kind is :wrong_date and item.episode.overlaps(lump.episode)
    })

    expect found.items.has(lump) or is_misdated
  }

  for decision in decided.decisions.filter(it => it.stands_on(found.days)) {
    expect found.lapsed.has(decision) == lumps.any(lump => lump.episode.overlaps(decision.episode))
  }
}

// Wrong dates

type Storm = Int where 100 <= it <= 3000

test "the suggestions put a misdated storm on its own day, once" (seed: u16, storm: Storm) {
  var paired = clean_season(seed), decided = Ledger()
  for i in 36..50 { (paired[i].written, paired[i].automatic) = (0, 0) }

  paired[43].automatic = storm
  paired[43].written = each(some(Tenths(0)), none)
  paired[43 + each(-3, -2, -1, 1, 2, 3)].written = storm
  found = survey.of(paired, decided)
  for i, item in found.items { settle(edit decided, found, i, item.suggestion else :keep) }

  mended = survey.of(paired, decided).values
  expect mended[43].amount == storm and values.rain_in(mended) == values.rain_written(paired)
}

type Rain = Int where 1 <= it <= 2000
type Away = Int where 0 <= it <= 12

// The observer is a day late for two readings, and the next has the rain that's left over.
test "rain that a move takes from the gauge is questioned if it shows in the next reading" (
  left_over: Rain,
  own_day: Rain,
  away: Away,
) {
  written = List<Tenths?>.filled(8, 200) + [none, 300, 500] + List<Tenths?>.filled(away, none)
  automatic = List<Tenths?>.filled(8, 200) + [300, 500, left_over] + List<Tenths?>.filled(away, 0)
  paired = days_of(written + [left_over + own_day], automatic + [own_day])
  var decided = Ledger()
  mark(edit decided, paired, (8, 10, :wrong_date, 1))
  expect decided.decisions[0].remedy is :move_earlier

  is_questioned = survey.of(paired, decided).items_on(paired.size - 1).any(item => item.is_open())
  expect is_questioned == (left_over > 20 + (left_over + own_day) * 15 / 100)
}

test "the reading after a move isn't raised unless the gauge filled the date and has a total" {
  whole = days_of([none, 300, 500, 600], [300, 500, 200, 400])
  var unfilled = copy whole, decided = Ledger()
  unfilled[2].automatic = none
  paired = if each(true, false) { unfilled } else { losing(whole, [(3, 1)]) }
  mark(edit decided, paired, (0, 2, :wrong_date, 1))
  expect decided.decisions[0].remedy is :move_earlier
    and still_open(survey.of(paired, decided)) == []
}

test "the reading that's left behind by a run too long to be found whole is raised" {
  showers: List<Tenths?> = [100, 300, 0]
  caught = showers.repeat(9) + [100, 300, 200, 90]
  paired = days_of([some(Tenths(0))] + caught + [0], caught + [0, 0])
  var decided = Ledger()
  settle(edit decided, survey.of(paired, decided), 0, :move_earlier)
  expect listed(survey.of(paired, decided)) == ["wrong_date 0-30", "mismatch 31-31"]
}
