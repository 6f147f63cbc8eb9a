import random
import ./amounts { Tenths }
import ./catches
import ./days { Allowance, Trust }
import ./episodes { Kind }
import ./helpers { correct, days_of, losing }
import ./refusals

fn listed(found: Survey) -> List<Text> {
  found.items.map(item => "{item.episode.kind.name} {item.episode.first}-{item.episode.last}")
}

fn episodes_in(written: [Tenths?], automatic: [Tenths?]) -> List<Text> {
  listed(of(days_of(written, automatic), Ledger()))
}

fn settle(edit decided: Ledger, found: Survey, index: Int, remedy: Remedy) {
  episode = found.items[index].episode
  decided.settle(found.draft(episode, remedy) else panic("the episode is outside the record"))
}

expect episodes_in([], []) == []
expect episodes_in([none, none, 380, none], [200, 300, 370, none]) == ["skipped 0-1", "skipped 3-3"]

test "a reading after a gap is in doubt when the logger can't account for it" {
  expect episodes_in([none, 380], [none, none]) == ["lumped 0-1"]
  expect episodes_in([none, 380], [none, 100]) == ["lumped 0-1"]
  expect episodes_in([none, 0], [none, none]) == ["skipped 0-0"]
}

test "a wild reading and a false zero are each raised, and an ordinary difference isn't" {
  expect episodes_in([600, 1250, 0, 0], [450, 120, 49, 50]) == ["mismatch 1-1", "mismatch 3-3"]
}

test "slips are looked for with floors as though they were totals" {
  lump = losing(days_of([100, 0, 0, 900, 50], [100, 600, 200, 100, 50]), [(2, 1)])
  expect listed(of(lump, Ledger())) == ["lumped 1-3"]

  misdated = losing(days_of([50, 0, 400, 50], [50, 400, 0, 50]), [(1, 1)])
  var decided = Ledger()
  found = of(misdated, decided)
  expect listed(found) == ["wrong_date 1-2"] and found.items[0].suggestion == :swap
  settle(edit decided, found, 0, :swap)
  expect of(misdated, decided).values.map(value => value.amount) == [50, 400, 0, 50]
}

fn disagrees_with_floor(written: Tenths, floor: Tenths, usual_percent: Int = 100) -> Bool {
  var readings = List<Tenths?>.filled(5, 1000), caught = List<Tenths?>.filled(5, usual_percent * 10)
  readings.push(written)
  caught.push(floor)
  listed(of(losing(days_of(readings, caught), [(5, 1)]), Ledger())) == ["mismatch 5-5"]
}

test "a reading that's far above the floors is raised as a lump, with no suggestion" {
  whole = days_of([100, none, none, 1000, 50], [100, 300, 0, 100, 50])
  found = of(losing(whole, [(2, 1), (3, 2)]), Ledger())
  expect listed(found) == ["lumped 1-3"] and found.items[0].suggestion is none
}

test "a short day disagrees only when its floor is well above the reading" {
  expect not disagrees_with_floor(400, 100)
  expect disagrees_with_floor(0, 50) and not disagrees_with_floor(0, 49)
  expect disagrees_with_floor(10, 110) and not disagrees_with_floor(10, 109)
  expect disagrees_with_floor(300, 500) and not disagrees_with_floor(301, 500)
}

test "a floor isn't scaled up into a disagreement, and raises none that a total wouldn't" {
  expect not disagrees_with_floor(0, 49, usual_percent: 90)
  expect not disagrees_with_floor(0, 50, usual_percent: 110)
}

test "the usual catch comes from whole days alone" {
  all = days_of(List<Tenths?>.filled(6, 1000), [900, 900, 900, 900, 900, 900])
  expect catches.usual(losing(all, [(0, 1)])) == 90
  expect catches.usual(losing(all, [(0, 1), (1, 1)])) == 100
}

// The funnel is half blocked from day 5 to day 10, of which only days 5 and 9 are whole. The
// observer misses day 10.
fn clog_with_short_days() -> List<Day> {
  var written = List<Tenths?>.filled(16, 200), automatic = List<Tenths?>.filled(16, 200)
  written[10] = none
  automatic.replace_range(5, 11, [100, 80, 80, 80, 100, 60])
  losing(days_of(written, automatic), [(6, 1), (7, 1), (8, 1), (10, 1)])
}

test "floors help to find a clog and its reach, but not its catch" {
  strict = of(clog_with_short_days().map(day => Day { ..day, allowance: 0 }), Ledger())
  expect strict.items.all(item => item.episode.kind is not :clog)

  found = of(clog_with_short_days(), Ledger())
  expect listed(found) == ["clog 5-10", "skipped 10-10"]
  expect clogs.scale_for(found.days[5..11]) == 50
}

test "a floor in a clog fills a gap only once the verdict is that it's not one" {
  var decided = Ledger()
  verdict = each(none, some(Remedy.scale_gauge), some(Remedy.reject_gauge))
  if verdict is some(remedy) {
    settle(edit decided, of(clog_with_short_days(), decided), 0, remedy)
  }

  doubted = of(clog_with_short_days(), decided)
  expect refusals.on_own_days(:fill, doubted.days[10..11]) is not none
  settle(edit decided, doubted, 0, :trust_gauge)
  trusted = of(clog_with_short_days(), decided)
  expect listed(trusted) == ["clog 5-10", "mismatch 5-5", "mismatch 9-9", "skipped 10-10"]
  settle(edit decided, trusted, 3, :fill)
  expect of(clog_with_short_days(), decided).values[10]
    == Value { amount: 60, origin: :at_least, source: 10 }
}

type Lost = Int where 0 <= it <= 8

test "a refused choice names the least larger allowance that opens it, if any does" (
  remedy: Remedy,
  allowance: Allowance,
  logged: ((Depth, Lost), (Depth, Lost)),
  readings: (Depth, Depth),
) {
  both = [logged.0, logged.1]
  whole = days_of([readings.0.amount, readings.1.amount], both.map(day => day.0.amount))
  losses = whole
    .filter(day => day.automatic is not none)
    .filter_map(day => (Int(day.date), try days.SomeHours.of(both[day.date].1)))
  spans =
    List.filled_by(7, hours => losing(whole, losses).map(day => Day { ..day, allowance: hours }))
  if refusals.on_own_days(remedy, spans[allowance]) is none { return }
  expect refusals.allowance_to_open(remedy, spans[allowance]).map(hours => Int(hours))
    == spans.find_where(span => refusals.on_own_days(remedy, span) is none)
}

test "filling isn't suggested for a floor of 0.0" {
  found = of(losing(days_of([none], [0]), [(0, 1)]), Ledger())
  expect found.items.map(item => item.suggestion) == [Remedy.keep]
}

// The gauge catches half from day 3 to day 12. In that time the observer misses days 5 and 6, when
// it catches 10 mm and nothing, and writes days 9 and 10 as one.
fn clogged_fortnight() -> List<Day> {
  days_of(
    [100, 200, 300, 200, 400, none, none, 200, 300, none, 600, 200, 100, 100, 200, 300, 100],
    [100, 200, 300, 100, 200, 100, 0, 100, 150, 200, 100, 100, 50, 100, 200, 300, 100],
  )
}

test "slips inside a clog are judged by what the gauge was catching" {
  expect listed(of(clogged_fortnight(), Ledger())) == ["clog 3-12", "skipped 5-6", "lumped 9-10"]
}

test "the gauge is suspected on every day of an open clog, and on no other" {
  suspected = of(clogged_fortnight(), Ledger()).days.filter(day => day.trust is :suspected)
  expect suspected.map(day => Int(day.date)) == [3, 4, 5, 6, 7, 8, 9, 10, 11, 12]
}

test "a gap in a clog is filled only after a verdict, and reopens if that changes" {
  var decided = Ledger()
  before = of(clogged_fortnight(), decided)
  expect refusals.on_own_days(:fill, before.days[5..7]) == :clog_is_open
  settle(edit decided, before, 0, :scale_gauge)
  settle(edit decided, of(clogged_fortnight(), decided), 1, :fill)
  scaled = of(clogged_fortnight(), decided)
  expect scaled.values[5..7].map(value => value.amount) == [200, none]

  settle(edit decided, scaled, 0, :reject_gauge)
  rejected = of(clogged_fortnight(), decided)
  expect rejected.values[5..7].map(value => value.amount) == [none, none]
  expect rejected.items[1].decision is none and rejected.lapsed.size == 1
}

test "a verdict on part of a clog leaves the rest of it open" {
  first = each(3..=12)
  last = each(first..=12)
  part_of_clog = Episode { kind: :clog, first, last }
  var decided = Ledger()
  seen = ledger.seen_in(clogged_fortnight()[first..last + 1])
  decided.settle(Decision { episode: part_of_clog, remedy: :reject_gauge, seen })
  for day in of(clogged_fortnight(), decided).days {
    outside: Trust = if 3 <= day.date <= 12 { :suspected } else { :sound }
    expect day.trust == if first <= day.date <= last { :rejected } else { outside }
  }
}

test "a gauge that was last seen blocked can't call the eighth day of a gap dry" {
  written = List<Tenths?>.filled(10, 200) + List<Tenths?>.filled(8, none)
  automatic = List<Tenths?>.filled(6, 200) + List<Tenths?>.filled(12, 0)
  expect of(days_of(written, automatic), Ledger()).days[17].stand_in() is none
}

type Place = Int where 0 <= it < 17

// The page keys its list by episode, so none may be there twice.
test "clogs never overlap, however they're marked, reopened and cut short" (
  steps: List<(Place, Place, Bool, Bool)>,
  start: Place,
) {
  var decided = Ledger()
  for (one, other, is_rejected, is_reopened) in steps {
    episode = Episode { kind: :clog, first: min(one, other), last: max(one, other) }
    seen = ledger.seen_in(clogged_fortnight()[episode.first..episode.last + 1])
    decided.settle(Decision {
      episode,
      remedy: if is_rejected { :reject_gauge } else { :trust_gauge },
      seen,
    })

    if is_reopened { decided.reopen(episode) }
  }

  found = of(clogged_fortnight()[start..], decided)
  for i, item in found.items {
    expect found.days_of(item.episode) is not none
    expect not found.items[..i].any(other => other.episode == item.episode)
  }

  expect_no_clash(found)
}

// No day is in two clogs, or in two episodes about readings.
fn expect_no_clash(found: Survey) {
  for day in found.days {
    kinds = found.items.filter(item => item.scope().has(day.date)).map(item => item.episode.kind)
    expect kinds.count(kind => kind is :clog) <= 1 and kinds.count(kind => kind is not :clog) <= 1
  }
}

// With few depths to choose from, the gauges often agree, and slips arise by chance.
table Depth | amount: Tenths? {
  absent    | none
  dry       | 0
  light     | 100
  medium    | 200
  heavy     | 300
}

// Each day has the two gauges' depths, and whether the logger's is only a floor.
fn days_from(depths: [(Depth, Depth, Bool)]) -> List<Day> {
  whole = days_of(depths.map(day => day.0.amount), depths.map(day => day.1.amount))
  short = whole.filter(day => day.automatic is not none and depths[day.date].2)
  losing(whole, short.map(day => (Int(day.date), days.SomeHours(1))))
}

test "episodes never clash, and every missing reading is in one" (
  depths: List<(Depth, Depth, Bool)>,
) {
  found = of(days_from(depths), Ledger())
  expect_no_clash(found)
  for day in found.days.filter(day => day.written is none) {
    expect found.items.any(item => item.episode.kind is not :clog and item.scope().has(day.date))
  }
}

test "settling one episode leaves the list as it was, but for what it brings to light" (
  depths: List<(Depth, Depth, Bool)>,
  picks: List<u8>,
) {
  paired = days_from(depths)
  var decided = Ledger()
  for pick in picks {
    found = of(paired, decided)
    if found.items.is_empty() { return }
    index = Int(pick) % found.items.size
    episode = found.items[index].episode
    span = found.days_of(episode) else panic("the episode is outside the record")
    choices =
      episode.kind.remedies(span).filter(it => refusals.to_choice(found, episode, it) is none)
    remedy = choices[Int(pick) / 16 % choices.size]
    settle(edit decided, found, index, remedy)

    after = of(paired, decided)
    now = after.items.first_where(item => item.episode == episode) else panic("it's not listed")
    expect now.decision?.remedy == remedy

    // A choice may deal with other days than were raised, as a swap does in place of a move.
    if span.any(day => now.scope().has(day.date) != found.items[index].scope().has(day.date)) {
      continue
    }

    old_and_new = [found.items[index].decision?.remedy, remedy]
    if old_and_new.any(it => it is some(:trust_gauge | :scale_gauge)) {
      // The readings in the clog are judged afresh.
      expect listed(after).filter(it => it.starts_with("clog"))
        == listed(found).filter(it => it.starts_with("clog"))
    } else if old_and_new.has(Remedy.move_earlier) {
      // So is the next reading after the move.
      next = paired[episode.last + 1..].first_where(day => day.written is not none)?.date else -1
      expect listed(after).filter(it => it != "mismatch {next}-{next}")
        == listed(found).filter(it => it != "mismatch {next}-{next}")
    } else {
      expect listed(after) == listed(found)
    }
  }
}

// The sound days at the end hold the usual catch at 100%, whatever the drawn ones are.
fn with_sound_days(depths: [(Depth, Depth, Bool)]) -> List<Day> {
  sound = List<(Depth, Depth, Bool)>.filled(24, (:medium, :medium, false))
  days_from(depths.first_items(17).list() + sound)
}

// README.md's thresholds for "Gauges disagree".
fn is_far_from(written: Int, figure: Int) -> Bool {
  if written == 0 { return figure >= 50 }
  (written - figure).abs() >= 100 and min(written, figure) * 10 <= max(written, figure) * 6
}

test "whatever the verdicts, a reading is judged by the figure that the gauge can supply" (
  depths: List<(Depth, Depth, Bool)>,
  verdicts: List<(Place, Place)>,
) {
  paired = with_sound_days(depths)
  var decided = Ledger()
  remedy = each(Remedy.trust_gauge, :scale_gauge, :reject_gauge)
  for (one, other) in verdicts {
    (first, last) = (min(one, other), max(one, other))
    seen = ledger.seen_in(paired[first..last + 1])
    decided.settle(Decision { episode: Episode { kind: :clog, first, last }, remedy, seen })
  }

  found = of(paired, decided)
  for day in found.days {
    written = day.written else continue
    raised = found.items_on(day.date).map(item => item.episode.kind)
    if raised.any(kind => kind is :wrong_date | :lumped) { continue }
    if day.stand_in() is some(figure) {
      expect raised.has(:mismatch) == is_far_from(written, figure)
    }

    // No clog can explain rain in the gauge on a dry day.
    if written == 0 and (day.logged() else 0) >= 50 { expect raised.has(:mismatch) }
  }
}

// Marks some days as an episode about readings, and takes one of the choices that it has.
fn mark(edit decided: Ledger, paired: [Day], step: (Place, Place, Kind, u8)) {
  (one, other, kind, pick) = step
  if kind is :clog { return }
  episode = Episode { kind, first: min(one, other), last: max(one, other) }
  span = of(paired, decided).days_of(episode) else return
  choices = kind.remedies(span).filter(remedy => refusals.on_own_days(remedy, span) is none)
  remedy = choices[Int(pick) % choices.size]
  decided.settle(Decision { episode, remedy, seen: ledger.seen_in(span) })
}

// Whether the researcher asked for a day to go out as it was written, or the gauge had nothing.
fn was_wanted(decision: Decision, day: Day) -> Bool {
  if decision.remedy is :keep | :discard { return true }
  if day.written is not none {
    return decision.episode.kind is :lumped and decision.episode.last == day.date
  }

  decision.remedy is not :swap and values.from_gauge(day).amount is none
}

test "a blank or a wild reading that goes out untouched is open, unless that was asked for" (
  depths: List<(Depth, Depth, Bool)>,
  steps: List<(Place, Place, Kind, u8)>,
) {
  paired = with_sound_days(depths)
  var decided = Ledger()
  for step in steps.first_items(6) { mark(edit decided, paired, step) }

  found = of(paired, decided)
  expect_no_clash(found)
  for i, day in found.days {
    is_wild = day.written is some(written)
      and day.stand_in() is some(figure)
      and is_far_from(written, figure)
    if found.values[i] != values.as_written(day) or (day.written is not none and not is_wild) {
      continue
    }

    about = found.items_on(day.date).filter(item => item.episode.kind is not :clog)
    expect about.any(item => was_wanted(item.decision else return true, day))
  }
}

// Takes the gauge's figure for each open gap and false zero that it can.
fn take_from_gauge(edit decided: Ledger, paired: [Day]) {
  found = of(paired, decided)
  for i, item in found.items {
    remedy: Remedy = if item.episode.kind is :skipped { :fill } else { :replace }
    is_false_zero = item.episode.kind is :mismatch and paired[item.episode.first].written == 0
    if not item.is_open() or not (item.episode.kind is :skipped or is_false_zero) { continue }
    if refusals.to_choice(found, item.episode, remedy) is none {
      settle(edit decided, found, i, remedy)
    }
  }
}

test "a record that's mended from the gauge as it grows has the lumps that it has afresh" (
  depths: List<(Depth, Depth, Bool)>,
) {
  paired = with_sound_days(depths)
  var decided = Ledger()
  for size in 1..=min(depths.size, 17) { take_from_gauge(edit decided, paired[..size]) }

  found = of(paired, decided)
  lumps = of(paired, Ledger()).items.filter(item => item.episode.kind is :lumped)
  for lump in lumps {
    // A fill that stands elsewhere can make a wrong date the best account of these days.
    is_misdated = found.items.any(item => {
      item.is_open() and item.episode.kind is :wrong_date and item.episode.overlaps(lump.episode)
    })

    expect found.items.has(lump) or is_misdated
  }

  for decision in decided.decisions.filter(it => it.stands_on(found.days)) {
    expect found.lapsed.has(decision) == lumps.any(lump => lump.episode.overlaps(decision.episode))
  }
}

type Rain = Int where 1 <= it <= 2000
type Away = Int where 0 <= it <= 12

// The observer is a day late for two readings, and the next has the rain that's left over.
test "rain that a move takes from the gauge is questioned if it shows in the next reading" (
  left_over: Rain,
  own_day: Rain,
  away: Away,
) {
  written = List<Tenths?>.filled(8, 200) + [none, 300, 500] + List<Tenths?>.filled(away, none)
  automatic = List<Tenths?>.filled(8, 200) + [300, 500, left_over] + List<Tenths?>.filled(away, 0)
  paired = days_of(written + [left_over + own_day], automatic + [own_day])
  var decided = Ledger()
  mark(edit decided, paired, (8, 10, :wrong_date, 1))
  expect decided.decisions[0].remedy is :move_earlier

  is_questioned = of(paired, decided).items_on(paired.size - 1).any(item => item.is_open())
  expect is_questioned == (left_over > 20 + (left_over + own_day) * 15 / 100)
}

fn still_open(found: Survey) -> List<Text> {
  listed(Survey { ..found, items: found.items.filter(item => item.is_open()) })
}

fn misdated() -> List<Day> {
  days_of([100, 0, 1310, none, 400, 50], [100, 400, 128, 200, 0, 50])
}

test "a swap that's declined leaves the days between open, and a run that's kept doesn't" {
  var decided = Ledger()
  settle(edit decided, of(misdated(), decided), 0, :keep)
  expect still_open(of(misdated(), decided)) == ["mismatch 2-2", "skipped 3-3"]

  late = days_of([0, 200, 600, 90], [210, 570, 100, 0])
  decided = Ledger()
  settle(edit decided, of(late, decided), 0, :keep)
  expect still_open(of(late, decided)) == []
}

test "a swap stands when a day between changes, and only its own dates are marked when it lapses" {
  var decided = Ledger(), changed = misdated()
  settle(edit decided, of(changed, decided), 0, :swap)
  (changed[2].written, changed[3].written) = (131, 200)
  expect of(changed, decided).values.map(value => value.amount) == [100, 400, 131, 200, 0, 50]

  changed[4].written = 410
  lapsed = of(changed, decided)
  expect lapsed.lapsed.size == 1
  expect lapsed.days.map(day => lapsed.items_on(day.date).size) == [0, 1, 0, 0, 1, 0]
}

test "days that are settled can be swapped across, and not moved" {
  var decided = Ledger()
  settle(edit decided, of(misdated(), decided), 1, :replace)
  found = of(misdated(), decided)
  wrong_date = found.items[0].episode
  expect refusals.settled_in_way_of(found, wrong_date) is none
    and refusals.to_choice(found, wrong_date, :swap) is none
  expect refusals.to_choice(found, wrong_date, :move_earlier) == :settled_between

  settle(edit decided, found, 0, :swap)
  expect of(misdated(), decided).values.map(value => value.amount) == [100, 400, 128, none, 0, 50]
}

test "the gauge's figure is refused for a blank or a zero until the reading after it is settled" {
  (entry, kind, remedy) =
    each<(Tenths?, Kind, Remedy)>((none, :skipped, :fill), (0, :mismatch, :replace))
  paired = days_of([entry, entry, 1000], [180, 200, 620])
  first_day = Episode { kind, first: 0, last: 0 }
  var decided = Ledger()
  expect refusals.to_choice(of(paired, decided), first_day, remedy) == :in_later_reading

  mark(edit decided, paired, (1, 2, :lumped, 0))
  expect still_open(of(paired, decided)) == ["{kind.name} 0-0"]
  settle(edit decided, of(paired, decided), 0, remedy)
  expect of(paired, decided).values.map(value => value.amount) == [180, 244, 756]
}

test "the reading after a move isn't raised unless the gauge filled the date and has a total" {
  whole = days_of([none, 300, 500, 600], [300, 500, 200, 400])
  var unfilled = copy whole, decided = Ledger()
  unfilled[2].automatic = none
  paired = if each(true, false) { unfilled } else { losing(whole, [(3, 1)]) }
  mark(edit decided, paired, (0, 2, :wrong_date, 1))
  expect decided.decisions[0].remedy is :move_earlier and still_open(of(paired, decided)) == []
}

test "filling two gaps at once leaves a false zero between them open" {
  paired = days_of([none, 0, none, 50], [200, 128, 200, 50])
  var decided = Ledger()
  mark(edit decided, paired, (0, 2, :skipped, 0))
  expect decided.decisions[0].remedy is :fill
    and still_open(of(paired, decided)) == ["mismatch 1-1"]
}

// Sixty days of random weather, on which the gauges are within 8% of each other. Days 20 to 29 are
// wet, so that whatever is planted there leaves a mark.
fn clean_season(seed: u16) -> List<Day> {
  var rng = random.new(seed)
  List.filled_by(60, date => {
    rain = if 20 <= date < 30 { rng.between(200, 600) } else { max(rng.between(-500, 900), 0) }
    Day { date, written: rain, automatic: rain * rng.between(92, 108) / 100 }
  })
}

test "a season with nothing wrong has no episodes" (seed: u16) {
  expect of(clean_season(seed), Ledger()).items == []
}

type Days = Int where 2 <= it <= 6

test "days that were read as one are found, and spread close to the truth" (seed: u16, size: Days) {
  truth = clean_season(seed)
  var lumped = copy truth, decided = Ledger()
  for i in 20..20 + size { lumped[i].written = none }

  lumped[19 + size].written = values.rain_written(truth[20..20 + size])
  found = of(lumped, decided)
  expect listed(found) == ["lumped 20-{19 + size}"] and found.items[0].suggestion == :spread

  settle(edit decided, found, 0, :spread)
  mended = of(lumped, decided).values
  expect values.rain_in(mended) == values.rain_written(truth)
  for i, value in mended {
    (some(amount), some(real)) = (value.amount, truth[i].written) else panic("a day is missing")
    expect (amount - real).abs() * 5 <= real
  }
}

test "a funnel that loses half its rain is found, from its first day to its last" (seed: u16) {
  var clogged = clean_season(seed)
  for i in 20..30 {
    clogged[i].automatic = clogged[i].automatic.map(caught => caught / 2)
  }

  expect listed(of(clogged, Ledger())) == ["clog 20-29"]
}

type Absence = Int where 0 <= it <= 400

// The funnel is seen to be clear, then blocked for five days, and then clear again. The observer is
// away for any time on either side of those five.
test "the gauge isn't trusted for a gap between a clog and a day that shows it clear" (
  before: Absence,
  after: Absence,
) {
  var written = List<Tenths?>(), automatic = List<Tenths?>()
  stretches: List<(Int, Tenths?, Tenths)> = [
    (8, 200, 200),
    (before, none, 0),
    (5, 200, 0),
    (after, none, 0),
    (8, 200, 200),
  ]
  for (size, reading, caught) in stretches {
    written.grow_by(size, reading)
    automatic.grow_by(size, caught)
  }

  for day in of(days_of(written, automatic), Ledger()).days {
    if day.written is none { expect day.stand_in() is none }
    if day.automatic == 200 { expect day.trust is :sound }
  }
}

type Storm = Int where 100 <= it <= 3000

test "the suggestions put a misdated storm on its own day, once" (seed: u16, storm: Storm) {
  var paired = clean_season(seed), decided = Ledger()
  for i in 36..50 { (paired[i].written, paired[i].automatic) = (0, 0) }

  paired[43].automatic = storm
  paired[43].written = each(some(Tenths(0)), none)
  paired[43 + each(-3, -2, -1, 1, 2, 3)].written = storm
  found = of(paired, decided)
  for i, item in found.items { settle(edit decided, found, i, item.suggestion else :keep) }

  mended = of(paired, decided).values
  expect mended[43].amount == storm and values.rain_in(mended) == values.rain_written(paired)
}

// Each of the three spreads gives the middle day 33.0 mm.
fn lump_of_99() -> List<Day> {
  losing(days_of([none, none, 990], [300, 300, 300]), [(0, 1), (1, 1), (2, 1)])
}

test "a day of a spread can be corrected to its share, and to nothing else" {
  var decided = Ledger()
  remedy = each(Remedy.spread, :spread_evenly, :spread_lost_hours)
  settle(edit decided, of(lump_of_99(), decided), 0, remedy)
  found = of(lump_of_99(), decided)
  day = found.days[1]
  expect refusals.spread_in_way_of(found, corrections.read(day, "33.1", "x"))
    == found.items[0].episode
  expect refusals.spread_in_way_of(found, corrections.read(day, "33", "x")) is none

  correct(edit decided, day, "33")
  after = of(lump_of_99(), decided)
  expect after.items == found.items and after.values[1].origin is :corrected
}

test "a spread is refused, and one that comes back stays lapsed, while a day has another figure" {
  var decided = Ledger()
  remedy = each(Remedy.spread, :spread_evenly, :spread_lost_hours)
  settle(edit decided, of(lump_of_99(), decided), 0, remedy)
  correct(edit decided, lump_of_99()[1], "20")
  found = of(lump_of_99(), decided)
  expect refusals.on_own_days(remedy, found.days) == :corrected_share
    and refusals.on_own_days(:fill, found.days) is none
  expect found.values.map(value => value.amount) == [none, 200, 990] and found.lapsed.size == 1

  decided.corrections.take_back(found.days[1])
  expect of(lump_of_99(), decided).values.map(value => value.amount) == [330, 330, 330]
}

test "corrections change no search, and settle only a gap or a disagreement that they cover" (
  depths: List<(Depth, Depth, Bool)>,
  skipped: List<Place>,
) {
  paired = days_from(depths)
  var decided = Ledger()
  for day in paired.filter(day => skipped.first_items(2).all(date => date != day.date)) {
    correct(edit decided, day, "55")
  }

  (before, after) = (of(paired, Ledger()), of(paired, decided))
  expect after.items.map(item => Item { ..item, is_corrected: false }) == before.items
  expect after.days.map(day => Day { ..day, correction: none }) == before.days
  for item in after.items {
    expect item.is_open()
      == (item.episode.kind is :wrong_date | :lumped | :clog
        or skipped.first_items(2).any(date => item.episode.covers(date)))
  }
}

test "moving readings is refused just when it would repeat the rain of a corrected day" (
  depths: List<(Depth, Depth, Bool)>,
  typed: List<Place>,
) {
  paired = days_from(depths.first_items(5))
  if paired.is_empty() { return }
  episode = Episode { kind: :wrong_date, first: 0, last: paired.size - 1 }
  remedy = each(Remedy.swap, :move_earlier, :move_later)
  if refusals.to_choice(of(paired, Ledger()), episode, remedy) is not none { return }

  var decided = Ledger()
  for place in typed.first_items(2) { correct(edit decided, paired[place % paired.size], "41") }

  before = of(paired, decided)
  decided.settle(before.draft(episode, remedy) else panic("the episode is outside the record"))
  is_repeated = series.reconcile(before.days, decided).any(value => {
    value.origin is :moved
      and value.amount != 0
      and before.values[value.source].origin is :corrected
  })

  expect (refusals.to_choice(before, episode, remedy) is not none) == is_repeated
}

test "the reading that's left behind by a run too long to be found whole is raised" {
  showers: List<Tenths?> = [100, 300, 0]
  caught = showers.repeat(9) + [100, 300, 200, 90]
  paired = days_of([some(Tenths(0))] + caught + [0], caught + [0, 0])
  var decided = Ledger()
  settle(edit decided, of(paired, decided), 0, :move_earlier)
  expect listed(of(paired, decided)) == ["wrong_date 0-30", "mismatch 31-31"]
}
