// Clogs, and what a verdict on one does to its days.
import ./amounts { Tenths }
import ./helpers { days_of, losing }
import ./ledger { Decision }
import ./refusals
import ./survey
import ./survey_helpers {
  Depth, Place, clean_season, expect_no_clash, is_far_from, listed, settle, with_sound_days,
}
import ./values { Value }

test "a funnel that loses half its rain is found, from its first day to its last" (seed: u16) {
  var clogged = clean_season(seed)
  for i in 20..30 {
    clogged[i].automatic = clogged[i].automatic.map(caught => caught / 2)
  }

  expect listed(survey.of(clogged, Ledger())) == ["clog 20-29"]
}

test "a gauge that was last seen blocked can't call the eighth day of a gap dry" {
  written = List<Tenths?>.filled(10, 200) + List<Tenths?>.filled(8, none)
  automatic = List<Tenths?>.filled(6, 200) + List<Tenths?>.filled(12, 0)
  expect survey.of(days_of(written, automatic), Ledger()).days[17].stand_in() is none
}

type Absence = Int where 0 <= it <= 400

// The funnel is seen to be clear, then blocked for five days, and then clear again. The observer is
// away for any time on either side of those five.
test "the gauge isn't trusted for a gap between a clog and a day that shows it clear" (
  before: Absence,
  after: Absence,
) {
  var written = List<Tenths?>(), automatic = List<Tenths?>()
  stretches: List<(Int, Tenths?, Tenths)> = [
    (8, 200, 200),
    (before, none, 0),
    (5, 200, 0),
    (after, none, 0),
    (8, 200, 200),
  ]
  for (size, reading, caught) in stretches {
    written.grow_by(size, reading)
    automatic.grow_by(size, caught)
  }

  for day in survey.of(days_of(written, automatic), Ledger()).days {
    if day.written is none { expect day.stand_in() is none }
    if day.automatic == 200 { expect day.trust is :sound }
  }
}

// The gauge catches half from day 3 to day 12. In that time the observer misses days 5 and 6, when
// it catches 10 mm and nothing, and writes days 9 and 10 as one.
fn clogged_fortnight() -> List<Day> {
  days_of(
    [100, 200, 300, 200, 400, none, none, 200, 300, none, 600, 200, 100, 100, 200, 300, 100],
    [100, 200, 300, 100, 200, 100, 0, 100, 150, 200, 100, 100, 50, 100, 200, 300, 100],
  )
}

test "slips inside a clog are judged by what the gauge was catching" {
  expect listed(survey.of(clogged_fortnight(), Ledger()))
    == ["clog 3-12", "skipped 5-6", "lumped 9-10"]
}

test "the gauge is suspected on every day of an open clog, and on no other" {
  suspected = survey.of(clogged_fortnight(), Ledger()).days.filter(day => day.trust is :suspected)
  expect suspected.map(day => Int(day.date)) == [3, 4, 5, 6, 7, 8, 9, 10, 11, 12]
}

test "a gap in a clog is filled only after a verdict, and reopens if that changes" {
  var decided = Ledger()
  before = survey.of(clogged_fortnight(), decided)
  expect refusals.on_own_days(:fill, before.days[5..7]) == :clog_is_open
  settle(edit decided, before, 0, :scale_gauge)
  settle(edit decided, survey.of(clogged_fortnight(), decided), 1, :fill)
  scaled = survey.of(clogged_fortnight(), decided)
  expect scaled.values[5..7].map(value => value.amount) == [200, none]

  settle(edit decided, scaled, 0, :reject_gauge)
  rejected = survey.of(clogged_fortnight(), decided)
  expect rejected.values[5..7].map(value => value.amount) == [none, none]
  expect rejected.items[1].decision is none and rejected.lapsed.size == 1
}

test "a verdict on part of a clog leaves the rest of it open" {
  first = each(3..=12)
  last = each(first..=12)
  part_of_clog = Episode { kind: :clog, first, last }
  var decided = Ledger()
  seen = ledger.seen_in(clogged_fortnight()[first..last + 1])
  decided.settle(Decision { episode: part_of_clog, remedy: :reject_gauge, seen })
  for day in survey.of(clogged_fortnight(), decided).days {
    outside: Trust = if 3 <= day.date <= 12 { :suspected } else { :sound }
    expect day.trust == if first <= day.date <= last { :rejected } else { outside }
  }
}

// The page keys its list by episode, so none may be there twice.
test "clogs never overlap, however they're marked, reopened and cut short" (
  steps: List<(Place, Place, Bool, Bool)>,
  start: Place,
) {
  var decided = Ledger()
  for (one, other, is_rejected, is_reopened) in steps {
    episode = Episode { kind: :clog, first: min(one, other), last: max(one, other) }
    seen = ledger.seen_in(clogged_fortnight()[episode.first..episode.last + 1])
    decided.settle(Decision {
      episode,
      remedy: if is_rejected { :reject_gauge } else { :trust_gauge },
      seen,
    })

    if is_reopened { decided.reopen(episode) }
  }

  found = survey.of(clogged_fortnight()[start..], decided)
  for i, item in found.items {
    expect found.days_of(item.episode) is not none
    expect not found.items[..i].any(other => other.episode == item.episode)
  }

  expect_no_clash(found)
}

test "whatever the verdicts, a reading is judged by the figure that the gauge can supply" (
  depths: List<(Depth, Depth, Bool)>,
  verdicts: List<(Place, Place)>,
) {
  paired = with_sound_days(depths)
  var decided = Ledger()
  remedy = each(Remedy.trust_gauge, :scale_gauge, :reject_gauge)
  for (one, other) in verdicts {
    (first, last) = (min(one, other), max(one, other))
    seen = ledger.seen_in(paired[first..last + 1])
    decided.settle(Decision { episode: Episode { kind: :clog, first, last }, remedy, seen })
  }

  found = survey.of(paired, decided)
  for day in found.days {
    written = day.written else continue
    raised = found.items_on(day.date).map(item => item.episode.kind)
    if raised.any(kind => kind is :wrong_date | :lumped) { continue }
    if day.stand_in() is some(figure) {
      expect raised.has(:mismatch) == is_far_from(written, figure)
    }

    // No clog can explain rain in the gauge on a dry day.
    if written == 0 and (day.logged() else 0) >= 50 { expect raised.has(:mismatch) }
  }
}

// The funnel is half blocked from day 5 to day 10, of which only days 5 and 9 are whole. The
// observer misses day 10.
fn clog_with_short_days() -> List<Day> {
  var written = List<Tenths?>.filled(16, 200), automatic = List<Tenths?>.filled(16, 200)
  written[10] = none
  automatic.replace_range(5, 11, [100, 80, 80, 80, 100, 60])
  losing(days_of(written, automatic), [(6, 1), (7, 1), (8, 1), (10, 1)])
}

test "floors help to find a clog and its reach, but not its catch" {
  strict = survey.of(clog_with_short_days().map(day => Day { ..day, allowance: 0 }), Ledger())
  expect strict.items.all(item => item.episode.kind is not :clog)

  found = survey.of(clog_with_short_days(), Ledger())
  expect listed(found) == ["clog 5-10", "skipped 10-10"]
  expect clogs.scale_for(found.days[5..11]) == 50
}

test "a floor in a clog fills a gap only once the verdict is that it's not one" {
  var decided = Ledger()
  verdict = each(none, some(Remedy.scale_gauge), some(Remedy.reject_gauge))
  if verdict is some(remedy) {
    settle(edit decided, survey.of(clog_with_short_days(), decided), 0, remedy)
  }

  doubted = survey.of(clog_with_short_days(), decided)
  expect refusals.on_own_days(:fill, doubted.days[10..11]) is not none
  settle(edit decided, doubted, 0, :trust_gauge)
  trusted = survey.of(clog_with_short_days(), decided)
  expect listed(trusted) == ["clog 5-10", "mismatch 5-5", "mismatch 9-9", "skipped 10-10"]
  settle(edit decided, trusted, 3, :fill)
  expect survey.of(clog_with_short_days(), decided).values[10]
    == Value { amount: 60, origin: :at_least, source: 10 }
}
