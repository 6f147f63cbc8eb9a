// A choice settles the days that it deals with, and leaves the others to be raised.
import ./days { Day }
import ./episodes { Kind }
import ./helpers { days_of }
import ./ledger { Decision, Ledger }
import ./survey
import ./survey_helpers {
  Depth, Place, expect_no_clash, is_far_from, mark, misdated, settle, still_open, with_sound_days,
}
import ./values

test "a swap that's declined leaves the days between open, and a run that's kept doesn't" {
  var decided = Ledger()
  settle(edit decided, survey.of(misdated(), decided), 0, :keep)
  expect still_open(survey.of(misdated(), decided)) == ["mismatch 2-2", "skipped 3-3"]

  late = days_of([0, 200, 600, 90], [210, 570, 100, 0])
  decided = Ledger()
  settle(edit decided, survey.of(late, decided), 0, :keep)
  expect still_open(survey.of(late, decided)) == []
}

test "a swap stands when a day between changes, and only its own dates are marked when it lapses" {
  var decided = Ledger(), changed = misdated()
  settle(edit decided, survey.of(changed, decided), 0, :swap)
  (changed[2].written, changed[3].written) = (131, 200)
  expect survey.of(changed, decided).values.map(value => value.amount)
    == [100, 400, 131, 200, 0, 50]

  changed[4].written = 410
  lapsed = survey.of(changed, decided)
  expect lapsed.lapsed.size == 1
  expect lapsed.days.map(day => lapsed.items_on(day.date).size) == [0, 1, 0, 0, 1, 0]
}

test "filling two gaps at once leaves a false zero between them open" {
  paired = days_of([none, 0, none, 50], [200, 128, 200, 50])
  var decided = Ledger()
  mark(edit decided, paired, (0, 2, :skipped, 0))
  expect decided.decisions[0].remedy is :fill
    and still_open(survey.of(paired, decided)) == ["mismatch 1-1"]
}

// Whether the researcher asked for a day to go out as it was written, or the gauge had nothing.
fn was_wanted(decision: Decision, day: Day) -> Bool {
  if decision.remedy is :keep | :discard { return true }
  if day.written is not none {
    return decision.episode.kind is :lumped and decision.episode.last == day.date
  }

  decision.remedy is not :swap and values.from_gauge(day).amount is none
}

test "a blank or a wild reading that goes out untouched is open, unless that was asked for" (
  depths: List<(Depth, Depth, Bool)>,
  steps: List<(Place, Place, Kind, u8)>,
) {
  paired = with_sound_days(depths)
  var decided = Ledger()
  for step in steps.first_items(6) { mark(edit decided, paired, step) }

  found = survey.of(paired, decided)
  expect_no_clash(found)
  for i, day in found.days {
    is_wild = day.written is some(written)
      and day.stand_in() is some(figure)
      and is_far_from(written, figure)
    if found.values[i] != values.as_written(day) or (day.written is not none and not is_wild) {
      continue
    }

    about = found.items_on(day.date).filter(item => item.episode.kind is not :clog)
    expect about.any(item => was_wanted(item.decision else return true, day))
  }
}
