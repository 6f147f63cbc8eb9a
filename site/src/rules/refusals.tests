import ./amounts { Tenths }
import ./episodes { Kind }
import ./helpers { correct, days_of, losing }
import ./ledger { Ledger }
import ./series
import ./survey_helpers { Depth, Place, days_from, mark, misdated, settle, still_open }

// The allowance

type Lost = Int where 0 <= it <= 8

test "a refused choice names the least larger allowance that opens it, if any does" (
  remedy: Remedy,
  allowance: Allowance,
  logged: ((Depth, Lost), (Depth, Lost)),
  readings: (Depth, Depth),
) {
  both = [logged.0, logged.1]
  whole = days_of([readings.0.amount, readings.1.amount], both.map(day => day.0.amount))
  losses = whole
    .filter(day => day.automatic is not none)
    .filter_map(day => (Int(day.date), try days.SomeHours.of(both[day.date].1)))
  spans =
    List.filled_by(7, hours => losing(whole, losses).map(day => Day { ..day, allowance: hours }))
  if on_own_days(remedy, spans[allowance]) is none { return }
  expect allowance_to_open(remedy, spans[allowance]).map(hours => Int(hours))
    == spans.find_where(span => on_own_days(remedy, span) is none)
}

// What lies around the episode

test "days that are settled can be swapped across, and not moved" {
  var decided = Ledger()
  settle(edit decided, survey.of(misdated(), decided), 1, :replace)
  found = survey.of(misdated(), decided)
  wrong_date = found.items[0].episode
  expect settled_in_way_of(found, wrong_date) is none
    and to_choice(found, wrong_date, :swap) is none
  expect to_choice(found, wrong_date, :move_earlier) == :settled_between

  settle(edit decided, found, 0, :swap)
  expect survey.of(misdated(), decided).values.map(value => value.amount)
    == [100, 400, 128, none, 0, 50]
}

test "the gauge's figure is refused for a blank or a zero until the reading after it is settled" {
  (entry, kind, remedy) =
    each<(Tenths?, Kind, Remedy)>((none, :skipped, :fill), (0, :mismatch, :replace))
  paired = days_of([entry, entry, 1000], [180, 200, 620])
  first_day = Episode { kind, first: 0, last: 0 }
  var decided = Ledger()
  expect to_choice(survey.of(paired, decided), first_day, remedy) == :in_later_reading

  mark(edit decided, paired, (1, 2, :lumped, 0))
  expect still_open(survey.of(paired, decided)) == ["{kind.name} 0-0"]
  settle(edit decided, survey.of(paired, decided), 0, remedy)
  expect survey.of(paired, decided).values.map(value => value.amount) == [180, 244, 756]
}

// Corrections

// Each of the three spreads gives the middle day 33.0 mm.
fn lump_of_99() -> List<Day> {
  losing(days_of([none, none, 990], [300, 300, 300]), [(0, 1), (1, 1), (2, 1)])
}

test "a day of a spread can be corrected to its share, and to nothing else" {
  var decided = Ledger()
  remedy = each(Remedy.spread, :spread_evenly, :spread_lost_hours)
  settle(edit decided, survey.of(lump_of_99(), decided), 0, remedy)
  found = survey.of(lump_of_99(), decided)
  day = found.days[1]
  expect spread_in_way_of(found, corrections.read(day, "33.1", "x")) == found.items[0].episode
  expect spread_in_way_of(found, corrections.read(day, "33", "x")) is none

  correct(edit decided, day, "33")
  after = survey.of(lump_of_99(), decided)
  expect after.items == found.items and after.values[1].origin is :corrected
}

test "a spread is refused, and one that comes back stays lapsed, while a day has another figure" {
  var decided = Ledger()
  remedy = each(Remedy.spread, :spread_evenly, :spread_lost_hours)
  settle(edit decided, survey.of(lump_of_99(), decided), 0, remedy)
  correct(edit decided, lump_of_99()[1], "20")
  found = survey.of(lump_of_99(), decided)
  expect on_own_days(remedy, found.days) == :corrected_share
    and on_own_days(:fill, found.days) is none
  expect found.values.map(value => value.amount) == [none, 200, 990] and found.lapsed.size == 1

  decided.corrections.take_back(found.days[1])
  expect survey.of(lump_of_99(), decided).values.map(value => value.amount) == [330, 330, 330]
}

test "moving readings is refused just when it would repeat the rain of a corrected day" (
  depths: List<(Depth, Depth, Bool)>,
  typed: List<Place>,
) {
  paired = days_from(depths.first_items(5))
  if paired.is_empty() { return }
  episode = Episode { kind: :wrong_date, first: 0, last: paired.size - 1 }
  remedy = each(Remedy.swap, :move_earlier, :move_later)
  if to_choice(survey.of(paired, Ledger()), episode, remedy) is not none { return }

  var decided = Ledger()
  for place in typed.first_items(2) { correct(edit decided, paired[place % paired.size], "41") }

  before = survey.of(paired, decided)
  decided.settle(before.draft(episode, remedy) else panic("the episode is outside the record"))
  is_repeated = series.reconcile(before.days, decided).any(value => {
    value.origin is :moved
      and value.amount != 0
      and before.values[value.source].origin is :corrected
  })

  expect (to_choice(before, episode, remedy) is not none) == is_repeated
}
