import ./amounts { Tenths }
import ./episodes { Episode, Kind }
import ./helpers { days_of, losing }
import ./remedies { Remedy }

fn decide(all: [Day], kind: Kind, first: Int, last: Int, remedy: Remedy) -> Decision {
  episode = Episode { kind, first, last }
  Decision { episode, remedy, seen: ledger.seen_in(all[first..last + 1]) }
}

fn amounts_in(all: [Day], decided: Ledger) -> List<Tenths?> {
  reconcile(all, decided).map(value => value.amount)
}

fn week() -> List<Day> {
  days_of([10, none, 100, 0, 420, none, 0], [10, 30, 60, 410, 0, 25, 0])
}

test "with no decisions, the series is what the observer wrote" {
  expect amounts_in(week(), Ledger()) == [10, none, 100, 0, 420, none, 0]
  expect amounts_in([], Ledger()) == []
}

test "each decision changes its own days, until it's reopened" {
  var decided = Ledger()
  decided.settle(decide(week(), :wrong_date, 3, 4, :swap))
  decided.settle(decide(week(), :lumped, 1, 2, :spread))
  expect amounts_in(week(), decided) == [10, 33, 67, 420, 0, none, 0]
  decided.reopen(Episode { kind: :wrong_date, first: 3, last: 4 })
  expect amounts_in(week(), decided) == [10, 33, 67, 0, 420, none, 0]
}

test "a decision replaces one about the same readings, but not one about the gauge" {
  var decided = Ledger()
  decided.settle(decide(week(), :clog, 0, 6, :trust_gauge))
  decided.settle(decide(week(), :lumped, 1, 2, :spread))
  decided.settle(decide(week(), :skipped, 1, 1, :fill))
  expect decided.decisions.map(decision => decision.remedy) == [:trust_gauge, :fill]
  expect amounts_in(week(), decided) == [10, 30, 100, 0, 420, none, 0]
}

test "a decision lapses when its figures change, and survives a change elsewhere" {
  var decided = Ledger(), changed = week()
  decided.settle(decide(week(), :lumped, 1, 2, :spread))
  changed[0].written = 99
  expect amounts_in(changed, decided)[..3] == [99, 33, 67]
  expect amounts_in(changed[1..], decided)[..2] == [33, 67]
  expect amounts_in(changed[2..], decided)[..1] == [100]
  changed[1].automatic = 31
  expect amounts_in(changed, decided)[..3] == [99, none, 100]
}

test "a zero that's marked as missing isn't dry again when the gauge's figure changes" {
  var decided = Ledger(), changed = week()
  decided.settle(decide(week(), :mismatch, 6, 6, :discard))
  changed[6].automatic = 2
  expect amounts_in(changed, decided)[6] is none
  changed[6].written = 3
  expect amounts_in(changed, decided)[6] == 3
}

test "a decision lapses when a short day changes in any way, unless it marks entries as missing" {
  short = losing(week(), [(1, 2)])
  changes: List<List<Day>> = [
    week(),
    short.map(day => Day { ..day, allowance: 1 }),
    short.map(day => Day {
      ..day,
      partial: day.partial.map(it => days.Partial { ..it, caught: 31 }),
    }),
    losing(week(), [(1, 1)]),
  ]
  changed = changes[each(0..4)]
  remedy = each(Remedy.spread_evenly, :keep, :discard, :reject_gauge)
  kind = if remedy is :reject_gauge { Kind.clog } else { :lumped }
  expect decide(short, kind, 1, 2, remedy).stands_on(changed) == (remedy is :discard)
  expect decide(changed, kind, 1, 2, remedy).stands_on(short) == (remedy is :discard)
  expect decide(short, kind, 1, 2, remedy).stands_on(short.map(day => Day { ..day, allowance: 3 }))
}

test "a decision doesn't lapse over the hours of a day that isn't short" {
  expect decide(losing(week(), [(1, 3)]), :lumped, 1, 2, :keep).stands_on(losing(week(), [(1, 4)]))
}

test "a decision lapses when a verdict on a clog changes whether a floor can be used" {
  sound = losing(week(), [(5, 1)])
  var rejected = copy sound
  rejected[5].trust = :rejected
  expect not decide(sound, :skipped, 5, 5, :keep).stands_on(rejected)
  expect not decide(rejected, :skipped, 5, 5, :keep).stands_on(sound)
}

type Place = Int where 0 <= it < 7

// Any remedy is tried on any days, so decisions overlap, replace each other and are refused.
test "each reading ends up in the series once, unless it's set aside" (
  steps: List<(Place, Place, Remedy)>,
) {
  var decided = Ledger()
  for (one, other, remedy) in steps {
    decided.settle(decide(week(), :lumped, min(one, other), max(one, other), remedy))
    observed = reconcile(week(), decided).filter(value => value.origin is not :automatic | :scaled)
    for day in week() {
      is_set_aside = decided.decisions.any(
        it => it.remedy is :replace | :discard and it.episode.covers(day.date)
      )
      expect values.rain_in(observed.filter(value => value.source == day.date))
        == if is_set_aside { 0 } else { day.written else 0 }
    }
  }
}
