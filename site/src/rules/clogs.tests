import ./amounts { Tenths }
import ./helpers { days_of, losing }

// The observer reads 20 mm on each day, of which the gauge catches the given percentage. A day
// that's none has no reading.
fn catching(percents: [Int?]) -> List<Day> {
  written: List<Tenths?> = percents.map(percent => if percent is none { none } else { 200 })
  automatic: List<Tenths?> = percents.map(percent => (percent else 50) * 2)
  days_of(written, automatic)
}

fn clogs_in(percents: [Int?], slips: [Episode] = [], taken: [Episode] = []) -> List<Text> {
  find(catching(percents), slips, taken).map(found => {
    "{found.suggestion?.name else "?"} {found.episode.first}-{found.episode.last}"
  })
}

expect clogs_in([]) == []
expect clogs_in([100, 98, 55, 60, 82, 50, 58, 101, 99, 104, 97]) == ["scale_gauge 2-6"]
expect clogs_in([100, 100, 100, 5, 0, 0, 10, 100, 100]) == ["reject_gauge 3-6"]

test "three low days, or low days between good ones, aren't a clog" {
  expect clogs_in([100, 100, 50, 50, 50, 100, 100]) == []
  expect clogs_in([50, 50, 100, 100, 50, 50, 100, 100, 100]) == []
}

test "a gauge that's low all season is one clog, and one that's always a little low is none" {
  expect clogs_in([60, 62, 58, 61, 60, 59]) == ["scale_gauge 0-5"]
  expect clogs_in([86, 75, 76, 74, 77, 88, 87, 89, 86]) == []
}

test "missing readings at the ends are part of the clog" {
  expect clogs_in([100, 100, none, 50, 50, 50, 50, 50, none, none, 100, 100]) == ["scale_gauge 2-9"]
}

test "missing readings over a week away are a clog of their own, which isn't scaled" {
  percents: List<Int?> = [100, 50, 50, 50, 50]
  expect clogs_in(percents + List<Int?>.filled(10, none))
    == ["scale_gauge 1-11", "reject_gauge 12-14"]
}

test "slips aren't evidence, and a stretch that's taken isn't found again" {
  percents: List<Int?> = [100, 100, 100, 50, 50, 50, 50, 100, 100]
  expect clogs_in(percents, slips: [Episode { kind: :wrong_date, first: 3, last: 4 }]) == []
  expect clogs_in(percents, taken: [Episode { kind: :clog, first: 3, last: 6 }]) == []
}

test "the days of a clog that aren't taken are still found, however few they are" {
  percents: List<Int?> = [100, 100, 100, 50, 50, 50, 10, 100, 100]
  expect clogs_in(percents, taken: [Episode { kind: :clog, first: 4, last: 5 }])
    == ["scale_gauge 3-3", "reject_gauge 6-6"]
}

test "the scale is the median catch, so one wild day doesn't move it" {
  span = catching([50, 60, 400, 54, 56])
  expect trust_after(:scale_gauge, span) == :scaled(56)
  expect trust_after(:scale_gauge, catching([5, 10])) == :rejected
  expect trust_after(none, span) == :suspected
}

test "a clog is found however many of the wet days it has, and a steady 85% isn't one" {
  sound = List<Int?>.filled(6, 100)
  expect clogs_in(sound + List<Int?>.filled(30, 70) + sound) == ["scale_gauge 6-35"]
  expect clogs_in(List<Int?>.filled(16, 85)) == []
}

test "the usual catch comes from whole days alone" {
  all = days_of(List<Tenths?>.filled(6, 1000), [900, 900, 900, 900, 900, 900])
  expect catches.usual(losing(all, [(0, 1)])) == 90
  expect catches.usual(losing(all, [(0, 1), (1, 1)])) == 100
}

type Sound = Int where 85 <= it <= 115
type Share = Int where 0 <= it <= 77
type Some = Int where 0 <= it <= 120

// A sound day follows the clog. Its catch wavers, but stays low.
test "a clog of any length leaves the usual catch alone, and is found from end to end" (
  sound: Sound,
  shares: List<Share>,
  steady: (Share, Some),
  before: Some,
) {
  clogged = shares + List<Share>.filled(4 + steady.1, steady.0)
  well = List<Int?>.filled(5 + before, sound)
  percents = well + clogged.map(share => some(sound * share / 100)) + [sound]
  expect catches.usual(catching(percents)) == sound
  expect find(catching(percents), [], []).map(found => found.episode)
    == [Episode { kind: :clog, first: well.size, last: well.size + clogged.size - 1 }]
}

test "with under five sound days, the gauge is taken to catch 100% when it's well" {
  expect clogs_in(List<Int?>.filled(4, 86) + List<Int?>.filled(12, 77)) == ["scale_gauge 4-15"]
  expect clogs_in(List<Int?>.filled(16, 78)) == []
}

test "a gauge that's always a little low has just its own clogs, and none from a few high days" {
  (well, clogged) = (List<Int?>.filled(8, 85), List<Int?>.filled(4, 50))
  expect clogs_in(clogged + well + clogged) == ["scale_gauge 0-3", "scale_gauge 12-15"]
  expect clogs_in((well + [120]).repeat(6)) == []
}

test "a clog's better days don't lower the usual catch either" {
  wavering: List<Int?> = [70, 82, 80]
  expect catches.usual(catching(List<Int?>.filled(5, 100) + wavering.repeat(10) + [70])) == 100
}
