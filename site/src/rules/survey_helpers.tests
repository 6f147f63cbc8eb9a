// Records and steps for the tests that go through a whole survey.
import random
import ./amounts { Tenths }
import ./days { Day }
import ./episodes { Episode, Kind }
import ./helpers { days_of, losing }
import ./ledger { Decision, Ledger }
import ./refusals
import ./remedies { Remedy }
import ./survey { Survey }

pub fn listed(found: Survey) -> List<Text> {
  found.items.map(item => "{item.episode.kind.name} {item.episode.first}-{item.episode.last}")
}

pub fn still_open(found: Survey) -> List<Text> {
  listed(Survey { ..found, items: found.items.filter(item => item.is_open()) })
}

pub fn settle(edit decided: Ledger, found: Survey, index: Int, remedy: Remedy) {
  episode = found.items[index].episode
  decided.settle(found.draft(episode, remedy) else panic("the episode is outside the record"))
}

pub type Place = Int where 0 <= it < 17

// Marks some days as an episode about readings, and takes one of the choices that it has.
pub fn mark(edit decided: Ledger, paired: [Day], step: (Place, Place, Kind, u8)) {
  (one, other, kind, pick) = step
  if kind is :clog { return }
  episode = Episode { kind, first: min(one, other), last: max(one, other) }
  span = survey.of(paired, decided).days_of(episode) else return
  choices = kind.remedies(span).filter(remedy => refusals.on_own_days(remedy, span) is none)
  remedy = choices[Int(pick) % choices.size]
  decided.settle(Decision { episode, remedy, seen: ledger.seen_in(span) })
}

// No day is in two clogs, or in two episodes about readings.
pub fn expect_no_clash(found: Survey) {
  for day in found.days {
    kinds = found.items.filter(item => item.scope().has(day.date)).map(item => item.episode.kind)
    expect kinds.count(kind => kind is :clog) <= 1 and kinds.count(kind => kind is not :clog) <= 1
  }
}

// README.md's thresholds for "Gauges disagree".
pub fn is_far_from(written: Int, figure: Int) -> Bool {
  if written == 0 { return figure >= 50 }
  (written - figure).abs() >= 100 and min(written, figure) * 10 <= max(written, figure) * 6
}

// With few depths to choose from, the gauges often agree, and slips arise by chance.
pub table Depth | amount: Tenths? {
  absent        | none
  dry           | 0
  light         | 100
  medium        | 200
  heavy         | 300
}

// Each day has the two gauges' depths, and whether the logger's is only a floor.
pub fn days_from(depths: [(Depth, Depth, Bool)]) -> List<Day> {
  whole = days_of(depths.map(day => day.0.amount), depths.map(day => day.1.amount))
  short = whole.filter(day => day.automatic is not none and depths[day.date].2)
  losing(whole, short.map(day => (Int(day.date), days.SomeHours(1))))
}

// The sound days at the end hold the usual catch at 100%, whatever the drawn ones are.
pub fn with_sound_days(depths: [(Depth, Depth, Bool)]) -> List<Day> {
  sound = List<(Depth, Depth, Bool)>.filled(24, (:medium, :medium, false))
  days_from(depths.first_items(17).list() + sound)
}

pub fn misdated() -> List<Day> {
  days_of([100, 0, 1310, none, 400, 50], [100, 400, 128, 200, 0, 50])
}

// Sixty days of random weather, on which the gauges are within 8% of each other. Days 20 to 29 are
// wet, so that whatever is planted there leaves a mark.
pub fn clean_season(seed: u16) -> List<Day> {
  var rng = random.new(seed)
  List.filled_by(60, date => {
    rain = if 20 <= date < 30 { rng.between(200, 600) } else { max(rng.between(-500, 900), 0) }
    Day { date, written: rain, automatic: rain * rng.between(92, 108) / 100 }
  })
}
