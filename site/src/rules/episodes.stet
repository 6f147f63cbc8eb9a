// A stretch of days on which the two gauges need explaining.
import time { DayNumber }
import ./days { Day }
import ./remedies { Remedy }
import ./scopes { Scope }

pub table Kind | label: Str {
  wrong_date   | "Wrong date"
  lumped       | "Several days as one"
  clog         | "Clogged funnel"
  skipped      | "No reading"
  mismatch     | "Gauges disagree"
}

// A stretch that's marked by hand as having no reading may have entries all the same. Keeping those
// wouldn't leave it missing.
pub fn Kind.remedies(self, span: [Day]) -> List<Remedy> {
  match self {
    :wrong_date => [:swap, :move_earlier, :move_later, :keep]
    :lumped => [:spread, :spread_lost_hours, :spread_evenly, :fill, :discard, :keep]
    :clog => [:scale_gauge, :reject_gauge, :trust_gauge]
    :skipped if span.any(day => day.written is not none) => [:fill, :discard]
    :skipped => [:fill, :keep]
    :mismatch => [:keep, :replace, :discard]
  }
}

pub data Episode { kind: Kind, first: DayNumber, last: DayNumber } where first <= last

pub fn Episode.size(self) -> Int { @last - @first + 1 }

pub fn Episode.covers(self, date: Int) -> Bool { @first <= date <= @last }

pub fn Episode.overlaps(self, other: Episode) -> Bool {
  @first <= other.last and other.first <= @last
}

// A clog is about the automatic gauge and the other kinds are about the observer's readings, so a
// day may be in one episode of each sort.
pub fn Episode.clashes_with(self, other: Episode) -> Bool {
  (@kind is :clog) == (other.kind is :clog) and @first <= other.last and other.first <= @last
}

pub fn any_clash(these: [Episode], those: [Episode]) -> Bool {
  these.any(one => those.any(other => one.clashes_with(other)))
}

// The episode's days among `all`, which are consecutive, or none if it reaches outside them.
pub fn Episode.days_in(self, all: [Day]) -> [Day]? {
  start = (try all.first()).date
  all.slice(@first - start, @last - start + 1)
}

pub spec fn is_within(all: [Day], date: Int) -> Bool {
  not all.is_empty() and all[0].date <= date <= all[all.size - 1].date
}

// What's left of some episodes without the days in `taken`.
pub fn parts_outside(wholes: [Episode], taken: [Episode]) -> List<Episode> {
  claim every left in result { wholes.any(whole => whole.kind == left.kind) }
  claim every left in result { not taken.any(other => other.overlaps(left)) }
  claim every date: Int {
    any_covers(result, date) == (any_covers(wholes, date) and not any_covers(taken, date))
  }

  var parts = wholes.list()
  for other in taken { parts = cut_out(parts, other) }

  parts
}

pub spec fn any_covers(some_episodes: [Episode], date: Int) -> Bool {
  some_episodes.any(episode => episode.first <= date <= episode.last)
}

fn cut_out(wholes: [Episode], cut: Episode) -> List<Episode> {
  claim every left in result {
    not cut.overlaps(left)
      and wholes.any(
        whole => whole.kind == left.kind and whole.first <= left.first and left.last <= whole.last
      )
  }

  claim every date: Int {
    any_covers(result, date) == (any_covers(wholes, date) and not cut.covers(date))
  }

  var parts = List<Episode>()
  for whole in wholes {
    if whole.first < cut.first {
      parts.push(Episode { ..whole, last: min(whole.last, cut.first - 1) })
    }

    if whole.last > cut.last {
      parts.push(Episode { ..whole, first: max(whole.first, cut.last + 1) })
    }
  }

  parts
}

// An episode that a search has found, with the remedy that the figures point to, if they do.
pub data Finding { episode: Episode, suggestion: Remedy? = none }

pub fn Finding.scope(self) -> Scope { scopes.of_finding(@episode, @suggestion) }
