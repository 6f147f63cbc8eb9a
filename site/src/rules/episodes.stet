// A stretch of days on which the two gauges need explaining.
import time { DayNumber }
import ./days { Day }
import ./remedies { Remedy }

pub table Kind | label: Str {
  wrong_date   | "Wrong date"
  lumped       | "Several days as one"
  clog         | "Clogged funnel"
  skipped      | "No reading"
  mismatch     | "Gauges disagree"
}

pub fn Kind.remedies(self) -> List<Remedy> {
  match self {
    :wrong_date => [:swap, :move_earlier, :move_later, :keep]
    :lumped => [:spread, :spread_evenly, :fill, :discard, :keep]
    :clog => [:scale_gauge, :reject_gauge, :trust_gauge]
    :skipped => [:fill, :keep]
    :mismatch => [:keep, :replace, :discard]
  }
}

pub data Episode { kind: Kind, first: DayNumber, last: DayNumber } where first <= last

pub fn Episode.size(self) -> Int { @last - @first + 1 }

pub fn Episode.covers(self, date: Int) -> Bool { @first <= date <= @last }

// A clog is about the automatic gauge and the other kinds are about the observer's readings, so a
// day may be in one episode of each sort.
pub fn Episode.clashes_with(self, other: Episode) -> Bool {
  (@kind is :clog) == (other.kind is :clog) and @first <= other.last and other.first <= @last
}

// The episode's days among `all`, which are consecutive, or none if it reaches outside them.
pub fn Episode.days_in(self, all: [Day]) -> [Day]? {
  start = (try all.first()).date
  all.slice(@first - start, @last - start + 1)
}

// An episode that a search has found, with the remedy that the figures point to, if they do.
pub data Finding { episode: Episode, suggestion: Remedy? = none }
