// Which of an episode's days a choice deals with. The others are left to be raised, marked and
// settled as any day is. A decision, a finding and a listed episode each give their days as a
// Scope.
import ./episodes { Episode, any_covers }
import ./ledger { Seen }
import ./remedies { Remedy }

// `blanks` are the days that were seen to have no reading. In "Several days as one", they take in
// the reading that might have held them too.
type Part = whole | ends | blanks(seen: [Seen])

pub type Scope { episode: Episode, part: Part }

pub fn whole(episode: Episode) -> Scope { Scope { episode, part: :whole } }

// `seen` has the days' figures when the choice was made. A verdict on a clog is about every day.
pub fn of_choice(episode: Episode, remedy: Remedy, seen: [Seen], is_swap_declined: Bool) -> Scope {
  part: Part = match remedy {
    _ if episode.kind is :clog => :whole
    :swap => :ends
    :keep if is_swap_declined => :ends
    :fill => :blanks(seen)
    else => :whole
  }

  Scope { episode, part }
}

// A search only suggests a fill for a run of blanks, so that's about the whole episode.
pub fn of_finding(episode: Episode, suggestion: Remedy?) -> Scope {
  Scope { episode, part: if suggestion == Remedy.swap { :ends } else { :whole } }
}

// Keeping the entries answers what the search raised, so it deals with the same days.
pub fn declines_swap(remedy: Remedy, suggestion: Remedy?) -> Bool {
  remedy is :keep and suggestion == Remedy.swap
}

// The days that have to be free for an episode to be marked by hand, before anything is chosen. A
// wrong date may yet be swapped across days that are settled.
pub fn to_mark(episode: Episode) -> Scope {
  Scope { episode, part: if episode.kind is :wrong_date { :ends } else { :whole } }
}

pub fn Scope.has(self, date: Int) -> Bool {
  @episode.covers(date) and match @part {
    :whole => true
    :ends => date == @episode.first or date == @episode.last
    :blanks(seen) => seen.get(date - @episode.first)?.written is none
      or (@episode.kind is :lumped and date == @episode.last)
  }
}

// The same days, as runs.
pub fn Scope.stretches(self) -> List<Episode> {
  claim every run in result { run.kind == @episode.kind }
  claim every date: Int { any_covers(result, date) == @has(date) }

  if @part is :whole { return [@episode] }
  var runs = List<Episode>(), first = Int(@episode.first)
  for date in @episode.first..=@episode.last {
    // The runs so far have its days before `first`, and one that's unfinished has the rest.
    invariant first <= date and (first == date or @has(date))
    invariant every day: Int { any_covers(runs, day) == (day < first and @has(day)) }
    invariant every day in first..date { @has(day) }

    if @has(date) and @has(date + 1) { continue }
    if @has(date) {
      runs.push(Episode { kind: @episode.kind, first, last: date })
    }

    first = date + 1
  }

  runs
}

// A day may be in one scope about the gauge, and in one about the observer's readings.
pub fn Scope.clashes_with(self, other: Scope) -> Bool {
  claim result
    == (@episode.clashes_with(other.episode) and any date: Int { @has(date) and other.has(date) })

  if not @episode.clashes_with(other.episode) { return false }
  for date in @episode.first..=@episode.last {
    if @has(date) and other.has(date) { return true }
  }

  false
}

// Whether the episode's middle day is left to others, as it is between the dates of a swap, or
// where a fill goes around a reading.
pub fn Scope.is_hollow(self) -> Bool { not @has(@episode.first + @episode.size() / 2) }
