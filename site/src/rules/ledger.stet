// The researcher's decisions. They're kept apart from the original records, and only refer to them.
import json { Json }
import ./amounts { Tenths }
import ./corrections { Corrections }
import ./days { Day, Partial }
import ./episodes { Episode, any_covers }
import ./remedies { Remedy }
import ./scopes { Scope }

// What the two gauges said about a day when a decision was made. `short` is none unless the day
// was short, and is kept even if a clog made its floor unusable.
pub data Seen {
  written: Tenths?,
  automatic: Tenths?,
  short: Partial? = none,
  usable_floor: Tenths? = none,
}

// `declines_swap` is set when the choice was to keep two entries that the search would have
// swapped.
pub data Decision {
  episode: Episode,
  remedy: Remedy,
  seen: List<Seen>,
  note: Text = "",
  declines_swap: Bool = false,
}

// A *remnant* is some days that a decision settled, and that were left over when its others were
// decided again. It only keeps them listed as lapsed, so it has no figures. Any other decision has
// those of each of its days.
fn Decision.remnant_on(self, days_left: Episode) -> Decision {
  claim result.is_remnant()

  Decision { ..self, episode: days_left, seen: [] }
}

fn Decision.is_remnant(self) -> Bool { @seen.is_empty() }

// The days that it settles.
pub fn Decision.scope(self) -> Scope {
  if @is_remnant() { return scopes.whole(@episode) }
  scopes.of_choice(@episode, @remedy, @seen, @declines_swap)
}

// A decision is known by its episode, so two on the same one clash too.
pub fn Decision.clashes_with(self, other: Decision) -> Bool {
  claim result
    == (@episode == other.episode
      or (@episode.clashes_with(other.episode)
        and any date: Int { @scope().has(date) and other.scope().has(date) }))

  claim if @episode.kind is :clog { result == @episode.clashes_with(other.episode) }

  @episode.clashes_with(other.episode)
    and (@episode == other.episode or @scope().clashes_with(other.scope()))
}

pub fn seen_in(span: [Day]) -> List<Seen> {
  span.map(day => Seen {
    written: day.written,
    automatic: day.stand_in(),
    short: if day.is_short() { day.partial } else { none },
    usable_floor: day.usable_floor(),
  })
}

// Whether the logger still says of a day what it did.
spec fn Seen.matches_gauge(self, day: Day) -> Bool {
  @automatic == day.stand_in()
    and @usable_floor == day.usable_floor()
    and @short?.caught == day.floor()
    and (@short is none or @short?.lost_hours == day.lost_hours())
}

// A decision only stands while the days that it settles have the figures that it was made on. It
// lapses if a new record, another boundary or allowance, or a verdict on a clog changes them, and
// returns if they change back.
// Marking entries as missing takes nothing from the gauge, so that only depends on the entries.
pub fn Decision.stands_on(self, all: [Day]) -> Bool {
  claim result
    == (@episode.days_in(all) is some(now) and @seen.size == now.size and every i, day in now {
      if @scope().has(@episode.first + i) {
        @seen[i].written == day.written and (@remedy is :discard or @seen[i].matches_gauge(day))
      }
    })

  claim if @is_remnant() { not result }

  if @is_remnant() { return false }
  span = @episode.days_in(all) else return false
  if @remedy is :discard {
    return span.map(day => day.written) == @seen.map(seen => seen.written)
  }

  if span.size != @seen.size { return false }
  scope = @scope()
  for i, now in seen_in(span) {
    if scope.has(@episode.first + i) and now != @seen[i] { return false }
  }

  true
}

fn Decision.distrusts_gauge(self) -> Bool { @episode.kind is :clog and @remedy is not :trust_gauge }

fn Decision.parts_outside(self, taken: Decision) -> List<Decision> {
  claim every date: Int {
    if @scope().has(date)
        and not (@episode.clashes_with(taken.episode) and taken.scope().has(date)) {
      result.any(it => it.scope().has(date) and it.episode.kind == @episode.kind)
    }
  }

  if not @clashes_with(taken) { return [self] }
  left = episodes.parts_outside(@scope().stretches(), taken.scope().stretches())
  left.map(days_left => @remnant_on(days_left))
}

// `open_clogs` have had a verdict against the gauge, which was then taken back or forgotten. The
// search may not find them, so they're kept until there's another.
// `remnants` are what's left of the decisions that were replaced in part.
pub type Ledger {
  pub readonly decisions: List<Decision> = [],
  open_clogs: List<Episode> = [],
  pub readonly remnants: List<Decision> = [],
  pub corrections: Corrections = Corrections(),
}
  // No day's reading is decided twice, and nor is its gauge.
  // allow(slow-guard): A person makes each decision by hand, so there are hundreds at most.
  claim every later in 0..@decisions.size {
    every earlier in 0..later { not @decisions[earlier].clashes_with(@decisions[later]) }
  }

pub Ledger is Json

pub fn Ledger.new() -> Ledger { Ledger {} }

// The days that the researcher has called clogged, whatever has become of their figures.
pub fn Ledger.clogs(self) -> List<Episode> { @open_clogs + clogs_in(@decisions) }

fn clogs_in(decisions: [Decision]) -> List<Episode> {
  claim every date: Int {
    any_covers(result, date)
      == decisions.any(it => it.distrusts_gauge() and it.episode.covers(date))
  }

  decisions.filter(decision => decision.distrusts_gauge()).map(decision => decision.episode)
}

// Whether anything is kept about a day's gauge, or else about its reading.
spec fn Ledger.speaks_of(self, date: Int, is_clog: Bool) -> Bool {
  @decisions.any(it => it.scope().has(date) and (it.episode.kind is :clog) == is_clog)
    or @remnants.any(it => it.scope().has(date) and (it.episode.kind is :clog) == is_clog)
}

// The new decision takes the place of any that it clashes with.
pub fn Ledger.settle(edit self, take decision: Decision) {
  claim @decisions.last() == decision
  claim every other in old @decisions { other.clashes_with(decision) or @decisions.has(other) }

  // The other days of a decision that's replaced aren't forgotten.
  claim every date: Int {
    every is_clog: Bool {
      if (old self).speaks_of(date, is_clog) { @speaks_of(date, is_clog) }
    }
  }

  // Only a verdict on a day changes whether it's called clogged.
  claim every date: Int {
    any_covers(@clogs(), date)
      == if decision.episode.kind is :clog and decision.episode.covers(date) {
        decision.remedy is not :trust_gauge
      } else {
        any_covers((old self).clogs(), date)
      }
  }

  replaced = @decisions.filter(other => other.clashes_with(decision))
  @remnants = (@remnants + replaced).flat_map(other => other.parts_outside(decision))
  if decision.episode.kind is :clog {
    @open_clogs = episodes.parts_outside(@open_clogs + clogs_in(replaced), [decision.episode])
  }

  @decisions.retain(other => not other.clashes_with(decision))
  @decisions.push(decision)
}

pub fn Ledger.reopen(edit self, episode: Episode) {
  claim @decisions == (old @decisions).filter(decision => decision.episode != episode)
  claim every date: Int {
    any_covers(@clogs(), date) == any_covers((old self).clogs(), date)
  }

  @open_clogs += clogs_in(@decisions.filter(decision => decision.episode == episode))
  @decisions.retain(decision => decision.episode != episode)
  @remnants.retain(remnant => remnant.episode != episode)
}
