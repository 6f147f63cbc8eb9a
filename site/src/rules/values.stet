// A value of the reconciled record, and where it came from.
import time { DayNumber }
import ./amounts { Tenths }
import ./days { Day }

pub table Origin    | label: Str {
  observer          | "As written"
  moved             | "Moved"
  spread            | "Spread by gauge"
  spread_evenly     | "Spread evenly"
  spread_lost_hours | "Rest to lost hours"
  automatic         | "Automatic"
  scaled            | "Automatic, scaled"
  at_least          | "At least (≥)"
  corrected         | "Corrected"
  missing           | "Missing"
}

pub spec fn Origin.is_share(self) -> Bool { self is :spread | :spread_evenly | :spread_lost_hours }

// `source` is the date in the original record that the amount comes from.
pub data Value { amount: Tenths?, origin: Origin, source: DayNumber, is_trace: Bool = false }

pub fn Value.is_floor(self) -> Bool { @origin is :at_least }

pub fn missing(day: Day) -> Value { Value { amount: none, origin: :missing, source: day.date } }

pub fn as_written(day: Day) -> Value { reading_of(day, :observer) }

pub fn moved_from(day: Day) -> Value { reading_of(day, :moved) }

fn reading_of(day: Day, origin: Origin) -> Value {
  claim result.amount == day.written and result.source == day.date

  amount = day.written else return missing(day)
  Value { amount, origin, source: day.date, is_trace: day.is_trace }
}

// A floor of 0.0 says nothing, since the rain may all have fallen in the lost hours.
pub fn from_gauge(day: Day) -> Value {
  claim result.is_floor() == ((day.usable_floor() else 0) > 0)
  claim result.amount == if result.is_floor() { day.floor() } else { day.stand_in() }

  if day.usable_floor() is some(floor) and floor > 0 {
    return Value { amount: floor, origin: :at_least, source: day.date }
  }

  amount = day.stand_in() else return missing(day)
  Value { amount, origin: if day.trust is :sound { :automatic } else { :scaled }, source: day.date }
}

// A day's correction takes the place of whatever else it would have.
pub fn corrected(day: Day) -> Value? {
  typed = try day.correction?.depth
  Value { amount: typed.amount(), origin: :corrected, source: day.date, is_trace: typed is :trace }
}

// Whether the originals, or a correction, bear out the origin that `day`'s value names.
pub spec fn is_traceable(value: Value, day: Day, all: [Day]) -> Bool {
  amount = value.amount else return value.origin is :missing
  match value.origin {
    :observer => value.source == day.date and day.written == amount
    :moved => any other in all { other.date == value.source and other.written == amount }
    :spread | :spread_lost_hours if day.usable_figure() is none => false
    :spread | :spread_evenly | :spread_lost_hours => any other in all {
      other.date == value.source and other.written is some(total) and amount <= total
    }
    :automatic => value.source == day.date and day.trust is :sound and day.automatic == amount
    :scaled => value.source == day.date and day.trust is :scaled(_) and day.stand_in() == amount
    :at_least =>
      value.source == day.date and day.trust is :sound and day.floor() == amount and amount > 0
    :corrected => value.source == day.date and day.correction?.depth.amount() == amount
    :missing => false
  }
}

// Whether somebody measured what a dry value says. It takes an observer's 0.0, or 24 dry hours from
// a gauge that's above suspicion. A share that's too small to show isn't dry, so it's a trace.
pub spec fn is_dry_on_evidence(value: Value, day: Day, all: [Day]) -> Bool {
  (any other in all { other.date == value.source and other.written == 0 })
    or (day.automatic == 0 and day.trust is :sound)
    or (value.origin is :spread and value.is_trace and (day.stand_in() else 0) > 0)
}

// Whether a value makes no more of a day than the logger knows. If it lost any hour, the day has no
// total from it, and is dry only on the observer's word.
pub spec fn respects_lost_hours(value: Value, day: Day) -> Bool {
  day.automatic is not none
    or (value.origin is not :automatic | :scaled
      and (value.amount != 0 or value.origin is :observer | :moved))
}

// The rain in some values. Missing ones add nothing, so show it only beside a count of those.
pub fn rain_in(values: [Value]) -> Int { values.sum(value => Int(value.amount else 0)) }

pub fn rain_written(all: [Day]) -> Int { all.sum(day => Int(day.written else 0)) }

// The same two sums for claims about a whole record, where they can't overflow.
pub spec fn exact_rain_in(values: [Value]) -> Int { values.sum(value => Int(value.amount else 0)) }

pub spec fn exact_rain_written(all: [Day]) -> Int { all.sum(day => Int(day.written else 0)) }

// The part of the rain that comes from the observer's readings.
pub spec fn observed_rain_in(values: [Value]) -> Int { values.sum(observed_rain_of) }

pub spec fn observed_rain_of(value: Value) -> Int {
  if value.origin is :automatic | :scaled | :at_least | :corrected {
    0
  } else {
    Int(value.amount else 0)
  }
}

pub spec fn is_observed(value: Value) -> Bool {
  value.origin is :observer | :moved or value.origin.is_share()
}

// Whether no reading of the observer's is behind two values, unless they're both shares of it.
pub spec fn use_no_reading_twice(values: [Value]) -> Bool {
  every later in 0..values.size {
    every earlier in 0..later {
      (one, other) = (values[earlier], values[later])
      if is_observed(one) and is_observed(other) and one.source == other.source {
        one.origin.is_share() and other.origin == one.origin
      }
    }
  }
}
