// What a researcher can do about an episode, and the values that each choice gives its days.
import ./amounts { Tenths }
import ./days { Day }
import ./refusals { Obstacle }
import ./shares
import ./values {
  Origin, Value, exact_rain_in, is_dry_on_evidence, is_traceable, observed_rain_in, rain_written,
}

// The last three are verdicts on the automatic gauge, and leave the observer's readings alone.
pub type Remedy =
  | keep
  | swap
  | move_earlier
  | move_later
  | spread
  | spread_evenly
  | spread_lost_hours
  | fill
  | replace
  | discard
  | scale_gauge
  | reject_gauge
  | trust_gauge

// Whether it divides one reading among several days.
pub fn Remedy.is_spread(self) -> Bool {
  // The claims about spreads rely on this, so a slip here mustn't let one of the three off.
  claim result == (self is :spread | :spread_evenly | :spread_lost_hours)

  match self {
    :spread | :spread_evenly | :spread_lost_hours => true
    :keep | :swap | :move_earlier | :move_later | :fill | :replace | :discard => false
    :scale_gauge | :reject_gauge | :trust_gauge => false
  }
}

// Whether a remedy can be chosen for these days.
pub spec fn is_possible(remedy: Remedy, span: [Day]) -> Bool {
  (some(first), some(last)) = (span.first(), span.last()) else return false
  total = last.written else 0
  is_lump = span.size > 1 and span[..span.size - 1].all(day => (day.written else 0) == 0)
  has_figures = span.all(day => day.usable_figure() is not none)
  (figures, is_short) = (span.map(figure_of), span.map(day => day.is_short()))
  match remedy {
    :swap => span.size > 1
    :move_earlier => span.size > 1 and (first.written else 0) == 0
    :move_later => span.size > 1 and total == 0
    :spread => is_lump
      and total > 0
      and has_figures
      and figures.sum() > 0
      and shares.go_around(shares.split(total, figures), is_short)
    :spread_evenly => is_lump and total >= span.size
    :spread_lost_hours => is_lump
      and has_figures
      and span.any(day => day.is_short())
      and total > figures.sum()
      and shares.go_around(shares.top_up(total, figures, span.map(lost_hours_of)), is_short)
    :fill => span.any(
      day => day.written is none and (day.stand_in() is not none or (day.usable_floor() else 0) > 0)
    )
    :replace => span.all(day => day.stand_in() is not none)
    :keep | :discard | :scale_gauge | :reject_gauge | :trust_gauge => true
  }
}

// Whether the value for the day at `i` is the one that the page's wording of a remedy promises.
spec fn is_as_offered(remedy: Remedy, span: [Day], i: Int, value: Value) -> Bool {
  day = span.get(i) else return false
  last = span.size - 1
  match remedy {
    :swap if i == 0 or i == last => value == values.moved_from(span[last - i])
    :move_earlier if i < last => value == values.moved_from(span[i + 1])
    :move_later if i > 0 => value == values.moved_from(span[i - 1])
    :move_earlier | :move_later | :replace => value == values.from_gauge(day)
    :fill if day.written is none => value == values.from_gauge(day)
    :spread => value.origin is :spread and value.source == span[last].date
    :spread_evenly => value.origin is :spread_evenly and value.source == span[last].date
    :spread_lost_hours => value.origin is :spread_lost_hours and value.source == span[last].date
    :discard => value.amount is none
    else => value == values.as_written(day)
  }
}

// The values for an episode's days, one for each. It fails if their figures don't allow the remedy,
// and refusals.stet has the other reasons.
pub fn apply(remedy: Remedy, span: [Day]) -> List<Value> {
  require not span.is_empty()
  claim if succeeds { result.size == span.size }
  claim if succeeds {
    every i, value in result { is_traceable(value, span[i], span) }
  }

  claim if succeeds {
    every i, value in result {
      if value.amount == 0 { is_dry_on_evidence(value, span[i], span) }
    }
  }

  claim if succeeds {
    every i, value in result { values.respects_lost_hours(value, span[i]) }
  }

  // Spread rain adds up to the reading, which was all the rain that was written on these days.
  claim if succeeds and remedy.is_spread() {
    exact_rain_in(result) == span[span.size - 1].written
      and exact_rain_in(result) == rain_written(span)
  }

  // No choice loses or repeats any of the observer's rain, but for those that set it aside.
  claim if succeeds {
    observed_rain_in(result)
      == if remedy is :replace | :discard { 0 } else { values.exact_rain_written(span) }
  }

  claim if succeeds and days.are_consecutive(span) { values.use_no_reading_twice(result) }
  claim if succeeds {
    every i, value in result { is_as_offered(remedy, span, i, value) }
  }

  // A floor never takes the place of a reading that the researcher distrusts.
  claim if succeeds and remedy is :replace { result.all(value => not value.is_floor()) }

  claim succeeds == is_possible(remedy, span)

  match remedy {
    :keep | :scale_gauge | :reject_gauge | :trust_gauge => span.map(values.as_written)
    :swap => swap_ends(span)
    :move_earlier => move_earlier(span)
    :move_later => move_later(span)
    :spread => spread_by_gauge(span)
    :spread_evenly => spread_evenly(span)
    :spread_lost_hours => give_rest_to_lost_hours(span)
    :fill => fill(span)
    :replace => take_from_gauge(span)
    :discard => span.map(values.missing)
  }
}

fn swap_ends(span: [Day]) -> List<Value> {
  claim if succeeds { observed_rain_in(result) == values.exact_rain_written(span) }

  if span.size < 2 { fail Obstacle.one_day }
  last = span.size - 1
  var swapped = span.map(values.as_written)
  swapped[0] = values.moved_from(span[last])
  swapped[last] = values.moved_from(span[0])
  swapped
}

// The move leaves one date with no reading of its own, so the automatic gauge supplies that.
fn move_earlier(span: [Day]) -> List<Value> {
  claim if succeeds { observed_rain_in(result) == values.exact_rain_written(span) }

  if span.size < 2 { fail Obstacle.one_day }
  if span[0].has_written_rain() { fail Obstacle.first_has_rain }
  span[1..].map(values.moved_from) + [values.from_gauge(span[span.size - 1])]
}

fn move_later(span: [Day]) -> List<Value> {
  claim if succeeds { observed_rain_in(result) == values.exact_rain_written(span) }

  if span.size < 2 { fail Obstacle.one_day }
  if span[span.size - 1].has_written_rain() { fail Obstacle.last_has_rain }
  [values.from_gauge(span[0])] + span[..span.size - 1].map(values.moved_from)
}

fn spread_by_gauge(span: [Day]) -> List<Value> {
  total = total_to_spread(span)
  weights = usable_figures(span)
  if weights.sum(weight => Int(weight)) == 0 { fail Obstacle.gauge_was_dry }
  amounts = without_dry_short_days(shares.split(total, weights), span)
  as_shares(amounts, weights, :spread, span[span.size - 1])
}

fn give_rest_to_lost_hours(span: [Day]) -> List<Value> {
  total = total_to_spread(span)
  figures = usable_figures(span)
  if not span.any(day => day.is_short()) { fail Obstacle.no_short_day }
  if total <= figures.sum(figure => Int(figure)) { fail Obstacle.no_rest }
  amounts = without_dry_short_days(shares.top_up(total, figures, span.map(lost_hours_of)), span)
  as_shares(amounts, figures, :spread_lost_hours, span[span.size - 1])
}

fn lost_hours_of(day: Day) -> Tenths { day.lost_hours() }

fn usable_figures(span: [Day]) -> List<Tenths> {
  if span.any(day => day.usable_figure() is none) { fail why_no_gauge(span) }
  span.map(figure_of)
}

fn figure_of(day: Day) -> Tenths { day.usable_figure() else 0 }

// With less than a tenth for each day, some would come out dry on no evidence.
fn spread_evenly(span: [Day]) -> List<Value> {
  total = total_to_spread(span)
  if total < span.size { fail Obstacle.too_little }
  weights = List<Tenths>.filled(span.size, 1)
  as_shares(shares.split(total, weights), weights, :spread_evenly, span[span.size - 1])
}

fn total_to_spread(span: [Day]) -> Tenths {
  claim if succeeds {
    result == span[span.size - 1].written and result == rain_written(span)
  }

  if span.size < 2 { fail Obstacle.one_day }
  if span[..span.size - 1].any(day => day.has_written_rain()) { fail Obstacle.earlier_rain }
  total = span[span.size - 1].written else fail Obstacle.no_total
  if total == 0 { fail Obstacle.no_total }
  total
}

fn without_dry_short_days(amounts: [Tenths], span: [Day]) -> List<Tenths> {
  proved require amounts.size == span.size

  shares.with_no_dry_short_day(amounts, span.map(day => day.is_short())) else fail Obstacle.too_thin
}

fn as_shares(amounts: [Tenths], weights: [Tenths], origin: Origin, read_on: Day) -> List<Value> {
  proved require origin.is_share()
  claim exact_rain_in(result) == amounts.sum() and observed_rain_in(result) == amounts.sum()

  List.filled_by(amounts.size, i => Value {
    amount: amounts[i],
    origin,
    source: read_on.date,
    is_trace: amounts[i] == 0 and weights[i] > 0,
  })
}

fn fill(span: [Day]) -> List<Value> {
  claim if succeeds { observed_rain_in(result) == values.exact_rain_written(span) }

  if span.all(day => day.written is not none) { fail Obstacle.nothing_missing }
  if not span.any(day => day.written is none and values.from_gauge(day).amount is not none) {
    is_dry_floor = span.all(day => day.written is not none or day.usable_floor() == 0)
    fail if is_dry_floor { Obstacle.dry_floor } else { why_no_gauge(span) }
  }

  span.map(day => if day.written is none { values.from_gauge(day) } else { values.as_written(day) })
}

fn take_from_gauge(span: [Day]) -> List<Value> {
  claim if succeeds { observed_rain_in(result) == 0 }

  if span.any(day => day.stand_in() is none) { fail why_no_gauge(span) }
  span.map(values.from_gauge)
}

fn why_no_gauge(span: [Day]) -> Obstacle {
  if span.any(day => day.trust is :suspected) { :clog_is_open } else { :no_gauge }
}
