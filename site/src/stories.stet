// Says in words what the figures of an episode show.
import ./rules/catches
import ./rules/days { Day }
import ./rules/episodes { Kind }
import ./rules/remedies { Remedy }
import ./rules/values { rain_written }
import ./words { date_range, depth, logged, mm, short_date }

pub fn facts(kind: Kind, span: [Day], usual_catch: Int) -> Text {
  match kind {
    :wrong_date | :mismatch => totals(span)
    :lumped => lump(span)
    :clog => catch_in(span, usual_catch)
    :skipped => gap(span)
  }
}

fn totals(span: [Day]) -> Text {
  when = if span.size == 1 {
    "On {short_date(span[0].date)}"
  } else {
    "Over these {span.size} days"
  }

  observer = if span.all(day => day.written is none) { "nothing" } else { mm(rain_written(span)) }
  "{when} the observer wrote {observer}, and the automatic gauge {gauge_total(span)}."
}

fn gauge_total(span: [Day]) -> Text {
  if span.any(day => day.logged() is none) { return "missed some hours" }
  "caught {caught_in(span)}"
}

fn caught_in(span: [Day]) -> Text {
  depth(span.sum(day => Int(day.logged() else 0)), is_floor: span.any(day => day.is_short()))
}

fn lump(span: [Day]) -> Text {
  last = span[span.size - 1]
  written = last.written else return gap(span)
  reading = "The observer wrote {mm(written)} on {short_date(last.date)}."
  if span.any(day => day.logged() is none) {
    return "{reading} The automatic gauge missed some hours, so it can't confirm which days that rain fell on."
  }

  "{reading} The automatic gauge caught {logged(last)} that day, and {caught_in(span)} over all {span.size} days."
}

fn catch_in(span: [Day], usual_catch: Int) -> Text {
  typical = catches.typical(span) else {
    return if catches.ratios(span).is_empty() {
      "There's no wet day here on which both gauges were read."
    } else {
      "The wet days here on which both gauges were read are all short, so the catch isn't known."
    }
  }

  wet_days = catches.whole_ratios(span).size.with_noun("wet day", "wet days")
  "On {wet_days} here, the automatic gauge typically caught {typical}% of what the observer measured. When it's well, it catches about {usual_catch}%."
}

fn gap(span: [Day]) -> Text {
  skipped = span.filter(day => day.written is none)
  if skipped.is_empty() { return "The observer has a reading for each of these days." }
  logged = skipped.count(day => day.automatic is not none)
  coverage = if skipped.size == 1 {
    if logged == 1 { "has all 24 hours of it" } else { "missed some of its hours too" }
  } else {
    "has all 24 hours for {if logged == 0 { "none" } else { "{logged}" }} of them"
  }

  "The observer has no reading for {skipped.size.with_noun("day", "days")}. The automatic gauge {coverage}."
}

// How many hours each day lost. It's empty if they're all whole.
pub fn lost_hours(span: [Day]) -> Text {
  span.chunks_by(day => day.lost_hours()).filter_map(loss_in).join(" ")
}

// These days all lost the same number of hours.
fn loss_in(run: [Day]) -> Text? {
  dates = date_range(run[0].date, run[run.size - 1].date)
  match run[0].lost_hours() {
    0 => none
    24 => "The logger has no hours for {dates}."
    lost =>
      "{dates} lost {lost.with_noun("hour", "hours")}{if run.size > 1 { " each" } else { "" }}."
  }
}

// Why the search suggests a remedy.
pub table reason_for(suggestion: Remedy) -> Str {
  :swap                         => "The first and last entries each fit the other's day."
  :move_earlier                 => "Each reading matches the day before, as if it was entered a day late."
  :move_later                   => "Each reading matches the day after, as if it was entered a day early."
  :spread                       => "It looks as if the gauge wasn't emptied until the last day."
  :scale_gauge or :reject_gauge => "Leaves or insects in the funnel do this."
  else                          => ""
}
