// Where the observer's day ends, and which of the logger's hours that gives it.
import time { DayNumber, TimeOfDay }
import ../rules/boundary { Boundary, Dating, Lead, Stamping }
import ../rules/days { largest_allowance }
import ../study
import ../words
import ./fit_chart { FitChart }
import ./scale { percent }

pub view BoundaryScreen() {
  live wettest = study.found.days.max_by(day => day.automatic else -1)?.date

  <div class="boundary">
    <Settings stated={study.day_boundary}/>
    <div class="stack">
      if @wettest is some(date) { <WorkedDay date={date}/> }
      <FitChart/>
    </div>
  </div>
}

// Every half hour, and the zones that are a quarter off.
const leads: List<Lead> = (List.filled_by(53, i => Lead(i * 30 - 720)) + [345, 525, 765]).sorted()

view Settings(stated: Boundary) {
  reading_time = TimeOfDay.from_ms_since_midnight(stated.reading_time * 60_000)

  <section class="sheet">
    <h2>"The observer's day"</h2>
    <label>
      "The gauge is read at"
      <input
        type="time"
        value={reading_time}
        on.change={study.set_boundary(Boundary {
          ..stated,
          reading_time: value.hour * 60 + value.minute,
        })}
      />
    </label>
    <label>
      "A reading is entered under"
      <select
        value={stated.dating}
        on.change={study.set_boundary(Boundary { ..stated, dating: value })}
      >
        for dating in Dating.all { <option value={dating.name}>{dating.label}</option> }
      </select>
    </label>
    <h2>"The logger's hours"</h2>
    <label>
      "A time stamp marks"
      <select
        value={stated.stamping}
        on.change={study.set_boundary(Boundary { ..stated, stamping: value })}
      >
        for stamping in Stamping.all { <option value={stamping.name}>{stamping.label}</option> }
      </select>
    </label>
    <label>
      "The logger's clock is"
      <select
        value={stated.lead}
        on.change={study.set_boundary(Boundary { ..stated, lead: value })}
      >
        for lead in leads { <option value={lead}>{describe_lead(lead)}</option> }
      </select>
    </label>
    <small class="muted">"A logger on UTC is 5:30 behind an observer in India."</small>
    <LostHours/>
  </section>
}

view LostHours() {
  live whole_days = study.found.days.count(day => day.automatic is not none)
  live short_days = study.found.days.count(day => day.is_short())

  <h2>"Lost hours"</h2>
  <label>
    "Allowance for each day"
    <select value={study.allowance} on.change={study.set_allowance(value)}>
      for hours in 0..=largest_allowance {
        <option value={hours}>{hours.with_noun("hour", "hours")}</option>
      }
    </select>
  </label>
  <p class="day-counts" role="status">
    "{@whole_days.with_noun("whole day", "whole days")} and {@short_days.with_noun("short day", "short days")}"
  </p>
  <small class="muted">
    "A short day lost some hours, but no more than this. It has no total. The sum of its other hours is its floor, which is shown with ≥."
  </small>
}

fn describe_lead(lead: Lead) -> Text {
  if lead == 0 { return "The same as the observer's" }
  side = if lead > 0 { "behind" } else { "ahead of" }
  "{lead.abs() / 60}:{(lead.abs() % 60).zero_pad(2)} {side} the observer's"
}

// The hours that make up one date, with a day's worth on either side of them.
view WorkedDay(date: DayNumber) {
  live first = study.day_boundary.first_hour(date, study.logger.minute)
  live depths = List.filled_by(72, i => study.logger.at(@first - 24 + i))
  live wettest = max(@depths.map(depth => depth else 0).max() else 0, 1000)
  live total = days.total_of(date, study.logger, study.day_boundary)
  live slack = study.day_boundary.slack(study.logger.minute)

  <section class="sheet worked">
    <h2>"How hours become a day"</h2>
    <p>
      "The reading under " <strong>{words.long_date(date)}</strong>
      " is set beside the 24 hours stamped " <strong>{stamp(@first)}</strong>
      " to " <strong>{stamp(@first + 23)}</strong>
      ". Their total is " <strong>{words.depth(@total)}</strong> "."
    </p>
    <div class="hours" role="img" aria-label="Three days of hours, of which the middle 24 count">
      for i, depth in @depths key i {
        <div class="hour" class.counted={24 <= i < 48} class.unreported={depth is none}>
          <div style.height="{percent(depth else 0, @wettest)}%"></div>
          if (@first + i).floor_mod(24) == 0 { <span>{stamp(@first - 24 + i)}</span> }
        </div>
      }
    </div>
    if @slack != 0 {
      <p class="alert">
        "An hour is never cut in two, so the logger's days end {@slack.abs()} minutes {if @slack < 0 { "before" } else { "after" }} the reading."
      </p>
    }
  </section>
}

fn stamp(hour: Int) -> Text {
  minute = hour.floor_mod(24) * 60 + study.logger.minute
  "{words.short_date(hour.floor_div(24))} {words.clock(minute)}"
}
