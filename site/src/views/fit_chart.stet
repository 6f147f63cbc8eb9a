// How far apart the gauges are for each hour at which the observer's day might end.
import ../rules/boundary { Boundary, Dating }
import ../rules/fit { Trial }
import ../study
import ../words
import ./scale { percent }

pub view FitChart() {
  live widest = max(study.trials.map(trial => trial.gap else 0).max() else 0, 1)
  live stated = study.trials.first_where(trial => trial.boundary == study.day_boundary)

  <section class="sheet fit">
    <header>
      <h2>"Is that the right boundary?"</h2>
      <div class="legend">
        <span class="keyed" data-tone="observer">"As it's set"</span>
        if study.better_boundary is not none {
          <span class="keyed" data-tone="spread">"Closest"</span>
        }
      </div>
    </header>
    if @stated?.gap is some(gap) {
      <p class="gap">
        "As it's set, the gauges differ by " <strong>"{hundredths(gap)} mm a day"</strong>
        " on average. Each bar tries another reading time, and a shorter bar is a closer match."
      </p>
      <div class="datings">
        for dating in Dating.all {
          <figure>
            <div class="bars">
              for trial in study.trials if trial.boundary.dating == dating key trial.boundary {
                <Bar trial={trial} widest={@widest}/>
              }
            </div>
            <figcaption>{dating.label}</figcaption>
          </figure>
        }
      </div>
      if study.better_boundary is none {
        <p class="alert success">"No other hour fits clearly better."</p>
      }
    } else {
      <p class="muted">"The gauges share too few days to tell."</p>
    }
  </section>
}

view Bar(trial: Trial, widest: Int) {
  time = trial.boundary.reading_time
  result = if trial.gap is some(gap) { "{hundredths(gap)} mm a day" } else { "too few days" }

  <div
    class="trial"
    class.stated={trial.boundary == study.day_boundary}
    class.better={trial == study.better_boundary}
    data-tip="{words.clock(time)}: {result}"
  >
    <div style.height="{percent(trial.gap else 0, widest)}%"></div>
    if time / 60 % 6 == 0 { <span>{words.clock(time)}</span> }
  </div>
}

// A wrong boundary makes false episodes and wrong shares, so every screen shows this.
pub view BoundaryAdvice() {
  better = study.better_boundary?.boundary else return

  <div class="notice advice" data-tone="clog" role="status">
    <p>
      "The gauges agree better if the reading is taken at {words.clock(better.reading_time)}, and entered under {better.dating.label.lower_ascii()}. If that can't be right, check the logger's clock."
    </p>
    <button class="small" on.click={study.set_boundary(better)}>"Use that boundary"</button>
  </div>
}

fn hundredths(gap: Int) -> Text { "{gap / 100}.{(gap % 100).zero_pad(2)}" }
