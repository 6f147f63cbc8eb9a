// Reconciles a hand-read rain gauge with its automatic neighbor. This file is the page's frame.
import site
import widgets/tooltips
import ./originals
import ./views/episodes_screen { EpisodesScreen }

const config = site.Config { base: "./" }

view Page() {
  <div class="page">
    <header class="masthead">
      <div class="inner">
        <hgroup>
          <h1>"Two gauges, one rainfall record"</h1>
          <p>
            "Reconcile a hand-read rain gauge with its hourly neighbor, and account for every day."
          </p>
        </hgroup>
      </div>
    </header>
    <main class="inner">
      if not originals.is_loading { <EpisodesScreen/> }
    </main>
    <tooltips.Tooltips/>
  </div>
}
