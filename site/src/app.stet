// Reconciles a hand-read rain gauge with its automatic neighbor. This file is the page's frame.
import icons { Icon }
import site
import widgets/dialog
import widgets/shortcuts
import widgets/tabs
import widgets/tooltips
import ./desk { Screen }
import ./intake
import ./keys
import ./originals
import ./study
import ./views/boundary_screen { BoundaryScreen }
import ./views/episodes_screen { EpisodesScreen }
import ./views/fit_chart { BoundaryAdvice }
import ./views/notices { ExampleNotice, LapsedNotice, UnreadableNotice, UnsavedNotice }
import ./views/records_screen { RecordsScreen }
import ./views/series_screen { SeriesScreen }

const config = site.Config { base: "./" }

// The researcher's records are never removed or replaced without a yes.
claim before originals.remove() { dialog.confirm returned true }

claim before originals.load(_) {
  dialog.confirm returned true or originals.may_have_own returned false
}

// Only these two actions do either, so settling, undoing and a new boundary leave the texts alone.
claim never uses originals.load except [intake.use_draft]
claim never uses originals.remove except [intake.remove_records]

view Page() {
  var listener = shortcuts.Listener()

  <div on.keydown={if @listener.press(event, keys.commands) is some(id) { keys.run(id) }}>
    <header class="masthead">
      <div class="inner">
        <hgroup>
          <h1>"Two gauges, one rainfall record"</h1>
          <p>
            "Reconcile a hand-read rain gauge with its hourly neighbor, and account for every day."
          </p>
        </hgroup>
        <nav>
          <tabs.Tabs
            id="screens"
            aria-label="Steps"
            items={Screen.all}
            selected={desk.screen}
            on.select={desk.show(value)}
          >
            view label(screen) { {screen.label} }
          </tabs.Tabs>
          <UndoButtons/>
        </nav>
      </div>
    </header>
    <main class="inner">
      if not originals.is_loading { <Screens/> }
    </main>
    <dialog.ConfirmDialog/>
    <tooltips.Tooltips/>
  </div>
}

view Screens() {
  <UnsavedNotice/>
  <UnreadableNotice/>
  <ExampleNotice/>
  <BoundaryAdvice/>
  <LapsedNotice/>
  <tabs.Panel id="screens" class="screen">
    match desk.screen {
      :records => <RecordsScreen/>
      _ if study.found.days.is_empty() => <NoDays/>
      :boundary => <BoundaryScreen/>
      :episodes => <EpisodesScreen/>
      :series => <SeriesScreen/>
    }
  </tabs.Panel>
}

// The paste form refuses such records, but saved ones may have been let in by earlier rules.
view NoDays() {
  <section class="sheet">
    <h2>"No day can be read from these records"</h2>
    <p class="muted">"The Records tab lists the lines that can't be used."</p>
  </section>
}

view UndoButtons() {
  <div class="history">
    <button
      class="ghost icon"
      aria-label="Undo"
      data-tip="Undo"
      disabled={not study.can_undo}
      on.click={desk.undo()}
    >
      <Icon name={icons.undo_2}/>
    </button>
    <button
      class="ghost icon"
      aria-label="Redo"
      data-tip="Redo"
      disabled={not study.can_redo}
      on.click={desk.redo()}
    >
      <Icon name={icons.redo_2}/>
    </button>
  </div>
}
