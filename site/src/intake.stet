// Records that are being pasted. They're kept here, so that a look at another screen loses nothing.
import widgets/dialog
import ./desk
import ./originals { Originals }
import ./study
import ./views/paste_form { PasteForm }

pub var is_pasting = false
var draft = Originals {}

pub fn begin() {
  // The next records are likely to be from the same station, and written in the same way.
  if not originals.is_example and @draft == Originals {} {
    @draft = Originals { station: originals.texts.station, order: originals.texts.order }
  }

  @is_pasting = true
  desk.show(:records)
}

pub view Intake() {
  <PasteForm draft={edit @draft} on.use={use_draft()} on.cancel={@is_pasting = false}/>
}

action use_draft() {
  skip if running

  if originals.may_have_own() {
    is_sure = await dialog.confirm(
      "Load these in place of the current records?",
      detail: "Your decisions are kept wherever their days still have the same figures.",
      accept: "Load them",
    )
    if not is_sure { return }
  }

  originals.load(replace(edit @draft, Originals {}))
  @is_pasting = false
  desk.start_over(:boundary)
}

pub action remove_records() {
  skip if running

  is_sure = await dialog.confirm(
    "Remove your records and decisions from this browser?",
    detail: "This can't be undone. Files that you've downloaded aren't affected.",
    accept: "Remove them",
    is_destructive: true,
  )
  if not is_sure { return }
  originals.remove()
  study.remove_own_work()
  desk.start_over(:records)
}
