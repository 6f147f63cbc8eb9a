// Lets the researcher mark an episode that the search missed, or redraw one that it got wrong.
import time { Date }
import widgets/dialog
import ../desk
import ../rules/episodes { Episode, Kind }
import ../rules/refusals
import ../study
import ../words

pub view MarkDialog(start: Episode) {
  var kind = start.kind
  var first: Date? = Date.from_day_number(start.first)
  var last: Date? = Date.from_day_number(start.last)

  live episode = between(@kind, @first, @last)
  live objection = objection_to(@episode)

  <dialog.Dialog aria-label="Mark an episode" on.close={desk.stop_marking()}>
    <form
      on.submit={if @episode is some(marked) and @objection is none { desk.choose_marked(marked) }}
    >
      <h2>"Mark an episode"</h2>
      <label>
        "What happened"
        <select value={edit @kind}>
          for choice in Kind.all { <option value={choice.name}>{choice.label}</option> }
        </select>
      </label>
      <label>"First day" <input type="date" value={edit @first}/></label>
      <label>"Last day" <input type="date" value={edit @last}/></label>
      if @objection is some(message) { <p class="alert warning" role="alert">{message}</p> }
      <footer>
        <button type="button" on.click={desk.stop_marking()}>"Cancel"</button>
        <button class="primary" disabled={@objection is not none}>"Look at these days"</button>
      </footer>
    </form>
  </dialog.Dialog>
}

fn between(kind: Kind, from: Date?, to: Date?) -> Episode? {
  (first, last) = ((try from).day_number(), (try to).day_number())
  if first <= last { Episode { kind, first, last } } else { none }
}

fn objection_to(marked: Episode?) -> Text? {
  episode = marked else return "Give a first day, and a last day that isn't before it."
  all = study.found.days
  if episode.days_in(all) is none {
    return "The record only covers {words.date_range(all[0].date, all[all.size - 1].date)}."
  }

  settled = try refusals.settled_in_way_of(study.found, episode)
  "Some of these days are already settled. Reopen {words.date_range(settled.first, settled.last)} first."
}
