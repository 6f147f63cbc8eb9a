// The choices for an open episode, and the record of a settled one.
import icons { Icon }
import ../choices
import ../desk
import ../rules/days { Day }
import ../rules/items { Item }
import ../rules/ledger { Decision }
import ../rules/refusals
import ../rules/remedies { Remedy }
import ../study

pub view DecisionForm(item: Item, span: [Day], picked: Remedy?, on.pick: Remedy) {
  <form on.submit={if picked is some(remedy) { desk.settle(item.episode, remedy) }}>
    <fieldset>
      <legend>"How should this be settled?"</legend>
      <div class="choices">
        for remedy in item.episode.kind.remedies(span) {
          <Choice
            item={item}
            span={span}
            remedy={remedy}
            is_picked={picked == remedy}
            on.pick={on.pick(remedy)}
          />
        }
      </div>
    </fieldset>
    <div class="finish">
      <input
        aria-label="Note"
        placeholder="A note for the export (optional)"
        value={desk.note_on(item.episode)}
        on.input={desk.write_note(item.episode, value)}
      />
      <button class="primary" disabled={picked is none}><Icon name={icons.check}/>"Settle"</button>
    </div>
  </form>
}

view Choice(item: Item, span: [Day], remedy: Remedy, is_picked: Bool, on.pick) {
  kind = item.episode.kind
  obstacle = refusals.to_choice(study.found, item.episode, remedy)

  <label class="choice">
    <input
      type="radio"
      name="remedy"
      aria-label={choices.title(kind, remedy)}
      checked={is_picked}
      disabled={obstacle is not none}
      on.change={on.pick()}
    />
    <span>
      <strong>{choices.title(kind, remedy)}</strong>
      if item.suggestion == remedy { <em>"Suggested"</em> }
      <small>{obstacle?.message else choices.effect(kind, remedy)}</small>
      if obstacle?.is_for_own_days() == true
          and refusals.allowance_to_open(remedy, span) is some(hours) {
        <small class="hint">
          "A larger allowance would open this. Allow {hours.with_noun("hour", "hours")} on Day boundary."
        </small>
      }
    </span>
  </label>
}

pub view Verdict(decision: Decision) {
  kind = decision.episode.kind

  <div class="verdict">
    <Icon name={icons.circle_check}/>
    <div>
      <strong>"Settled: {choices.title(kind, decision.remedy)}"</strong>
      <small>{choices.effect(kind, decision.remedy)}</small>
      if not decision.note.is_empty() { <q>{decision.note}</q> }
    </div>
    <button on.click={desk.reopen(decision)}>"Reopen"</button>
  </div>
}

pub view CorrectedVerdict() {
  <div class="verdict">
    <Icon name={icons.circle_check}/>
    <div>
      <strong>"Settled: Corrected"</strong>
      <small>"You've typed a figure for every day here. Taking one back opens this again."</small>
    </div>
    <button on.click={desk.show(:series)}>"See the daily record"</button>
  </div>
}
