// Closing a case, and what's shown once it's closed.
import calls
import icons
import locale
import widgets/dialog
import /share/outcomes { Outcome }
import /src/cases { CaseFile, Ending }
import /src/handling { Juncture }
import ../profile { FeaturedProfile }
import ./step { Step }

pub view Closed(case: CaseFile, ending: Ending) {
  <Step title={ending.outcome.title} icon={icons.archive}>
    <p class="muted">"This case was closed on {locale.moment_date(ending.closed_at)}."</p>
    if not ending.note.is_blank() { <p class="written">{ending.note}</p> }
    <ReasonsGiven reasons={ending.reasons}/>
    if ending.outcome.is_decision and case.offer is some(offer) and offer.appointed is some(seat) {
      <h3>"Decided by"</h3>
      <FeaturedProfile details={offer.candidates[seat]}/>
    }
  </Step>
}

pub view ReasonsGiven(reasons: Text?) {
  text = reasons else return

  <h3>"Reasons"</h3>
  <p class="written">{text}</p>
}

pub view CloseButton(case: CaseFile) {
  live decision = calls.deciding_on(Juncture {
    stage: case.stage,
    round: case.offer?.round,
    appointed: case.offer?.appointed,
  })

  var is_open = false

  <button on.click={@is_open = true}>"Close the case"</button>
  if @is_open {
    <dialog.Dialog aria-label="Closing" on.close={@is_open = false}>
      <form key={case.id} on.submit={await Server.handling.close(case.id, @decision.seen, form)}>
        <hgroup>
          <h2>"How did the case end?"</h2>
          <p>"Both sides will be told. A closed case can't be reopened."</p>
        </hgroup>
        <fieldset name="outcome" aria-label="Outcome">
          for outcome in Outcome.all
              if case.decisions_to_enter.has(outcome) or not outcome.is_decision {
            <label>
              <input type="radio" name="outcome" value={outcome.name} required/>{outcome.title}
            </label>
          }
        </fieldset>
        <div><label>"Note to both sides" <textarea name="note"></textarea></label></div>
        <footer>
          <button type="button" on.click={@is_open = false}>"Cancel"</button>
          <button class="danger">"Close it for good"</button>
        </footer>
      </form>
    </dialog.Dialog>
  }
}
