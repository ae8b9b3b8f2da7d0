// Closing a case, and what's shown once it's closed.
import calls
import icons
import locale
import widgets/dialog
import /share/outcomes { Outcome }
import /src/cases { CaseFile }
import /src/handling { Juncture }
import /src/selection { Offer }
import ../profile { FeaturedProfile }
import ./step { Step }

// How a case ended, for its panelist too, who isn't sent the officer's `note`.
pub view Closed(outcome: Outcome, at: Moment, note: Str = "", reasons: Text?, children: view()) {
  <Step title={outcome.title} icon={icons.archive}>
    <p class="muted">"This case was closed on {locale.moment_date(at)}."</p>
    if not note.is_blank() { <p class="written">{note}</p> }
    if reasons is some(text) {
      <h3>"Reasons"</h3>
      <p class="written">{text}</p>
    }
    children()
  </Step>
}

pub view DecidedBy(offer: Offer?) {
  if offer is some(five) and five.appointed is some(seat) {
    <h3>"Decided by"</h3>
    <FeaturedProfile details={five.candidates[seat]}/>
  }
}

pub view CloseButton(case: CaseFile) {
  live decision = calls.deciding_on(Juncture {
    stage: case.stage,
    round: case.offer?.round,
    appointed: case.offer?.appointed,
  })

  var is_open = false

  <button on.click={@is_open = true}>"Close the case"</button>
  if @is_open {
    <dialog.Dialog aria-label="Closing" on.close={@is_open = false}>
      <form key={case.id} on.submit={await Server.handling.close(case.id, @decision.seen, form)}>
        <hgroup>
          <h2>"How did the case end?"</h2>
          <p>"Both sides will be told. A closed case can't be reopened."</p>
        </hgroup>
        <fieldset name="outcome" aria-label="Outcome">
          for outcome in Outcome.all
              if case.decisions_to_enter.has(outcome) or not outcome.is_decision {
            <label>
              <input type="radio" name="outcome" value={outcome.name} required/>{outcome.title}
            </label>
          }
        </fieldset>
        <div><label>"Note to both sides" <textarea name="note"></textarea></label></div>
        <footer>
          <button type="button" on.click={@is_open = false}>"Cancel"</button>
          <button class="danger">"Close it for good"</button>
        </footer>
      </form>
    </dialog.Dialog>
  }
}
