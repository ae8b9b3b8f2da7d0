// What an appointed panelist reads and does.
import drafts
import editing { Draft }
import router
import widgets/dialog
import /share/outcomes { Outcome }
import /src/panel { Brief, Papers }
import /src/records { Reasons }
import ../case/evidence { ExhibitList }
import ../case/papers { PaperText }
import ../case/step { Step }
import ../deadlines { Deadline }
import ../reason_dialog { ReasonDialog }
import ../unsent { HowLongKept }

pub view Sitting(brief: Brief, papers: Papers) {
  var is_withdrawing = false

  <Step title="You're hearing this case" is_yours={true}>
    <p>"The complainant asks for the {papers.remedy.name} of the name."</p>
    if brief.due is some(due) { <p>"Your decision is due by " <Deadline at={due}/> "."</p> }
    <div class="row"><button on.click={@is_withdrawing = true}>"Withdraw"</button></div>
  </Step>
  if @is_withdrawing {
    <ReasonDialog
      title="Withdraw from this case"
      detail="Both sides will be told, and only the case officer why. You can't open the case again."
      accept="Withdraw for good"
      on.close={@is_withdrawing = false}
      on.record={
        await Server.panel.withdraw(brief.id, value)
        router.replace("/")
      }
    />
  }
}

pub view Record(brief: Brief, papers: Papers) {
  <PaperText title="The complaint" author={brief.complainant} paper={papers.complaint}/>
  if papers.response is some(response) and brief.holder is some(holder) {
    <PaperText title="The response" author={holder} paper={response}/>
  } else {
    <p class="muted">"The holder hasn't responded."</p>
  }
  <article class="stack"><h2>"The evidence"</h2><ExhibitList case_id={brief.id}/></article>
}

data Decision { outcome: Outcome, reasons: Reasons }

pub view DecisionForm(id: Str, decisions: List<Outcome>) {
  var draft = Draft<Decision>.blank()

  // Returns whether it was sent.
  fn decide(decision: Decision) -> Bool {
    detail = "{decision.outcome.title}. That closes the case, and can't be changed."
    if not await dialog.confirm("Send your decision?", detail, accept: "Send it") { return false }
    await Server.panel.decide(id, decision.outcome, decision.reasons)
    true
  }

  <form
    class="card full"
    edits={edit @draft}
    key={id}
    on.submit={if await decide(form) { form.reset() }}
  >
    <hgroup><h2>"Your decision"</h2><p>"Everyone in the case will read your reasons."</p></hgroup>
    <fieldset aria-label="Outcome">
      for outcome in decisions {
        <label>
          <input
            type="radio"
            name="outcome"
            value={outcome.name}
            checked={edit @draft.outcome}
            required
          />
          {outcome.title}
        </label>
      }
    </fieldset>
    <div>
      <label>
        "Your reasons" <textarea value={edit @draft.reasons} class="long" required></textarea>
      </label>
      <HowLongKept/>
    </div>
    <drafts.Autosave name="decision"/>
    <footer><button class="primary">"Send the decision"</button></footer>
  </form>
}
