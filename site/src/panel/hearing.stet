// What an appointed panelist reads and does.
import icons
import locale
import router
import widgets/dialog
import /share/outcomes { Outcome }
import /src/panel { Brief, Conclusion, Papers }
import /src/records { Reasons }
import ../case/closing { ReasonsGiven }
import ../case/evidence { ExhibitList }
import ../case/papers { PaperText }
import ../case/step { Step }
import ../deadlines { Deadline }
import ../reason_dialog { ReasonDialog }

pub view Sitting(brief: Brief, papers: Papers) {
  var is_withdrawing = false

  <Step title="You're hearing this case" is_yours={true}>
    <p>"The complainant asks for the {papers.remedy.name} of the name."</p>
    if brief.due is some(due) { <p>"Your decision is due by " <Deadline at={due}/> "."</p> }
    <div class="row"><button on.click={@is_withdrawing = true}>"Withdraw"</button></div>
  </Step>
  if @is_withdrawing {
    <ReasonDialog
      title="Withdraw from this case"
      detail="Both sides will be told, and only the case officer why. You can't open the case again."
      accept="Withdraw for good"
      on.close={@is_withdrawing = false}
      on.record={
        await Server.panel.withdraw(brief.id, value)
        router.replace("/")
      }
    />
  }
}

pub view Concluded(conclusion: Conclusion) {
  <Step title={conclusion.outcome.title} icon={icons.archive}>
    <p class="muted">"This case was closed on {locale.moment_date(conclusion.closed_at)}."</p>
    <ReasonsGiven reasons={conclusion.reasons}/>
  </Step>
}

pub view Record(brief: Brief, papers: Papers) {
  <PaperText title="The complaint" author={brief.complainant} paper={papers.complaint}/>
  if papers.response is some(response) and brief.holder is some(holder) {
    <PaperText title="The response" author={holder} paper={response}/>
  } else {
    <p class="muted">"The holder hasn't responded."</p>
  }
  <article class="stack"><h2>"The evidence"</h2><ExhibitList case_id={brief.id}/></article>
}

pub view DecisionForm(id: Str, decisions: List<Outcome>) {
  fn decide(outcome: Outcome, reasons: Reasons) {
    detail = "{outcome.title}. That closes the case, and can't be changed."
    if await dialog.confirm("Send your decision?", detail, accept: "Send it") {
      await Server.panel.decide(id, outcome, reasons)
    }
  }

  <form class="card full" key={id} on.submit={await decide(form)}>
    <hgroup><h2>"Your decision"</h2><p>"Everyone in the case will read your reasons."</p></hgroup>
    <fieldset name="outcome" aria-label="Outcome">
      for outcome in decisions {
        <label>
          <input type="radio" name="outcome" value={outcome.name} required/>{outcome.title}
        </label>
      }
    </fieldset>
    <div>
      <label>"Your reasons" <textarea name="reasons" class="long" required></textarea></label>
    </div>
    <footer><button class="primary">"Send the decision"</button></footer>
  </form>
}
