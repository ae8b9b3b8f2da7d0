// What an appointed panelist reads and does.
import icons
import locale
import router
import /src/panel { Brief, Conclusion, Papers }
import ../case/evidence { ExhibitList }
import ../case/papers { PaperText }
import ../case/step { Step }
import ../deadlines { Deadline }
import ../reason_dialog { ReasonDialog }

pub view Sitting(brief: Brief, papers: Papers) {
  var is_withdrawing = false

  <Step title="You're hearing this case" is_yours={true}>
    <p>"The complainant asks for the {papers.remedy.name} of the name."</p>
    if brief.due is some(due) { <p>"Your decision is due by " <Deadline at={due}/> "."</p> }
    <div class="row"><button on.click={@is_withdrawing = true}>"Withdraw"</button></div>
  </Step>
  if @is_withdrawing {
    <ReasonDialog
      title="Withdraw from this case"
      detail="Both sides will be told, and only the case officer why. You can't open the case again."
      accept="Withdraw for good"
      on.close={@is_withdrawing = false}
      on.record={
        await Server.panel.withdraw(brief.id, value)
        router.replace("/")
      }
    />
  }
}

pub view Concluded(conclusion: Conclusion) {
  <Step title={conclusion.outcome.title} icon={icons.archive}>
    <p class="muted">"This case was closed on {locale.moment_date(conclusion.closed_at)}."</p>
  </Step>
}

pub view Record(brief: Brief, papers: Papers) {
  <PaperText title="The complaint" author={brief.complainant} paper={papers.complaint}/>
  if papers.response is some(response) and brief.holder is some(holder) {
    <PaperText title="The response" author={holder} paper={response}/>
  } else {
    <p class="muted">"The holder hasn't responded."</p>
  }
  <article class="stack"><h2>"The evidence"</h2><ExhibitList case_id={brief.id}/></article>
}
