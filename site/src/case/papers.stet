// What the two sides have written, and the form in which the holder responds.
import drafts
import editing { Draft }
import locale
import widgets/dialog
import /src/cases { CaseFile, Paper }
import /src/complaints
import /src/records { Statement }
import ../unsent { HowLongKept }

pub view Papers(case: CaseFile) {
  <PaperText title="The complaint" author={case.complainant.name} paper={case.complaint}/>
  if case.response is some(response) and case.holder is some(holder) {
    <PaperText title="The response" author={holder.name} paper={response}/>
  } else if case.place is :holder and case.stage is not :closed {
    <ResponseForm case={case}/>
  }
}

pub view PaperText(title: Str, author: Str, paper: Paper) {
  <article class="stack">
    <hgroup>
      <h2>{title}</h2>
      <p>
        "{author}, {locale.date_time(paper.sent_at)} "
        if paper.is_late { <span class="badge warning">"late"</span> }
      </p>
    </hgroup>
    <p class="written">{paper.text}</p>
  </article>
}

view ResponseForm(case: CaseFile) {
  var draft = Draft<Statement>.blank()

  // Returns whether it was sent.
  fn respond(text: Statement) -> Bool {
    detail = "The complainant will read it, and it can't be changed."
    if not await dialog.confirm("Send your response?", detail, accept: "Send it") { return false }
    await Server.complaints.respond(case.id, text)
    true
  }

  <form
    class="card full"
    edits={edit @draft}
    key={case.id}
    on.submit={if await respond(form) { form.reset() }}
  >
    <div>
      <label>"Your response" <textarea value={edit @draft} class="long" required></textarea></label>
      <HowLongKept/>
    </div>
    <drafts.Autosave name="response"/>
    <footer>
      if case.stage is not :responding {
        <small class="warning">
          "The time to respond is over, so this will be marked as late."
        </small>
      }
      <button class.primary={case.stage is :responding}>"Send the response"</button>
    </footer>
  </form>
}
