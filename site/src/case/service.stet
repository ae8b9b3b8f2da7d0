// Taking a case, serving the complaint on the holder, and waiting for their response.
import calls
import widgets/dialog
import /src/cases { CaseFile }
import /src/handling
import ../deadlines { Deadline, DeadlineField }
import ../layout { EmailField, Field }
import ./step { Step }

pub view Serving(case: CaseFile) {
  if case.place is :officer {
    <Step title="Serve the complaint" is_yours={true}>
      <p>
        "Ask the registrar who holds {case.domain}. Whoever has the address that you enter can read this case and answer for the holder."
      </p>
      <ServiceForm case={case}/>
    </Step>
  } else if case.officer is none {
    <Step title="Waiting for a case officer" is_yours={case.place is :colleague}>
      <p>"An officer will take the case, find out who holds the name, and serve the complaint."</p>
      if case.place is :colleague { <div class="row"><TakeButton case={case}/></div> }
    </Step>
  } else {
    <Step title="Waiting to be served">
      <p>
        "The case officer is finding out who holds the name, and will then serve the complaint."
      </p>
    </Step>
  }
}

pub view TakeButton(case: CaseFile) {
  live decision = calls.deciding_on(case.officer?.email)

  <button
    class.primary={case.officer is none}
    on.click={
      if case.officer is some(officer) {
        question = "Take this case from {officer.name}?"
        if not await dialog.confirm(question, "Both sides will see that.", accept: "Take it") {
          return
        }
      }

      await Server.handling.take_case(case.id, @decision.seen)
    }
  >
    "Take this case"
  </button>
}

pub view Responding(case: CaseFile) {
  due = case.response_due else return

  if case.place is :holder {
    <Step title="Respond to the complaint" is_yours={true}>
      <p>"Read it below, and send your response by " <Deadline at={due}/> "."</p>
      <p class="muted">"After that the case goes on, with or without it."</p>
    </Step>
  } else {
    <Step title="Waiting for the holder's response">
      <p>"It's due by " <Deadline at={due}/> "."</p>
    </Step>
  }
}

// For a complaint that went to the wrong address, or a holder who needs more time.
pub view ServeAgainButton(case: CaseFile) {
  var is_open = false

  <button on.click={@is_open = true}>"Serve again"</button>
  if @is_open {
    <dialog.Dialog aria-label="Serving again" on.close={@is_open = false}>
      <h2>"Serve again"</h2>
      <p class="muted">
        "Correct the holder, or give them more time. They get at least 24 hours, and the time to respond can't be brought forward. An address that you replace can no longer open the case."
      </p>
      <ServiceForm case={case} on.served={@is_open = false}>
        <button type="button" on.click={@is_open = false}>"Cancel"</button>
      </ServiceForm>
    </dialog.Dialog>
  }
}

view ServiceForm(case: CaseFile, on.served, children: view()) {
  live decision = calls.deciding_on(case.holder?.email)

  // allow(unchecked-edit): the server refuses this if the address has changed since it was shown.
  <form
    class="full"
    key={case.id}
    on.submit={
      await Server.handling.serve(case.id, @decision.seen, form)
      on.served()
    }
  >
    <div class="columns">
      <Field
        label="Holder's name"
        name="name"
        value={case.holder?.name else ""}
        required
        autocomplete="off"
      />
      <EmailField
        label="Holder's email"
        name="email"
        value={case.holder?.email else ""}
        required
        autocomplete="off"
      />
      <DeadlineField label="Response due" days={20} earliest={case.response_due}/>
    </div>
    <footer>children() <button class="primary">"Serve the complaint"</button></footer>
  </form>
}
