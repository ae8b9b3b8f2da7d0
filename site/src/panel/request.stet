// A panelist who has been asked accepts or declines.
import router
import /src/panel { Brief }
import ../case/step { Step }
import ../deadlines { Deadline }
import ../reason_dialog { ReasonDialog }

pub view Answering(brief: Brief) {
  var is_declining = false

  if brief.due is some(due) {
    <Step title="Will you hear this case?" is_yours={true}>
      <p>
        "Please answer by " <Deadline at={due}/> ". You can read the papers once you're appointed."
      </p>
      <form class="full" key={brief.id} on.submit={await Server.panel.accept(brief.id, form)}>
        <div>
          <label>
            <input type="checkbox" name="is_independent" required/>
            "I declare that I'm independent of both sides"
          </label>
        </div>
        <div class="row">
          <button class="primary">"Accept"</button>
          <button type="button" on.click={@is_declining = true}>"Decline"</button>
        </div>
      </form>
    </Step>
  } else {
    <Step title="You've accepted">
      <p>
        "You'll be mailed when the case officer confirms your appointment. Until then, you can still decline."
      </p>
      <div class="row"><button on.click={@is_declining = true}>"Decline"</button></div>
    </Step>
  }
  if @is_declining {
    <ReasonDialog
      title="Decline this case"
      detail="Only the case officer is told. You won't be asked again in this case."
      accept="Decline the case"
      on.close={@is_declining = false}
      on.record={
        await Server.panel.decline(brief.id, value)
        router.replace("/")
      }
    />
  }
}
