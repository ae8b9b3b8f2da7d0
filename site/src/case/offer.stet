// Before an offer is made, and what the officers see while it's open.
import widgets/dialog
import /src/cases { CaseFile }
import /src/offers
import /src/selection { Offer }
import ../deadlines { Deadline, DeadlineField }
import ../profile { Profile }
import ./step { Step }

pub view Offering(case: CaseFile) {
  if case.place is :officer {
    <Step title="Offer five candidates" is_yours={true}>
      <p>
        if case.response is none { "The holder didn't respond in time. " }
        "Pick five possible panelists for both sides to rank."
      </p>
      <div class="row">
        <a class="button primary" href="/cases/{case.id}/offer">"Choose the five"</a>
      </div>
    </Step>
  } else {
    <Step title="The case officer is choosing five candidates">
      <p>"Both sides will be offered the same five, to strike out and rank in private."</p>
    </Step>
  }
}

pub view WaitingForLists(case: CaseFile, offer: Offer) {
  <Step title="Waiting for the lists">
    <p>
      "They close when both are in, or else at "
      <Deadline at={offer.deadline}/>
      ". No officer can read them, even then."
    </p>
    <Receipts offer={offer}/>
    <ol class="list" aria-label="Candidates">
      for seat, details in offer.candidates key seat {
        <li><span class="numeral">"{seat + 1}"</span><Profile details={details}/></li>
      }
    </ol>
    if case.place is :officer { <ExtendButton id={case.id} deadline={offer.deadline}/> }
  </Step>
}

pub view Receipts(offer: Offer) {
  <div class="row" style.column-gap="1.5rem">
    <Receipt side="complainant" has_sent={offer.complainant_has_sent}/>
    <Receipt side="holder" has_sent={offer.holder_has_sent}/>
  </div>
}

view Receipt(side: Str, has_sent: Bool) {
  if has_sent {
    <span class="status success">"The {side}'s list is in"</span>
  } else {
    <span class="status warning">"The {side} hasn't sent a list"</span>
  }
}

view ExtendButton(id: Str, deadline: Moment) {
  var is_open = false

  <div class="row"><button on.click={@is_open = true}>"Extend the deadline"</button></div>
  if @is_open {
    <dialog.Dialog aria-label="Extension" on.close={@is_open = false}>
      // allow(unchecked-edit): the server only accepts a time that's later than the saved one.
      <form
        key={id}
        on.submit={
          await Server.offers.extend(id, form)
          @is_open = false
        }
      >
        <hgroup>
          <h2>"Give both sides more time"</h2>
          <p>"A deadline can't be moved back afterward."</p>
        </hgroup>
        <DeadlineField label="New deadline" days={2} from={deadline}/>
        <footer>
          <button type="button" on.click={@is_open = false}>"Cancel"</button>
          <button class="primary">"Extend"</button>
        </footer>
      </form>
    </dialog.Dialog>
  }
}
