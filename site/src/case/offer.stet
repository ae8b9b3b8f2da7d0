// Before an offer is made, and what the officers see while it's open.
import /src/cases { CaseFile }
import /src/offers
import /src/selection { Offer }
import ../deadlines { Deadline, DeadlineField }
import ../more_time { MoreTimeButton }
import ../profile { Profile }
import ./step { Step }

pub view Offering(case: CaseFile) {
  if case.place is :officer {
    <Step title="Offer five candidates" is_yours={true}>
      <p>
        if case.response is none { "The holder didn't respond in time. " }
        "Pick five possible panelists for both sides to rank."
      </p>
      <div class="row">
        <a class="button primary" href="/cases/{case.id}/offer">"Choose the five"</a>
      </div>
    </Step>
  } else {
    <Step title="The case officer is choosing five candidates">
      <p>"Both sides will be offered the same five, to strike out and rank in private."</p>
    </Step>
  }
}

pub view WaitingForLists(case: CaseFile, offer: Offer) {
  <Step title="Waiting for the lists">
    <p>
      "They close when both are in, or else at "
      <Deadline at={offer.deadline}/>
      ". No officer can read them, even then."
    </p>
    <Receipts offer={offer}/>
    <ol class="list" aria-label="Candidates">
      for seat, details in offer.candidates key seat {
        <li><span class="numeral">"{seat + 1}"</span><Profile details={details}/></li>
      }
    </ol>
    if case.place is :officer {
      <div class="row">
        <MoreTimeButton
          label="Extend the deadline"
          dialog_label="Extension"
          title="Give both sides more time"
          detail="A deadline can't be moved back afterward."
          accept="Extend"
          on.move={await Server.offers.extend(case.id, value)}
        >
          view field(_) {
            <DeadlineField label="New deadline" days={2} from={offer.deadline}/>
          }
        </MoreTimeButton>
      </div>
    }
  </Step>
}

pub view Receipts(offer: Offer) {
  <div class="row" style.column-gap="1.5rem">
    <Receipt side="complainant" has_sent={offer.complainant_has_sent}/>
    <Receipt side="holder" has_sent={offer.holder_has_sent}/>
  </div>
}

view Receipt(side: Str, has_sent: Bool) {
  if has_sent {
    <span class="status success">"The {side}'s list is in"</span>
  } else {
    <span class="status warning">"The {side} hasn't sent a list"</span>
  }
}
