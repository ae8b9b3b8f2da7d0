// Once the lists have closed: who is named, and then who has been appointed.
import calls
import icons
import widgets/dialog
import /share/ranking { Seat }
import /src/appointments { Nominee }
import /src/cases { CaseFile }
import /src/selection { Offer }
import ../deadlines { Deadline, DeadlineField }
import ../more_time { MoreTimeButton }
import ../profile { FeaturedProfile }
import ../reason_dialog { ReasonDialog }
import ./step { Step }

pub view Choosing(case: CaseFile, offer: Offer) {
  if case.selection is none and offer.last_to_withdraw is some(name) {
    <Step title="{name} has withdrawn">
      <p>"The case officer is finding a replacement from the same lists."</p>
    </Step>
  } else if case.selection is none {
    <Step title="The lists have closed">
      <p>
        "The case officer is checking for conflicts of interest, and will then confirm who hears the case."
      </p>
    </Step>
  } else if case.selection?.pick is some(:named(seat)) {
    <Naming case={case} offer={offer} seat={seat}/>
  } else {
    <Step title="The lists have nobody left" is_yours={true}>
      <p>
        "Everyone has been struck out, has been ruled out or has withdrawn. Offer five new people, and both sides will rank again."
      </p>
      <div class="row">
        <a class="button primary" href="/cases/{case.id}/offer">"Choose a new five"</a>
      </div>
    </Step>
  }
}

view Naming(case: CaseFile, offer: Offer, seat: Seat) {
  live named = offer.candidates[seat]
  live decision = calls.deciding_on(Nominee { round: offer.round, seat })
  live is_replacement = offer.last_to_withdraw is not none
  live answer = case.selection?.asked?.answer
  var is_recording = false

  fn ask(address: Str) {
    detail = "They'll be mailed at {address}, and have 72 hours to answer. The sides aren't told."
    if await dialog.confirm("Ask {@named.name} to hear the case?", detail, accept: "Ask") {
      await Server.appointments.ask(case.id, @decision.seen)
    }
  }

  fn record_no_answer() {
    detail = "They can't be named again in this case. The sides aren't told."
    if await dialog.confirm("Pass over {@named.name}?", detail, accept: "Pass over") {
      await Server.appointments.record_no_answer(case.id, @decision.seen)
    }
  }

  fn confirm() {
    detail = "Both sides will be told."
    if await dialog.confirm("Appoint {@named.name}?", detail, accept: "Appoint") {
      await Server.appointments.confirm(case.id, @decision.seen)
    }
  }

  <Step
    title={match @answer {
      some(:awaited) => "Waiting for an answer"
      some(:overdue) => "The answer is overdue"
      some(:accepted) => "The panelist has accepted"
      none => if @is_replacement {
        "The lists name a replacement"
      } else {
        "The lists name a panelist"
      }
    }}
    is_yours={@answer != :awaited}
  >
    <FeaturedProfile details={@named}/>
    <p>
      if case.selection?.asked is some(asked) {
        match asked.answer {
          :awaited => {
            "They've been asked, and have until " <Deadline at={asked.due}/> "."
          }
          :overdue => {
            "It was due by "
            <Deadline at={asked.due}/>
            ". A late answer counts until you pass them over."
          }
          :accepted => "They've declared that they're independent of both sides."
        }
      } else {
        {why_named(offer)}
      }
    </p>
    <div class="row">
      match (case.selection?.address, @answer) {
        (none, _) | (_, some(:accepted)) => <button class="primary" on.click={await confirm()}>
          "Confirm the appointment"
        </button>
        (some(address), none) => <button class="primary" on.click={await ask(address)}>
          "Ask them"
        </button>
        (_, some(:overdue)) => <button class="primary" on.click={await record_no_answer()}>
          "Pass them over"
        </button>
        (_, some(:awaited)) => {}
      }
      <button on.click={@is_recording = true}>"Record a conflict"</button>
    </div>
    if @is_recording {
      <ReasonDialog
        title="{@named.name} has a conflict of interest"
        detail="They can't be named again in this case. The sides aren't told."
        on.close={@is_recording = false}
        on.record={await Server.appointments.record_conflict(case.id, @decision.seen, value)}
      />
    }
  </Step>
}

fn why_named(offer: Offer) -> Str {
  if offer.complainant_has_sent or offer.holder_has_sent {
    "By the lists, this is the best candidate who is left."
  } else {
    "Neither side sent a list, so the order of the offer decides."
  }
}

pub view Appointed(case: CaseFile, offer: Offer) {
  seat = offer.appointed else return

  <Step title="The panelist" icon={icons.gavel}>
    <FeaturedProfile details={offer.candidates[seat]}/>
    if offer.decision_due is some(due) { <p>"The decision is due by " <Deadline at={due}/> "."</p> }
    if case.place is :officer {
      panelist = Nominee { round: offer.round, seat }
      <div class="row">
        if offer.decision_due is some(due) {
          <PostponeButton id={case.id} panelist={panelist} due={due}/>
        }
        <WithdrawalButton id={case.id} name={offer.candidates[seat].name} panelist={panelist}/>
      </div>
    } else {
      <p class="muted">"If they withdraw, a replacement comes from the same lists."</p>
    }
  </Step>
}

view PostponeButton(id: Str, panelist: Nominee, due: Moment) {
  live decision = calls.deciding_on(panelist)

  <MoreTimeButton
    label="Move the due date"
    dialog_label="Due date"
    title="Give the panelist more time"
    detail="Both sides will be told. The date can't be moved back afterward."
    accept="Move it"
    on.move={await Server.appointments.postpone(id, @decision.seen, value)}
  >
    view field(opened_at) {
      <DeadlineField label="New due date" days={7} from={max(due, opened_at)}/>
    }
  </MoreTimeButton>
}

view WithdrawalButton(id: Str, name: Str, panelist: Nominee) {
  live decision = calls.deciding_on(panelist)
  var is_recording = false

  <button on.click={@is_recording = true}>"Record a withdrawal"</button>
  if @is_recording {
    <ReasonDialog
      title="{name} has withdrawn"
      detail="Both sides will be told, but not why. The same lists name a replacement."
      on.close={@is_recording = false}
      on.record={await Server.appointments.record_withdrawal(id, @decision.seen, value)}
    />
  }
}
