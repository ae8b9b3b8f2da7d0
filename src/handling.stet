// What an officer does to a case, apart from finding it a panelist.
import calls { Seen }
import server/backend { Tx, User }
import ../share/outcomes { Outcome }
import ../share/ranking { Seat }
import ../share/stages { Stage }
import ./access
import ./addresses { Address }
import ./changes
import ./progress
import ./records { Case, Closing, Name, Note, Person, Service }
import ./state { State }

// `seen` is the address of the officer whom the page showed, so that nobody takes a colleague's
// case unawares.
export mutation take_case(user: User, edit db: State, edit tx: Tx, id: Text, seen: Seen<Text?>) {
  var case = access.case_to_take(db, user, id)
  seen.check_unchanged(
    case.officer.map(it => Text(it.email)),
    "Another officer has just taken this case.",
  )
  officer = access.person(db, user)
  if case.officer?.email == officer.email { return }
  case.officer = officer

  // An officer can change their name to a colleague's, but not their address.
  changes.save(edit db, edit tx, id, case, :taken("{officer.name} ({officer.email})"))
}

// Names the holder. Serving again corrects a wrong address, and `seen` is the one that it replaces.
export mutation serve(
  user: User,
  edit db: State,
  edit tx: Tx,
  id: Text,
  seen: Seen<Text?>,
  name: Name,
  email: Text,
  deadline: Moment,
) {
  var case = access.case_to_handle(db, user, id)
  seen.check_unchanged(case.service.map(it => Text(it.holder.email)))
  if not may_serve(db, id, case) {
    fail calls.invalid("It's too late to change the holder, who already has a part in the case.")
  }

  holder = Person { name, email: addresses.to_save(db, email, but_case: id) }
  check_holder(case, holder.email)
  check_can_get_in(db, tx, holder.email)
  check_can_get_in(db, tx, case.complaint.complainant.email)
  progress.check_gives_a_day(deadline, tx.now)
  if case.service is some(earlier) and deadline < earlier.response_due {
    fail calls.invalid("Serving again can't bring the time to respond forward.", field: "deadline")
  }

  case.service = Service { holder, response_due: deadline }
  changes.save(edit db, edit tx, id, case, :served(deadline))
}

pub fn may_serve(db: State, id: Str, case: Case) -> Bool {
  case.closing is none and case.round is none and not db.responses.has(id)
}

fn check_holder(case: Case, email: Address) {
  if not addresses.can_be_mailed(Str(email)) {
    fail calls.invalid("Enter an email address.", field: "email")
  }

  if email == case.complaint.complainant.email {
    fail calls.invalid("That's the complainant's address.", field: "email")
  }

  if case.officer?.email == email {
    fail calls.invalid(
      "That's your address, so another officer must take this case.",
      field: "email",
    )
  }
}

// Until now the desk didn't know that these two were opponents, so one who is an officer may have
// shut the other out.
fn check_can_get_in(db: State, tx: Tx, email: Address) {
  account = addresses.account_at(db, tx.members, Str(email)) else return
  if account.disabled {
    fail calls.invalid(
      "{email} can't sign in. Have their account enabled, under People, and then serve."
    )
  }

  if account.invited {
    fail calls.invalid(
      "{email} can't create an account while they have an invitation. Have it withdrawn, under People, and then serve."
    )
  }
}

// Where the officer saw that a case stood. A decision is credited to whoever is appointed, so one
// from an old screen mustn't land on their replacement.
pub data Juncture { stage: Stage, round: Int?, appointed: Seat? }

export mutation close(
  user: User,
  edit db: State,
  edit tx: Tx,
  id: Text,
  seen: Seen<Juncture>,
  outcome: Outcome,
  note: Note,
) {
  var case = access.case_to_handle(db, user, id)
  stage = progress.stage_of(db, id, case, tx.now)
  seen.check_unchanged(
    Juncture { stage, round: case.round?.number, appointed: case.round?.appointed },
    "The case has moved on since you looked.",
  )
  if outcome.is_decision {
    if case.round?.appointed is none {
      fail calls.invalid("A case can't be decided while it has no panelist.")
    }

    if case.engaged_address() is not none {
      fail calls.forbidden("This panelist gives their own decision.")
    }

    check_fits_remedy(case, outcome)
  }

  case.closing = Closing { outcome, note, closed_at: tx.now }
  changes.save(edit db, edit tx, id, case, :closed(outcome))
}

pub fn check_fits_remedy(case: Case, outcome: Outcome) {
  if not case.complaint.remedy.decisions().has(outcome) {
    fail calls.invalid("A decision either denies the complaint or grants the remedy asked for.")
  }
}

// The decisions that the case's officer may enter now.
pub fn decisions_to_enter(case: Case) -> List<Outcome> {
  if case.sitting_panelist() is none or case.engaged_address() is not none {
    []
  } else {
    case.complaint.remedy.decisions()
  }
}
