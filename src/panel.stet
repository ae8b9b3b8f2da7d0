// A case as its panelist sees it, and what they do in it. These replies have types of their own,
// with no room for anything about how the panelist was chosen.
import calls
import server/backend { Tx, User }
import ../share/outcomes { Outcome }
import ./access { Engagement }
import ./appointments
import ./cases { Paper }
import ./changes
import ./events { Event }
import ./handling
import ./records { Case, Closing, Exclusion, Reason, Reasons, Remedy, Request, Round }
import ./state { State }

pub type Standing = asked | accepted | sitting | closed

// All that someone who has been asked is told of a case.
pub data Brief {
  key id: Text,
  reference: Text,
  domain: Text,
  trademark: Text,
  complainant: Text,
  holder: Text?,
  standing: Standing,
  due: Moment?,
  is_your_move: Bool,
}

// The user's requests and appointments, newest case first.
export query mine(user: User, db: State) -> List<Brief> {
  access.engagements(db, user).reversed().map(brief_of)
}

pub data Papers { remedy: Remedy, decisions: List<Outcome>, complaint: Paper, response: Paper? }

// The officer's note on closing is left out. It's written for the sides, and may name anyone.
pub data Conclusion { outcome: Outcome, reasons: Text?, closed_at: Moment }

pub data Hearing { brief: Brief, papers: Papers? = none, conclusion: Conclusion? = none }

export query get(user: User, db: State, id: Text) -> Hearing {
  engagement = access.engagement(db, user, id)
  brief = brief_of(engagement)
  if not engagement.is_appointed() { return Hearing { brief } }
  case = engagement.case
  Hearing {
    brief,
    papers: Papers {
      remedy: case.complaint.remedy,
      decisions: case.complaint.remedy.decisions(),
      complaint: cases.complaint_in(db, id, case),
      response: cases.response_to(db, id, case),
    },
    conclusion: case.closing.map(it => Conclusion {
      outcome: it.outcome,
      reasons: db.reasons.get(id),
      closed_at: it.closed_at,
    }),
  }
}

fn brief_of(engagement: Engagement) -> Brief {
  Engagement { id, case, round, .. } = engagement
  standing: Standing = if engagement.is_appointed() {
    if case.closing is none { :sitting } else { :closed }
  } else {
    if round.request?.is_accepted == true { :accepted } else { :asked }
  }

  Brief {
    id,
    reference: case.complaint.reference,
    domain: case.complaint.domain,
    trademark: case.complaint.trademark,
    complainant: case.complaint.complainant.name,
    holder: case.service?.holder.name,
    standing,
    due: match standing {
      :asked => round.request?.answer_due
      :sitting => round.decision_due
      :accepted | :closed => none
    },
    is_your_move: standing is :asked | :sitting,
  }
}

// A late answer counts too, until the officer has passed them over.
export mutation accept(user: User, edit db: State, edit tx: Tx, id: Text, is_independent: Bool) {
  Engagement { case, round, seat, .. } = access.engagement(db, user, id)
  request = request_in(round)
  if not is_independent {
    fail calls.invalid(
      "To accept, declare that you're independent of both sides.",
      field: "is_independent",
    )
  }

  if request.is_accepted { return }
  event = Event.accepted(round.name_at(seat))
  accepted = Round { ..round, request: Request { ..request, is_accepted: true } }
  changes.save(edit db, edit tx, id, Case { ..case, round: accepted }, event)
}

export mutation decline(user: User, edit db: State, edit tx: Tx, id: Text, reason: Reason) {
  Engagement { case, round, seat, .. } = access.engagement(db, user, id)
  _ = request_in(round)
  exclusion = Exclusion { seat, cause: :declined, reason }
  appointments.rule_out(edit db, edit tx, id, case, round, exclusion)
}

fn request_in(round: Round) -> Request {
  if round.appointed is not none { fail calls.invalid("You've already been appointed.") }
  round.request else panic("whoever is engaged and not appointed has been asked")
}

export mutation withdraw(user: User, edit db: State, edit tx: Tx, id: Text, reason: Reason) {
  Engagement { case, round, seat, .. } = access.case_to_hear(db, user, id)
  exclusion = Exclusion { seat, cause: :withdrawal, reason }
  appointments.rule_out(edit db, edit tx, id, case, round, exclusion)
}

// A late decision is accepted too.
export mutation decide(
  user: User,
  edit db: State,
  edit tx: Tx,
  id: Text,
  outcome: Outcome,
  reasons: Reasons,
) {
  var case = access.case_to_hear(db, user, id).case
  handling.check_fits_remedy(case, outcome)
  case.closing = Closing { outcome, note: "", closed_at: tx.now }
  db.reasons.insert(id, reasons)
  changes.save(edit db, edit tx, id, case, :closed(outcome))
}
