// One case, as someone who is part of it may see it.
import server/backend { Now, User }
import ../share/outcomes { Outcome }
import ../share/places { Place }
import ../share/stages { Stage }
import ./access
import ./handling
import ./history { Happening }
import ./progress
import ./records { Case, Person, Remedy }
import ./selection { Offer, Selection }
import ./state { State }

pub data Contact { name: Text, email: Text }

// A complaint or a response.
pub data Paper { text: Text, sent_at: Moment, is_late: Bool = false }

pub data Ending { outcome: Outcome, note: Text, reasons: Text?, closed_at: Moment }

pub data CaseFile {
  id: Text,
  place: Place,
  stage: Stage,
  reference: Text,
  domain: Text,
  trademark: Text,
  remedy: Remedy,
  complainant: Contact,
  holder: Contact?,
  officer: Contact?,
  complaint: Paper,
  response_due: Moment?,
  response: Paper?,
  may_serve_again: Bool,
  decisions_to_enter: List<Outcome>,
  offer: Offer?,
  selection: Selection?,
  ending: Ending?,
  history: List<Happening>,
}

export query get(user: User, db: State, now: Now, id: Text) -> CaseFile {
  (case, place) = access.case(db, user, id)
  complaint = case.complaint
  CaseFile {
    id,
    place,
    stage: progress.stage_of(db, id, case, now),
    reference: complaint.reference,
    domain: complaint.domain,
    trademark: complaint.trademark,
    remedy: complaint.remedy,
    complainant: contact(complaint.complainant),
    holder: case.service.map(service => contact(service.holder)),
    officer: case.officer.map(contact),
    complaint: complaint_in(db, id, case),
    response_due: case.service?.response_due,
    response: response_to(db, id, case),
    may_serve_again: place is :officer
      and case.service is not none
      and handling.may_serve(db, id, case),
    decisions_to_enter: if place is :officer { handling.decisions_to_enter(case) } else { [] },
    offer: case.round.map(round => selection.offer_in(db, user, id, round)),
    selection: selection.selection_in(db, user, id, case, now),
    history: history.shown_to(place, db, id),
    ending: case.closing.map(it => Ending {
      outcome: it.outcome,
      note: it.note,
      reasons: db.reasons.get(id),
      closed_at: it.closed_at,
    }),
  }
}

fn contact(person: Person) -> Contact { Contact { name: person.name, email: Text(person.email) } }

pub fn complaint_in(db: State, id: Str, case: Case) -> Paper {
  grounds = db.grounds.get(id) else panic("a complaint is saved with its grounds")
  Paper { text: grounds, sent_at: case.complaint.filed_at }
}

pub fn response_to(db: State, id: Str, case: Case) -> Paper? {
  (response, service) = (try db.responses.get(id), try case.service)
  is_late = response.sent_at >= service.response_due
  Paper { text: response.text, sent_at: response.sent_at, is_late }
}
