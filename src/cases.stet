// One case, as someone who is part of it may see it.
import server/backend { User }
import ../share/places { Place }
import ./access
import ./records { Person, Remedy }
import ./state { State }

pub data Contact { name: Text, email: Text }

// A complaint or a response.
pub data Paper { text: Text, sent_at: Moment }

pub data CaseFile {
  id: Text,
  place: Place,
  reference: Text,
  domain: Text,
  trademark: Text,
  remedy: Remedy,
  complainant: Contact,
  officer: Contact?,
  complaint: Paper,
}

export query get(user: User, db: State, id: Text) -> CaseFile {
  (case, place) = access.case(db, user, id)
  complaint = case.complaint
  grounds = db.grounds.get(id) else panic("a complaint is saved with its grounds")
  CaseFile {
    id,
    place,
    reference: complaint.reference,
    domain: complaint.domain,
    trademark: complaint.trademark,
    remedy: complaint.remedy,
    complainant: contact(complaint.complainant),
    officer: case.officer.map(contact),
    complaint: Paper { text: grounds, sent_at: complaint.filed_at },
  }
}

fn contact(person: Person) -> Contact { Contact { name: person.name, email: person.email } }
