// What the two sides write to the desk.
import calls
import time
import server/backend { Tx, User }
import ./access
import ./changes
import ./domains
import ./history
import ./records {
  Case, Complaint, max_unserved, Name, Person, Remedy, Response, Statement, Trademark,
}
import ./state { State }

// `owner` is the trademark's owner, which may be a company that the user acts for.
pub data NewComplaint {
  domain: Text,
  trademark: Trademark,
  owner: Name,
  remedy: Remedy,
  grounds: Statement,
}

// Returns the new case's id.
export mutation file(user: User, edit db: State, edit tx: Tx, complaint: NewComplaint) -> Text {
  domain = domains.parse(complaint.domain)
    else fail calls.invalid("Enter one domain name, such as example.com.", field: "domain")

  complainant = Person { name: complaint.owner, email: access.person(db, user).email }
  check_is_new(db, user, domain)
  check_has_room(db, complainant)
  id = tx.new_id()
  filed = Complaint {
    reference: "D{time.date(tx.now).year}-{(db.cases.size() + 1).zero_pad(4)}",
    domain,
    trademark: complaint.trademark,
    remedy: complaint.remedy,
    complainant,
    filed_at: tx.now,
  }

  db.cases.insert(id, Case { complaint: filed })
  db.grounds.insert(id, complaint.grounds)
  history.record(edit db, edit tx, id, :filed)
  id
}

// This looks only at the user's own complaints, so that it can't be used to find anyone else's.
fn check_is_new(db: State, user: User, domain: Str) {
  for found in access.own_cases(db, user) {
    complaint = found.case.complaint
    if found.place is :complainant
        and found.case.closing is none
        and domains.are_same(complaint.domain, domain) {
      fail calls.invalid(
        "You've already complained about this name, in {complaint.reference}.",
        field: "domain",
      )
    }
  }
}

fn check_has_room(db: State, complainant: Person) {
  if db.cases.count_by(it => it.unserved, complainant.email) >= max_unserved {
    fail calls.invalid(
      "You have {max_unserved} complaints waiting to be served. You can file another once a case officer has dealt with one."
    )
  }
}

// A late response is accepted too, and the panelist can decide what to make of it.
export mutation respond(user: User, edit db: State, edit tx: Tx, id: Text, text: Statement) {
  access.check_may_respond(db, user, id)
  if db.responses.has(id) {
    fail calls.invalid("You've already responded, and that can't be changed.")
  }

  changes.save_response(edit db, edit tx, id, Response { text, sent_at: tx.now })
}
