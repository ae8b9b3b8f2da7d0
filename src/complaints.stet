// What the two sides write to the desk.
import calls
import time
import server/backend { Tx, User }
import ./access
import ./domains
import ./records { Case, Complaint, Name, Person, Remedy, Statement, Trademark }
import ./state { State }

// `owner` is the trademark's owner, which may be a company that the user acts for.
pub data NewComplaint {
  domain: Text,
  trademark: Trademark,
  owner: Name,
  remedy: Remedy,
  grounds: Statement,
}

// Returns the new case's id.
export mutation file(user: User, edit db: State, edit tx: Tx, complaint: NewComplaint) -> Text {
  domain = domains.parse(complaint.domain)
    else fail calls.invalid("Enter one domain name, such as example.com.", field: "domain")

  id = tx.new_id()
  filed = Complaint {
    reference: "D{time.date(tx.now).year}-{(db.cases.size() + 1).zero_pad(4)}",
    domain,
    trademark: complaint.trademark,
    remedy: complaint.remedy,
    complainant: Person { name: complaint.owner, email: access.person(db, user).email },
    filed_at: tx.now,
  }

  db.cases.insert(id, Case { complaint: filed })
  db.grounds.insert(id, complaint.grounds)
  id
}
