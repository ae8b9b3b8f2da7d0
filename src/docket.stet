// The lists of cases.
import server/backend { User }
import ./access
import ./state { State }

pub data OwnCase { key id: Text, reference: Text, domain: Text }

// The cases in which the user is a party, newest first.
export query mine(user: User, db: State) -> List<OwnCase> {
  access.own_cases(db, user).reversed().map(((id, case)) => OwnCase {
    id,
    reference: case.complaint.reference,
    domain: case.complaint.domain,
  })
}
