// Who may see and do what. Queries and mutations get their rows from these functions, and don't
// test the user themselves.
import server/backend { User }
import ./records { Case, Person }
import ./roles { Role }
import ./state { State }

pub fn person(db: State, user: User) -> Person {
  db.people.get(user.id) else panic("every account is saved with a name and an address")
}

pub fn is_officer(user: User) -> Bool { user.role >= Role.officer.rank() }

// The cases in which the user is a party, by id, oldest first.
pub fn own_cases(db: State, user: User) -> List<(Text, Case)> {
  db.cases.all_with_key(it => it.party, person(db, user).email).to_list()
}
