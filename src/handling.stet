// What an officer does to a case, apart from finding it a panelist.
import calls { Seen }
import server/backend { User }
import ./access
import ./state { State }

// `seen` is the address of the officer whom the page showed, so that nobody takes a colleague's
// case unawares.
export mutation take_case(user: User, edit db: State, id: Text, seen: Seen<Text?>) {
  var case = access.case_to_take(db, user, id)
  seen.check_unchanged(case.officer?.email, "Another officer has just taken this case.")
  case.officer = access.person(db, user)
  db.cases.put(id, case)
}
