// The people who can be offered as panelists. Only officers see or change the roster.
import calls { Edit }
import fields
import server/backend { Tx, User }
import ./access
import ./records { Background, Name, Panelist, Particular }
import ./state { State }

pub data Details { name: Name, based_in: Particular, languages: Particular, background: Background }

pub fn Details.new(panelist: Panelist) -> Details {
  Panelist { name, based_in, languages, background, .. } = panelist
  Details { name, based_in, languages, background }
}

pub data Listed { key id: Text, details: Details, is_available: Bool, open_cases: Int }

pub Details is fields.Fields
pub Listed is fields.Fields

export query list(user: User, db: State) -> List<Listed> {
  access.roster(db, user).map(((id, panelist)) => Listed {
    id,
    details: Details(panelist),
    is_available: panelist.is_available,
    open_cases: db.cases.count_by(it => it.panelist, id),
  })
}

// Returns the new panelist's id.
export mutation add(user: User, edit db: State, edit tx: Tx, details: Details) -> Text {
  access.check_may_change_roster(db, user)
  id = tx.new_id()
  save(edit db, id, details, true)
  id
}

export mutation update(user: User, edit db: State, id: Text, change: Edit<Details>) -> Details {
  access.check_may_change_roster(db, user)
  saved = access.panelist(db, user, id)
  details = change.over(Details(saved))
  save(edit db, id, details, saved.is_available)
  details
}

export mutation set_available(user: User, edit db: State, id: Text, is_available: Bool) {
  access.check_may_change_roster(db, user)
  db.panelists.put(id, Panelist { ..access.panelist(db, user, id), is_available })
}

// Someone who was listed twice could be struck as one candidate and appointed as the other.
fn save(edit db: State, id: Str, details: Details, is_available: Bool) {
  Details { name, based_in, languages, background } = details
  if db.panelists.find(it => it.name, records.roster_key(name)) is some((other, _))
      and other != id {
    fail calls.invalid("That name is on the roster already.", field: "name")
  }

  db.panelists.put(id, Panelist { name, based_in, languages, background, is_available })
}
