// The people who can be offered as panelists. Only officers see or change the roster.
import calls { Edit }
import fields
import server/backend { Tx, User }
import ./access
import ./addresses
import ./names
import ./records { Background, Name, Panelist, Particular }
import ./state { State }

// What the sides read about a panelist.
pub data Details { name: Name, based_in: Particular, languages: Particular, background: Background }

pub fn Details.new(panelist: Panelist) -> Details {
  Panelist { name, based_in, languages, background, .. } = panelist
  Details { name, based_in, languages, background }
}

// What an officer writes about one.
pub data Listing { details: Details, email: Text? = none }

pub data Listed {
  key id: Text,
  details: Details,
  email: Text?,
  is_available: Bool,
  open_cases: Int,
}

pub Details is fields.Fields
pub Listed is fields.Fields

export query list(user: User, db: State) -> List<Listed> {
  access.roster(db, user).map(((id, panelist)) => Listed {
    id,
    details: Details(panelist),
    email: panelist.email,
    is_available: panelist.is_available,
    open_cases: db.cases.count_by(it => it.panelist, id),
  })
}

// Returns the new panelist's id.
export mutation add(user: User, edit db: State, edit tx: Tx, listing: Listing) -> Text {
  access.check_may_change_roster(db, user)
  id = tx.new_id()
  _ = save(edit db, id, listing, true)
  id
}

export mutation update(user: User, edit db: State, id: Text, change: Edit<Listing>) -> Listing {
  access.check_may_change_roster(db, user)
  saved = access.panelist(db, user, id)
  listing = change.over(Listing { details: Details(saved), email: saved.email })
  save(edit db, id, listing, saved.is_available)
}

export mutation set_available(user: User, edit db: State, id: Text, is_available: Bool) {
  access.check_may_change_roster(db, user)
  db.panelists.put(id, Panelist { ..access.panelist(db, user, id), is_available })
}

// Someone who was listed twice could be struck as one candidate and appointed as the other.
// Returns the listing as it's saved.
fn save(edit db: State, id: Str, listing: Listing, is_available: Bool) -> Listing {
  Details { name, based_in, languages, background } = listing.details
  namesakes = db.panelists.all_with_key(it => it.name, names.key_of(name)).keys()
  if db.panelists.get(id)?.name != name and namesakes.any(other => other != id) {
    fail calls.invalid("That name is on the roster already.", field: "details.name")
  }

  email = address_for(db, id, listing.email else "")
  db.panelists.put(id, Panelist { name, based_in, languages, background, is_available, email })
  Listing { ..listing, email }
}

fn address_for(db: State, id: Str, typed: Str) -> Text? {
  if typed.is_blank() { return none }
  email = Text(addresses.to_save(db, typed))
  if not addresses.can_be_mailed(email) {
    fail calls.invalid("Enter an email address.", field: "email")
  }

  key = addresses.key_of(email)
  is_new = db.panelists.get(id)?.email.map(addresses.key_of) != key
  if is_new and db.panelists.count_by(it => it.email, key) > 0 {
    fail calls.invalid("Another panelist has that address.", field: "email")
  }

  email
}
