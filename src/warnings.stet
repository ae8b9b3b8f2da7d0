// What an officer needs to know about an open case, and wouldn't otherwise notice. A warning blocks
// nothing.
import server/backend { User }
import server/members { Members }
import ../share/places { Place }
import ./access
import ./records { Case }
import ./state { database, State }

pub type Warning =
  | needs_new_officer
  | holder_not_mailed
  | holder_not_joined
  | complainant_disabled
  | holder_disabled

// This isn't part of `cases.get`, since a query that takes `db` can't read the accounts.
export query list(user: User, id: Text) -> List<Warning> {
  shown_to(user, database.state(), database.members(), id)
}

pub fn shown_to(user: User, db: State, accounts: Members, id: Str) -> List<Warning> {
  (case, place) = access.case(db, user, id)
  if case.closing is not none { return [] }
  Warning.all.filter(
    warning => audience(warning) == place and is_true(warning, db, accounts, id, case)
  )
}

fn audience(warning: Warning) -> Place {
  if warning is :needs_new_officer { :colleague } else { :officer }
}

fn is_true(warning: Warning, db: State, accounts: Members, id: Str, case: Case) -> Bool {
  holder = case.service?.holder
  match warning {
    :needs_new_officer => access.needs_new_officer(db, accounts, case)
    :holder_not_mailed => db.unmailed.has(id)
    :holder_not_joined => holder is some(person) and not has_joined(db, accounts, person.email)
    :complainant_disabled => is_disabled(db, accounts, case.complaint.complainant.email)
    :holder_disabled => holder is some(person) and is_disabled(db, accounts, person.email)
  }
}

fn has_joined(db: State, accounts: Members, email: Str) -> Bool {
  db.account_at(email, accounts) is some(account) and not account.invited
}

fn is_disabled(db: State, accounts: Members, email: Str) -> Bool {
  db.account_at(email, accounts) is some(account) and account.disabled
}
