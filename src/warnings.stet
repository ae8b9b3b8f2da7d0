// What an officer needs to know about an open case, and wouldn't otherwise notice. A warning blocks
// nothing.
import server/backend { Now, User }
import server/members { Members }
import ./access
import ./addresses
import ./records { Case, Panelist }
import ./state { database, State }

pub type Warning =
  | needs_new_officer
  | holder_not_mailed
  | holder_not_joined
  | complainant_disabled
  | holder_disabled
  | panelist_disabled(name: Text)

// This isn't part of `cases.get`, since a query that takes `db` can't read the accounts.
export query list(user: User, now: Now, id: Text) -> List<Warning> {
  shown_to(user, database.state(), database.members(), now, id)
}

pub fn shown_to(user: User, db: State, accounts: Members, now: Moment, id: Str) -> List<Warning> {
  (case, place) = access.case(db, user, id)
  if place is :colleague and access.needs_new_officer(db, accounts, case) {
    return [:needs_new_officer]
  }

  if place is not :officer or case.closing is not none { return [] }
  var shown = List<Warning>()
  holder = case.service?.holder.email
  if db.unmailed.has(id) { shown.push(:holder_not_mailed) }
  if holder is some(email) and not addresses.has_joined(db, accounts, email) {
    shown.push(:holder_not_joined)
  }

  if is_disabled(db, accounts, Str(case.complaint.complainant.email)) {
    shown.push(:complainant_disabled)
  }

  if holder is some(email) and is_disabled(db, accounts, Str(email)) {
    shown.push(:holder_disabled)
  }

  if chosen(db, user, now, id, case) is some(panelist)
      and has_disabled_account(db, accounts, panelist) {
    shown.push(:panelist_disabled(panelist.name))
  }

  shown
}

// Whoever is named or appointed, as they were offered. Someone who has been asked is still named.
fn chosen(db: State, user: User, now: Moment, id: Str, case: Case) -> Panelist? {
  (:named(seat) | :appointed(seat)) = (try access.pick(db, user, id, now)) else return none
  (try case.round).candidates[seat].panelist
}

// The ids of the panelists who can't sign in, for an officer who is picking five.
export query disabled_panelists(user: User) -> List<Text> {
  (db, accounts) = (database.state(), database.members())
  roster = access.roster(db, user)
  roster
    .filter(((_, panelist)) => has_disabled_account(db, accounts, panelist))
    .map(((id, _)) => id)
}

fn has_disabled_account(db: State, accounts: Members, panelist: Panelist) -> Bool {
  panelist.email is some(spelling) and is_disabled(db, accounts, spelling)
}

fn is_disabled(db: State, accounts: Members, spelling: Str) -> Bool {
  addresses.account_at(db, accounts, spelling)?.disabled == true
}
