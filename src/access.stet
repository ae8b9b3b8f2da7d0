// Who may see and do what. Queries and mutations get their rows from these functions, and don't
// test the user themselves.
import calls { CallError }
import json { Json }
import server/backend { User }
import server/members { Members }
import server/private_rows { Private }
import ../share/places { Place }
import ../share/ranking { Ranking, Seat }
import ./addresses { Address }
import ./choice { Lists }
import ./open_history
import ./progress { Pick }
import ./records { Case, Cause, Entry, Exhibit, Panelist, Person, Round }
import ./roles { Role }
import ./state { State }

pub fn person(db: State, user: User) -> Person {
  db.people.get(user.id) else panic("every account is saved with a name and an address")
}

pub fn is_officer(user: User) -> Bool { user.role >= Role.officer.rank() }

pub fn check_is_officer(user: User) {
  if not is_officer(user) { fail calls.forbidden("Only a case officer can do that.") }
}

// Returns none for a stranger. Being a party comes first, so that no role is of use in one's own
// case.
pub fn place_in(case: Case, email: Address, has_officers_role: Bool) -> Place? {
  if case.complaint.complainant.email == email { return :complainant }
  if case.service?.holder.email == email { return :holder }
  if not has_officers_role { return none }
  if case.officer?.email == email { :officer } else { :colleague }
}

pub fn check_may_change_account(db: State, user: User, account_id: Str) {
  claim if succeeds and db.people.row(account_id) is some(account) {
    not is_in_case_with(db, user, Str(account.email))
      and not could_hear_own_case(db, user, Str(account.email))
  }

  check_may_change_address(db, user, Str(db.people.get(account_id)?.email else return))
}

// An officer who is a party could otherwise shut out the other side until its deadline had passed,
// or a panelist until they'd been passed over. An invitation does that too, since nobody can join
// at an address that has one.
pub fn check_may_change_address(db: State, user: User, spelling: Str) {
  claim if succeeds { not is_in_case_with(db, user, spelling) }
  claim if succeeds { not could_hear_own_case(db, user, spelling) }

  me = person(db, user).email
  if spelling == Str(me) { return }  // Another spelling of it is treated as someone else's.
  own = open_cases_of(db, me)
  if own.any(found => found.involves(spelling)) {
    fail calls.forbidden(
      "They're in a case in which you're a party, so you can't change their account."
    )
  }

  if not own.is_empty() and is_on_roster(db, spelling) {
    fail calls.forbidden(
      "They're on the roster, and you're a party to an open case, so you can't change their account."
    )
  }
}

fn open_cases_of(db: State, party: Address) -> List<Case> {
  claim every id: Text {
    if db.cases.row(id) is some(case) and case.closing is none and case.sides().has(party) {
      result.any(found => identical(found, case))
    }
  }

  db.cases.all_with_key(it => it.party, party).values().filter(found => found.closing is none)
}

fn is_on_roster(db: State, spelling: Str) -> Bool {
  claim every id: Text {
    if db.panelists.row(id)?.email is some(listed) and addresses.are_same(listed, spelling) {
      result
    }
  }

  db.panelists.count_by(it => it.email, addresses.key_of(spelling)) > 0
}

// Whether this address is someone else's in an open case in which the user is a party.
spec fn is_in_case_with(db: State, user: User, spelling: Str) -> Bool {
  me = db.people.row(user.id)?.email else return false
  spelling != Str(me) and any id: Text {
    db.cases.row(id) is some(case)
      and case.closing is none
      and (case.complaint.complainant.email == me or case.service?.holder.email == me)
      and case.involves(spelling)
  }
}

// Whether this address is someone else's on the roster, while the user is a party to an open case.
// Anyone there may yet be offered, even if they aren't taking cases today.
spec fn could_hear_own_case(db: State, user: User, spelling: Str) -> Bool {
  me = db.people.row(user.id)?.email else return false
  is_a_party = any id: Text {
    db.cases.row(id) is some(case)
      and case.closing is none
      and (case.complaint.complainant.email == me or case.service?.holder.email == me)
  }

  spelling != Str(me) and is_a_party and any id: Text {
    db.panelists.row(id)?.email is some(listed) and addresses.are_same(listed, spelling)
  }
}

// ## The roster

pub fn roster(db: State, user: User) -> List<(Text, Panelist)> {
  check_is_officer(user)
  db.panelists.all().to_list()
}

// A party could otherwise shape the five that they'll be offered.
pub fn check_may_change_roster(db: State, user: User) {
  check_is_officer(user)
  if not open_cases_of(db, person(db, user).email).is_empty() {
    fail calls.forbidden("You're a party to an open case, so you can't change the roster.")
  }
}

pub fn panelist(db: State, user: User, id: Str) -> Panelist {
  check_is_officer(user)
  db.panelists.get(id) else fail calls.not_found("That panelist isn't on the roster.")
}

// ## Cases

// A stranger can't tell a case that exists from one that doesn't.
fn missing() -> CallError {
  calls.not_found("There's no such case, or you aren't part of it.")
}

// Being a panelist is no way in here, since whoever has a place can see the offer and the history.
pub fn case(db: State, user: User, id: Str) -> (Case, Place) {
  found = db.cases.get(id) else fail missing()
  place = place_in(found, person(db, user).email, is_officer(user)) else fail missing()
  (found, place)
}

// Whom a mail is fit for.
pub type Readers = any_place | its_officer | its_panelist
pub Readers is Json

// A side or a panelist is told of their case even if they have no account, or can't sign in.
pub fn may_be_mailed(db: State, accounts: Members, id: Str, to: Str, readers: Readers) -> Bool {
  found = db.cases.get(id) else panic("a case is never removed")
  email = Address(to)  // A side's or an officer's mail has their saved spelling.
  place = place_in(found, email, is_serving_officer(db, accounts, email))
  match readers {
    :any_place => place is not none
    :its_officer => place == :officer
    :its_panelist => is_engaged(found, to)
  }
}

fn is_serving_officer(db: State, accounts: Members, email: Address) -> Bool {
  addresses.account_at(db, accounts, Str(email)) is some(account)
    and account.role >= Role.officer.rank()
    and not account.disabled
}

pub fn needs_new_officer(db: State, accounts: Members, case: Case) -> Bool {
  case.closing is none
    and case.officer is some(officer)
    and not is_serving_officer(db, accounts, officer.email)
}

pub data Involvement { id: Text, case: Case, place: Place }

// The cases in which the user is a party, oldest first.
pub fn own_cases(db: State, user: User) -> List<Involvement> {
  email = person(db, user).email
  involvements(db.cases.all_with_key(it => it.party, email).to_list(), email, is_officer(user))
}

// The cases that an officer may work on, oldest first.
pub fn desk_cases(db: State, user: User) -> List<Involvement> {
  check_is_officer(user)
  everything = involvements(db.cases.all().to_list(), person(db, user).email, true)
  everything.filter(found => not found.place.is_party())
}

fn involvements(
  cases: [(Text, Case)],
  email: Address,
  has_officers_role: Bool,
) -> List<Involvement> {
  cases.filter_map(((id, found)) => {
    Involvement { id, case: found, place: try place_in(found, email, has_officers_role) }
  })
}

fn check_is_open(case: Case) {
  if case.closing is not none { fail calls.invalid("This case has been closed.") }
}

// Every change by a side or an officer starts here, so none reaches a case that's closed.
fn open_case(db: State, user: User, id: Str) -> (Case, Place) {
  (found, place) = case(db, user, id)
  check_is_open(found)
  (found, place)
}

fn case_to_run(db: State, user: User, id: Str) -> Case {
  check_is_officer(user)
  (found, place) = open_case(db, user, id)
  if place.is_party() {
    fail calls.forbidden("You're a party to this case, so you can't run it.")
  }

  found
}

pub fn case_to_take(db: State, user: User, id: Str) -> Case {
  found = case_to_run(db, user, id)
  if found.has_offered_address(Str(person(db, user).email)) {
    fail calls.forbidden("You were offered as a panelist in this case, so you can't run it.")
  }

  found
}

pub fn case_to_handle(db: State, user: User, id: Str) -> Case {
  found = case_to_run(db, user, id)
  if found.officer?.email != person(db, user).email {
    fail calls.forbidden("Only the officer who has this case can do that.")
  }

  found
}

pub fn check_may_respond(db: State, user: User, id: Str) {
  (_, place) = open_case(db, user, id)
  if place is not :holder {
    fail calls.forbidden("Only the domain name's holder can respond.")
  }
}

pub fn case_as_party(db: State, user: User, id: Str) -> (Case, Place) {
  (found, place) = open_case(db, user, id)
  if not place.is_party() { fail calls.forbidden("Only the two sides can do that.") }
  (found, place)
}

fn check_may_open_evidence(db: State, user: User, id: Str) {
  found = db.cases.get(id) else fail missing()
  if engagement_in(id, found, person(db, user).email)?.is_appointed() == true { return }
  _ = case(db, user, id)
}

pub fn exhibits(db: State, user: User, case_id: Str) -> List<((Text, Text), Exhibit)> {
  check_may_open_evidence(db, user, case_id)
  db.exhibits.all().under(case_id).to_list()
}

pub fn exhibit(db: State, user: User, case_id: Str, id: Str) -> Exhibit {
  check_may_open_evidence(db, user, case_id)
  db.exhibits.get((case_id, id)) else fail calls.not_found()
}

pub fn history(db: State, case_id: Str, place: Place) -> List<Entry> {
  if place is :officer { return db.history.all().under(case_id).values() }
  open_history.rows_of(db, case_id).map(((_, entry)) => Entry { ..entry, reason: "" })
}

// ## Track records
// As in the history, anyone but a case's officer learns only of a withdrawal, and not why.

// Every case, oldest first. Show only what the next two allow.
pub fn cases_for_track_records(db: State, user: User) -> List<(Text, Case)> {
  check_is_officer(user)
  db.cases.all().to_list()
}

pub fn may_know_of(case: Case, officer: Address, cause: Cause) -> Bool {
  cause is :withdrawal or may_know_why(case, officer)
}

pub fn may_know_why(case: Case, officer: Address) -> Bool {
  place_in(case, officer, true) == :officer
}

// ## Panelists

fn is_engaged(case: Case, spelling: Str) -> Bool {
  case.engaged_address() is some(offered) and addresses.are_same(offered, spelling)
}

// A case in which the user has been asked or appointed, with its offer and their seat in that.
pub data Engagement { id: Text, case: Case, round: Round, seat: Seat }

// Only then may they read its papers.
pub fn Engagement.is_appointed(self) -> Bool { @round.appointed == @seat }

// Everyone else is refused as a stranger is, even a side, so that they can't tell who was asked.
pub fn engagement(db: State, user: User, id: Str) -> Engagement {
  found = db.cases.get(id) else fail missing()
  engagement_in(id, found, person(db, user).email) else fail missing()
}

pub fn case_to_hear(db: State, user: User, id: Str) -> Engagement {
  found = engagement(db, user, id)
  if not found.is_appointed() { fail calls.forbidden("You haven't been appointed.") }
  check_is_open(found.case)
  found
}

// Oldest first.
pub fn engagements(db: State, user: User) -> List<Engagement> {
  email = person(db, user).email
  cases = db.cases.all_with_key(it => it.engaged, email.key()).to_list()
  cases.filter_map(((id, found)) => engagement_in(id, found, email))
}

fn engagement_in(id: Str, case: Case, email: Address) -> Engagement? {
  if not is_engaged(case, Str(email)) { return none }
  Engagement { id, case, round: try case.round, seat: try case.engaged_seat() }
}

// ## Lists
// main.stet claims that nothing else looks inside a list to show it.

// The list that the user has sent in the case's current round. It's read as the user, so it can't
// be anyone else's.
pub fn own_list(db: State, user: User, id: Str) -> Ranking? {
  lists = db.lists_for(id, try db.cases.get(id)?.round)
  reader = private_rows.read_as(Str(person(db, user).email))
  lists.complainant?.read(reader) else lists.holder?.read(reader)
}

// All that anyone but their authors learns from the lists in a case's current round. Only its
// officer gets this, once they've closed.
pub fn pick(db: State, user: User, id: Str, now: Moment) -> Pick? {
  found = try db.cases.get(id)
  round = try found.round
  if place_in(found, person(db, user).email, is_officer(user)) != :officer { return none }

  // If a case ends while its lists are open, they never name anyone.
  if progress.lists_are_open(db, id, round, found.closing?.closed_at else now) { return none }
  if round.appointed is some(seat) { return :appointed(seat) }
  sealed = db.lists_for(id, round)
  lists = Lists { complainant: unseal(sealed.complainant), holder: unseal(sealed.holder) }
  :named(choice.best(lists, round.ruled_out()) else return :nobody_left)
}

fn unseal(sent: Private<Ranking>?) -> Ranking? {
  list = try sent
  list.read(private_rows.read_as(list.owner))
}
