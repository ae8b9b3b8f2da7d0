// Proves that a list or a conflict makes no difference to what's shown to those who may not see it.
// Nothing calls this code. Each proof asks a query, changes the secret, asks again and compares the
// answers.
import extra/data_table { Query }
import server/backend { Now, User }
import server/members { Members }
import server/private_rows { Private }
import ../share/ranking { Ranking, Seat }
import ./access { Involvement }
import ./cases
import ./choice
import ./docket { Shelf, Summary }
import ./fairness
import ./records { Entry, Exclusion, Reason, Round }
import ./roles { Role }
import ./state { State }
import ./strangers
import ./warnings

type Answer<T, E> = replied(T) | refused(E)

fn answer<T, E>(query: fn() -> T fails E) -> Answer<T, E> {
  :replied(query() catch refusal { return :refused(refusal) })
}

// ## Lists

// One list that has been sent, and something else that it could have said.
pub data Rewrite { case_id: Text, round: Int, is_holders: Bool, instead: Ranking }

// Returns false, and changes nothing, if there's no such list or if the user wrote it.
fn rewrite_hidden_list(edit db: State, user: User, rewrite: Rewrite) -> Bool {
  key = (rewrite.case_id, rewrite.round)
  var lists = db.lists.get(key) else return false
  author = (if rewrite.is_holders { lists.holder?.owner } else { lists.complainant?.owner })
    else return false
  email = db.people.get(user.id)?.email else return false
  if email == author { return false }

  other = Private(author, rewrite.instead)
  if rewrite.is_holders { lists.holder = other } else { lists.complainant = other }
  db.lists.put(key, lists)
  true
}

// All that the user may learn from a case's lists: whom they name. That's none if they name nobody,
// if a panelist is sitting, or if the user isn't the case's officer.
//
// This doesn't call access.stet, or a mistake there would change the claim along with the code. By
// a Case's `where`, its officer is neither of its sides.
fn name_for(db: State, user: User, now: Moment, id: Str) -> Seat? {
  case = try db.cases.get(id)
  round = try case.round
  may_know = has_closed(db, id, round, case.closing?.closed_at else now)
    and round.appointed is none
    and case.officer?.email == db.people.get(user.id)?.email
    and user.role >= Role.officer.rank()
  if not may_know { return none }
  choice.best(fairness.saved_lists(db, id, round.number), round.ruled_out())
}

fn has_closed(db: State, id: Str, round: Round, now: Moment) -> Bool {
  lists = db.lists.get((id, round.number))
  now >= round.deadline
    or (lists?.complainant is not none and lists?.holder is not none)
    or round.appointed is not none
    or not round.exclusions.is_empty()
}

pub fn no_case_shows_a_hidden_list(
  edit db: State,
  user: User,
  now: Now,
  id: Text,
  rewrite: Rewrite,
) -> ProofOnly<Bool> fails nothing {
  claim result

  before = answer(() => cases.get(user, db, now, id))
  named = name_for(db, user, now, id)
  if not rewrite_hidden_list(edit db, user, rewrite) { return proof_only(true) }
  after = answer(() => cases.get(user, db, now, id))
  proof_only(identical(before, after) or name_for(db, user, now, id) != named)
}

pub fn own_cases_show_no_hidden_list(
  edit db: State,
  user: User,
  now: Now,
  rewrite: Rewrite,
) -> ProofOnly<Bool> fails nothing {
  claim result

  before = answer(() => docket.mine(user, db, now))
  if not rewrite_hidden_list(edit db, user, rewrite) { return proof_only(true) }
  after = answer(() => docket.mine(user, db, now))
  proof_only(identical(before, after))
}

pub fn docket_shows_no_hidden_list(
  edit db: State,
  accounts: Members,
  user: User,
  now: Now,
  shelf: Shelf,
  query: Query,
  rewrite: Rewrite,
) -> ProofOnly<Bool> fails nothing {
  claim result

  before = answer(() => docket.desk_of(user, db, accounts, now, shelf, query))
  if not rewrite_hidden_list(edit db, user, rewrite) { return proof_only(true) }
  after = answer(() => docket.desk_of(user, db, accounts, now, shelf, query))
  proof_only(identical(before, after))
}

pub fn warnings_show_no_hidden_list(
  edit db: State,
  accounts: Members,
  user: User,
  id: Text,
  rewrite: Rewrite,
) -> ProofOnly<Bool> fails nothing {
  claim result

  before = answer(() => warnings.shown_to(user, db, accounts, id))
  if not rewrite_hidden_list(edit db, user, rewrite) { return proof_only(true) }
  after = answer(() => warnings.shown_to(user, db, accounts, id))
  proof_only(identical(before, after))
}

// ## Conflicts

// A conflict that could have been recorded: where it would come among the round's exclusions, and
// the id of its entry in the history.
pub data Conflict {
  case_id: Text,
  seat: Seat,
  reason: Reason,
  position: Size,
  entry_id: Text,
  at: Moment,
}

// Returns false, and changes nothing, if the lists haven't closed or the user is the case's
// officer.
fn add_hidden_conflict(edit db: State, user: User, now: Moment, conflict: Conflict) -> Bool {
  Conflict { case_id, seat, reason, position, entry_id, at } = conflict
  var case = db.cases.get(case_id) else return false
  var round = case.round else return false
  if not has_closed(db, case_id, round, now)
      or case.officer?.email == db.people.get(user.id)?.email {
    return false
  }

  if position > round.exclusions.size or db.history.has((case_id, entry_id)) { return false }

  db.history.insert((case_id, entry_id), Entry {
    event: :conflict(round.name_at(seat)),
    at,
    reason,
  })

  round.exclusions.insert(position, Exclusion { seat, cause: :conflict, reason })
  case.round = round
  db.cases.put(case_id, case)
  true
}

pub fn no_case_shows_a_conflict(
  edit db: State,
  user: User,
  now: Now,
  conflict: Conflict,
) -> ProofOnly<Bool> fails nothing {
  claim result

  before = answer(() => cases.get(user, db, now, conflict.case_id))
  if not add_hidden_conflict(edit db, user, now, conflict) { return proof_only(true) }
  after = answer(() => cases.get(user, db, now, conflict.case_id))
  proof_only(identical(before, after))
}

pub fn no_warning_shows_a_conflict(
  edit db: State,
  accounts: Members,
  user: User,
  now: Now,
  conflict: Conflict,
) -> ProofOnly<Bool> fails nothing {
  claim result

  before = answer(() => warnings.shown_to(user, db, accounts, conflict.case_id))
  if not add_hidden_conflict(edit db, user, now, conflict) { return proof_only(true) }
  after = answer(() => warnings.shown_to(user, db, accounts, conflict.case_id))
  proof_only(identical(before, after))
}

// The selection and the history are the two parts of a reply that have room for one.
pub fn only_its_officer_is_shown_a_reason(
  db: State,
  user: User,
  now: Now,
  id: Text,
) -> ProofOnly<Bool> fails nothing {
  claim result

  file = cases.get(user, db, now, id) catch _ { return proof_only(true) }
  if db.cases.get(id)?.officer?.email == db.people.get(user.id)?.email { return proof_only(true) }
  proof_only(file.selection is none and file.history.all(it => it.reason.is_empty()))
}

// A proof can't tell that an index finds the same cases once one has changed. So this is about the
// row that each list of cases shows, and privacy.tests covers the lists themselves.
pub fn no_row_shows_a_conflict(
  edit db: State,
  accounts: Members,
  user: User,
  now: Now,
  conflict: Conflict,
) -> ProofOnly<Bool> fails nothing {
  claim result

  before = answer(() => rows_for(db, accounts, user, now, conflict.case_id))
  if not add_hidden_conflict(edit db, user, now, conflict) { return proof_only(true) }
  after = answer(() => rows_for(db, accounts, user, now, conflict.case_id))
  proof_only(identical(before, after))
}

fn rows_for(db: State, accounts: Members, user: User, now: Moment, id: Str) -> (Summary, Summary) {
  (case, place) = access.case(db, user, id)
  found = Involvement { id, case, place }
  (docket.summary(db, found, now), docket.desk_row(db, accounts, found, now))
}

// ## Warnings

pub fn a_side_is_shown_no_warning(
  db: State,
  accounts: Members,
  user: User,
  id: Text,
) -> ProofOnly<Bool> fails nothing {
  claim result

  shown = warnings.shown_to(user, db, accounts, id) catch _ { return proof_only(true) }
  proof_only(shown.is_empty() or not strangers.is_a_side(db, user, id))
}
