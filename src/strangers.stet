// Proves that a case is open to its two sides, and that a stranger can't tell it from one that
// doesn't exist. Nothing calls this code. A stranger is neither a side nor a case officer.
import calls { CallError, Seen }
import extra/data_table { Query }
import server/backend { Now, Tx, User }
import server/members { Members }
import ../share/outcomes { Outcome }
import ../share/ranking { Ranking }
import ./access
import ./appointments { Nominee }
import ./cases
import ./complaints
import ./docket { Shelf }
import ./exhibits
import ./handling { Juncture }
import ./lists { Ballot }
import ./offers
import ./records { Name, Note, Reason, Statement }
import ./roles { Role }
import ./state { State }
import ./warnings

// This doesn't call access.stet, or a mistake there would change the claims along with the code.
pub fn is_a_side(db: State, user: User, id: Str) -> Bool {
  email = db.people.get(user.id)?.email else return false
  case = db.cases.get(id) else return false
  case.complaint.complainant.email == email or case.service?.holder.email == email
}

// Each call that takes a case's id, with its other arguments.
pub type Call =
  | open
  | list_warnings(Members)
  | list_exhibits
  | open_exhibit(Text)
  | respond(Statement)
  | send_list(Seen<Ballot>, Ranking)
  | run(OfficersCall)

pub type OfficersCall =
  | take_case(Seen<Text?>)
  | serve(Seen<Text?>, Name, Text, Moment)
  | pool
  | offer(List<Text>, Moment)
  | extend(Moment)
  | confirm(Seen<Nominee>)
  | conflict(Seen<Nominee>, Reason)
  | withdrawal(Seen<Nominee>, Reason)
  | close(Seen<Juncture>, Outcome, Note)

fn make(user: User, edit db: State, edit tx: Tx, now: Now, id: Text, call: Call) {
  match call {
    :open => _ = cases.get(user, db, now, id)
    :list_warnings(accounts) => _ = warnings.shown_to(user, db, accounts, id)
    :list_exhibits => _ = exhibits.list(user, db, id)
    :open_exhibit(exhibit_id) => _ = access.exhibit(db, user, id, exhibit_id)
    :respond(text) => complaints.respond(user, edit db, edit tx, id, text)
    :send_list(seen, ranking) => lists.send(user, edit db, edit tx, id, seen, ranking)
    :run(:take_case(seen)) => handling.take_case(user, edit db, edit tx, id, seen)
    :run(:serve(seen, name, email, due)) =>
      handling.serve(user, edit db, edit tx, id, seen, name, email, due)
    :run(:pool) => _ = offers.pool(user, db, id)
    :run(:offer(panelist_ids, due)) => offers.make(user, edit db, edit tx, id, panelist_ids, due)
    :run(:extend(due)) => offers.extend(user, edit db, edit tx, id, due)
    :run(:confirm(seen)) => appointments.confirm(user, edit db, edit tx, id, seen)
    :run(:conflict(seen, reason)) =>
      appointments.record_conflict(user, edit db, edit tx, id, seen, reason)
    :run(:withdrawal(seen, reason)) =>
      appointments.record_withdrawal(user, edit db, edit tx, id, seen, reason)
    :run(:close(seen, outcome, note)) =>
      handling.close(user, edit db, edit tx, id, seen, outcome, note)
  }
}

// The refusal depends only on the kind of call, so it's the same if there's no such case.
pub fn a_stranger_is_refused(
  edit db: State,
  edit tx: Tx,
  user: User,
  now: Now,
  id: Text,
  call: Call,
) -> ProofOnly<Bool> fails nothing {
  claim result

  if user.role >= Role.officer.rank() or is_a_side(db, user, id) { return proof_only(true) }
  expected = if call is :run(_) {
    calls.forbidden("Only a case officer can do that.")
  } else {
    calls.not_found("There's no such case, or you aren't part of it.")
  }

  make(user, edit db, edit tx, now, id, call) catch refusal {
    return proof_only(refusal is CallError(given) and identical(given, expected))
  }

  proof_only(false)
}

pub fn own_cases_are_ones_own(db: State, user: User, now: Now) -> ProofOnly<Bool> fails nothing {
  claim result

  own = docket.mine(user, db, now) catch _ { return proof_only(false) }
  proof_only(
    own.all(row => {
      is_a_side(db, user, row.id) and db.cases.get(row.id)?.complaint.domain == row.domain
    })
  )
}

pub fn only_officers_get_the_docket(
  db: State,
  accounts: Members,
  user: User,
  now: Now,
  shelf: Shelf,
  query: Query,
) -> ProofOnly<Bool> fails nothing {
  claim result

  _ = docket.desk_of(user, db, accounts, now, shelf, query) catch _ { return proof_only(true) }
  proof_only(user.role >= Role.officer.rank())
}

// A desk that refused everyone would pass the proofs above.
pub fn a_side_can_open_its_case(db: State, user: User, now: Now, id: Text) -> ProofOnly<Bool>
    fails nothing {
  claim result

  if not is_a_side(db, user, id) { return proof_only(true) }
  file = cases.get(user, db, now, id) catch _ { return proof_only(false) }
  is_complainant = db.cases.get(id)?.complaint.complainant.email == db.people.get(user.id)?.email
  proof_only(file.place == if is_complainant { :complainant } else { :holder })
}
