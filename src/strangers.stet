// Proves that a case is open to its two sides, and that a stranger can't tell it from one that
// doesn't exist. Nothing calls this code. A stranger is neither a side nor a case officer. Being
// appointed opens only the evidence to them, and the panelist's own calls, which are at the end.
import calls { CallError, Seen }
import extra/data_table { Query }
import server/backend { Now, Tx, User }
import server/members { Members }
import ../share/outcomes { Outcome }
import ../share/ranking { Ranking, Seat }
import ./access
import ./addresses
import ./appointments { Nominee }
import ./cases
import ./complaints
import ./docket { Shelf }
import ./exhibits
import ./handling { Juncture }
import ./lists { Ballot }
import ./offers
import ./panel
import ./records { Name, Note, Reason, Reasons, Statement }
import ./roles { Role }
import ./state { State }
import ./warnings

// This doesn't call access.stet, or a mistake there would change the claims along with the code.
pub fn is_a_side(db: State, user: User, id: Str) -> Bool {
  email = db.people.get(user.id)?.email else return false
  case = db.cases.get(id) else return false
  case.complaint.complainant.email == email or case.service?.holder.email == email
}

// Whether the user's address is the one with which this seat was offered.
fn has_seat(db: State, user: User, id: Str, seat: Seat?) -> Bool {
  email = db.people.get(user.id)?.email else return false
  round = db.cases.get(id)?.round else return false
  offered = round.candidates[seat else return false].panelist.email else return false
  addresses.are_same(offered, Str(email))
}

pub fn is_appointed(db: State, user: User, id: Str) -> Bool {
  has_seat(db, user, id, db.cases.get(id)?.round?.appointed)
}

pub fn is_asked(db: State, user: User, id: Str) -> Bool {
  case = db.cases.get(id)
  case?.closing is none
    and case?.round?.appointed is none
    and has_seat(db, user, id, case?.round?.request?.seat)
}

// Each call that takes a case's id, with its other arguments, apart from a panelist's.
pub type Call =
  | open
  | list_warnings(Members)
  | list_exhibits
  | open_exhibit(Text)
  | respond(Statement)
  | send_list(Seen<Ballot>, Ranking)
  | run(OfficersCall)

pub type OfficersCall =
  | take_case(Seen<Text?>)
  | serve(Seen<Text?>, Name, Text, Moment)
  | pool
  | offer(List<Text>, Moment)
  | extend(Moment)
  | ask(Seen<Nominee>)
  | no_answer(Seen<Nominee>)
  | confirm(Seen<Nominee>)
  | postpone(Seen<Nominee>, Moment)
  | conflict(Seen<Nominee>, Reason)
  | withdrawal(Seen<Nominee>, Reason)
  | close(Seen<Juncture>, Outcome, Note)

fn make(user: User, edit db: State, edit tx: Tx, now: Now, id: Text, call: Call) {
  match call {
    :open => _ = cases.get(user, db, now, id)
    :list_warnings(accounts) => _ = warnings.shown_to(user, db, accounts, now, id)
    :list_exhibits => _ = exhibits.list(user, db, id)
    :open_exhibit(exhibit_id) => _ = access.exhibit(db, user, id, exhibit_id)
    :respond(text) => complaints.respond(user, edit db, edit tx, id, text)
    :send_list(seen, ranking) => lists.send(user, edit db, edit tx, id, seen, ranking)
    :run(:take_case(seen)) => handling.take_case(user, edit db, edit tx, id, seen)
    :run(:serve(seen, name, email, due)) =>
      handling.serve(user, edit db, edit tx, id, seen, name, email, due)
    :run(:pool) => _ = offers.pool(user, db, id)
    :run(:offer(panelist_ids, due)) => offers.make(user, edit db, edit tx, id, panelist_ids, due)
    :run(:extend(due)) => offers.extend(user, edit db, edit tx, id, due)
    :run(:ask(seen)) => appointments.ask(user, edit db, edit tx, id, seen)
    :run(:no_answer(seen)) => appointments.record_no_answer(user, edit db, edit tx, id, seen)
    :run(:postpone(seen, due)) => appointments.postpone(user, edit db, edit tx, id, seen, due)
    :run(:confirm(seen)) => appointments.confirm(user, edit db, edit tx, id, seen)
    :run(:conflict(seen, reason)) =>
      appointments.record_conflict(user, edit db, edit tx, id, seen, reason)
    :run(:withdrawal(seen, reason)) =>
      appointments.record_withdrawal(user, edit db, edit tx, id, seen, reason)
    :run(:close(seen, outcome, note)) =>
      handling.close(user, edit db, edit tx, id, seen, outcome, note)
  }
}

// The refusal depends only on the kind of call, so it's the same if there's no such case.
pub fn a_stranger_is_refused(
  edit db: State,
  edit tx: Tx,
  user: User,
  now: Now,
  id: Text,
  call: Call,
) -> ProofOnly<Bool> fails nothing {
  claim result

  if user.role >= Role.officer.rank() or is_a_side(db, user, id) { return proof_only(true) }
  if call is :list_exhibits | :open_exhibit(_) and is_appointed(db, user, id) {
    return proof_only(true)
  }

  expected = if call is :run(_) {
    calls.forbidden("Only a case officer can do that.")
  } else {
    calls.not_found("There's no such case, or you aren't part of it.")
  }

  make(user, edit db, edit tx, now, id, call) catch refusal {
    return proof_only(refusal is CallError(given) and identical(given, expected))
  }

  proof_only(false)
}

pub fn own_cases_are_ones_own(db: State, user: User, now: Now) -> ProofOnly<Bool> fails nothing {
  claim result

  own = docket.mine(user, db, now) catch _ { return proof_only(false) }
  proof_only(
    own.all(row => {
      is_a_side(db, user, row.id) and db.cases.get(row.id)?.complaint.domain == row.domain
    })
  )
}

pub fn only_officers_get_the_docket(
  db: State,
  accounts: Members,
  user: User,
  now: Now,
  shelf: Shelf,
  query: Query,
) -> ProofOnly<Bool> fails nothing {
  claim result

  _ = docket.desk_of(user, db, accounts, now, shelf, query) catch _ { return proof_only(true) }
  proof_only(user.role >= Role.officer.rank())
}

// A desk that refused everyone would pass the proofs above.
pub fn a_side_can_open_its_case(db: State, user: User, now: Now, id: Text) -> ProofOnly<Bool>
    fails nothing {
  claim result

  if not is_a_side(db, user, id) { return proof_only(true) }
  file = cases.get(user, db, now, id) catch _ { return proof_only(false) }
  is_complainant = db.cases.get(id)?.complaint.complainant.email == db.people.get(user.id)?.email
  proof_only(file.place == if is_complainant { :complainant } else { :holder })
}

// ## Panelists

pub type PanelistsCall =
  | open
  | accept(Bool)
  | decline(Reason)
  | withdraw(Reason)
  | decide(Outcome, Reasons)

fn make_as_panelist(user: User, edit db: State, edit tx: Tx, id: Text, call: PanelistsCall) {
  match call {
    :open => _ = panel.get(user, db, id)
    :accept(is_independent) => panel.accept(user, edit db, edit tx, id, is_independent)
    :decline(reason) => panel.decline(user, edit db, edit tx, id, reason)
    :withdraw(reason) => panel.withdraw(user, edit db, edit tx, id, reason)
    :decide(outcome, reasons) => panel.decide(user, edit db, edit tx, id, outcome, reasons)
  }
}

// That goes for a side and an officer too, so they can't tell from it who has been asked.
pub fn whoever_is_not_the_panelist_is_refused(
  edit db: State,
  edit tx: Tx,
  user: User,
  id: Text,
  call: PanelistsCall,
) -> ProofOnly<Bool> fails nothing {
  claim result

  if is_asked(db, user, id) or is_appointed(db, user, id) { return proof_only(true) }
  expected = calls.not_found("There's no such case, or you aren't part of it.")
  make_as_panelist(user, edit db, edit tx, id, call) catch refusal {
    return proof_only(refusal is CallError(given) and identical(given, expected))
  }

  proof_only(false)
}

pub fn a_panelists_cases_are_their_own(db: State, user: User) -> ProofOnly<Bool> fails nothing {
  claim result

  own = panel.mine(user, db) catch _ { return proof_only(false) }
  proof_only(
    own.all(row => {
      (is_asked(db, user, row.id) or is_appointed(db, user, row.id))
        and db.cases.get(row.id)?.complaint.domain == row.domain
    })
  )
}

pub fn the_papers_are_open_to_just_whoever_is_appointed(
  db: State,
  user: User,
  id: Text,
) -> ProofOnly<Bool> fails nothing {
  claim result

  is_sitting = is_appointed(db, user, id)
  hearing = panel.get(user, db, id) catch _ {
    return proof_only(not is_sitting and not is_asked(db, user, id))
  }

  if not is_sitting {
    return proof_only(hearing.papers is none and hearing.conclusion is none)
  }

  _ = exhibits.list(user, db, id) catch _ { return proof_only(false) }
  proof_only(hearing.papers is some(papers) and db.grounds.get(id) == papers.complaint.text)
}

// By the rules, nobody who has been ruled out is asked or appointed again.
pub fn a_withdrawal_leaves_no_panelist(
  edit db: State,
  edit tx: Tx,
  user: User,
  id: Text,
  reason: Reason,
  seen: Seen<Nominee>?,
  anyone: User,
) -> ProofOnly<Bool> fails nothing {
  claim result

  if seen is some(shown) {
    appointments.record_withdrawal(user, edit db, edit tx, id, shown, reason) catch _ {
      return proof_only(true)
    }
  } else {
    panel.withdraw(user, edit db, edit tx, id, reason) catch _ { return proof_only(true) }
  }

  proof_only(not is_asked(db, anyone, id) and not is_appointed(db, anyone, id))
}
