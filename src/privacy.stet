// Proves that a list, a conflict or a request makes no difference to what's shown to those who may
// not see it. Nothing calls this code. Each proof asks a query, changes the secret, asks again and
// compares the answers.
import extra/data_table { Query }
import server/backend { Now, User }
import server/members { Members }
import server/private_rows { Private }
import ../share/ranking { Ranking, Seat }
import ./access { Involvement }
import ./cases
import ./choice
import ./docket { Shelf, Summary }
import ./events { Event }
import ./fairness
import ./offers
import ./panel
import ./records { Case, Cause, Entry, Exclusion, Note, Reason, Request, Round }
import ./roles { Role }
import ./state { State }
import ./strangers
import ./track_record_proofs { is_true_to, known_of, known_to }
import ./track_records { Setback, TrackRecord }
import ./warnings

type Answer<T, E> = replied(T) | refused(E)

fn answer<T, E>(query: fn() -> T fails E) -> Answer<T, E> {
  :replied(query() catch refusal { return :refused(refusal) })
}

// ## Lists

// One list that has been sent, and something else that it could have said.
pub data Rewrite { case_id: Text, round: Int, is_holders: Bool, instead: Ranking }

// Returns false, and changes nothing, if there's no such list or if the user wrote it.
fn rewrite_hidden_list(edit db: State, user: User, rewrite: Rewrite) -> Bool {
  key = (rewrite.case_id, rewrite.round)
  var lists = db.lists.get(key) else return false
  author = (if rewrite.is_holders { lists.holder?.owner } else { lists.complainant?.owner })
    else return false
  email = db.people.get(user.id)?.email else return false
  if Str(email) == author { return false }

  other = Private(author, rewrite.instead)
  if rewrite.is_holders { lists.holder = other } else { lists.complainant = other }
  db.lists.put(key, lists)
  true
}

// All that the user may learn from a case's lists: whom they name. That's none if they name nobody,
// if a panelist is sitting, or if the user isn't the case's officer.
//
// This doesn't call access.stet, or a mistake there would change the claim along with the code. By
// a Case's `where`, its officer is neither of its sides.
fn name_for(db: State, user: User, now: Moment, id: Str) -> Seat? {
  case = try db.cases.get(id)
  round = try case.round
  may_know = has_closed(db, id, round, case.closing?.closed_at else now)
    and round.appointed is none
    and case.officer?.email == db.people.get(user.id)?.email
    and user.role >= Role.officer.rank()
  if not may_know { return none }
  choice.best(fairness.saved_lists(db, id, round.number), round.ruled_out())
}

fn has_closed(db: State, id: Str, round: Round, now: Moment) -> Bool {
  lists = db.lists.get((id, round.number))
  now >= round.deadline
    or (lists?.complainant is not none and lists?.holder is not none)
    or round.appointed is not none
    or round.request is not none
    or not round.exclusions.is_empty()
}

pub fn no_case_shows_a_hidden_list(
  edit db: State,
  user: User,
  now: Now,
  id: Text,
  rewrite: Rewrite,
) -> ProofOnly<Bool> fails nothing {
  claim result

  before = answer(() => cases.get(user, db, now, id))
  named = name_for(db, user, now, id)
  if not rewrite_hidden_list(edit db, user, rewrite) { return proof_only(true) }
  after = answer(() => cases.get(user, db, now, id))
  proof_only(identical(before, after) or name_for(db, user, now, id) != named)
}

pub fn own_cases_show_no_hidden_list(
  edit db: State,
  user: User,
  now: Now,
  rewrite: Rewrite,
) -> ProofOnly<Bool> fails nothing {
  claim result

  before = answer(() => docket.mine(user, db, now))
  if not rewrite_hidden_list(edit db, user, rewrite) { return proof_only(true) }
  after = answer(() => docket.mine(user, db, now))
  proof_only(identical(before, after))
}

pub fn docket_shows_no_hidden_list(
  edit db: State,
  accounts: Members,
  user: User,
  now: Now,
  shelf: Shelf,
  query: Query,
  rewrite: Rewrite,
) -> ProofOnly<Bool> fails nothing {
  claim result

  before = answer(() => docket.desk_of(user, db, accounts, now, shelf, query))
  if not rewrite_hidden_list(edit db, user, rewrite) { return proof_only(true) }
  after = answer(() => docket.desk_of(user, db, accounts, now, shelf, query))
  proof_only(identical(before, after))
}

pub fn warnings_show_no_hidden_list(
  edit db: State,
  accounts: Members,
  user: User,
  now: Now,
  id: Text,
  rewrite: Rewrite,
) -> ProofOnly<Bool> fails nothing {
  claim result

  before = answer(() => warnings.shown_to(user, db, accounts, now, id))
  named = name_for(db, user, now, id)
  if not rewrite_hidden_list(edit db, user, rewrite) { return proof_only(true) }
  after = answer(() => warnings.shown_to(user, db, accounts, now, id))
  proof_only(identical(before, after) or name_for(db, user, now, id) != named)
}

// ## Conflicts, requests and answers

pub type Step = conflict | request | acceptance | silence | decline | no_answer

// A step that could have been taken toward an appointment: where it would come among the round's
// exclusions, and the id of its entry in the history.
pub data Secret {
  step: Step,
  case_id: Text,
  seat: Seat,
  reason: Reason,
  answer_due: Moment,
  position: Size,
  entry_id: Text,
  at: Moment,
}

// Returns false, and changes nothing, if the lists haven't closed or the user is the case's
// officer.
fn add_secret(edit db: State, user: User, now: Moment, secret: Secret) -> Bool {
  Secret { step, case_id, seat, reason, answer_due, position, entry_id, at } = secret
  var case = db.cases.get(case_id) else return false
  var round = case.round else return false
  if not has_closed(db, case_id, round, now)
      or case.officer?.email == db.people.get(user.id)?.email {
    return false
  }

  if position > round.exclusions.size or db.history.has((case_id, entry_id)) { return false }

  event = event_of(step, round.name_at(seat), answer_due)
  db.history.insert((case_id, entry_id), Entry { event, at, reason })
  if cause_of(step) is some(cause) {
    round.exclusions.insert(position, Exclusion { seat, cause, reason })
    round.request = none
  } else {
    round.request = Request { seat, answer_due, is_accepted: step is :acceptance }
  }

  case.round = round
  db.cases.put(case_id, case)
  true
}

fn event_of(step: Step, name: Text, answer_due: Moment) -> Event {
  match step {
    :conflict => :conflict(name)
    :request => :asked(name, answer_due)
    :acceptance => :accepted(name)
    :silence => :answer_overdue(name)
    :decline => :declined(name)
    :no_answer => :no_answer(name)
  }
}

table cause_of(step: Step) -> Cause? {
  :conflict  => :conflict
  :decline   => :declined
  :no_answer => :no_answer
  else       => none
}

pub fn no_case_shows_a_secret_step(
  edit db: State,
  user: User,
  now: Now,
  secret: Secret,
) -> ProofOnly<Bool> fails nothing {
  claim result

  before = answer(() => cases.get(user, db, now, secret.case_id))
  if not add_secret(edit db, user, now, secret) { return proof_only(true) }
  after = answer(() => cases.get(user, db, now, secret.case_id))
  proof_only(identical(before, after))
}

pub fn no_warning_shows_a_secret_step(
  edit db: State,
  accounts: Members,
  user: User,
  now: Now,
  secret: Secret,
) -> ProofOnly<Bool> fails nothing {
  claim result

  before = answer(() => warnings.shown_to(user, db, accounts, now, secret.case_id))
  if not add_secret(edit db, user, now, secret) { return proof_only(true) }
  after = answer(() => warnings.shown_to(user, db, accounts, now, secret.case_id))
  proof_only(identical(before, after))
}

// The selection and the history are the two parts of a reply that have room for one.
pub fn only_its_officer_is_shown_a_reason(
  db: State,
  user: User,
  now: Now,
  id: Text,
) -> ProofOnly<Bool> fails nothing {
  claim result

  file = cases.get(user, db, now, id) catch _ { return proof_only(true) }
  if db.cases.get(id)?.officer?.email == db.people.get(user.id)?.email { return proof_only(true) }
  proof_only(file.selection is none and file.history.all(it => it.reason.is_empty()))
}

// A proof can't tell that an index finds the same cases once one has changed. So this is about the
// row that each list of cases shows, and privacy.tests covers the lists themselves.
pub fn no_row_shows_a_secret_step(
  edit db: State,
  accounts: Members,
  user: User,
  now: Now,
  secret: Secret,
) -> ProofOnly<Bool> fails nothing {
  claim result

  before = answer(() => rows_for(db, accounts, user, now, secret.case_id))
  if not add_secret(edit db, user, now, secret) { return proof_only(true) }
  after = answer(() => rows_for(db, accounts, user, now, secret.case_id))
  proof_only(identical(before, after))
}

fn rows_for(db: State, accounts: Members, user: User, now: Moment, id: Str) -> (Summary, Summary) {
  (case, place) = access.case(db, user, id)
  found = Involvement { id, case, place }
  (docket.summary(db, found, now), docket.desk_row(db, accounts, found, now))
}

// ## Counts and flags

pub fn no_pool_shows_a_hidden_list(
  edit db: State,
  user: User,
  id: Text,
  rewrite: Rewrite,
) -> ProofOnly<Bool> fails nothing {
  claim result

  before = answer(() => offers.pool(user, db, id))
  if not rewrite_hidden_list(edit db, user, rewrite) { return proof_only(true) }
  after = answer(() => offers.pool(user, db, id))
  proof_only(identical(before, after))
}

// The rest of the pool has a count from an index, so as with the docket, privacy.tests covers that.
pub fn no_track_record_shows_a_secret_step(
  edit db: State,
  user: User,
  now: Now,
  id: Text,
  secret: Secret,
) -> ProofOnly<Bool> fails nothing {
  claim result

  before = offers.pool(user, db, id) catch _ { return proof_only(true) }
  email = db.people.get(user.id)?.email else return proof_only(false)
  case = db.cases.get(id) else return proof_only(false)
  if not add_unknown_secret(edit db, user, now, secret) { return proof_only(true) }
  after = offers.pool(user, db, id) catch _ { return proof_only(false) }
  proof same_track_records(before.track_records, after.track_records, known_to(db, email), case)
  proof_only(before.track_records == after.track_records)
}

// This is `add_secret`, with claims that say what it leaves alone.
fn add_unknown_secret(edit db: State, user: User, now: Moment, secret: Secret) -> Bool {
  claim identical(db.people, old db.people) and identical(db.panelists, old db.panelists)
  claim if db.people.row(user.id) is some(me) {
    known_to(db, me.email) == known_to(old db, me.email)
  }

  claim every id: Text {
    if (old db).cases.row(id) is some(case)
        and case.officer?.email == db.people.row(user.id)?.email {
      identical(db.cases.row(id), some(case))
    }
  }

  email = db.people.get(user.id)?.email else return false
  spec rows = db.cases.entries()
  is_added = add_secret(edit db, user, now, secret)
  spec later = db.cases.entries()
  prove rows.size == later.size
  prove every i in 0..rows.size { rows[i].0 == later[i].0 }
  prove every i in 0..rows.size { known_of(rows[i].1, email) == known_of(later[i].1, email) }

  is_added
}

proof fn same_track_records(a: [TrackRecord], b: [TrackRecord], known: [Setback], case: Case) {
  require a.map(it => it.panelist_id) == b.map(it => it.panelist_id)
  require every record in a { is_true_to(record, known, case) }
  require every record in b { is_true_to(record, known, case) }
  claim a == b

  prove a.size == b.size
  prove every i in 0..a.size { a[i].panelist_id == b[i].panelist_id }
  prove every i in 0..a.size { a[i] == b[i] }
}

// ## The panelist

// Another way in which a panelist could have come to a case: from any seat of any offer, after
// any others, with any lists and any history, which are taken from `db`.
pub data OtherChoice {
  round: Round,
  seat: Seat,
  earlier_rounds: List<Round>,
  note: Note,
  db: State,
}

pub fn a_panelist_is_shown_nothing_of_the_choice(
  edit db: State,
  user: User,
  id: Text,
  other: OtherChoice,
) -> ProofOnly<Bool> fails nothing {
  claim result

  before = panel.get(user, db, id) catch _ { return proof_only(true) }
  var case = db.cases.get(id) else return proof_only(false)
  round = case.round else return proof_only(false)
  own = round.appointed else round.request?.seat else return proof_only(false)
  if other.round.candidates[other.seat] != round.candidates[own] { return proof_only(true) }
  case.round = Round {
    ..other.round,
    appointed: round.appointed.map(_ => other.seat),
    request: round.request.map(it => Request { ..it, seat: other.seat }),
    decision_due: round.decision_due,
  }

  case.earlier_rounds = other.earlier_rounds
  if edit case.closing is some(closing) { closing.note = other.note }
  db.cases.put(id, case)
  (db.lists, db.history) = (copy other.db.lists, copy other.db.history)
  after = panel.get(user, db, id) catch _ { return proof_only(false) }
  proof_only(identical(before, after))
}

pub fn a_panelists_cases_show_no_hidden_list(
  edit db: State,
  user: User,
  rewrite: Rewrite,
) -> ProofOnly<Bool> fails nothing {
  claim result

  before = answer(() => panel.mine(user, db))
  if not rewrite_hidden_list(edit db, user, rewrite) { return proof_only(true) }
  after = answer(() => panel.mine(user, db))
  proof_only(identical(before, after))
}

// ## Addresses

pub fn no_case_shows_a_candidates_address(
  edit db: State,
  user: User,
  now: Now,
  id: Text,
  seat: Seat,
  instead: Text?,
) -> ProofOnly<Bool> fails nothing {
  claim result

  before = answer(() => cases.get(user, db, now, id))
  var case = db.cases.get(id) else return proof_only(true)
  if case.officer?.email == db.people.get(user.id)?.email { return proof_only(true) }
  if edit case.round is some(round) { round.candidates[seat].panelist.email = instead }
  db.cases.put(id, case)
  after = answer(() => cases.get(user, db, now, id))
  proof_only(identical(before, after))
}

// ## Warnings

pub fn a_side_is_shown_no_warning(
  db: State,
  accounts: Members,
  user: User,
  now: Now,
  id: Text,
) -> ProofOnly<Bool> fails nothing {
  claim result

  shown = warnings.shown_to(user, db, accounts, now, id) catch _ { return proof_only(true) }
  proof_only(shown.is_empty() or not strangers.is_a_side(db, user, id))
}

pub fn only_its_officer_is_warned_of_a_panelist(
  db: State,
  accounts: Members,
  user: User,
  now: Now,
  id: Text,
) -> ProofOnly<Bool> fails nothing {
  claim result

  shown = warnings.shown_to(user, db, accounts, now, id) catch _ { return proof_only(true) }
  if db.cases.get(id)?.officer?.email == db.people.get(user.id)?.email { return proof_only(true) }
  proof_only(shown.all(it => it is :needs_new_officer))
}
