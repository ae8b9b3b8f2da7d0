// Proves that the counts and flags in `offers.pool` are true. None of this runs. Its spec functions
// look like the code in track_records.stet, but stay apart so that one mistake can't change both.
//
// It has three sections. The saved cases give the setbacks that an officer may know of, and those
// give the track records. The last one then checks the track records against the saved cases
// directly, so that a mistake in either step would show.
import server/backend { User }
import ./access
import ./addresses { Address }
import ./offers { Pool }
import ./records { Case, Cause, Panelist, Round }
import ./roster { Listed }
import ./state { State }
import ./track_records { Flag, Setback, TrackRecord }

// ## From the cases to the setbacks

// What the officer at this address may know of.
pub spec fn known_to(db: State, email: Address) -> [Setback] {
  db.cases.entries().flat_map(row => known_of(row.1, email))
}

pub spec fn known_of(case: Case, email: Address) -> [Setback] {
  case.earlier_rounds.flat_map(round => known_of_round(case, round, email))
    + if case.round is some(round) { known_of_round(case, round, email) } else { [] }
}

spec fn known_of_round(case: Case, round: Round, email: Address) -> [Setback] {
  is_theirs = case.officer?.email == email
  round.exclusions.filter(it => is_theirs or it.cause is :withdrawal).map(it => Setback {
    panelist_id: round.candidates[it.seat].panelist_id,
    cause: it.cause,
    reason: if is_theirs { it.reason } else { none },
    reference: case.complaint.reference,
    sides: case.sides(),
  })
}

// ## From the setbacks to the pool

// The record has all that's known of this panelist, each thing once, and nothing else.
pub spec fn is_true_to(record: TrackRecord, known: [Setback], case: Case) -> Bool {
  own = known.filter(it => it.panelist_id == record.panelist_id)
  record.counts.conflicts == own.count(it => it.cause is :conflict)
    and record.counts.declines == own.count(it => it.cause is :declined)
    and record.counts.no_answers == own.count(it => it.cause is :no_answer)
    and record.counts.withdrawals == own.count(it => it.cause is :withdrawal)
    and record.flags == flags_for(own, case)
}

pub spec fn flags_for(own: [Setback], case: Case) -> [Flag] {
  flagged = own.filter(it => is_flagged(it, case))
  flagged.map(it => Flag { reference: it.reference, cause: it.cause, reason: it.reason }).reversed()
}

pub spec fn is_flagged(setback: Setback, case: Case) -> Bool {
  setback.cause is :conflict | :declined | :withdrawal
    and setback.sides.any(side => is_a_side(side, case))
}

pub spec fn is_a_side(email: Address, case: Case) -> Bool {
  addresses.are_same(Str(email), Str(case.complaint.complainant.email))
    or (case.service is some(service) and addresses.are_same(Str(email), Str(service.holder.email)))
}

pub spec fn may_pick_five(db: State, user: User, id: Str) -> Bool {
  access.is_officer(user)
    and db.cases.row(id) is some(saved)
    and saved.closing is none
    and saved.officer is some(officer)
    and officer.email == db.people.row(user.id)?.email
}

// A track record keeps nobody out of the pool and lets nobody in, and everyone there has a true
// one.
pub spec fn is_true_pool(pool: Pool, db: State, user: User, id: Str) -> Bool {
  saved = db.cases.row(id) else return false
  me = db.people.row(user.id) else return false
  pool.panelists.map(it => it.id) == free_for(db, saved)
    and pool.track_records.map(it => it.panelist_id) == pool.panelists.map(it => it.id)
    and every record in pool.track_records { is_true_to(record, known_to(db, me.email), saved) }
}

spec fn free_for(db: State, case: Case) -> [Text] {
  db.panelists.entries()
    .filter(row => row.1.is_available and not case.has_offered(row.0))
    .map(row => row.0)
}

pub proof fn same_are_free(listed: [Listed], rows: [(Text, Panelist)], case: Case) {
  require listed.size == rows.size
  require every i in 0..rows.size {
    listed[i].id == rows[i].0 and listed[i].is_available == rows[i].1.is_available
  }

  claim listed.filter(it => it.is_available and not case.has_offered(it.id)).map(it => it.id)
    == rows.filter(row => row.1.is_available and not case.has_offered(row.0)).map(row => row.0)

  if rows.size > 0 { same_are_free(listed[1..], rows[1..], case) }
}

// ## From the pool back to the cases

pub fn each_count_is_how_often_that_happened(
  db: State,
  user: User,
  id: Text,
  position: Size,
) -> ProofOnly<Bool> fails nothing {
  claim result

  pool = offers.pool(user, db, id) catch _ { return proof_only(true) }
  email = db.people.get(user.id)?.email else return proof_only(false)
  listed = pool.panelists.get(position) else return proof_only(true)
  record = pool.track_records.get(position) else return proof_only(false)
  prove record.panelist_id == listed.id
  proof cases_add_up(db.cases.entries(), email, listed.id, :conflict)
  proof cases_add_up(db.cases.entries(), email, listed.id, :declined)
  proof cases_add_up(db.cases.entries(), email, listed.id, :no_answer)
  proof cases_add_up(db.cases.entries(), email, listed.id, :withdrawal)
  proof_only(
    record.counts.conflicts == times(db, email, listed.id, :conflict)
      and record.counts.declines == times(db, email, listed.id, :declined)
      and record.counts.no_answers == times(db, email, listed.id, :no_answer)
      and record.counts.withdrawals == times(db, email, listed.id, :withdrawal)
  )
}

spec fn tally(known: [Setback], panelist_id: Str, cause: Cause) -> Int {
  known.filter(it => it.panelist_id == panelist_id).count(it => it.cause == cause)
}

proof fn tallies_add_up(a: [Setback], b: [Setback], panelist_id: Str, cause: Cause) {
  claim tally(a + b, panelist_id, cause)
    == tally(a, panelist_id, cause) + tally(b, panelist_id, cause)
}

proof fn cases_add_up(rows: [(Text, Case)], email: Address, panelist_id: Str, cause: Cause) {
  claim tally(rows.flat_map(row => known_of(row.1, email)), panelist_id, cause)
    == rows.sum(row => times_in_case(row.1, email, panelist_id, cause))

  if rows.size > 0 {
    case_adds_up(rows[0].1, email, panelist_id, cause)
    cases_add_up(rows[1..], email, panelist_id, cause)
    first = known_of(rows[0].1, email)
    rest = rows[1..].flat_map(row => known_of(row.1, email))
    prove identical(rows.flat_map(row => known_of(row.1, email)), first + rest)
    tallies_add_up(first, rest, panelist_id, cause)
  }
}

proof fn case_adds_up(case: Case, email: Address, panelist_id: Str, cause: Cause) {
  claim tally(known_of(case, email), panelist_id, cause)
    == times_in_case(case, email, panelist_id, cause)

  rounds_add_up(case, case.earlier_rounds, email, panelist_id, cause)
  if case.round is some(round) { round_adds_up(case, round, email, panelist_id, cause) }
}

proof fn rounds_add_up(
  case: Case,
  rounds: [Round],
  email: Address,
  panelist_id: Str,
  cause: Cause,
) {
  claim tally(rounds.flat_map(round => known_of_round(case, round, email)), panelist_id, cause)
    == if cause is :withdrawal or case.officer?.email == email {
      rounds.sum(round => times_in(round, panelist_id, cause))
    } else {
      0
    }

  if rounds.size > 0 {
    round_adds_up(case, rounds[0], email, panelist_id, cause)
    rounds_add_up(case, rounds[1..], email, panelist_id, cause)
    first = known_of_round(case, rounds[0], email)
    rest = rounds[1..].flat_map(round => known_of_round(case, round, email))
    prove identical(rounds.flat_map(round => known_of_round(case, round, email)), first + rest)
    tallies_add_up(first, rest, panelist_id, cause)
  }
}

proof fn round_adds_up(case: Case, round: Round, email: Address, panelist_id: Str, cause: Cause) {
  claim tally(known_of_round(case, round, email), panelist_id, cause)
    == if cause is :withdrawal or case.officer?.email == email {
      times_in(round, panelist_id, cause)
    } else {
      0
    }
}

// A withdrawal counts in any case, and the rest only in this officer's own.
spec fn times(db: State, email: Address, panelist_id: Str, cause: Cause) -> Int {
  db.cases.entries().sum(row => times_in_case(row.1, email, panelist_id, cause))
}

spec fn times_in_case(case: Case, email: Address, panelist_id: Str, cause: Cause) -> Int {
  if cause is not :withdrawal and case.officer?.email != email { return 0 }
  case.earlier_rounds.sum(round => times_in(round, panelist_id, cause))
    + if case.round is some(round) { times_in(round, panelist_id, cause) } else { 0 }
}

spec fn times_in(round: Round, panelist_id: Str, cause: Cause) -> Int {
  round.exclusions.count(
    it => it.cause == cause and round.candidates[it.seat].panelist_id == panelist_id
  )
}

pub fn a_flag_is_of_something_that_happened_in_another_case(
  db: State,
  user: User,
  id: Text,
  position: Size,
  flag: Flag,
) -> ProofOnly<Bool> fails nothing {
  claim result

  pool = offers.pool(user, db, id) catch _ { return proof_only(true) }
  email = db.people.get(user.id)?.email else return proof_only(false)
  case = db.cases.get(id) else return proof_only(false)
  record = pool.track_records.get(position) else return proof_only(true)
  if not record.flags.has(flag) { return proof_only(true) }
  prove not case.has_offered(record.panelist_id)
  spec known = known_to(db, email)
  proof flag_has_a_setback(known.filter(it => it.panelist_id == record.panelist_id), case, flag)
  prove any it in known { it.panelist_id == record.panelist_id and is_about(flag, it) }
  proof setback_has_a_case(db.cases.entries(), email, record.panelist_id, flag)
  prove any row in db.cases.entries() { happened_in(row.1, email, record.panelist_id, flag) }
  prove not happened_in(case, email, record.panelist_id, flag)
  proof_only(
    any row in db.cases.entries() {
      row.0 != id and happened_in(row.1, email, record.panelist_id, flag)
    }
  )
}

spec fn is_about(flag: Flag, setback: Setback) -> Bool {
  flag.reference == setback.reference
    and flag.cause == setback.cause
    and flag.reason == setback.reason
}

proof fn flag_has_a_setback(own: [Setback], case: Case, flag: Flag) {
  require flags_for(own, case).has(flag)
  claim any it in own { is_about(flag, it) }
}

proof fn setback_has_a_case(rows: [(Text, Case)], email: Address, panelist_id: Str, flag: Flag) {
  claim if rows
      .flat_map(row => known_of(row.1, email))
      .any(it => it.panelist_id == panelist_id and is_about(flag, it)) {
    any row in rows { happened_in(row.1, email, panelist_id, flag) }
  }

  if rows.size > 0 {
    setbacks_happened(rows[0].1, email, flag)
    setback_has_a_case(rows[1..], email, panelist_id, flag)
  }
}

proof fn setbacks_happened(case: Case, email: Address, flag: Flag) {
  claim every it in known_of(case, email) {
    if is_about(flag, it) { happened_in(case, email, it.panelist_id, flag) }
  }
}

spec fn happened_in(case: Case, email: Address, panelist_id: Str, flag: Flag) -> Bool {
  case.earlier_rounds.any(round => happened_in_round(case, round, email, panelist_id, flag))
    or (case.round is some(round) and happened_in_round(case, round, email, panelist_id, flag))
}

spec fn happened_in_round(
  case: Case,
  round: Round,
  email: Address,
  panelist_id: Str,
  flag: Flag,
) -> Bool {
  flag.reference == case.complaint.reference and round.exclusions.any(it => {
    round.candidates[it.seat].panelist_id == panelist_id
      and it.cause == flag.cause
      and if case.officer?.email == email {
        flag.reason == it.reason
      } else {
        flag.reason is none and flag.cause is :withdrawal
      }
  })
}
