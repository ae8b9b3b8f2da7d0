// How each panelist has fallen through before, for an officer who is picking five. It's worked out
// from the cases each time, and decides nothing. track_record_proofs.stet defines what the claims
// here use.
import server/backend { User }
import ./access
import ./addresses { Address, AddressKey }
import ./records { Case, Cause }
import ./state { State }
import ./track_record_proofs { flags_for, is_a_side, is_flagged, is_true_to, known_of, known_to }

pub data Counts { conflicts: Int, declines: Int, no_answers: Int, withdrawals: Int }

// What happened in a case that shares a side with this one. Only that case's officer gets `reason`.
pub data Flag { key reference: Text, cause: Cause, reason: Text? }

pub data TrackRecord { key panelist_id: Text, counts: Counts, flags: List<Flag> }

// `panelist_ids` are people who haven't been offered in `case`, so each flag is from another.
pub fn of(db: State, user: User, case: Case, panelist_ids: [Text]) -> List<TrackRecord> {
  claim if succeeds { result.map(it => it.panelist_id) == panelist_ids }
  claim if succeeds and db.people.row(user.id) is some(me) {
    every record in result { is_true_to(record, known_to(db, me.email), case) }
  }

  known = setbacks_known_to(db, user)
  by_panelist = known.group_by(it => it.panelist_id)
  panelist_ids.map(panelist_id => {
    own = by_panelist.get(panelist_id) else []
    prove own == known.filter(it => it.panelist_id == panelist_id)
    TrackRecord { panelist_id, counts: counts_of(own), flags: flags_of(own, case) }
  })
}

// One time that a panelist was ruled out of a case, with that case's reference and its sides'
// addresses.
pub data Setback {
  panelist_id: Text,
  cause: Cause,
  reason: Text?,
  reference: Text,
  sides: List<Address>,
}

// All that an officer may know of. They're oldest case first, which is the order of the references.
fn setbacks_known_to(db: State, user: User) -> List<Setback> {
  claim if succeeds {
    db.people.row(user.id) is some(me) and result == known_to(db, me.email)
  }

  cases = access.cases_for_track_records(db, user)
  officer = access.person(db, user).email
  cases.flat_map(((_, case)) => setbacks_in(case, officer))
}

fn setbacks_in(case: Case, officer: Address) -> List<Setback> {
  claim result == known_of(case, officer)

  case.rounds().flat_map(round => {
    round.exclusions.filter(it => access.may_know_of(case, officer, it.cause)).map(it => Setback {
      panelist_id: round.candidates[it.seat].panelist_id,
      cause: it.cause,
      reason: if access.may_know_why(case, officer) { it.reason } else { none },
      reference: case.complaint.reference,
      sides: case.sides(),
    })
  })
}

fn counts_of(setbacks: [Setback]) -> Counts {
  Counts {
    conflicts: setbacks.count(it => it.cause is :conflict),
    declines: setbacks.count(it => it.cause is :declined),
    no_answers: setbacks.count(it => it.cause is :no_answer),
    withdrawals: setbacks.count(it => it.cause is :withdrawal),
  }
}

fn flags_of(setbacks: [Setback], case: Case) -> List<Flag> {
  claim result == flags_for(setbacks, case)

  side_keys = case.sides().map(side => side.key())
  flagged = setbacks.filter(it => calls_for_a_flag(it, side_keys))
  prove every side: Address { side_keys.has(side.key()) == is_a_side(side, case) }

  prove every it in setbacks { calls_for_a_flag(it, side_keys) == is_flagged(it, case) }
  proof filter_same(setbacks, it => calls_for_a_flag(it, side_keys), it => is_flagged(it, case))
  flagged.map(it => Flag { reference: it.reference, cause: it.cause, reason: it.reason }).reversed()
}

fn calls_for_a_flag(setback: Setback, side_keys: [AddressKey]) -> Bool {
  setback.cause is not :no_answer and setback.sides.any(side => side_keys.has(side.key()))
}
