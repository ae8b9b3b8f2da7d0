// How each panelist has fallen through before, for an officer who is picking five. It's worked out
// from the cases each time, and decides nothing.
import server/backend { User }
import ./access { Setback }
import ./addresses { Address, AddressKey }
import ./records { Case, Cause }
import ./state { State }

pub data Counts { conflicts: Int, declines: Int, no_answers: Int, withdrawals: Int }

// What happened in a case that shares a side with this one. Only that case's officer gets `reason`.
pub data Flag { key reference: Text, cause: Cause, reason: Text? }

pub data TrackRecord { key panelist_id: Text, counts: Counts, flags: List<Flag> }

// `panelist_ids` are people who haven't been offered in `case`, so each flag is from another.
pub fn of(db: State, user: User, case: Case, panelist_ids: [Text]) -> List<TrackRecord> {
  claim if succeeds { result.map(it => it.panelist_id) == panelist_ids }
  claim if succeeds and db.people.row(user.id) is some(me) {
    every record in result { is_true_to(record, access.known_to(db, me.email), case) }
  }

  known = access.setbacks(db, user)
  by_panelist = known.group_by(it => it.panelist_id)
  panelist_ids.map(panelist_id => {
    own = by_panelist.get(panelist_id) else []
    prove own == known.filter(it => it.panelist_id == panelist_id)
    TrackRecord { panelist_id, counts: counts_of(own), flags: flags_of(own, case) }
  })
}

fn counts_of(setbacks: [Setback]) -> Counts {
  Counts {
    conflicts: setbacks.count(it => it.cause is :conflict),
    declines: setbacks.count(it => it.cause is :declined),
    no_answers: setbacks.count(it => it.cause is :no_answer),
    withdrawals: setbacks.count(it => it.cause is :withdrawal),
  }
}

fn flags_of(setbacks: [Setback], case: Case) -> List<Flag> {
  claim result == flags_for(setbacks, case)

  side_keys = case.sides().map(side => side.key())
  flagged = setbacks.filter(it => calls_for_a_flag(it, side_keys))
  prove every side: Address { side_keys.has(side.key()) == is_a_side(side, case) }

  prove every it in setbacks { calls_for_a_flag(it, side_keys) == is_flagged(it, case) }
  proof filter_same(setbacks, it => calls_for_a_flag(it, side_keys), it => is_flagged(it, case))
  flagged.map(it => Flag { reference: it.reference, cause: it.cause, reason: it.reason }).reversed()
}

fn calls_for_a_flag(setback: Setback, side_keys: [AddressKey]) -> Bool {
  setback.cause is not :no_answer and setback.sides.any(side => side_keys.has(side.key()))
}

// The record has all that's known of this panelist, each thing once, and nothing else.
pub spec fn is_true_to(record: TrackRecord, known: [Setback], case: Case) -> Bool {
  own = known.filter(it => it.panelist_id == record.panelist_id)
  record.counts.conflicts == own.count(it => it.cause is :conflict)
    and record.counts.declines == own.count(it => it.cause is :declined)
    and record.counts.no_answers == own.count(it => it.cause is :no_answer)
    and record.counts.withdrawals == own.count(it => it.cause is :withdrawal)
    and record.flags == flags_for(own, case)
}

pub spec fn flags_for(own: [Setback], case: Case) -> [Flag] {
  flagged = own.filter(it => is_flagged(it, case))
  flagged.map(it => Flag { reference: it.reference, cause: it.cause, reason: it.reason }).reversed()
}

spec fn is_flagged(setback: Setback, case: Case) -> Bool {
  setback.cause is :conflict | :declined | :withdrawal
    and setback.sides.any(side => is_a_side(side, case))
}

spec fn is_a_side(email: Address, case: Case) -> Bool {
  addresses.are_same(Str(email), Str(case.complaint.complainant.email))
    or (case.service is some(service) and addresses.are_same(Str(email), Str(service.holder.email)))
}
