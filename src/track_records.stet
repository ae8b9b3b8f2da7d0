// How each panelist has fallen through before, for an officer who is picking five. It's worked out
// from the cases each time, and decides nothing.
import server/backend { User }
import ./access { Setback }
import ./records { Case, Cause }
import ./state { State }

pub data Counts { conflicts: Int, declines: Int, no_answers: Int, withdrawals: Int }

// What happened in a case that shares a side with this one. Only that case's officer gets `reason`.
pub data Flag { key reference: Text, cause: Cause, reason: Text? }

pub data TrackRecord { key panelist_id: Text, counts: Counts, flags: List<Flag> }

// `panelist_ids` are people who haven't been offered in `case`, so each flag is from another.
pub fn of(db: State, user: User, case: Case, panelist_ids: [Text]) -> List<TrackRecord> {
  by_panelist = access.setbacks(db, user).group_by(it => it.panelist_id)
  side_keys = case.sides().map(records.address_key)
  panelist_ids.map(panelist_id => {
    own = by_panelist.get(panelist_id) else []
    TrackRecord { panelist_id, counts: counts_of(own), flags: flags_of(own, side_keys) }
  })
}

fn counts_of(setbacks: [Setback]) -> Counts {
  Counts {
    conflicts: setbacks.count(it => it.cause is :conflict),
    declines: setbacks.count(it => it.cause is :declined),
    no_answers: setbacks.count(it => it.cause is :no_answer),
    withdrawals: setbacks.count(it => it.cause is :withdrawal),
  }
}

fn flags_of(setbacks: [Setback], side_keys: [Text]) -> List<Flag> {
  flagged = setbacks.filter(it => {
    it.cause is not :no_answer and it.sides.any(side => side_keys.has(records.address_key(side)))
  })

  flagged.map(it => Flag { reference: it.reference, cause: it.cause, reason: it.reason }).reversed()
}
