// How each panelist has fallen through before, for an officer who is picking five. It's worked out
// from the cases each time, and decides nothing.
import server/backend { User }
import ./access { Setback }
import ./state { State }

pub data Counts { conflicts: Int, declines: Int, no_answers: Int, withdrawals: Int }

pub data TrackRecord { key panelist_id: Text, counts: Counts }

pub fn of(db: State, user: User, panelist_ids: [Text]) -> List<TrackRecord> {
  by_panelist = access.setbacks(db, user).group_by(it => it.panelist_id)
  panelist_ids.map(panelist_id => {
    own = by_panelist.get(panelist_id) else []
    TrackRecord { panelist_id, counts: counts_of(own) }
  })
}

fn counts_of(setbacks: [Setback]) -> Counts {
  Counts {
    conflicts: setbacks.count(it => it.cause is :conflict),
    declines: setbacks.count(it => it.cause is :declined),
    no_answers: setbacks.count(it => it.cause is :no_answer),
    withdrawals: setbacks.count(it => it.cause is :withdrawal),
  }
}
