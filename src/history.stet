// Each case's record of what has happened in it.
import server/backend { Tx }
import ../share/places { Place }
import ./access
import ./events { Event }
import ./notices
import ./records { Entry }
import ./state { State }

// Also mails whoever should know. For an event that changes the case, use `changes.save`.
pub fn record(edit db: State, edit tx: Tx, case_id: Str, event: Event, reason: Str = "") {
  entry_id = tx.new_id()
  db.history.insert((case_id, entry_id), Entry { event, at: tx.now, reason })
  case = db.cases.get(case_id) else panic("only a saved case has a history")
  notices.announce(edit db, edit tx, case_id, case, event, entry_id)
}

pub data Happening {
  text: Text,
  at: Moment,
  deadline: Moment?,
  reason: Text,
  is_confidential: Bool,
}

// Oldest first.
pub fn shown_to(place: Place, db: State, case_id: Str) -> List<Happening> {
  access.history(db, case_id, place).map(entry => Happening {
    text: entry.event.sentence(),
    at: entry.at,
    deadline: entry.event.deadline(),
    reason: entry.reason,
    is_confidential: entry.event.is_confidential(),
  })
}
