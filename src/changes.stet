// Saves a step in a case, along with all that has to go with it.
import server/backend { Tx }
import ./alarms
import ./events { Event }
import ./history
import ./records { Case, Response }
import ./state { State }

// Every change to a case that has been filed is saved here, and `event` says what it was.
pub fn save(edit db: State, edit tx: Tx, id: Str, take case: Case, event: Event, reason: Str = "") {
  // A deadline that has just passed is recorded and mailed for the case as it was.
  alarms.catch_up(edit db, edit tx, id)
  alarms.set_after(edit db, id, case, event, tx.now)
  db.cases.put(id, case)

  // This event's mail goes by the case as it is now.
  history.record(edit db, edit tx, id, event, reason: reason)
}

// A response isn't part of the case's row, but it moves the case on too.
pub fn save_response(edit db: State, edit tx: Tx, id: Str, response: Response) {
  alarms.catch_up(edit db, edit tx, id)
  db.responses.insert(id, response)
  history.record(edit db, edit tx, id, :responded)
}
