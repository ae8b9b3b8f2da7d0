// Tells people when a deadline is near or has passed. No stage depends on an alarm, since every
// request looks at the clock itself.
import server/backend { Tx }
import server/jobs
import ../share/places { Place }
import ./events { Event }
import ./history
import ./notices { Recipient }
import ./progress
import ./records { Alarm, Case, Purpose }
import ./state { database, State }

const notice_period = 24h

// Sets the alarm for the deadline that this event began or moved, if it did. A case has one alarm,
// so that replaces the last.
pub fn set_after(edit db: State, id: Str, case: Case, event: Event, now: Moment) {
  alarm = match event {
    :served(due) => Alarm { at: due, purpose: :response_due }
    :offered(due) | :extended(due) => reminder_or_deadline(due, now, :reminder, :lists_due)
    :asked(_, due) => Alarm { at: due, purpose: :answer_due }
    :appointed(_) | :postponed(_) => {
      due = case.round?.decision_due else panic("both of those give the decision a due date")
      reminder_or_deadline(due, now, :decision_reminder, :decision_due)
    }
    else => return
  }

  db.alarms.put(id, alarm)
}

// The reminder comes first if there's time for one, and sets the deadline's alarm as it rings.
fn reminder_or_deadline(due: Moment, now: Moment, reminder: Purpose, deadline: Purpose) -> Alarm {
  if due - notice_period > now {
    Alarm { at: due - notice_period, purpose: reminder }
  } else {
    Alarm { at: due, purpose: deadline }
  }
}

// This goes on until the server stops.
pub fn ring_when_due() {
  jobs.when_due(database, db => db.alarms.times(it => it.due), ring)
}

fn ring(edit db: State, edit tx: Tx, id: Str) {
  alarm = db.alarms.get(id) else panic("an alarm that's due is there")
  case = db.cases.get(id) else panic("a case is never removed")
  db.alarms.remove(id)
  if case.closing is not none { return }
  match alarm.purpose {
    :reminder => remind(edit db, edit tx, id, case)
    :decision_reminder => if case.round?.decision_due is some(due) {
      db.alarms.put(id, Alarm { at: due, purpose: :decision_due })
      notices.notify(edit tx, id, case, :panelist, "You haven't sent your decision yet.", due)
    }
    else => if unmet(db, id, case, alarm.purpose) is some((_, event)) {
      history.record(edit db, edit tx, id, event)
    }
  }
}

// Records a deadline that has passed before its alarm has rung. Once the case has moved on, the
// alarm would be replaced or find nothing to say.
pub fn catch_up(edit db: State, edit tx: Tx, id: Str) {
  alarm = db.alarms.get(id) else return
  case = db.cases.get(id) else panic("a case is never removed")
  if unmet(db, id, case, alarm.purpose) is some((deadline, event)) and tx.now >= deadline {
    db.alarms.remove(id)
    history.record(edit db, edit tx, id, event)
  }
}

// The deadline that an alarm is about, and what's recorded when it passes. An alarm isn't taken
// back when people answer in time, so this is none if they have.
fn unmet(db: State, id: Str, case: Case, purpose: Purpose) -> (Moment, Event)? {
  match purpose {
    :response_due => {
      if db.responses.has(id) { return none }
      (try case.service?.response_due, :response_overdue)
    }
    :reminder | :lists_due => {
      round = try case.round
      if db.lists_for(id, round).are_both_in() { return none }
      (round.deadline, :lists_overdue)
    }
    :answer_due => {
      (round, request) = (try case.round, try case.round?.request)
      if request.is_accepted { return none }
      (request.answer_due, :answer_overdue(round.name_at(request.seat)))
    }
    :decision_reminder | :decision_due => (try case.round?.decision_due, :decision_overdue)
  }
}

fn remind(edit db: State, edit tx: Tx, id: Str, case: Case) {
  round = case.round else panic("lists are only due after an offer")
  db.alarms.put(id, Alarm { at: round.deadline, purpose: :lists_due })
  stage = progress.stage_of(db, id, case, tx.now)
  for (side, recipient) in [(Place.complainant, Recipient.complainant), (:holder, :holder)] {
    if progress.is_move_of(side, db, id, case, stage, tx.now) {
      news = "You haven't sent your list. Without one, you'll be taken to have no preference."
      notices.notify(edit tx, id, case, recipient, news, round.deadline)
    }
  }
}
