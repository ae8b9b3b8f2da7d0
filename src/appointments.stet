// The officer asks and confirms whoever the lists name, or rules them out and gets the next name.
import calls { Seen }
import server/backend { Tx, User }
import ../share/ranking { Seat }
import ./access
import ./changes
import ./events { Event }
import ./progress
import ./records { Answer, Case, Exclusion, Reason, Request, Round }
import ./state { State }

// The candidate whom the officer was looking at. The officer never chooses a seat, and this is only
// compared, so that a second press or an old screen can't land on the next person.
pub data Nominee { round: Int, seat: Seat }

const time_to_answer = 72h
const time_to_decide = 24h * 14

export mutation ask(user: User, edit db: State, edit tx: Tx, id: Text, seen: Seen<Nominee>) {
  var (case, round) = case_and_round(db, user, id)
  seat = check_is_named(db, user, tx.now, id, round, seen)
  name = round.name_at(seat)
  if round.candidates[seat].panelist.email is none {
    fail calls.invalid("{name} was offered with no address, so they can't be asked here.")
  }

  if round.request is not none { fail calls.invalid("{name} has already been asked.") }
  answer_due = tx.now + time_to_answer
  round.request = Request { seat, answer_due }
  case.round = round
  changes.save(edit db, edit tx, id, case, :asked(name, answer_due))
}

export mutation confirm(user: User, edit db: State, edit tx: Tx, id: Text, seen: Seen<Nominee>) {
  var (case, round) = case_and_round(db, user, id)
  seat = check_is_named(db, user, tx.now, id, round, seen)
  has_accepted = answer_of(round, seat, tx.now) == :accepted
  if round.candidates[seat].panelist.email is not none and not has_accepted {
    fail calls.invalid("{round.name_at(seat)} has to be asked, and accept, first.")
  }

  due = tx.now + time_to_decide
  round.appointed = seat
  round.request = none
  round.decision_due = due
  case.round = round
  changes.save(edit db, edit tx, id, case, :appointed(round.name_at(seat)))
}

// Moves the decision's due date, which may have passed.
export mutation postpone(
  user: User,
  edit db: State,
  edit tx: Tx,
  id: Text,
  seen: Seen<Nominee>,
  deadline: Moment,
) {
  var (case, round) = case_and_round(db, user, id)
  _ = check_is_appointed(round, seen)
  due = round.decision_due else fail calls.invalid("This appointment has no due date.")
  progress.check_deadline(deadline, tx.now)
  if deadline <= due {
    fail calls.invalid("A deadline can only be moved later.", field: "deadline")
  }

  round.decision_due = deadline
  case.round = round
  changes.save(edit db, edit tx, id, case, :postponed(deadline))
}

export mutation record_conflict(
  user: User,
  edit db: State,
  edit tx: Tx,
  id: Text,
  seen: Seen<Nominee>,
  reason: Reason,
) {
  (case, round) = case_and_round(db, user, id)
  seat = check_is_named(db, user, tx.now, id, round, seen)
  rule_out(edit db, edit tx, id, case, round, Exclusion { seat, cause: :conflict, reason })
}

export mutation record_no_answer(
  user: User,
  edit db: State,
  edit tx: Tx,
  id: Text,
  seen: Seen<Nominee>,
) {
  (case, round) = case_and_round(db, user, id)
  seat = check_is_named(db, user, tx.now, id, round, seen)
  name = round.name_at(seat)
  match answer_of(round, seat, tx.now) {
    none => fail calls.invalid("{name} hasn't been asked.")
    some(:awaited) => fail calls.invalid("{name} still has time to answer.")
    some(:accepted) => fail calls.invalid("{name} has accepted.")
    some(:overdue) => {}
  }

  exclusion = Exclusion { seat, cause: :no_answer, reason: "No answer within 72 hours." }
  rule_out(edit db, edit tx, id, case, round, exclusion)
}

export mutation record_withdrawal(
  user: User,
  edit db: State,
  edit tx: Tx,
  id: Text,
  seen: Seen<Nominee>,
  reason: Reason,
) {
  (case, round) = case_and_round(db, user, id)
  seat = check_is_appointed(round, seen)
  rule_out(edit db, edit tx, id, case, round, Exclusion { seat, cause: :withdrawal, reason })
}

// This ends their request or their appointment, and the lists then name whoever is next.
pub fn rule_out(
  edit db: State,
  edit tx: Tx,
  id: Str,
  take case: Case,
  take round: Round,
  exclusion: Exclusion,
) {
  name = round.name_at(exclusion.seat)
  event: Event = match exclusion.cause {
    :conflict => :conflict(name)
    :withdrawal => :withdrew(name)
    :declined => :declined(name)
    :no_answer => :no_answer(name)
  }

  round.exclusions.push(exclusion)
  round.appointed = none
  round.request = none
  round.decision_due = none
  case.round = round
  changes.save(edit db, edit tx, id, case, event, reason: exclusion.reason)
}

// Returns none if they haven't been asked.
fn answer_of(round: Round, seat: Seat, now: Moment) -> Answer? {
  if round.request is some(request) and request.seat == seat { request.answer(now) } else { none }
}

fn case_and_round(db: State, user: User, id: Str) -> (Case, Round) {
  case = access.case_to_handle(db, user, id)
  round = case.round else fail calls.invalid("No candidates have been offered yet.")
  (case, round)
}

// Returns the panelist's seat, if that's the one that the officer saw.
fn check_is_appointed(round: Round, seen: Seen<Nominee>) -> Seat {
  seat = round.appointed else fail calls.invalid("This case has no panelist at the moment.")
  seen.check_unchanged(Nominee { round: round.number, seat })
  seat
}

// Returns the seat that the lists name, if that's the one that the officer saw.
fn check_is_named(
  db: State,
  user: User,
  now: Moment,
  id: Str,
  round: Round,
  seen: Seen<Nominee>,
) -> Seat {
  pick = access.pick(db, user, id, now)
    else fail calls.invalid("Nobody is named until both lists are in or the deadline has passed.")
  seat = match pick {
    :named(named) => named
    :appointed(_) => fail calls.invalid("A panelist has already been appointed.")
    :nobody_left => fail calls.invalid("The lists have nobody left.")
  }

  seen.check_unchanged(Nominee { round: round.number, seat }, "The lists now name someone else.")
  seat
}
