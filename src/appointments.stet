// The officer confirms whoever the lists name, or rules them out and gets the next name.
import calls { Seen }
import server/backend { Tx, User }
import ../share/ranking { Seat }
import ./access
import ./history
import ./records { Case, Exclusion, Reason, Round }
import ./state { State }

// The candidate whom the officer was looking at. The officer never chooses a seat, and this is only
// compared, so that a second press or an old screen can't land on the next person.
pub data Nominee { round: Int, seat: Seat }

export mutation confirm(user: User, edit db: State, edit tx: Tx, id: Text, seen: Seen<Nominee>) {
  var (case, round) = case_and_round(db, user, id)
  seat = check_is_named(db, user, tx.now, id, round, seen)
  round.appointed = seat
  case.round = round
  db.cases.put(id, case)
  history.record(edit db, edit tx, id, :appointed(round.name_at(seat)))
}

export mutation record_conflict(
  user: User,
  edit db: State,
  edit tx: Tx,
  id: Text,
  seen: Seen<Nominee>,
  reason: Reason,
) {
  var (case, round) = case_and_round(db, user, id)
  seat = check_is_named(db, user, tx.now, id, round, seen)
  round.exclusions.push(Exclusion { seat, cause: :conflict, reason })
  case.round = round
  db.cases.put(id, case)
  history.record(edit db, edit tx, id, :conflict(round.name_at(seat)), reason: reason)
}

export mutation record_withdrawal(
  user: User,
  edit db: State,
  edit tx: Tx,
  id: Text,
  seen: Seen<Nominee>,
  reason: Reason,
) {
  var (case, round) = case_and_round(db, user, id)
  seat = round.appointed else fail calls.invalid("This case has no panelist at the moment.")
  seen.check_unchanged(Nominee { round: round.number, seat })
  round.exclusions.push(Exclusion { seat, cause: :withdrawal, reason })
  round.appointed = none
  case.round = round
  db.cases.put(id, case)
  history.record(edit db, edit tx, id, :withdrew(round.name_at(seat)), reason: reason)
}

fn case_and_round(db: State, user: User, id: Str) -> (Case, Round) {
  case = access.case_to_handle(db, user, id)
  round = case.round else fail calls.invalid("No candidates have been offered yet.")
  (case, round)
}

// Returns the seat that the lists name, if that's the one that the officer saw.
fn check_is_named(
  db: State,
  user: User,
  now: Moment,
  id: Str,
  round: Round,
  seen: Seen<Nominee>,
) -> Seat {
  pick = access.pick(db, user, id, now)
    else fail calls.invalid("Nobody is named until both lists are in or the deadline has passed.")
  seat = match pick {
    :named(named) => named
    :appointed(_) => fail calls.invalid("A panelist has already been appointed.")
    :nobody_left => fail calls.invalid("The lists have nobody left.")
  }

  seen.check_unchanged(Nominee { round: round.number, seat }, "The lists now name someone else.")
  seat
}
