// Works out where a case stands. That's never saved, so it's right as soon as a deadline passes.
import calls
import ../share/places { Place }
import ../share/ranking { Seat }
import ../share/stages { Stage }
import ./records { Case, Round, SealedLists }
import ./state { State }

pub fn stage_of(db: State, id: Str, case: Case, now: Moment) -> Stage {
  if case.closing is not none { return :closed }
  if case.round is some(round) {
    if round.appointed is not none { return :appointed }
    return if lists_are_open(db, id, round, now) { :ranking } else { :choosing }
  }

  service = case.service else return :filed
  if db.responses.has(id) or now >= service.response_due { :offering } else { :responding }
}

// Once the officer has acted on the lists, not even a clock that's set back reopens them.
pub fn lists_are_open(db: State, id: Str, round: Round, now: Moment) -> Bool {
  now < round.deadline
    and not db.lists_for(id, round).are_both_in()
    and round.appointed is none
    and round.request is none
    and round.exclusions.is_empty()
}

// What has come of a round's closed lists.
pub type Pick = named(Seat) | appointed(Seat) | nobody_left

// The deadline that the case is waiting on, if there is one.
pub fn deadline_of(case: Case, stage: Stage) -> Moment? {
  match stage {
    :responding => case.service?.response_due
    :ranking => case.round?.deadline
    :appointed => case.round?.decision_due
    else => none
  }
}

// A case that has no officer is waiting for any of them.
pub fn is_move_of(place: Place, db: State, id: Str, case: Case, stage: Stage, now: Moment) -> Bool {
  match stage {
    :choosing if place is :officer => case.round?.request?.answer(now) != :awaited
    :filed | :offering | :choosing =>
      place is :officer or (place is :colleague and case.officer is none)
    :responding => place is :holder
    :ranking => case.round is some(round) and owes_a_list(place, db.lists_for(id, round))
    :appointed => place is :officer and case.round?.decision_due is some(due) and now >= due
    :closed => false
  }
}

fn owes_a_list(place: Place, lists: SealedLists) -> Bool {
  (place is :complainant and lists.complainant is none)
    or (place is :holder and lists.holder is none)
}

// The upper limit catches a mistyped year, which would otherwise hold up the case for good.
pub fn check_deadline(deadline: Moment, now: Moment) {
  if deadline <= now or deadline > now + 24h * 90 {
    fail calls.invalid("Choose a time in the next 90 days.", field: "deadline")
  }
}

// For a service or an offer. With no time to answer, the sides would leave the choice to the
// officer.
pub fn check_gives_a_day(deadline: Moment, now: Moment) {
  if deadline < now + 24h {
    fail calls.invalid("Give at least 24 hours from now.", field: "deadline")
  }

  check_deadline(deadline, now)
}
