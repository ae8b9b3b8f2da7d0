// Works out where a case stands. That's never saved, so it's right as soon as a deadline passes.
import calls
import ../share/places { Place }
import ../share/stages { Stage }
import ./records { Case, Round }
import ./state { State }

pub fn stage_of(db: State, id: Str, case: Case, now: Moment) -> Stage {
  if case.round is some(round) {
    return if lists_are_open(round, now) { :ranking } else { :choosing }
  }

  service = case.service else return :filed
  if db.responses.has(id) or now >= service.response_due { :offering } else { :responding }
}

pub fn lists_are_open(round: Round, now: Moment) -> Bool { now < round.deadline }

// The deadline that the case is waiting on, if there is one.
pub fn deadline_of(case: Case, stage: Stage) -> Moment? {
  match stage {
    :responding => case.service?.response_due
    :ranking => case.round?.deadline
    else => none
  }
}

// A case that has no officer is waiting for any of them.
pub fn is_move_of(place: Place, case: Case, stage: Stage) -> Bool {
  match stage {
    :filed | :offering | :choosing =>
      place is :officer or (place is :colleague and case.officer is none)
    :responding => place is :holder
    :ranking => place.is_party()
  }
}

// The upper limit catches a mistyped year, which would otherwise hold up the case for good.
pub fn check_deadline(deadline: Moment, now: Moment) {
  if deadline <= now or deadline > now + 24h * 90 {
    fail calls.invalid("Choose a time in the next 90 days.", field: "deadline")
  }
}
