// Works out where a case stands. That's never saved, so it's right as soon as a deadline passes.
import calls
import ../share/places { Place }
import ../share/stages { Stage }
import ./records { Case }
import ./state { State }

pub fn stage_of(db: State, id: Str, case: Case, now: Moment) -> Stage {
  service = case.service else return :filed
  if db.responses.has(id) or now >= service.response_due { :offering } else { :responding }
}

// The deadline that the case is waiting on, if there is one.
pub fn deadline_of(case: Case, stage: Stage) -> Moment? {
  if stage is :responding { case.service?.response_due } else { none }
}

// A case that has no officer is waiting for any of them.
pub fn is_move_of(place: Place, case: Case, stage: Stage) -> Bool {
  match stage {
    :filed | :offering => place is :officer or (place is :colleague and case.officer is none)
    :responding => place is :holder
  }
}

// The upper limit catches a mistyped year, which would otherwise hold up the case for good.
pub fn check_deadline(deadline: Moment, now: Moment) {
  if deadline <= now or deadline > now + 24h * 90 {
    fail calls.invalid("Choose a time in the next 90 days.", field: "deadline")
  }
}
