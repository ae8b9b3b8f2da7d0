// Works out where a case stands. That's never saved, so it's right as soon as a deadline passes.
import calls
import ../share/stages { Stage }
import ./records { Case }
import ./state { State }

pub fn stage_of(db: State, id: Str, case: Case, now: Moment) -> Stage {
  service = case.service else return :filed
  if db.responses.has(id) or now >= service.response_due { :offering } else { :responding }
}

// The upper limit catches a mistyped year, which would otherwise hold up the case for good.
pub fn check_deadline(deadline: Moment, now: Moment) {
  if deadline <= now or deadline > now + 24h * 90 {
    fail calls.invalid("Choose a time in the next 90 days.", field: "deadline")
  }
}
