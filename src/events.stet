// What can happen in a case, and how that's put into words.
import ../share/outcomes { Outcome }

pub type Event =
  | filed
  | taken(officer: Text)
  | served(due: Moment)
  | responded
  | response_overdue
  | exhibit_added(file_name: Text)
  | offered(due: Moment)
  | extended(due: Moment)
  | complainant_sent_list
  | holder_sent_list
  | both_lists_in
  | lists_overdue
  | conflict(candidate: Text)
  | appointed(panelist: Text)
  | withdrew(panelist: Text)
  | closed(Outcome)
  | asked(candidate: Text, due: Moment)
  | accepted(candidate: Text)
  | declined(candidate: Text)
  | answer_overdue(candidate: Text)
  | no_answer(candidate: Text)
  | decision_overdue
  | postponed(due: Moment)

pub fn Event.sentence(self) -> Text {
  claim if self is :taken(who) | :appointed(who) | :withdrew(who) { result.starts_with(who) }

  match self {
    :filed => "The complaint was filed."
    :taken(officer) => "{officer} became the case officer."
    :served(_) => "The complaint was served on the holder."
    :responded => "The holder responded."
    :response_overdue => "The time to respond ran out."
    :exhibit_added(file_name) => "“{file_name}” was added to the evidence."
    :offered(_) => "Five candidates were offered for both sides to rank."
    :extended(_) => "The deadline for the lists was extended."
    :complainant_sent_list => "The complainant sent a list."
    :holder_sent_list => "The holder sent a list."
    :both_lists_in => "Both lists are in, and can't be changed."
    :lists_overdue => "The deadline passed, and the lists have closed."
    :conflict(candidate) => "{candidate} was passed over for a conflict of interest."
    :appointed(panelist) => "{panelist} was appointed to hear the case."
    :withdrew(panelist) => "{panelist} withdrew from the case."
    :closed(outcome) => "The case was closed. {outcome.title}."
    :asked(candidate, _) => "{candidate} was asked to hear the case."
    :accepted(candidate) =>
      "{candidate} accepted, and declared that they're independent of both sides."
    :declined(candidate) => "{candidate} declined to hear the case."
    :answer_overdue(candidate) => "{candidate} hasn't answered in time, and can be passed over."
    :no_answer(candidate) => "{candidate} was passed over for not answering."
    :decision_overdue => "The decision's due date passed."
    :postponed(_) => "The decision's due date was moved."
  }
}

// The deadline that this event set.
pub fn Event.deadline(self) -> Moment? {
  if self is :served(due) | :offered(due) | :extended(due) | :asked(_, due) | :postponed(due) {
    due
  } else {
    none
  }
}

// Who was asked or ruled out, and in what order, would tell each side how the other had ranked
// them.
pub fn Event.is_confidential(self) -> Bool {
  self is :conflict(_)
    | :asked(_, _)
    | :accepted(_)
    | :declined(_)
    | :answer_overdue(_)
    | :no_answer(_)
}
