// What's shown of the search for a panelist.
import server/backend { User }
import ../share/ranking { Ranking, Seat }
import ./access
import ./progress { Pick }
import ./records { Answer, Case, Cause, Round }
import ./roster { Details }
import ./state { State }

// The candidates are in the order of their seats. Everyone in the case sees the same offer, apart
// from `own_list`.
pub data Offer {
  round: Int,
  candidates: List<Details>,
  deadline: Moment,
  complainant_has_sent: Bool,
  holder_has_sent: Bool,
  own_list: Ranking?,
  appointed: Seat?,
  decision_due: Moment?,
  last_to_withdraw: Text?,
}

pub fn offer_in(db: State, user: User, id: Str, round: Round) -> Offer {
  lists = db.lists_for(id, round)
  withdrawal = round.exclusions.last_where(it => it.cause is :withdrawal)
  Offer {
    round: round.number,
    candidates: round.candidates.map(candidate => Details(candidate.panelist)),
    deadline: round.deadline,
    complainant_has_sent: lists.complainant is not none,
    holder_has_sent: lists.holder is not none,
    own_list: access.own_list(db, user, id),
    appointed: round.appointed,
    decision_due: round.decision_due,
    last_to_withdraw: withdrawal.map(it => round.name_at(it.seat)),
  }
}

pub data RuledOut { key seat: Seat, cause: Cause, reason: Text }

pub data Asked { answer: Answer, due: Moment }

// `address` and `asked` are about whoever is named. `ruled_out` is in the order in which that
// happened.
pub data Selection { pick: Pick, address: Text?, asked: Asked?, ruled_out: List<RuledOut> }

// Returns none for all but the case's officer, and for them too while the lists are open.
pub fn selection_in(db: State, user: User, id: Str, case: Case, now: Moment) -> Selection? {
  (pick, round) = (try access.pick(db, user, id, now), try case.round)
  ruled_out =
    round.exclusions.map(it => RuledOut { seat: it.seat, cause: it.cause, reason: it.reason })
  address = if pick is :named(seat) { round.candidates[seat].panelist.email } else { none }
  request = if case.closing is none { round.request } else { none }
  asked = request.map(it => Asked { answer: it.answer(now), due: it.answer_due })
  Selection { pick, address, asked, ruled_out }
}
