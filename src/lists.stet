// A side sends its list, and may change it until the lists close.
import calls { Seen }
import server/backend { Tx, User }
import server/private_rows { Private }
import ../share/ranking { Ranking }
import ./access
import ./events { Event }
import ./history
import ./progress
import ./state { State }

// What a side was looking at: which offer, and the list that it had sent for that. A list is only
// seats, so one that arrived late could otherwise rank the wrong five, or undo a newer one.
pub data Ballot { round: Int, sent: Ranking? }

export mutation send(
  user: User,
  edit db: State,
  edit tx: Tx,
  id: Text,
  seen: Seen<Ballot>,
  ranking: Ranking,
) {
  (case, side) = access.case_as_party(db, user, id)
  round = case.round else fail calls.invalid("No candidates have been offered yet.")
  var lists = db.lists_for(id, round)
  if lists.are_both_in() {
    fail calls.invalid("Both lists are in, so neither can change.")
  }

  if not progress.lists_are_open(db, id, round, tx.now) {
    fail calls.invalid("The deadline has passed, so the lists have closed.")
  }

  sent = access.own_list(db, user, id)
  seen.check_unchanged(Ballot { round: round.number, sent })
  sealed = Private(Str(access.person(db, user).email), ranking)
  if side is :complainant { lists.complainant = sealed } else { lists.holder = sealed }
  db.lists.put((id, round.number), lists)

  // That a side has changed its mind is its own business.
  if sent is not none { return }
  event: Event = if side is :complainant { :complainant_sent_list } else { :holder_sent_list }
  history.record(edit db, edit tx, id, event)
  if lists.are_both_in() { history.record(edit db, edit tx, id, :both_lists_in) }
}
