// Proves that what people are shown is what happens. Nothing calls this code. Each proof opens a
// case and then makes the call that the page would, so it also shows that the call is accepted.
import calls { Seen }
import server/backend { Now, Tx, User }
import server/private_rows { Private }
import ../share/ranking { Ranking }
import ./appointments { Nominee }
import ./cases
import ./choice { Lists }
import ./records { Exclusion, Reason }
import ./state { State }
import ./tally

// tally.stet's claims are about any two lists. This says that they're the ones that were saved.
pub fn officer_is_shown_the_saved_lists(
  db: State,
  user: User,
  now: Now,
  id: Text,
) -> ProofOnly<Bool> fails nothing {
  claim result

  file = cases.get(user, db, now, id) catch _ { return proof_only(true) }
  lines =
    file.tally else return proof_only(file.place is not :officer or file.stage is not :choosing)
  round = db.cases.get(id)?.round else return proof_only(false)
  sealed = db.lists.get((id, round.number))
  saved = Lists { complainant: opened(sealed?.complainant), holder: opened(sealed?.holder) }
  proof_only(lines == tally.lines(saved, round))
}

fn opened(sent: Private<Ranking>?) -> Ranking? {
  list = try sent
  list.read(private_rows.read_as(list.owner))
}

// The page takes the seat from the line that's marked as named, and the profile from the offer.
pub fn officer_acts_on_whoever_is_shown(
  edit db: State,
  edit tx: Tx,
  user: User,
  now: Now,
  id: Text,
  conflict: Reason?,
) -> ProofOnly<Bool> fails nothing {
  claim result

  file = cases.get(user, db, now, id) catch _ { return proof_only(true) }
  if now != tx.now or file.stage is not :choosing { return proof_only(true) }
  named = file.tally?.first_where(line => line.standing is :named) else return proof_only(true)
  offer = file.offer else return proof_only(false)
  seen = Seen.of(Nominee { round: offer.round, seat: named.seat })
  var expected = db.cases.get(id)?.round else return proof_only(false)
  if conflict is some(reason) {
    appointments.record_conflict(user, edit db, edit tx, id, seen, reason) catch _ {
      return proof_only(false)
    }

    expected.exclusions.push(Exclusion { seat: named.seat, cause: :conflict, reason })
  } else {
    appointments.confirm(user, edit db, edit tx, id, seen) catch _ { return proof_only(false) }
    expected.appointed = named.seat
  }

  proof_only(
    db.cases.get(id)?.round == expected and offer.candidates[named.seat].name == named.name
  )
}
