// Proves that what people are shown is what happens. Nothing calls this code. Each proof opens a
// case and then makes the call that the page would, so it also shows that the call is accepted.
import calls { Seen }
import server/backend { Now, Tx, User }
import server/private_rows { Private }
import ../share/ranking { Ranking }
import ./appointments { Nominee }
import ./cases
import ./choice { Lists }
import ./lists { Ballot }
import ./records { Exclusion, Reason }
import ./state { State }
import ./tally

// tally.stet's claims are about any two lists. This says that they're the ones that were saved.
pub fn officer_is_shown_the_saved_lists(
  db: State,
  user: User,
  now: Now,
  id: Text,
) -> ProofOnly<Bool> fails nothing {
  claim result

  file = cases.get(user, db, now, id) catch _ { return proof_only(true) }
  lines =
    file.tally else return proof_only(file.place is not :officer or file.stage is not :choosing)
  round = db.cases.get(id)?.round else return proof_only(false)
  proof_only(lines == tally.lines(saved_lists(db, id, round.number), round))
}

// The page takes the seat from the line that's marked as named, and the profile from the offer.
pub fn officer_acts_on_whoever_is_shown(
  edit db: State,
  edit tx: Tx,
  user: User,
  now: Now,
  id: Text,
  conflict: Reason?,
) -> ProofOnly<Bool> fails nothing {
  claim result

  file = cases.get(user, db, now, id) catch _ { return proof_only(true) }
  if now != tx.now or file.stage is not :choosing { return proof_only(true) }
  named = file.tally?.first_where(line => line.standing is :named) else return proof_only(true)
  offer = file.offer else return proof_only(false)
  seen = Seen.of(Nominee { round: offer.round, seat: named.seat })
  var expected = db.cases.get(id)?.round else return proof_only(false)
  if conflict is some(reason) {
    appointments.record_conflict(user, edit db, edit tx, id, seen, reason) catch _ {
      return proof_only(false)
    }

    expected.exclusions.push(Exclusion { seat: named.seat, cause: :conflict, reason })
  } else {
    appointments.confirm(user, edit db, edit tx, id, seen) catch _ { return proof_only(false) }
    expected.appointed = named.seat
  }

  proof_only(
    db.cases.get(id)?.round == expected and offer.candidates[named.seat].name == named.name
  )
}

// The other side's list is left as it was, by a rule in rules.stet.
pub fn a_list_counts_as_it_was_sent(
  edit db: State,
  edit tx: Tx,
  user: User,
  now: Now,
  id: Text,
  ranking: Ranking,
) -> ProofOnly<Bool> fails nothing {
  claim result

  file = cases.get(user, db, now, id) catch _ { return proof_only(true) }
  if now != tx.now or file.stage is not :ranking or not file.place.is_party() {
    return proof_only(true)
  }

  offer = file.offer else return proof_only(false)
  seen = Seen.of(Ballot { round: offer.round, sent: offer.own_list })
  lists.send(user, edit db, edit tx, id, seen, ranking) catch _ { return proof_only(false) }
  saved = saved_lists(db, id, offer.round)
  proof_only((if file.place is :complainant { saved.complainant } else { saved.holder }) == ranking)
}

pub fn a_withdrawal_goes_back_to_the_lists(
  edit db: State,
  edit tx: Tx,
  user: User,
  now: Now,
  id: Text,
  reason: Reason,
) -> ProofOnly<Bool> fails nothing {
  claim result

  file = cases.get(user, db, now, id) catch _ { return proof_only(true) }
  if file.stage is not :appointed or file.place is not :officer { return proof_only(true) }
  offer = file.offer else return proof_only(false)
  seat = offer.appointed else return proof_only(false)
  earlier = saved_lists(db, id, offer.round)
  seen = Seen.of(Nominee { round: offer.round, seat })
  appointments.record_withdrawal(user, edit db, edit tx, id, seen, reason) catch _ {
    return proof_only(false)
  }

  later = cases.get(user, db, now, id) catch _ { return proof_only(false) }
  round = db.cases.get(id)?.round else return proof_only(false)
  proof_only(
    later.stage is :choosing
      and round.ruled_out().has(seat)
      and later.tally == tally.lines(earlier, round)
  )
}

pub fn saved_lists(db: State, id: Str, round: Int) -> Lists {
  sealed = db.lists.get((id, round))
  Lists { complainant: opened(sealed?.complainant), holder: opened(sealed?.holder) }
}

fn opened(sent: Private<Ranking>?) -> Ranking? {
  list = try sent
  list.read(private_rows.read_as(list.owner))
}

// The history is all that tells the sides of an officer who took their case to read its lists.
pub fn the_sides_are_shown_who_has_come_and_gone(
  db: State,
  user: User,
  now: Now,
  id: Text,
  entry_id: Text,
) -> ProofOnly<Bool> fails nothing {
  claim result

  file = cases.get(user, db, now, id) catch _ { return proof_only(true) }
  entry = db.history.get((id, entry_id)) else return proof_only(true)
  (:taken(who) | :appointed(who) | :withdrew(who)) = entry.event else return proof_only(true)
  proof_only(
    not file.place.is_party()
      or file.history.any(it => it.text.starts_with(who) and it.at == entry.at)
  )
}
