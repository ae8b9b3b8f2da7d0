// Proves that what people are shown is what happens. Nothing calls this code. Each proof opens a
// case and then makes the call that the page would, so it also shows that the call is accepted.
import calls { Seen }
import server/backend { Now, Tx, User }
import server/members { Members }
import server/private_rows { Private }
import ../share/outcomes { Outcome }
import ../share/ranking { Ranking }
import ./addresses
import ./appointments { Nominee }
import ./cases
import ./choice { Lists }
import ./lists { Ballot }
import ./panel
import ./progress { Pick }
import ./records { Exclusion, Reason, Reasons, Request, Round }
import ./state { State }
import ./strangers
import ./warnings

// choice.stet's claims are about any two lists. This says that they're the ones that were saved.
pub fn officer_is_shown_whom_the_saved_lists_name(
  db: State,
  user: User,
  now: Now,
  id: Text,
) -> ProofOnly<Bool> fails nothing {
  claim result

  file = cases.get(user, db, now, id) catch _ { return proof_only(true) }
  is_owed = file.place is :officer and file.stage is :choosing | :appointed
  shown = file.selection else return proof_only(not is_owed)
  round = db.cases.get(id)?.round else return proof_only(false)
  offer = file.offer else return proof_only(false)
  proof_only(
    is_true_of(shown.pick, saved_lists(db, id, round.number), round)
      and shown.ruled_out.map(it => (it.seat, it.cause, it.reason))
        == round.exclusions.map(it => (it.seat, it.cause, Text(it.reason)))
      and offer.candidates.map(it => it.name) == round.candidates.map(it => it.panelist.name)
  )
}

fn is_true_of(pick: Pick, saved: Lists, round: Round) -> Bool {
  match pick {
    :named(seat) => round.appointed is none and choice.best(saved, round.ruled_out()) == seat
    :appointed(seat) => round.appointed == seat
    :nobody_left => round.appointed is none and choice.best(saved, round.ruled_out()) is none
  }
}

pub fn officer_is_warned_just_while_whoever_is_shown_is_disabled(
  db: State,
  accounts: Members,
  user: User,
  now: Now,
  id: Text,
  name: Text,
) -> ProofOnly<Bool> fails nothing {
  claim result

  file = cases.get(user, db, now, id) catch _ { return proof_only(true) }
  shown = warnings.shown_to(user, db, accounts, now, id) catch _ { return proof_only(false) }
  is_warned = shown.has(:panelist_disabled(name))
  some(:named(seat) | :appointed(seat)) = file.selection?.pick else return proof_only(not is_warned)
  round = db.cases.get(id)?.round else return proof_only(false)
  panelist = round.candidates[seat].panelist
  is_disabled =
    panelist.email is some(email) and addresses.account_at(db, accounts, email)?.disabled == true
  proof_only(is_warned == (is_disabled and panelist.name == name and file.stage is not :closed))
}

// The page takes the seat from the selection, and the profile from the offer.
pub fn officer_acts_on_whoever_is_shown(
  edit db: State,
  edit tx: Tx,
  user: User,
  now: Now,
  id: Text,
  conflict: Reason?,
) -> ProofOnly<Bool> fails nothing {
  claim result

  file = cases.get(user, db, now, id) catch _ { return proof_only(true) }
  if now != tx.now or file.stage is not :choosing { return proof_only(true) }
  some(:named(seat)) = file.selection?.pick else return proof_only(true)
  offer = file.offer else return proof_only(false)
  seen = Seen.of(Nominee { round: offer.round, seat })
  var expected = db.cases.get(id)?.round else return proof_only(false)
  if conflict is some(reason) {
    appointments.record_conflict(user, edit db, edit tx, id, seen, reason) catch _ {
      return proof_only(false)
    }

    expected.exclusions.push(Exclusion { seat, cause: :conflict, reason })
    (expected.request, expected.decision_due) = (none, none)
  } else if file.selection?.address is none or file.selection?.asked?.answer == :accepted {
    // By the rules, a request is to whoever is named.
    if expected.request is some(request) and request.seat != seat { return proof_only(true) }
    appointments.confirm(user, edit db, edit tx, id, seen) catch _ { return proof_only(false) }
    expected.appointed = seat
    (expected.request, expected.decision_due) = (none, tx.now + 24h * 14)
  } else if file.selection?.asked is none {
    appointments.ask(user, edit db, edit tx, id, seen) catch _ { return proof_only(false) }
    expected.request = Request { seat, answer_due: tx.now + 72h }
  }

  proof_only(db.cases.get(id)?.round == expected)
}

// The other side's list is left as it was, by a rule in rules.stet.
pub fn a_list_counts_as_it_was_sent(
  edit db: State,
  edit tx: Tx,
  user: User,
  now: Now,
  id: Text,
  ranking: Ranking,
) -> ProofOnly<Bool> fails nothing {
  claim result

  file = cases.get(user, db, now, id) catch _ { return proof_only(true) }
  if now != tx.now or file.stage is not :ranking or not file.place.is_party() {
    return proof_only(true)
  }

  offer = file.offer else return proof_only(false)
  seen = Seen.of(Ballot { round: offer.round, sent: offer.own_list })
  lists.send(user, edit db, edit tx, id, seen, ranking) catch _ { return proof_only(false) }
  saved = saved_lists(db, id, offer.round)
  proof_only((if file.place is :complainant { saved.complainant } else { saved.holder }) == ranking)
}

pub fn a_withdrawal_goes_back_to_the_lists(
  edit db: State,
  edit tx: Tx,
  user: User,
  now: Now,
  id: Text,
  reason: Reason,
) -> ProofOnly<Bool> fails nothing {
  claim result

  file = cases.get(user, db, now, id) catch _ { return proof_only(true) }
  if file.stage is not :appointed or file.place is not :officer { return proof_only(true) }
  offer = file.offer else return proof_only(false)
  seat = offer.appointed else return proof_only(false)
  earlier = saved_lists(db, id, offer.round)
  seen = Seen.of(Nominee { round: offer.round, seat })
  appointments.record_withdrawal(user, edit db, edit tx, id, seen, reason) catch _ {
    return proof_only(false)
  }

  later = cases.get(user, db, now, id) catch _ { return proof_only(false) }
  round = db.cases.get(id)?.round else return proof_only(false)
  proof_only(
    later.stage is :choosing
      and round.ruled_out().has(seat)
      and later.selection is some(shown)
      and is_true_of(shown.pick, earlier, round)
  )
}

pub fn saved_lists(db: State, id: Str, round: Int) -> Lists {
  sealed = db.lists.get((id, round))
  Lists { complainant: opened(sealed?.complainant), holder: opened(sealed?.holder) }
}

fn opened(sent: Private<Ranking>?) -> Ranking? {
  list = try sent
  list.read(private_rows.read_as(list.owner))
}

// The history is all that tells the sides of an officer who took over their case.
pub fn the_sides_are_shown_who_has_come_and_gone(
  db: State,
  user: User,
  now: Now,
  id: Text,
  entry_id: Text,
) -> ProofOnly<Bool> fails nothing {
  claim result

  file = cases.get(user, db, now, id) catch _ { return proof_only(true) }
  entry = db.history.get((id, entry_id)) else return proof_only(true)
  (:taken(who) | :appointed(who) | :withdrew(who)) = entry.event else return proof_only(true)
  proof_only(
    not file.place.is_party()
      or file.history.any(it => it.text.starts_with(who) and it.at == entry.at)
  )
}

// There's no test of the time, so this covers a late answer too.
pub fn an_answer_counts_as_it_was_sent(
  edit db: State,
  edit tx: Tx,
  user: User,
  id: Text,
  declining: Reason?,
) -> ProofOnly<Bool> fails nothing {
  claim result

  if not strangers.is_asked(db, user, id) { return proof_only(true) }
  var expected = db.cases.get(id)?.round else return proof_only(false)
  request = expected.request else return proof_only(false)
  if declining is some(reason) {
    panel.decline(user, edit db, edit tx, id, reason) catch _ { return proof_only(false) }
    expected.exclusions.push(Exclusion { seat: request.seat, cause: :declined, reason })
    (expected.request, expected.decision_due) = (none, none)
  } else {
    panel.accept(user, edit db, edit tx, id, true) catch _ { return proof_only(false) }
    expected.request = Request { ..request, is_accepted: true }
  }

  proof_only(db.cases.get(id)?.round == expected)
}

// This covers a late decision too, and whoever can open the case is then shown it.
pub fn a_decision_is_shown_as_it_was_sent(
  edit db: State,
  edit tx: Tx,
  user: User,
  now: Now,
  id: Text,
  outcome: Outcome,
  reasons: Reasons,
  reader: User,
) -> ProofOnly<Bool> fails nothing {
  claim result

  case = db.cases.get(id) else return proof_only(true)
  granted: Outcome = if case.complaint.remedy is :transfer { :transferred } else { :cancelled }
  may_decide = strangers.is_appointed(db, user, id)
    and case.closing is none
    and (outcome is :denied or outcome == granted)
  panel.decide(user, edit db, edit tx, id, outcome, reasons) catch _ {
    return proof_only(not may_decide)
  }

  own = (panel.get(user, db, id) catch _ { return proof_only(false) }).conclusion
  if not may_decide or own?.outcome != outcome or own?.reasons != Text(reasons) {
    return proof_only(false)
  }

  file = cases.get(reader, db, now, id) catch _ { return proof_only(true) }
  proof_only(file.ending?.outcome == outcome and file.ending?.reasons == Text(reasons))
}
