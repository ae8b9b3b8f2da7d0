// The officer offers both sides five candidates, and a deadline for their lists.
import calls
import server/backend { Tx, User }
import ../share/ranking { slate_size }
import ./access
import ./addresses
import ./changes
import ./progress
import ./records { Candidate, Case, Round, Slate }
import ./roster { Listed }
import ./rules
import ./state { State }
import ./track_record_proofs { is_true_pool, may_pick_five, same_are_free }
import ./track_records { TrackRecord }

// Those who can be offered in one case, and the track record of each.
pub data Pool { domain: Text, panelists: List<Listed>, track_records: List<TrackRecord> }

export query pool(user: User, db: State, id: Text) -> Pool {
  claim succeeds == may_pick_five(db, user, id)
  claim if succeeds { is_true_pool(result, db, user, id) }

  case = access.case_to_handle(db, user, id)
  all = roster.list(user, db)
  panelists = all.filter(it => it.is_available and not case.has_offered(it.id))
  proof same_are_free(all, db.panelists.entries(), case)
  Pool {
    domain: case.complaint.domain,
    panelists,
    track_records: track_records.of(db, user, case, panelists.map(it => it.id)),
  }
}

// The order of `panelist_ids` is the one that breaks ties. A case gets another offer only when its
// lists have nobody left, so an officer who dislikes the result can't start over.
export mutation make(
  user: User,
  edit db: State,
  edit tx: Tx,
  id: Text,
  panelist_ids: List<Text>,
  deadline: Moment,
) {
  var case = access.case_to_handle(db, user, id)
  check_ready(db, user, id, case, tx.now)
  candidates = slate_of(db, user, panelist_ids)
  progress.check_gives_a_day(deadline, tx.now)
  if candidates.first_where(it => case.has_offered(it.panelist_id)) is some(repeated) {
    fail calls.invalid("{repeated.panelist.name} has already been offered in this case.")
  }

  if case.round is some(spent) { case.earlier_rounds.push(spent) }
  check_addresses(case, candidates)
  case.round = Round {
    number: (case.round?.number else 0) + 1,
    candidates,
    deadline,
    request: none,
    decision_due: none,
  }

  // The two `prove` lines are steps toward `rules.candidates_are_outsiders`.
  prove case.round is some(round) and rules.are_outsiders(round.candidates, case)
  changes.save(edit db, edit tx, id, case, :offered(deadline))
  prove db.cases.row(id) is some(saved)
    and saved.round is some(round)
    and rules.are_outsiders(round.candidates, saved)
}

fn check_ready(db: State, user: User, id: Str, case: Case, now: Moment) {
  match progress.stage_of(db, id, case, now) {
    :filed => fail calls.invalid("Serve the complaint first.")
    :responding => fail calls.invalid("The holder still has time to respond.")
    :offering => {}
    :choosing if access.pick(db, user, id, now) == :nobody_left => {}
    else => fail calls.invalid("Five candidates have already been offered.")
  }
}

// Otherwise someone could hear their own case, or come back to it under another name. The roster
// already keeps the five's addresses apart from each other.
fn check_addresses(case: Case, candidates: Slate) {
  claim if succeeds { candidates.all(it => is_outsider(case, it)) }

  for Candidate { panelist, .. } in candidates {
    email = panelist.email else continue
    if case.has_offered_address(email) {
      fail calls.invalid("{panelist.name}'s address has already been offered in this case.")
    }

    if case.involves(email) {
      fail calls.invalid(
        "{panelist.name}'s address is a side's or yours, so they can't be offered."
      )
    }
  }
}

spec fn is_outsider(case: Case, candidate: Candidate) -> Bool {
  email = candidate.panelist.email else return true
  [some(case.complaint.complainant), case.service?.holder, case.officer].all(
    it => not (it is some(person) and addresses.are_same(email, Str(person.email)))
  ) and case.earlier_rounds.all(round => round.candidates.all(it => not it.has_address(email)))
}

fn slate_of(db: State, user: User, panelist_ids: [Text]) -> Slate {
  claim if succeeds {
    result.all(it => db.panelists.row(it.panelist_id) == it.panelist and it.panelist.is_available)
  }

  var candidates = List<Candidate>()
  for panelist_id in panelist_ids { candidates.push(candidate(db, user, panelist_id)) }
  Slate.of(candidates) else fail calls.invalid("Choose {slate_size} different panelists.")
}

fn candidate(db: State, user: User, panelist_id: Str) -> Candidate {
  panelist = access.panelist(db, user, panelist_id)
  if not panelist.is_available { fail calls.invalid("{panelist.name} isn't taking cases.") }
  Candidate { panelist_id, panelist }
}

export mutation extend(user: User, edit db: State, edit tx: Tx, id: Text, deadline: Moment) {
  var case = access.case_to_handle(db, user, id)
  var round = case.round else fail calls.invalid("No candidates have been offered yet.")
  if not progress.lists_are_open(db, id, round, tx.now) {
    fail calls.invalid("The lists have closed, and can't be reopened.")
  }

  progress.check_deadline(deadline, tx.now)
  if deadline <= round.deadline {
    fail calls.invalid("A deadline can only be moved later.", field: "deadline")
  }

  round.deadline = deadline
  case.round = round
  changes.save(edit db, edit tx, id, case, :extended(deadline))
}
