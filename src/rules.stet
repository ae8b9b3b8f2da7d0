// How the saved rows may change. Each rule compares the State before a change with the State after
// it. They don't call the mutations' helpers, so that one slip can't change both. They do share
// `choice.best` and `Round.ruled_out`, which have claims of their own, and the lookups and
// comparisons of addresses.
//
// A closure is given a row as it `was` and as it will be `next`, and either may be none.
import server/members { Member, Members }
import server/private_rows { Private }
import server/saved_state { Tx }
import ../share/ranking { Ranking, Seat }
import ./addresses { Address }
import ./choice { Lists }
import ./events { Event }
import ./names
import ./records { Candidate, Case, Cause, max_unserved, Person, Request, Round }
import ./roles { Role }
import ./state { State }

// Who is making a change, and when. A job and someone who is still joining have no address.
pub data Author { id: Text, email: Address?, is_officer: Bool, now: Moment }

pub fn author_of(before: State, tx: Tx) -> Author {
  Author {
    id: tx.user_id,
    email: before.people.get(tx.user_id)?.email,
    is_officer: tx.role >= Role.officer.rank(),
    now: tx.now,
  }
}

// ## People and the roster

pub fn people_are_genuine(before: State, after: State, author: Author) -> Bool {
  after.people.all_changes(before.people, (id, was, next) => {
    keeps_address = was is none or next is none or was?.email == next?.email
    keeps_address and (id == author.id or author.is_officer)
  })
}

pub fn admins_give_out_roles(tx: Tx) -> Bool {
  tx.role >= Role.admin.rank() or tx.members.new_roles().all(it => it.role < Role.officer.rank())
}

pub fn officers_keep_the_roster(before: State, after: State, author: Author) -> Bool {
  after.panelists.all_changes(before.panelists, (_, _, _) => author.is_officer)
}

pub fn parties_leave_the_roster_alone(before: State, after: State, author: Author) -> Bool {
  after.panelists.all_changes(before.panelists, (_, _, _) => {
    email = author.email else return true
    before.cases.all_with_key(it => it.party, email).values().all(case => case.closing is not none)
  })
}

pub fn nobody_is_listed_twice(before: State, after: State) -> Bool {
  names_differ = after.panelists.all_new_values(
    before.panelists,
    panelist => panelist.name,
    name => after.panelists.count_by(it => it.name, names.key_of(name)) == 1,
  )

  names_differ
    and after.panelists.all_new_values(
      before.panelists,
      panelist => panelist.email.map(addresses.key_of),
      key => after.panelists.count_by(it => it.email, key else return true) == 1,
    )
}

// ## The case

pub fn filed_in_own_name(before: State, after: State, author: Author) -> Bool {
  after.cases.all_new_values(
    before.cases,
    case => case.complaint.complainant.email,
    email => author.email == email,
  )
}

pub fn unserved_are_within_quota(before: State, after: State) -> Bool {
  after.cases.all_new_values(
    before.cases,
    case => case.complaint.complainant.email,
    email => after.cases.count_by(it => it.unserved, email) <= max_unserved,
  )
}

pub fn complaint_is_fixed(before: State, after: State) -> Bool {
  after.cases.all_changes(before.cases, (_, was, next) => {
    was is none or was?.complaint == next?.complaint
  }) and after.grounds.all_old_rows(before.grounds, _ => false)
}

// Taking a case is such a change, so an officer can only give one to themselves.
pub fn changed_by_its_officer(before: State, after: State, author: Author) -> Bool {
  after.cases.all_changes(before.cases, (_, was, next) => {
    case = next else return true
    earlier = was else return case == Case { complaint: case.complaint }
    (author.is_officer and case.officer is some(officer) and author.email == officer.email)
      or is_panelists_step(earlier, case, author)
  })
}

// Whoever has been asked may accept or decline, and whoever is appointed may withdraw or decide.
// They can change nothing else.
fn is_panelists_step(was: Case, next: Case, author: Author) -> Bool {
  (earlier, later) = (was.round else return false, next.round else return false)
  if earlier.appointed is some(seat) {
    left = Round {
      ..earlier,
      appointed: none,
      request: none,
      decision_due: none,
      exclusions: later.exclusions,
    }

    withdraws = next == Case { ..was, round: left } and new_cause(earlier, later) == :withdrawal
    decides =
      next == Case { ..was, closing: next.closing } and next.closing?.outcome.is_decision == true
    return is_at(earlier.candidates[seat], author.email) and (withdraws or decides)
  }

  request = earlier.request else return false
  accepted = Round { ..earlier, request: Request { ..request, is_accepted: true } }
  declined = Round { ..earlier, request: none, decision_due: none, exclusions: later.exclusions }
  is_at(earlier.candidates[request.seat], author.email)
    and next == Case { ..was, round: later }
    and (later == accepted or (later == declined and new_cause(earlier, later) == :declined))
}

// Why a change rules someone out, if it does.
fn new_cause(earlier: Round, later: Round) -> Cause? {
  if later.exclusions == earlier.exclusions { none } else { later.exclusions.last()?.cause }
}

pub fn holder_responds_once(before: State, after: State, author: Author) -> Bool {
  after.responses.all_changes(before.responses, (id, was, _) => {
    was is none
      and before.cases.get(id)?.service is some(service)
      and author.email == service.holder.email
  })
}

pub fn evidence_is_the_sides_own(before: State, after: State, author: Author) -> Bool {
  after.exhibits.all_changes(before.exhibits, (key, was, next) => {
    case = before.cases.get(key.0) else return false
    side = match next?.side {
      some(:complainant) => case.complaint.complainant
      some(:holder) => case.service?.holder else return false
      else => return false
    }

    was is none and case.closing is none and author.email == side.email
  })
}

pub fn holder_stays(before: State, after: State) -> Bool {
  after.cases.all_changes(before.cases, (id, was, next) => {
    was?.service == next?.service or (was?.round is none and not before.responses.has(id))
  })
}

// An address with no account is free for its owner to join at, and one with an invitation isn't.
pub fn served_sides_can_get_in(before: State, after: State, accounts: Members) -> Bool {
  after.cases.all_changes(before.cases, (_, was, next) => {
    case = next else return true
    service = case.service else return true
    was?.service == service
      or (can_get_in(addresses.account_at(before, accounts, Str(service.holder.email)))
        and can_get_in(
          addresses.account_at(before, accounts, Str(case.complaint.complainant.email))
        ))
  })
}

fn can_get_in(account: Member?) -> Bool { account?.disabled != true and account?.invited != true }

test "a disabled account shuts its owner out, and so does an invitation" {
  hal = Member { id: "hal", name: "hal@example.com", role: 0 }
  expect can_get_in(none) and can_get_in(hal)
  expect not can_get_in(Member { ..hal, disabled: true })
  expect not can_get_in(Member { ..hal, invited: true })
}

pub fn service_starts_unmailed(before: State, after: State) -> Bool {
  after.cases.all_changes(before.cases, (id, was, next) => {
    was?.service == next?.service or after.unmailed.has(id)
  })
}

// ## Closing a case

pub fn closed_case_is_fixed(before: State, after: State) -> Bool {
  after.cases.all_old_rows(before.cases, case => case.closing is none)
    and after.responses.all_changes(
      before.responses,
      (id, _, _) => before.cases.get(id)?.closing is none,
    )
    and after.lists.all_changes(
      before.lists,
      (key, _, _) => before.cases.get(key.0)?.closing is none,
    )
}

// The first decides whether a response is late, and the second whether the lists ever name anyone.
pub fn dates_are_true(before: State, after: State, author: Author) -> Bool {
  after.responses.all_new_values(before.responses, it => it.sent_at, at => at == author.now)
    and after.cases.all_new_values(
      before.cases,
      it => it.closing?.closed_at,
      at => at is none or at == author.now,
    )
}

pub fn decision_needs_a_panelist(before: State, after: State) -> Bool {
  after.cases.all_changes(before.cases, (_, _, next) => {
    next?.closing?.outcome.is_decision != true or next?.round?.appointed is not none
  })
}

// The panelist whom a case's decision is credited to, if they have an address.
fn decider_of(case: Case?) -> Candidate? {
  if case?.closing?.outcome.is_decision != true { return none }
  round = try case?.round
  panelist = round.candidates[try round.appointed]
  if panelist.panelist.email is none { none } else { panelist }
}

pub fn panelist_decides_in_person(before: State, after: State, author: Author) -> Bool {
  after.cases.all_changes(before.cases, (_, _, next) => {
    is_at(decider_of(next) else return true, author.email)
  })
}

pub fn reasons_go_with_a_decision(before: State, after: State) -> Bool {
  after.cases.all_changes(
    before.cases,
    (id, _, next) => decider_of(next) is none or after.reasons.has(id),
  )
    and after.reasons.all_changes(before.reasons, (id, _, _) => {
      before.cases.get(id)?.closing is none and decider_of(after.cases.get(id)) is not none
    })
}

pub fn decision_fits_the_remedy(before: State, after: State) -> Bool {
  after.cases.all_changes(before.cases, (_, _, next) => match next?.closing?.outcome {
    some(:transferred) => next?.complaint.remedy == :transfer
    some(:cancelled) => next?.complaint.remedy == :cancellation
    else => true
  })
}

// ## The offer

pub fn offer_is_fixed(before: State, after: State) -> Bool {
  after.cases.all_changes(before.cases, (_, was, next) => {
    earlier = was?.round else return true
    later = next?.round else return false
    if later.number == earlier.number {
      later.candidates == earlier.candidates and next?.earlier_rounds == was?.earlier_rounds
    } else {
      later.number == earlier.number + 1
        and next?.earlier_rounds == (was?.earlier_rounds else []) + [earlier]
    }
  })
}

pub fn first_offer_waits_for_the_holder(before: State, after: State, author: Author) -> Bool {
  after.cases.all_changes(before.cases, (id, was, next) => {
    if was?.round is not none or next?.round is none { return true }
    service = was?.service else return false
    next?.service == service and (before.responses.has(id) or author.now >= service.response_due)
  })
}

// An offer holds its five as the roster had them, and none of them had stopped taking cases.
pub fn offer_comes_from_the_roster(before: State, after: State) -> Bool {
  after.cases.all_changes(before.cases, (_, was, next) => {
    round = next?.round else return true
    was?.round?.number == round.number or round.candidates.all(it => {
      before.panelists.get(it.panelist_id) == it.panelist and it.panelist.is_available
    })
  })
}

pub fn new_offer_needs_spent_lists(before: State, after: State, author: Author) -> Bool {
  after.cases.all_changes(before.cases, (id, was, next) => {
    earlier = was?.round else return true
    next?.round?.number == earlier.number
      or (has_closed(before, id, earlier, author.now)
        and earlier.appointed is none
        and named(before, id, earlier, author.now) is none)
  })
}

pub fn nobody_is_offered_twice(before: State, after: State) -> Bool {
  after.cases.all_changes(before.cases, (_, was, next) => {
    case = next else return true
    round = case.round else return true
    if was?.round is none or was?.round?.number == round.number { return true }
    case.earlier_rounds.all(earlier => {
      earlier.candidates.all(a => round.candidates.all(b => a.panelist_id != b.panelist_id))
    })
  })
}

fn is_at(candidate: Candidate, email: Address?) -> Bool {
  candidate.panelist.email is some(own)
    and email is some(other)
    and addresses.are_same(own, Str(other))
}

fn share_an_address(a: Candidate, b: Candidate) -> Bool {
  a.panelist.email is some(one)
    and b.panelist.email is some(other)
    and addresses.are_same(one, other)
}

pub fn candidates_are_outsiders(before: State, after: State) -> Bool {
  after.cases.all_changes(before.cases, (_, was, next) => {
    case = next else return true
    round = case.round else return true
    was?.round?.number == round.number or are_outsiders(round.candidates, case)
  })
}

pub fn are_outsiders(candidates: [Candidate], case: Case) -> Bool {
  candidates.all(it => {
    not is_at(it, case.complaint.complainant.email)
      and not is_at(it, case.service?.holder.email)
      and not is_at(it, case.officer?.email)
      and case.earlier_rounds.all(
        earlier => earlier.candidates.all(other => not share_an_address(other, it))
      )
  })
}

pub fn no_candidate_takes_over(before: State, after: State) -> Bool {
  after.cases.all_changes(before.cases, (_, was, next) => {
    case = next else return true
    email = case.officer?.email
    was?.officer == case.officer
      or (case.round?.candidates.any(it => is_at(it, email)) != true
        and case.earlier_rounds.all(round => round.candidates.all(it => not is_at(it, email))))
  })
}

// ## Deadlines

pub fn deadline_only_moves_later(before: State, after: State, author: Author) -> Bool {
  after.cases.all_changes(before.cases, (id, was, next) => {
    (earlier, later) = (was?.round else return true, next?.round else return true)
    later.number != earlier.number
      or later.deadline == earlier.deadline
      or (later.deadline > earlier.deadline and not has_closed(before, id, earlier, author.now))
  })
}

pub fn new_deadline_is_ahead(before: State, after: State, author: Author) -> Bool {
  after.cases.all_changes(before.cases, (_, was, next) => {
    case = next else return true
    is_same_round = was?.round?.number == case.round?.number
    (was?.service == case.service or is_ahead(case.service?.response_due, author.now))
      and ((is_same_round and was?.round?.deadline == case.round?.deadline)
        or is_ahead(case.round?.deadline, author.now))
  })
}

fn is_ahead(deadline: Moment?, now: Moment) -> Bool {
  deadline is some(due) and now < due <= now + 24h * 90
}

// Moving the lists' deadline later is neither a service nor an offer, so it has no minimum.
pub fn sides_get_a_day(before: State, after: State, author: Author) -> Bool {
  after.cases.all_changes(before.cases, (_, was, next) => {
    case = next else return true
    (was?.service == case.service or is_a_day_away(case.service?.response_due, author.now))
      and (was?.round?.number == case.round?.number
        or is_a_day_away(case.round?.deadline, author.now))
  })
    and after.history.all_changes(before.history, (_, _, next) => {
      // Serving again with the same details shows only in the history.
      some(:served(due)) = next?.event else return true
      is_a_day_away(due, author.now)
    })
}

fn is_a_day_away(deadline: Moment?, now: Moment) -> Bool {
  deadline is some(due) and due >= now + 24h
}

pub fn time_to_respond_is_never_cut(before: State, after: State) -> Bool {
  after.cases.all_changes(before.cases, (_, was, next) => {
    earlier = was?.service else return true
    next?.service is some(later) and later.response_due >= earlier.response_due
  })
}

// ## The lists

fn has_closed(db: State, id: Str, round: Round, now: Moment) -> Bool {
  lists = db.lists.get((id, round.number))
  now >= round.deadline
    or (lists?.complainant is not none and lists?.holder is not none)
    or round.appointed is not none
    or round.request is not none
    or not round.exclusions.is_empty()
}

// Whatever else is allowed, neither side finds the lists closed before it could send one.
pub fn new_offer_is_open_to_both(before: State, after: State, author: Author) -> Bool {
  after.cases.all_changes(before.cases, (id, was, next) => {
    round = next?.round else return true
    was?.round?.number == round.number
      or (not after.lists.has((id, round.number)) and not has_closed(after, id, round, author.now))
  })
}

pub fn list_is_the_sides_own(before: State, after: State, author: Author) -> Bool {
  after.lists.all_changes(before.lists, (key, was, next) => {
    case = before.cases.get(key.0) else return false
    (was?.complainant == next?.complainant
        or is_sent_by(next?.complainant, case.complaint.complainant, author))
      and (was?.holder == next?.holder or is_sent_by(next?.holder, case.service?.holder, author))
  })
}

fn is_sent_by(list: Private<Ranking>?, side: Person?, author: Author) -> Bool {
  side is some(person) and author.email == person.email and list?.owner == Str(person.email)
}

pub fn closed_lists_are_final(before: State, after: State, author: Author) -> Bool {
  after.lists.all_changes(before.lists, (key, _, _) => {
    round = before.cases.get(key.0)?.round else return false
    round.number == key.1 and not has_closed(before, key.0, round, author.now)
  })
}

// ## The choice

fn lists_in(before: State, id: Str, round: Round) -> Lists {
  sealed = before.lists.get((id, round.number))
  Lists { complainant: opened(sealed?.complainant), holder: opened(sealed?.holder) }
}

fn opened(sent: Private<Ranking>?) -> Ranking? {
  list = try sent
  list.read(private_rows.read_as(list.owner))
}

// Whom the lists name at this moment, if anyone.
fn named(before: State, id: Str, round: Round, now: Moment) -> Seat? {
  if not has_closed(before, id, round, now) or round.appointed is not none { return none }
  choice.best(lists_in(before, id, round), round.ruled_out())
}

// This follows from the next rule, but doesn't rest on `choice.best` being right.
pub fn nobody_struck_is_appointed(before: State, after: State) -> Bool {
  after.cases.all_changes(before.cases, (id, was, next) => {
    round = next?.round else return true
    seat = round.appointed else return true
    Lists { complainant, holder } = lists_in(before, id, round)
    was?.round?.appointed == seat
      or (complainant?.has(seat) != false
        and holder?.has(seat) != false
        and round.exclusions.all(it => it.seat != seat))
  })
}

pub fn only_the_named_is_appointed(before: State, after: State, author: Author) -> Bool {
  after.cases.all_changes(before.cases, (id, was, next) => {
    later = next?.round else return true
    if later.appointed is none { return true }
    earlier = was?.round else return false
    earlier.number == later.number
      and (later.appointed == earlier.appointed
        or later.appointed == named(before, id, earlier, author.now))
  })
}

// The sides are told who withdrew, so that's never said of someone who was only named.
pub fn only_the_named_is_ruled_out(before: State, after: State, author: Author) -> Bool {
  after.cases.all_changes(before.cases, (id, was, next) => {
    later = next?.round else return true
    if was?.round?.number != later.number { return later.exclusions.is_empty() }
    earlier = was?.round else return false
    if later.exclusions == earlier.exclusions { return true }
    newest = later.exclusions.last() else return false
    seat = match newest.cause {
      :conflict => earlier.appointed else named(before, id, earlier, author.now)
      :withdrawal => earlier.appointed
      :declined | :no_answer => earlier.request?.seat
    }

    later.exclusions == earlier.exclusions + [newest]
      and later.appointed is none
      and seat == newest.seat
  })
}

pub fn panelist_stays_until_they_withdraw(before: State, after: State) -> Bool {
  after.cases.all_changes(before.cases, (_, was, next) => {
    seat = was?.round?.appointed else return true
    later = next?.round else return false
    later.appointed == seat
      or (later.exclusions.last() is some(newest)
        and newest.seat == seat
        and newest.cause is :withdrawal)
  })
}

// ## The panelist

// A request lasts until, and only until, someone is appointed or ruled out.
pub fn only_the_named_is_asked(before: State, after: State, author: Author) -> Bool {
  after.cases.all_changes(before.cases, (id, was, next) => {
    later = next?.round else return true
    if was?.round?.number != later.number { return later.request is none }
    earlier = was?.round else return false
    if later.appointed != earlier.appointed or later.exclusions != earlier.exclusions {
      return later.request is none
    }

    if later.request == earlier.request { return true }
    request = later.request else return false
    if earlier.request is some(made) { return request == Request { ..made, is_accepted: true } }
    named(before, id, earlier, author.now) == request.seat
      and later.candidates[request.seat].panelist.email is not none
      and request == Request { seat: request.seat, answer_due: author.now + 72h }
  })
}

pub fn appointed_only_after_accepting(before: State, after: State) -> Bool {
  after.cases.all_changes(before.cases, (_, was, next) => {
    later = next?.round else return true
    seat = later.appointed else return true
    was?.round?.appointed == seat
      or later.candidates[seat].panelist.email is none
      or (was?.round?.request is some(request) and request.seat == seat and request.is_accepted)
  })
}

pub fn panelist_gets_their_time(before: State, after: State, author: Author) -> Bool {
  after.cases.all_changes(before.cases, (_, was, next) => {
    (earlier, later) = (was?.round else return true, next?.round else return true)
    new_cause(earlier, later) != :no_answer
      or (earlier.request is some(request)
        and not request.is_accepted
        and author.now >= request.answer_due)
  })
}

pub fn panelist_answers_in_person(before: State, after: State, author: Author) -> Bool {
  after.cases.all_changes(before.cases, (_, was, next) => {
    (earlier, later) = (was?.round else return true, next?.round else return true)
    accepts = later.request?.is_accepted == true and later.request != earlier.request
    if not accepts and new_cause(earlier, later) != :declined { return true }
    earlier.request is some(request) and is_at(earlier.candidates[request.seat], author.email)
  })
}

pub fn decision_gets_its_time(before: State, after: State, author: Author) -> Bool {
  after.cases.all_changes(before.cases, (_, was, next) => {
    later = next?.round else return true
    if later.appointed is none { return true }
    if was?.round?.appointed != later.appointed {
      return later.decision_due == author.now + 24h * 14
    }

    if was?.round?.decision_due == later.decision_due { return true }
    (from, to) = (was?.round?.decision_due else return false, later.decision_due else return false)
    to > from and is_ahead(to, author.now)
  })
}

// ## The history

pub fn history_is_fixed(before: State, after: State) -> Bool {
  after.history.all_old_rows(before.history, _ => false)
}

// A ruling out is a conflict, a decline, a missed answer or a withdrawal.
pub fn steps_are_recorded(before: State, after: State) -> Bool {
  after.cases.all_changes(before.cases, (id, was, next) => {
    case = next else return true
    [takeover(was, case), appointment(was, case), exclusion(was, case)].all(step => {
      has_new_entry(before, after, id, step else return true)
    })
  })
}

fn has_new_entry(before: State, after: State, id: Str, event: Event) -> Bool {
  entries = after.history.all().under(id).to_list()
  entries.any(((key, entry)) => entry.event == event and not before.history.has(key))
}

// While a case has its alarm for the lists, the history hasn't yet said that their deadline passed.
pub fn missed_lists_are_recorded(before: State, after: State, author: Author) -> Bool {
  after.cases.all_changes(before.cases, (id, was, _) => {
    round = was?.round else return true
    is_unsaid = before.alarms.get(id)?.purpose is some(:reminder | :lists_due)
    is_missed = author.now >= round.deadline and not before.lists_for(id, round).are_both_in()
    not (is_unsaid and is_missed) or has_new_entry(before, after, id, :lists_overdue)
  })
}

pub fn recorded_steps_happened(before: State, after: State, author: Author) -> Bool {
  after.history.all_changes(before.history, (key, _, next) => {
    entry = next else return true
    (was, case) = (before.cases.get(key.0), after.cases.get(key.0) else return false)
    entry.at == author.now and match entry.event {
      :taken(_) => takeover(was, case) == entry.event
      :appointed(_) => appointment(was, case) == entry.event
      :conflict(_) | :withdrew(_) | :declined(_) | :no_answer(_) =>
        exclusion(was, case) == entry.event
      else => true
    }
  })
}

// Each of these gives the event that a change to a case amounts to, if it's of that kind.

fn takeover(was: Case?, next: Case) -> Event? {
  officer = try next.officer
  if was?.officer == officer { none } else { :taken("{officer.name} ({officer.email})") }
}

fn appointment(was: Case?, next: Case) -> Event? {
  round = try next.round
  seat = try round.appointed
  if was?.round?.appointed == seat {
    none
  } else {
    :appointed(round.candidates[seat].panelist.name)
  }
}

fn exclusion(was: Case?, next: Case) -> Event? {
  round = try next.round
  newest = try round.exclusions.last()
  if was?.round?.exclusions == round.exclusions { return none }
  name = round.candidates[newest.seat].panelist.name
  match newest.cause {
    :conflict => :conflict(name)
    :withdrawal => :withdrew(name)
    :declined => :declined(name)
    :no_answer => :no_answer(name)
  }
}

// ## What's true of all the rows

// There's no list for an offer that hasn't been made yet.
pub spec fn no_list_is_early(db: State) -> Bool {
  every key, _ in db.lists.contents() {
    db.cases.row(key.0)?.round is some(current) and key.1 <= current.number
  }
}

fn has_been_offered(db: State, key: (Text, Int)) -> Bool {
  db.cases.get(key.0)?.round is some(current) and key.1 <= current.number
}

pub fn every_list_has_its_offer(db: State) -> Bool {
  claim if result { no_list_is_early(db) }

  db.lists.all().keys().all(key => has_been_offered(db, key))
}

pub proof fn no_list_is_early_at_first() { claim no_list_is_early(State {}) }
