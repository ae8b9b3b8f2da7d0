// What the server saves. Rows are held in memory, and each change is synced to a log on disk before
// the reply is sent. Every change has to pass the rules below, which rules.stet spells out.
import server/attachments
import server/members
import server/saved_state
import server/store
import ./addresses { Address, AddressKey }
import ./names
import ./records {
  Alarm, Case, Entry, Exhibit, Panelist, Person, Reasons, Response, Round, SealedLists, Statement,
}
import ./roles { Role }
import ./rules

pub type State {
  // By account id.
  pub people: store.Table<Text, Person, store.InMemory, PersonIndexes> = store.Table(),
  pub panelists: store.Table<Text, Panelist, store.InMemory, PanelistIndexes> = store.Table(),
  pub cases: store.Table<Text, Case, store.InMemory, CaseIndexes> = store.Table(),

  // The long texts are kept apart, by case id, so that a list of cases doesn't copy them.
  pub grounds: store.Table<Text, Statement> = store.Table(),
  pub responses: store.Table<Text, Response> = store.Table(),
  pub reasons: store.Table<Text, Reasons> = store.Table(),  // for a panelist's own decision
  pub exhibits: store.Table<(Text, Text), Exhibit> = store.Table(),

  pub lists: store.Table<(Text, Int), SealedLists> = store.Table(),  // by case id and round
  pub history: store.Table<(Text, Text), Entry> = store.Table(),  // by case id, and then in order
  pub alarms: store.Table<Text, Alarm, store.InMemory, AlarmIndexes> = store.Table(),  // by case id

  // The cases whose latest service the relay hasn't accepted for the holder, each with the id of
  // that service's entry in the history.
  pub unmailed: store.Table<Text, Text> = store.Table(),
}

pub State is store.Tables

pub fn State.lists_for(self, case_id: Str, round: Round) -> SealedLists {
  @lists.get((case_id, round.number)) else SealedLists {}
}

pub data PersonIndexes { address: store.Index<AddressKey> }

pub PersonIndexes is store.Indexes<Text, Person> {
  fn add_keys(edit self, _id: Text, person: Person) { @address.add(person.email.key()) }
}

// Earlier releases told more spellings apart, so saved entries may share a name or an
// address. A rule keeps new ones apart.
pub data PanelistIndexes { name: store.Index<Text>, email: store.Index<AddressKey> }

pub PanelistIndexes is store.Indexes<Text, Panelist> {
  fn add_keys(edit self, _id: Text, panelist: Panelist) {
    @name.add(names.key_of(panelist.name))
    if panelist.email is some(email) { @email.add(addresses.key_of(email)) }
  }
}

pub data CaseIndexes {
  party: store.Index<Address>,
  holder: store.Index<AddressKey>,
  unserved: store.Index<Address>,  // by complainant
  panelist: store.Index<Text>,
  engaged: store.Index<AddressKey>,
}

pub CaseIndexes is store.Indexes<Text, Case> {
  fn add_keys(edit self, _id: Text, case: Case) {
    @party.add(case.complaint.complainant.email)
    if case.service is some(service) {
      @party.add(service.holder.email)
      @holder.add(service.holder.email.key())
    } else if case.closing is none {
      @unserved.add(case.complaint.complainant.email)
    }

    if case.sitting_panelist() is some(panelist_id) { @panelist.add(panelist_id) }
    if case.engaged_address() is some(email) { @engaged.add(addresses.key_of(email)) }
  }
}

pub data AlarmIndexes { due: store.Due }

pub AlarmIndexes is store.Indexes<Text, Alarm> {
  fn add_keys(edit self, _id: Text, alarm: Alarm) { @due.add(alarm.at) }
}

pub const database = saved_state.Database<State>.new()

// Users sign in with an email address that they've shown is theirs. Their session is in a cookie.
pub const store_options: saved_state.Options = saved_state.Options {
  members: members.Options {
    token_transport: :cookie,
    names: :confirmed_emails,
    top_role: Role.admin.rank(),  // so that an admin who leaves can be removed by another
  },

  // Anyone can join and file a complaint, so without these one stranger could fill the disk.
  files: attachments.Options { max_bytes_per_owner: 1_000_000_000, max_files_per_owner: 2_000 },
}

pub State is saved_state.Stored {
  keeps_members = true
  keeps_jobs = true
  keeps_files = true
  staff_role = Role.officer.rank()  // The lowest rank for an export that takes `Staff`.

  // This runs after every change, whichever mutation, job or sign-up made it. If a rule is broken,
  // nothing is saved. Each `proved require` also has `stet prove` show that no change can break it.
  // The headings and the order are those of rules.stet. A change that breaks several rules is
  // logged under the first, which state.tests relies on.
  fn rules(before: State, after: State, edit tx: saved_state.Tx) {
    // A new table won't compile until it's listed here, so that it doesn't go without a rule. Only
    // the alarms have none, since no stage depends on them. `missed_lists_are_recorded` does read
    // them, to tell whether a deadline has been recorded yet.
    State {
      people: _,
      panelists: _,
      cases: _,
      grounds: _,
      responses: _,
      reasons: _,
      exhibits: _,
      lists: _,
      history: _,
      alarms: _,
      unmailed: _,
    } = after

    author = rules.author_of(before, tx)

    // ## People and the roster

    // This is only checked. Inviting someone again rewrites their row, and that its address stays
    // rests on addresses.stet agreeing with server/members, which is only tested.
    tx.guard_rule(
      "only an officer can add or remove someone else, and no address changes",
      rules.people_are_genuine(before, after, author),
    )

    // This is only checked, since server/members keeps the roles, and the prover can't tell which
    // ones a change has given.
    tx.guard_rule(
      "only an admin makes someone an officer or an admin",
      rules.admins_give_out_roles(tx),
    )

    roster_is_kept = tx.keeps_rule(
      "only an officer changes the roster",
      rules.officers_keep_the_roster(before, after, author),
    )
    proved require roster_is_kept

    by_no_party = tx.keeps_rule(
      "a party to an open case doesn't change the roster",
      rules.parties_leave_the_roster_alone(before, after, author),
    )
    proved require by_no_party

    // This is only checked. The prover finds no proof that `roster.save` leaves one entry under
    // each key of the indexes.
    tx.guard_rule("nobody is put on the roster twice", rules.nobody_is_listed_twice(before, after))

    // ## The case

    in_own_name = tx.keeps_rule(
      "nobody files a complaint in someone else's name",
      rules.filed_in_own_name(before, after, author),
    )
    proved require in_own_name

    within_quota = tx.keeps_rule(
      "nobody has too many complaints waiting to be served",
      rules.unserved_are_within_quota(before, after),
    )
    proved require within_quota

    complaint_is_fixed = tx.keeps_rule(
      "a complaint is never changed or removed",
      rules.complaint_is_fixed(before, after),
    )
    proved require complaint_is_fixed

    by_its_officer = tx.keeps_rule(
      "only the officer who has a case can change it, apart from its panelist's own steps",
      rules.changed_by_its_officer(before, after, author),
    )
    proved require by_its_officer

    by_the_holder = tx.keeps_rule(
      "only the holder responds, and only once",
      rules.holder_responds_once(before, after, author),
    )
    proved require by_the_holder

    evidence_is_genuine = tx.keeps_rule(
      "only a side adds its evidence, which then stays",
      rules.evidence_is_the_sides_own(before, after, author),
    )
    proved require evidence_is_genuine

    holder_stays = tx.keeps_rule(
      "the holder isn't swapped once they have a say",
      rules.holder_stays(before, after),
    )
    proved require holder_stays

    sides_can_get_in = tx.keeps_rule(
      "a complaint isn't served while a side is shut out",
      rules.served_sides_can_get_in(before, after, tx.members),
    )
    proved require sides_can_get_in

    starts_unmailed =
      tx.keeps_rule("a service starts as unmailed", rules.service_starts_unmailed(before, after))
    proved require starts_unmailed

    // ## Closing a case

    stays_closed =
      tx.keeps_rule("a closed case never changes", rules.closed_case_is_fixed(before, after))
    proved require stays_closed

    dates_are_true = tx.keeps_rule(
      "a response and a closing are dated as they happen",
      rules.dates_are_true(before, after, author),
    )
    proved require dates_are_true

    has_a_decider = tx.keeps_rule(
      "a case isn't decided without a panelist",
      rules.decision_needs_a_panelist(before, after),
    )
    proved require has_a_decider

    decided_in_person = tx.keeps_rule(
      "nobody else decides for a panelist with an address",
      rules.panelist_decides_in_person(before, after, author),
    )
    proved require decided_in_person

    has_reasons = tx.keeps_rule(
      "reasons are saved with a panelist's own decision, and never change",
      rules.reasons_go_with_a_decision(before, after),
    )
    proved require has_reasons

    fits_the_remedy = tx.keeps_rule(
      "a decision denies the complaint or grants the remedy asked for",
      rules.decision_fits_the_remedy(before, after),
    )
    proved require fits_the_remedy

    // ## The offer

    offer_is_fixed = tx.keeps_rule("an offer never changes", rules.offer_is_fixed(before, after))
    proved require offer_is_fixed

    holder_had_a_say = tx.keeps_rule(
      "the first offer waits for a response, or for the time for one to pass",
      rules.first_offer_waits_for_the_holder(before, after, author),
    )
    proved require holder_had_a_say

    from_the_roster = tx.keeps_rule(
      "an offer is of people on the roster who are taking cases",
      rules.offer_comes_from_the_roster(before, after),
    )
    proved require from_the_roster

    no_second_try = tx.keeps_rule(
      "a new five are offered only when the lists have nobody left",
      rules.new_offer_needs_spent_lists(before, after, author),
    )
    proved require no_second_try

    all_are_new = tx.keeps_rule(
      "nobody is offered twice in a case",
      rules.nobody_is_offered_twice(before, after),
    )
    proved require all_are_new

    all_are_outsiders = tx.keeps_rule(
      "no candidate's address is a side's, the officer's or an earlier candidate's",
      rules.candidates_are_outsiders(before, after),
    )
    proved require all_are_outsiders

    by_no_candidate = tx.keeps_rule(
      "nobody who was offered in a case takes it over",
      rules.no_candidate_takes_over(before, after),
    )
    proved require by_no_candidate

    // ## Deadlines

    only_extended = tx.keeps_rule(
      "a deadline only moves later, while the lists are open",
      rules.deadline_only_moves_later(before, after, author),
    )
    proved require only_extended

    deadline_is_ahead = tx.keeps_rule(
      "a new deadline is in the next 90 days",
      rules.new_deadline_is_ahead(before, after, author),
    )
    proved require deadline_is_ahead

    has_a_day = tx.keeps_rule(
      "a service or an offer gives at least 24 hours",
      rules.sides_get_a_day(before, after, author),
    )
    proved require has_a_day

    never_cut = tx.keeps_rule(
      "the time to respond is never brought forward",
      rules.time_to_respond_is_never_cut(before, after),
    )
    proved require never_cut

    // ## The lists

    // This is proved only given what `invariants` proves, so it can't use `keeps_rule`. Like that,
    // it leaves out a change that `skips_proof`, as the tests that break a rule on purpose do.
    // package.stet forbids the server to make such a change.
    starts_open = rules.new_offer_is_open_to_both(before, after, author)
    tx.guard_rule("a new offer is open to both sides", starts_open)
    if not tx.skips_proof {
      proved require if rules.no_list_is_early(before) { starts_open }
    }

    by_its_side = tx.keeps_rule(
      "only a side itself sends its list",
      rules.list_is_the_sides_own(before, after, author),
    )
    proved require by_its_side

    lists_are_final = tx.keeps_rule(
      "lists don't change once both are in, or after the deadline",
      rules.closed_lists_are_final(before, after, author),
    )
    proved require lists_are_final

    // ## The choice

    nobody_struck = tx.keeps_rule(
      "nobody who was struck or ruled out is appointed",
      rules.nobody_struck_is_appointed(before, after),
    )
    proved require nobody_struck

    appointed_as_named = tx.keeps_rule(
      "only the person whom the closed lists name is appointed",
      rules.only_the_named_is_appointed(before, after, author),
    )
    proved require appointed_as_named

    ruled_out_in_turn = tx.keeps_rule(
      "only the person who is named, asked or appointed is ruled out, and for good",
      rules.only_the_named_is_ruled_out(before, after, author),
    )
    proved require ruled_out_in_turn

    panelist_stays = tx.keeps_rule(
      "a panelist stays until they withdraw",
      rules.panelist_stays_until_they_withdraw(before, after),
    )
    proved require panelist_stays

    // ## The panelist

    asked_as_named = tx.keeps_rule(
      "only the person who is named is asked, once, and has 72 hours",
      rules.only_the_named_is_asked(before, after, author),
    )
    proved require asked_as_named

    has_accepted = tx.keeps_rule(
      "a panelist with an address is appointed only after accepting",
      rules.appointed_only_after_accepting(before, after),
    )
    proved require has_accepted

    had_their_time = tx.keeps_rule(
      "nobody is passed over for not answering while they have time, or once they've accepted",
      rules.panelist_gets_their_time(before, after, author),
    )
    proved require had_their_time

    in_person = tx.keeps_rule(
      "nobody else answers for a panelist",
      rules.panelist_answers_in_person(before, after, author),
    )
    proved require in_person

    has_a_due_date = tx.keeps_rule(
      "a decision is due in 14 days, and that only moves later, within 90 days",
      rules.decision_gets_its_time(before, after, author),
    )
    proved require has_a_due_date

    // ## The history

    history_is_fixed = tx.keeps_rule(
      "nothing in a history is changed or removed",
      rules.history_is_fixed(before, after),
    )
    proved require history_is_fixed

    all_are_recorded = tx.keeps_rule(
      "every takeover, appointment and ruling out goes in the history",
      rules.steps_are_recorded(before, after),
    )
    proved require all_are_recorded

    // This is only checked. The prover finds no proof for some of the calls that add two entries to
    // the history.
    tx.guard_rule(
      "a case doesn't move on from a missed deadline for the lists without recording it",
      rules.missed_lists_are_recorded(before, after, author),
    )

    history_is_true = tx.keeps_rule(
      "the history has no false takeover, appointment, ruling out or time",
      rules.recorded_steps_happened(before, after, author),
    )
    proved require history_is_true
  }

  // A start, whose `before` is empty, tests every list. From then on it's proved of each change.
  fn invariants(before: State, after: State, edit checks: saved_state.Checks) {
    has_offers = before.lists.size() > 0 or rules.every_list_has_its_offer(after)
    checks.guard_rule("there's no list for an offer that hasn't been made", has_offers)
    proved require if rules.no_list_is_early(before) and checks.have_passed() and has_offers {
      rules.no_list_is_early(after)
    }
  }
}
