// These tests break each rule in `State.rules` on purpose. The mutations never do, so nothing else
// would notice if a rule were weakened or removed.
import server/backend_uploads { SavedFile }
import server/private_rows { Private }
import ../share/outcomes { Outcome }
import ../share/places { Place }
import ../share/ranking { Ranking, Seat }
import ./events { Event }
import ./progress
import ./records {
  Candidate, Cause, Closing, Complaint, Exclusion, Remedy, Request, Round, Service,
}

const first_five: List<Text> = ["a", "b", "c", "d", "e"]
const second_five: List<Text> = ["f", "g", "h", "i", "j"]

// Cora has complained about a domain name that Hal holds. Olive and Omar are case officers, Chen
// may be a panelist, and Sam has nothing to do with it. Each person's account id is their name.
fn filed() -> State {
  var db = State {}
  for name in ["cora", "hal", "olive", "omar", "chen", "sam"] {
    db.people.insert(name, person(name))
  }

  for name in first_five + second_five { db.panelists.insert(name, panelist(name)) }
  db.cases.insert("tea", complaint_by("cora"))
  db.grounds.insert("tea", "It's ours.")
  db
}

fn person(name: Str) -> Person { Person { name, email: Address("{name}@example.com") } }

fn complaint_by(name: Str) -> Case {
  Case {
    complaint: Complaint {
      reference: "D1970-0001",
      domain: "tea.example",
      trademark: "TEA",
      remedy: :transfer,
      complainant: person(name),
      filed_at: Moment.epoch(),
    },
  }
}

// Returns the name of the first rule that this edit breaks, or "" if it's allowed.
fn broken_by(who: Str, before: State, on_day: Int = 0, make_edit: fn(edit State)) -> Text {
  role = if who is "olive" | "omar" { Role.officer } else { Role.party }
  var after = copy before
  var tx = saved_state.fake_tx(who, day(on_day), role.rank())
  make_edit(edit after)
  saved_state.run_rules(before, after, edit tx)
  if tx.broken_rule is some(rule) { "{rule.text()}" } else { "" }
}

fn day(number: Int) -> Moment { Moment.epoch() + 24h * number }

fn change_case(edit db: State, make_edit: fn(edit Case)) {
  expect db.cases.update("tea", case => make_edit(edit case))
}

test "only an officer can add or remove someone else, and no address changes" {
  rule = "only an officer can add or remove someone else, and no address changes"
  expect broken_by(each("new", "olive"), filed(), db => db.people.put("new", person("new"))) == ""
  expect broken_by("sam", filed(), db => db.people.put("new", person("new"))) == rule
  expect broken_by("sam", filed(), db => db.people.remove("hal")) == rule
  expect broken_by(each("sam", "olive"), filed(), db => db.people.put("sam", person("hal"))) == rule
}

test "only an admin makes someone an officer or an admin" {
  (giver, given) = (each(Role.officer, :admin), each(Role.all))
  var tx = saved_state.fake_tx("olive", day(0), giver.rank())
  sam = members.add_account(edit tx, Str(person("sam").email), members.no_password(), database)
  members.set_role(edit tx, sam.id, given.rank(), members.allowed_by_app(), database)
  before = filed()
  saved_state.run_rules(before, before, edit tx)
  is_fair = giver is :admin or given is :party
  expect tx.broken_rule.map(rule => "{rule.text()}")
    == if is_fair { none } else { "only an admin makes someone an officer or an admin" }
}

fn panelist(name: Str) -> Panelist {
  Panelist { name, based_in: "", languages: "", background: "", is_available: true }
}

test "only an officer changes the roster" {
  expect broken_by("olive", filed(), db => db.panelists.put("a", panelist("Amara"))) == ""
  expect broken_by("cora", filed(), db => db.panelists.put("a", panelist("Amara")))
    == "only an officer changes the roster"
}

test "nobody is put on the roster twice" {
  chen = Panelist { ..panelist("Chen"), email: "chen@müller.de" }
  listed = after_edit(filed(), db => db.panelists.put("a", chen))
  twin = each(
    Panelist { ..chen, name: "Wei", email: "chen@xn--mller-kva.de" },
    Panelist { ..chen, name: "Chen\u{200b}", email: none },
  )
  expect broken_by("olive", filed(), db => db.panelists.put("b", twin)) == ""
  expect broken_by("olive", listed, db => db.panelists.put(each("b", "new"), twin))
    == "nobody is put on the roster twice"
}

test "a party to an open case doesn't change the roster" {
  as_holder = after_edit(served(), db => serve(edit db, "omar"))
  as_complainant = after_edit(filed(), db => db.cases.put("tea", complaint_by("omar")))
  for open in [as_holder, as_complainant] {
    expect broken_by("omar", open, db => db.panelists.put("a", panelist("Amara")))
      == "a party to an open case doesn't change the roster"
    expect broken_by("olive", open, db => db.panelists.put("a", panelist("Amara"))) == ""
    closed = after_edit(copy open, db => close(edit db, :settled))
    expect broken_by("omar", closed, db => db.panelists.put("a", panelist("Amara"))) == ""
  }
}

test "nobody files a complaint in someone else's name" {
  expect broken_by("sam", filed(), db => db.cases.insert("new", complaint_by("sam"))) == ""
  expect broken_by(
    each("sam", "olive"),
    filed(),
    db => db.cases.insert("new", complaint_by("cora")),
  ) == "nobody files a complaint in someone else's name"
}

test "nobody has too many complaints waiting to be served" {
  var db = filed()
  for i in 2..50 { db.cases.insert("tea-{i}", complaint_by("cora")) }
  expect broken_by("cora", db, it => it.cases.insert("new", complaint_by("cora"))) == ""
  db.cases.insert("tea-50", complaint_by("cora"))
  expect broken_by("cora", db, it => it.cases.insert("new", complaint_by("cora")))
    == "nobody has too many complaints waiting to be served"
  expect broken_by("sam", db, it => it.cases.insert("new", complaint_by("sam"))) == ""

  // An earlier release may have saved more, and an officer can still work on those.
  db.cases.insert("tea-51", complaint_by("cora"))
  expect broken_by("olive", db, it => give_case(edit it, "olive")) == ""
}

test "a complaint is never changed or removed" {
  (who, rule) = (each("cora", "olive"), "a complaint is never changed or removed")
  expect broken_by(who, filed(), db => db.cases.remove("tea")) == rule
  expect broken_by(who, filed(), db => db.grounds.put("tea", "It's theirs.")) == rule
  expect broken_by(who, filed(), db => change_case(edit db, case => case.complaint.domain = "a.b"))
    == rule
}

fn give_case(edit db: State, name: Str) {
  change_case(edit db, case => case.officer = person(name))
  record(edit db, :taken("{name} ({name}@example.com)"))
}

fn record(edit db: State, event: Event, on_day: Int = 0) {
  db.history.insert(("tea", "{db.history.size()}"), Entry { event, at: day(on_day), reason: "" })
}

test "only the officer who has a case can change it, apart from its panelist's own steps" {
  rule = "only the officer who has a case can change it, apart from its panelist's own steps"
  expect broken_by("olive", filed(), db => give_case(edit db, "olive")) == ""
  expect broken_by("omar", filed(), db => give_case(edit db, "olive")) == rule
  expect broken_by("sam", filed(), db => give_case(edit db, "sam")) == rule

  with_officer = Case { ..complaint_by("sam"), officer: person("olive") }
  expect broken_by("sam", filed(), db => db.cases.insert("new", with_officer)) == rule
}

fn serve(edit db: State, name: Str, due: Int = 1) {
  change_case(edit db, case => case.service = Service {
    holder: person(name),
    response_due: day(due),
  })

  db.unmailed.put("tea", "the service")
}

fn served() -> State {
  var db = filed()
  give_case(edit db, "olive")
  serve(edit db, "hal")
  db
}

fn respond(edit db: State, text: Str) {
  db.responses.put("tea", Response { text, sent_at: day(0) })
}

fn responded() -> State {
  var db = served()
  respond(edit db, "It's mine.")
  db
}

test "only the holder responds, and only once" {
  rule = "only the holder responds, and only once"
  expect broken_by("hal", served(), db => respond(edit db, "No.")) == ""
  expect broken_by(each("cora", "olive", "sam"), served(), db => respond(edit db, "No.")) == rule
  expect broken_by("hal", responded(), db => respond(edit db, "No.")) == rule
  expect broken_by("hal", responded(), db => db.responses.remove("tea")) == rule
}

fn add_exhibit(edit db: State, side: Place) {
  file = SavedFile { file: attachments.fake_file(), name: "letter.txt", media_type: "text/plain" }
  db.exhibits.put(("tea", "1"), Exhibit { file, side, added_at: day(0) })
}

test "only a side adds its evidence, which then stays" {
  rule = "only a side adds its evidence, which then stays"
  expect broken_by("hal", responded(), db => add_exhibit(edit db, :holder)) == ""
  expect broken_by(each("cora", "olive"), responded(), db => add_exhibit(edit db, :holder)) == rule
  added = after_edit(responded(), db => add_exhibit(edit db, :holder))
  expect broken_by("hal", added, db => db.exhibits.remove(("tea", "1"))) == rule
}

test "the holder isn't swapped once they have a say" {
  rule = "the holder isn't swapped once they have a say"
  expect broken_by("olive", served(), db => serve(edit db, "sam")) == ""
  expect broken_by("olive", responded(), db => serve(edit db, "sam")) == rule
  expect broken_by("olive", offered(), db => serve(edit db, "sam")) == rule
}

test "a complaint isn't served while a side is shut out" {
  name = each("cora", "hal", "sam")
  var tx = saved_state.fake_tx("olive", day(0), Role.officer.rank())
  account = members.add_account(edit tx, Str(person(name).email), members.no_password(), database)
  var before = after_edit(filed(), db => give_case(edit db, "olive"))
  before.people.remove(name)
  before.people.insert(account.id, person(name))
  after = after_edit(copy before, db => serve(edit db, "hal"))
  saved_state.run_rules(before, after, edit tx)
  expect tx.broken_rule.map(rule => "{rule.text()}")
    == if name == "sam" { none } else { "a complaint isn't served while a side is shut out" }
}

test "a service starts as unmailed" {
  expect broken_by("", served(), db => db.unmailed.remove("tea")) == ""
  expect broken_by("olive", served(), db => {
    serve(edit db, "sam")
    db.unmailed.remove("tea")
  }) == "a service starts as unmailed"
}

fn round_of(number: Int, names: [Text], due: Int = 5) -> Round {
  candidates = names.map(name => Candidate { panelist_id: name, panelist: panelist(name) })
  Round { number, candidates, deadline: day(due) }
}

fn offer(edit db: State, due: Int = 5) {
  change_case(edit db, case => case.round = round_of(1, first_five, due: due))
}

// The lists are due on day 5.
fn offered() -> State { after_edit(served(), db => offer(edit db)) }

test "the first offer waits for a response, or for the time for one to pass" {
  rule = "the first offer waits for a response, or for the time for one to pass"
  expect broken_by("olive", responded(), db => offer(edit db)) == ""
  expect broken_by("olive", served(), 1, db => offer(edit db)) == ""
  expect broken_by("olive", served(), db => offer(edit db)) == rule
  unserved = after_edit(filed(), db => give_case(edit db, "olive"))
  expect broken_by("olive", unserved, 1, db => offer(edit db)) == rule
  expect broken_by("olive", served(), 1, db => {
    serve(edit db, "sam", due: 2)
    offer(edit db)
  }) == rule
}

test "an offer is of people on the roster who are taking cases" {
  rule = "an offer is of people on the roster who are taking cases"
  unlisted = after_edit(responded(), db => db.panelists.remove("e"))
  expect broken_by("olive", unlisted, db => offer(edit db)) == rule

  away = Panelist { ..panelist("e"), is_available: false }
  before = after_edit(responded(), db => db.panelists.put("e", away))
  expect broken_by("olive", before, db => offer(edit db)) == rule
  expect broken_by("olive", before, db => {
    offer(edit db)
    change_round(edit db, round => round.candidates[4].panelist = away)
  }) == rule
}

fn change_round(edit db: State, make_edit: fn(edit Round)) {
  change_case(edit db, case => {
    if edit case.round is some(round) { make_edit(edit round) }
  })
}

test "an offer never changes" {
  for round in [none, some(round_of(1, ["b", "a", "c", "d", "e"]))] {
    expect broken_by("olive", offered(), db => change_case(edit db, case => case.round = round))
      == "an offer never changes"
  }
}

fn move_deadline(edit db: State, to: Int) {
  change_round(edit db, round => round.deadline = day(to))
}

test "a deadline only moves later, while the lists are open" {
  rule = "a deadline only moves later, while the lists are open"
  expect broken_by("olive", offered(), db => move_deadline(edit db, 6)) == ""
  expect broken_by("olive", offered(), db => move_deadline(edit db, 4)) == rule
  expect broken_by("olive", offered(), 5, db => move_deadline(edit db, 6)) == rule
  expect broken_by("olive", ranked(), db => move_deadline(edit db, 6)) == rule
}

// Saves a list as Cora's or Hal's, whoever is making the change.
fn send_list(edit db: State, side: Str, seats: Ranking, round: Int = 1) {
  var lists = db.lists.get(("tea", round)) else SealedLists {}
  sealed = Private(Str(person(side).email), seats)
  if side == "cora" { lists.complainant = sealed } else { lists.holder = sealed }
  db.lists.put(("tea", round), lists)
}

// Seat 2 has 1 + 2, seat 1 has 3 + 1, and the others are struck.
fn ranked() -> State {
  var db = offered()
  send_list(edit db, "cora", [2, 0, 1])
  send_list(edit db, "hal", [1, 2, 4])
  db
}

test "only a side itself sends its list" {
  (side, who) = (each("cora", "hal"), each("cora", "hal", "olive", "sam"))
  expect broken_by(who, offered(), db => send_list(edit db, side, [0, 1, 2]))
    == if who == side { "" } else { "only a side itself sends its list" }
}

test "lists don't change once both are in, or after the deadline" {
  (side, rule) = (each("cora", "hal"), "lists don't change once both are in, or after the deadline")
  expect broken_by(side, ranked(), db => send_list(edit db, side, [0, 1, 2])) == rule
  expect broken_by(side, offered(), 5, db => send_list(edit db, side, [0, 1, 2])) == rule
  expect broken_by(side, offered(), db => send_list(edit db, side, [0, 1, 2], round: 2)) == rule
}

fn appoint(edit db: State, seat: Seat?, on_day: Int = 0) {
  change_round(edit db, round => {
    round.appointed = seat
    round.request = none
    round.decision_due = day(on_day + 14)
  })

  if seat is some(taken) {
    record(edit db, :appointed(first_five[taken]), on_day: on_day)
  }
}

fn rule_out(edit db: State, seat: Seat, cause: Cause = :conflict, on_day: Int = 0) {
  change_round(edit db, round => {
    round.exclusions.push(Exclusion { seat, cause, reason: "No." })
    round.appointed = none
    round.request = none
    round.decision_due = none
  })

  name = first_five[seat]
  event: Event = match cause {
    :conflict => :conflict(name)
    :withdrawal => :withdrew(name)
    :declined => :declined(name)
    :no_answer => :no_answer(name)
  }

  record(edit db, event, on_day: on_day)
}

fn after_edit(take db: State, make_edit: fn(edit State)) -> State {
  make_edit(edit db)
  db
}

test "nobody who was struck or ruled out is appointed" {
  rule = "nobody who was struck or ruled out is appointed"
  expect broken_by("olive", ranked(), db => appoint(edit db, each(0, 3, 4))) == rule
  after_conflict = after_edit(ranked(), db => rule_out(edit db, 2))
  expect broken_by("olive", after_conflict, db => appoint(edit db, 2)) == rule
}

test "only the person whom the closed lists name is appointed" {
  rule = "only the person whom the closed lists name is appointed"
  expect broken_by("olive", ranked(), db => appoint(edit db, 2)) == ""
  expect broken_by("olive", ranked(), db => appoint(edit db, 1)) == rule
  expect broken_by("olive", offered(), 4, db => appoint(edit db, 0)) == rule
  expect broken_by("olive", offered(), 5, db => appoint(edit db, 0, on_day: 5)) == ""
}

test "only the person who is named, asked or appointed is ruled out, and for good" {
  rule = "only the person who is named, asked or appointed is ruled out, and for good"
  expect broken_by("olive", ranked(), db => rule_out(edit db, 2)) == ""
  expect broken_by("olive", ranked(), db => rule_out(edit db, 1)) == rule
  expect broken_by("olive", ranked(), db => rule_out(edit db, 2, cause: :withdrawal)) == rule
  expect broken_by("olive", offered(), db => rule_out(edit db, 0)) == rule
  after_conflict = after_edit(ranked(), db => rule_out(edit db, 2))
  expect broken_by(
    "olive",
    after_conflict,
    db => change_round(edit db, it => it.exclusions.clear()),
  ) == rule
}

test "a panelist stays until they withdraw" {
  (sitting, rule) =
    (after_edit(ranked(), db => appoint(edit db, 2)), "a panelist stays until they withdraw")
  expect broken_by("olive", sitting, db => rule_out(edit db, 2, cause: :withdrawal)) == ""
  expect broken_by("olive", sitting, db => appoint(edit db, none)) == rule
}

test "a clock that's set back doesn't reopen lists that have been acted on" {
  sitting = after_edit(offered(), db => appoint(edit db, 0))
  expect broken_by("hal", sitting, 4, db => send_list(edit db, "hal", [1, 2, 3]))
    == "lists don't change once both are in, or after the deadline"
}

fn offer_again(edit db: State, names: [Text], due: Int = 5) {
  change_case(edit db, case => {
    case.earlier_rounds.push(case.round else panic("there's no first round"))
    case.round = round_of(2, names, due: due)
  })
}

fn spent() -> State {
  after_edit(ranked(), db => {
    for seat in [2, 1] { rule_out(edit db, seat) }
  })
}

test "a new five are offered only when the lists have nobody left" {
  expect broken_by("olive", spent(), db => offer_again(edit db, second_five)) == ""
  for too_soon in [offered(), ranked(), after_edit(ranked(), db => appoint(edit db, 2))] {
    expect broken_by("olive", too_soon, db => offer_again(edit db, second_five))
      == "a new five are offered only when the lists have nobody left"
  }
}

test "nobody is offered twice in a case" {
  expect broken_by("olive", spent(), db => offer_again(edit db, ["f", "g", "h", "i", "c"]))
    == "nobody is offered twice in a case"
}

fn give_address(edit db: State, name: Str, email: Str) {
  db.panelists.put(name, Panelist { ..panelist(name), email: Text(email) })
}

// The lists name the third candidate, who has this address.
fn ranked_with(email: Str) -> State {
  after_edit(ranked(), db => change_round(edit db, it => it.candidates[2].panelist.email = email))
}

fn spent_with(email: Str) -> State {
  after_edit(ranked_with(email), db => {
    for seat in [2, 1] { rule_out(edit db, seat) }
  })
}

test "no candidate's address is a side's, the officer's or an earlier candidate's" {
  name = each("Cora", "hal", "olive", "chen", "omar")
  email = "{name}@example.com"
  before = after_edit(spent_with("chen@example.com"), db => give_address(edit db, "h", email))
  expect broken_by("olive", before, db => {
    offer_again(edit db, second_five)
    change_round(edit db, round => round.candidates[2].panelist.email = email)
  })
    == if name == "omar" {
      ""
    } else {
      "no candidate's address is a side's, the officer's or an earlier candidate's"
    }
}

test "nobody who was offered in a case takes it over" {
  (email, expected) = each(
    ("Omar@example.com", "nobody who was offered in a case takes it over"),
    ("chen@example.com", ""),
  )
  offered_earlier = after_edit(spent_with(email), db => offer_again(edit db, second_five))
  for before in [ranked_with(email), offered_earlier] {
    expect broken_by("omar", before, db => give_case(edit db, "omar")) == expected
  }
}

fn set_request(edit db: State, request: Request?) {
  change_round(edit db, round => round.request = request)
}

fn to_chen(is_accepted: Bool = false) -> Request {
  Request { seat: 2, answer_due: day(3), is_accepted }
}

fn asked(is_accepted: Bool = false) -> State {
  after_edit(ranked_with("Chen@example.com"), db => set_request(edit db, to_chen(is_accepted)))
}

test "only the person who is named is asked, once, and has 72 hours" {
  rule = "only the person who is named is asked, once, and has 72 hours"
  named = after_edit(ranked_with("chen@example.com"), db => {
    change_round(edit db, round => round.candidates[1].panelist.email = "ben@example.com")
  })

  expect broken_by("olive", named, db => set_request(edit db, to_chen())) == ""
  for wrong in [
    Request { ..to_chen(), seat: 1 },
    Request { ..to_chen(), answer_due: day(2) },
    to_chen(true),
  ] {
    expect broken_by("olive", named, db => set_request(edit db, wrong)) == rule
  }

  expect broken_by("olive", ranked(), db => set_request(edit db, to_chen())) == rule
  for again in [none, some(Request { ..to_chen(), answer_due: day(4) })] {
    expect broken_by("olive", asked(), 1, db => set_request(edit db, again)) == rule
  }

  expect broken_by("olive", asked(), db => {
    rule_out(edit db, 2)
    set_request(edit db, to_chen())
  }) == rule
}

test "a panelist with an address is appointed only after accepting" {
  expect broken_by("olive", asked(true), db => appoint(edit db, 2)) == ""
  for too_soon in [ranked_with("chen@example.com"), asked()] {
    expect broken_by("olive", too_soon, db => appoint(edit db, 2))
      == "a panelist with an address is appointed only after accepting"
  }
}

test "nobody is passed over for not answering while they have time, or once they've accepted" {
  rule = "nobody is passed over for not answering while they have time, or once they've accepted"
  (is_accepted, today, expected) = each((false, 2, rule), (false, 3, ""), (true, 3, rule))
  expect broken_by(
    "olive",
    asked(is_accepted),
    today,
    db => rule_out(edit db, 2, :no_answer, today),
  ) == expected
}

const not_theirs =
  "only the officer who has a case can change it, apart from its panelist's own steps"

test "nobody else answers for a panelist" {
  (who, expected) = each(
    ("chen", ""),
    ("olive", "nobody else answers for a panelist"),
    ("omar", not_theirs),
    ("cora", not_theirs),
  )
  expect broken_by(who, asked(), db => set_request(edit db, to_chen(true))) == expected
  expect broken_by(who, asked(each(false, true)), db => rule_out(edit db, 2, :declined)) == expected
}

test "whoever is asked can change nothing else" {
  expect broken_by("chen", asked(true), db => appoint(edit db, 2)) == not_theirs
  expect broken_by("chen", asked(), db => rule_out(edit db, 2)) == not_theirs
  expect broken_by("chen", asked(), db => {
    set_request(edit db, to_chen(true))
    close(edit db, :dismissed)
  }) == not_theirs

  expect broken_by("chen", asked(), db => rule_out(edit db, 1, :declined))
    == "only the person who is named, asked or appointed is ruled out, and for good"
}

fn chen_sitting() -> State { after_edit(asked(true), db => appoint(edit db, 2)) }

test "an appointed panelist can withdraw, and change nothing else but by deciding" {
  (who, expected) = each(("chen", ""), ("olive", ""), ("sam", not_theirs))
  expect broken_by(who, chen_sitting(), db => rule_out(edit db, 2, :withdrawal)) == expected
  expect broken_by("chen", chen_sitting(), db => close(edit db, :dismissed)) == not_theirs
  expect broken_by("chen", chen_sitting(), db => {
    rule_out(edit db, 2, :withdrawal)
    appoint(edit db, 1)
  }) == not_theirs
}

fn set_due(edit db: State, due: Int?) {
  change_round(edit db, round => round.decision_due = due.map(day))
}

test "a decision is due in 14 days, and that only moves later, within 90 days" {
  rule = "a decision is due in 14 days, and that only moves later, within 90 days"
  for wrong in [none, some(13), some(15)] {
    expect broken_by("olive", ranked(), db => {
      appoint(edit db, 2)
      set_due(edit db, wrong)
    }) == rule
  }

  for (today, due, expected) in [
    (0, 13, rule),
    (0, 15, ""),
    (0, 90, ""),
    (0, 91, rule),
    (20, 19, rule),
    (20, 21, ""),
  ] {
    expect broken_by("olive", chen_sitting(), today, db => set_due(edit db, due)) == expected
  }

  expect broken_by("olive", chen_sitting(), db => set_due(edit db, none)) == rule
  expect broken_by("chen", chen_sitting(), db => set_due(edit db, 15)) == not_theirs
}

test "an appointment that was saved with no due date keeps none, and can be decided" {
  saved = after_edit(ranked(), db => change_round(edit db, round => round.appointed = 2))
  expect broken_by("olive", saved, db => close(edit db, :transferred)) == ""
  expect broken_by("olive", saved, db => set_due(edit db, 14))
    == "a decision is due in 14 days, and that only moves later, within 90 days"
  case = saved.cases.get("tea") else panic("it was filed")
  expect progress.deadline_of(case, :appointed) is none
  expect not progress.is_move_of(:officer, saved, "tea", case, :appointed, day(1000))
}

test "a new deadline is in the next 90 days" {
  rule = "a new deadline is in the next 90 days"
  (due, expected) = each((4, rule), (5, rule), (6, ""), (95, ""), (96, rule))
  expect broken_by("olive", served(), 5, db => serve(edit db, "sam", due: due)) == expected
  expect broken_by("olive", responded(), 5, db => offer(edit db, due: due)) == expected
  expect broken_by("olive", spent(), 5, db => offer_again(edit db, second_five, due: due))
    == expected
  expect broken_by("olive", offered(), db => move_deadline(edit db, 91)) == rule
}

test "a service or an offer gives at least 24 hours" {
  (due, expected) =
    each((day(6) - 1ms, "a service or an offer gives at least 24 hours"), (day(6), ""))
  unserved = after_edit(filed(), db => give_case(edit db, "olive"))
  for before in [unserved, served()] {
    expect broken_by("olive", before, 5, db => {
      serve(edit db, "hal")
      change_case(edit db, case => case.service = Service {
        holder: person("hal"),
        response_due: due,
      })
    }) == expected
  }

  expect broken_by("olive", served(), 5, db => record(edit db, :served(due), on_day: 5)) == expected
  expect broken_by("olive", responded(), 5, db => {
    offer(edit db)
    change_round(edit db, round => round.deadline = due)
  }) == expected

  expect broken_by("olive", spent(), 5, db => {
    offer_again(edit db, second_five)
    change_round(edit db, round => round.deadline = due)
  }) == expected
}

test "a shorter deadline that's already saved stands, and can be moved a little later" {
  before = after_edit(offered(), db => change_round(edit db, round => round.deadline = day(0) + 1m))
  expect broken_by("omar", before, db => give_case(edit db, "omar")) == ""
  expect broken_by("olive", before, db => change_round(edit db, it => it.deadline += 1m)) == ""
}

test "the time to respond is never brought forward" {
  before = after_edit(served(), db => serve(edit db, "hal", due: 20))
  (due, expected) = each((19, "the time to respond is never brought forward"), (20, ""), (21, ""))
  expect broken_by("olive", before, db => serve(edit db, each("hal", "sam"), due: due)) == expected
}

test "a new offer is open to both sides" {
  early = after_edit(spent(), db => send_list(edit db, each("cora", "hal"), [0, 1, 2], round: 2))
  expect rules.every_list_has_its_offer(spent()) and not rules.every_list_has_its_offer(early)
  expect broken_by("olive", early, db => offer_again(edit db, second_five))
    == "a new offer is open to both sides"
}

fn close(edit db: State, outcome: Outcome) {
  change_case(edit db, case => case.closing = Closing { outcome, note: "", closed_at: day(0) })
}

test "a closed case never changes" {
  (closed, rule) =
    (after_edit(offered(), db => close(edit db, :settled)), "a closed case never changes")
  expect broken_by("olive", closed, db => change_case(edit db, case => case.closing = none)) == rule
  expect broken_by("hal", closed, db => respond(edit db, "No.")) == rule
  expect broken_by("hal", closed, db => send_list(edit db, "hal", [0, 1, 2])) == rule
}

test "a response and a closing are dated as they happen" {
  (today, expected) = each((0, ""), (1, "a response and a closing are dated as they happen"))
  expect broken_by("hal", served(), today, db => respond(edit db, "No.")) == expected
  expect broken_by("olive", offered(), today, db => close(edit db, :settled)) == expected
}

test "a case isn't decided without a panelist" {
  sitting = after_edit(ranked(), db => appoint(edit db, 2))
  expect broken_by("olive", sitting, db => close(edit db, :denied)) == ""
  expect broken_by("olive", ranked(), db => close(edit db, :settled)) == ""
  expect broken_by("olive", ranked(), db => close(edit db, each(:transferred, :cancelled, :denied)))
    == "a case isn't decided without a panelist"
}

fn decide(edit db: State) {
  close(edit db, :denied)
  db.reasons.put("tea", "It's a cat's name.")
}

test "nobody else decides for a panelist with an address" {
  (who, expected) = each(
    ("chen", ""),
    ("olive", "nobody else decides for a panelist with an address"),
    ("hal", not_theirs),
  )
  expect broken_by(who, chen_sitting(), db => decide(edit db)) == expected
  expect broken_by("olive", chen_sitting(), db => close(edit db, :settled)) == ""
  expect broken_by("chen", asked(true), db => decide(edit db)) == not_theirs
}

test "reasons are saved with a panelist's own decision, and never change" {
  rule = "reasons are saved with a panelist's own decision, and never change"
  expect broken_by("chen", chen_sitting(), db => close(edit db, :denied)) == rule
  decided = after_edit(chen_sitting(), db => decide(edit db))
  for before in [chen_sitting(), copy decided] {
    expect broken_by("chen", before, db => db.reasons.put("tea", "On reflection.")) == rule
  }

  expect broken_by("chen", decided, db => db.reasons.remove("tea")) == rule
}

test "a decision denies the complaint or grants the remedy asked for" {
  (remedy, granted, other) = each(
    (Remedy.transfer, Outcome.transferred, Outcome.cancelled),
    (:cancellation, :cancelled, :transferred),
  )
  sitting = after_edit(ranked(), db => {
    change_case(edit db, case => case.complaint.remedy = remedy)
    appoint(edit db, 2)
  })

  for fair in [granted, :denied] {
    expect broken_by("olive", sitting, db => close(edit db, fair)) == ""
  }

  expect broken_by("olive", sitting, db => close(edit db, other))
    == "a decision denies the complaint or grants the remedy asked for"
}

fn rewrite_history(edit db: State, entry: Int, event: Event) {
  expect db.history.update(("tea", "{entry}"), it => it.event = event)
}

test "nothing in a history is changed or removed" {
  begun = after_edit(filed(), db => record(edit db, :filed))
  rule = "nothing in a history is changed or removed"
  expect broken_by("olive", begun, db => give_case(edit db, "olive")) == ""
  expect broken_by("olive", begun, db => rewrite_history(edit db, 0, :responded)) == rule
  expect broken_by("olive", begun, db => db.history.remove(("tea", "0"))) == rule
}

type Step = takeover | appointment | conflict | withdrawal | decline | no_answer

// Olive has had the case before, so the entry that she needs is in the history already.
fn ready_for(step: Step) -> State {
  match step {
    :takeover => after_edit(ranked(), db => give_case(edit db, "omar"))
    :withdrawal => after_edit(ranked(), db => appoint(edit db, 2))
    :appointment | :conflict => ranked()
    :decline => asked()
    :no_answer =>
      after_edit(asked(), db => set_request(edit db, Request { seat: 2, answer_due: day(0) }))
  }
}

fn take_step(edit db: State, step: Step) {
  match step {
    :takeover => give_case(edit db, "olive")
    :appointment => appoint(edit db, 2)
    :conflict => rule_out(edit db, 2)
    :withdrawal => rule_out(edit db, 2, cause: :withdrawal)
    :decline => rule_out(edit db, 2, cause: :declined)
    :no_answer => rule_out(edit db, 2, cause: :no_answer)
  }
}

const false_events: List<Event> = [
  :taken("olive"), :appointed("b"), :conflict("b"), :withdrew("b"), :declined("b"), :no_answer("b"),
]

test "every takeover, appointment and ruling out goes in the history" {
  rule = "every takeover, appointment and ruling out goes in the history"
  step = each(Step.all)
  (who, before) = (if step is :decline { "chen" } else { "olive" }, ready_for(step))
  newest = before.history.size()
  expect broken_by(who, before, db => take_step(edit db, step)) == ""
  expect broken_by(who, before, db => {
    take_step(edit db, step)
    db.history.remove(("tea", "{newest}"))
  }) == rule

  for event in false_events {
    expect broken_by(who, before, db => {
      take_step(edit db, step)
      rewrite_history(edit db, newest, event)
    }) == rule
  }
}

test "a case doesn't move on from a missed deadline for the lists without recording it" {
  alarm = Alarm { at: day(0), purpose: each(:reminder, :lists_due) }
  waiting = after_edit(offered(), db => db.alarms.put("tea", alarm))
  expect broken_by("omar", waiting, db => give_case(edit db, "omar")) == ""
  expect broken_by("omar", waiting, 30, db => give_case(edit db, "omar"))
    == "a case doesn't move on from a missed deadline for the lists without recording it"
  expect broken_by("olive", waiting, 30, db => {
    change_case(edit db, case => case.closing = Closing {
      outcome: :settled,
      note: "",
      closed_at: day(30),
    })

    record(edit db, :lists_overdue, on_day: 30)
  }) == ""
}

test "the history has no false takeover, appointment, ruling out or time" {
  rule = "the history has no false takeover, appointment, ruling out or time"
  expect broken_by("olive", ranked(), db => record(edit db, each(false_events))) == rule
  expect broken_by("olive", ranked(), db => {
    appoint(edit db, 2, on_day: 1)
    set_due(edit db, 14)
  }) == rule
}
