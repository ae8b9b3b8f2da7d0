// The helpers that scenes share: the people whom they're about, and the steps that take a case
// forward.
//
// `Server.FILE.NAME(…)` makes the call that the page would. A client's `send` sends it and returns
// the result, or fails as it would on the page. `post_call` returns the whole reply.
import calls { Edit, ExportCall, Seen, Upload }
import test_tabs { BrowserTab }
import time
import extra/data_table { Query }
import server/scenarios {
  Checkpoint, TestClient, anonymous, as_user, becomes_true, checkpoint, last_as_reply, wait,
}
import ../share/outcomes { Outcome }
import ../share/ranking { Ranking, Seat }
import ./account
import ./appointments { Nominee }
import ./cases { CaseFile }
import ./complaints { NewComplaint }
import ./docket
import ./exhibits
import ./handling { Juncture }
import ./lists { Ballot }
import ./offers
import ./panel
import ./people
import ./reset
import ./roles { Role }
import ./roster { Details, Listing }

// ## Accounts
// Ann's address is ann@example.com, and so on. Everyone's password is "a-password".

pub fn joined(name: Str) -> TestClient {
  joined_at("{name}@example.com", "{name.lower_ascii()}@example.com", name)
}

// `mailbox` is where the code is expected.
pub fn joined_at(typed: Str, mailbox: Str, name: Str = "Ann") -> TestClient {
  since = checkpoint()
  anonymous().send(Server.account.join(name, typed, "a-password", none))
  joining = Server.account.join(name, typed, "a-password", code_mailed_to(mailbox, since))
  as_user(name).with_login(anonymous().post_call(joining))
}

// The settings in `play` add an admin, who is `signed_in("admin")`.
pub fn signed_in(name: Str) -> TestClient { signed_in_at("{name}@example.com", name) }

pub fn signed_in_at(typed: Str, name: Str = "Ann") -> TestClient {
  as_user(name).with_login(anonymous().post_call(Server.account.sign_in(typed, "a-password")))
}

pub fn join_by_form(tab: BrowserTab, name: Str) {
  tab.click("Create an account")
  tab.type("Email", "{name.lower_ascii()}@example.com")
  tab.type("Name", name)
  tab.type("Password", "a-password")
  since = checkpoint()
  tab.click("Join")
  tab.type("Code", mailed_code(name, since))
  tab.click("Join")
}

pub fn sign_in_by_form(tab: BrowserTab, name: Str, password: Str) {
  tab.type("Email", "{name}@example.com")
  tab.type("Password", password)
  tab.click("Sign in")
}

// Returns someone whom the admin has invited, and their account's id.
pub fn invited(name: Str, role: Role = :party) -> (TestClient, Text) {
  (admin, since) = (signed_in("admin"), checkpoint())
  admin.send(Server.people.invite(name, "{name}@example.com", role))
  anonymous().send(Server.reset.set_password(mailed_code(name, since), "a-password"))
  (signed_in(name), id_of(admin, name))
}

pub fn officer(name: Str) -> TestClient { invited(name, :officer).0 }

pub fn id_of(staff: TestClient, name: Str) -> Text {
  everyone = staff.send(Server.people.list())
  copy (everyone.first_where(it => it.email == "{name}@example.com") else panic("not listed")).id
}

// The admin gives this role to someone who has an account.
pub fn give_role(name: Str, role: Role) {
  admin = signed_in("admin")
  admin.send(Server.people.set_role(id_of(admin, name), role))
}

// ## Mail

// The first line of each mail that someone has been sent, once the queue has had time to empty.
pub fn news_for(name: Str, since: Checkpoint) -> List<Text> {
  wait(10s)
  since.outgoing_calls("MAIL {name}@example.com").map(call => Text(call.body.lines()[0]))
}

pub fn mailed_code(name: Str, since: Checkpoint) -> Text {
  code_mailed_to("{name.lower_ascii()}@example.com", since)
}

// Returns the code in the newest mail there, which starts with that or with a link that ends in it.
pub fn code_mailed_to(address: Str, since: Checkpoint) -> Text {
  to_them: Text = "MAIL {address}"
  expect becomes_true(20s, () => not since.outgoing_calls(to_them).is_empty())
  line = copy last_as_reply(since.outgoing_calls(to_them)).body.lines()[0]
  Text(line.cut('#').1 else line)
}

// ## The clock

// A scene starts on March 1, just after 09:00 UTC.
pub fn noon_on_march(day: Int) -> Moment {
  time.parse("2027-03-{day.zero_pad(2)}T12:00:00Z") else panic("there's no such day")
}

// `clock` is as in "09:59".
pub fn wait_until_march(day: Int, clock: Str) {
  then = time.parse("2027-03-{day.zero_pad(2)}T{clock}:00Z") else panic("there's no such time")
  wait(then - Clock.now())
}

// ## The roster

pub fn described(name: Str, email: Text? = none) -> Listing {
  details = Details {
    name,
    based_in: "Geneva",
    languages: "English",
    background: "A trademark lawyer.",
  }

  Listing { details, email }
}

// Returns their id.
pub fn add_panelist(client: TestClient, name: Str, email: Text? = none) -> Text {
  client.send(Server.roster.add(described(name, email)))
}

pub fn change_address(client: TestClient, name: Str, email: Text?) {
  listed = client.send(Server.roster.list()).first_where(it => it.details.name == name)
    else panic("not on the roster")
  change = Edit.of(described(name, listed.email), described(name, email))
  _ = client.send(Server.roster.update(listed.id, change))
}

// ## A case at each stage

pub fn complaint_about(domain: Str) -> NewComplaint {
  NewComplaint {
    domain,
    trademark: "LARKSPUR",
    owner: "Larkspur Tea Ltd",
    remedy: :transfer,
    grounds: "The site sells copies of our tea.",
  }
}

// Cora has complained about a domain name that Hal holds, and Olive is a case officer.
pub data Dispute { id: Text, cora: TestClient, hal: TestClient, olive: TestClient }

pub fn filed() -> Dispute {
  cora = joined("cora")
  id = cora.send(Server.complaints.file(complaint_about("larkspur-tea.shop")))
  Dispute { id, cora, hal: joined("hal"), olive: officer("olive") }
}

pub fn served() -> Dispute {
  case = filed()
  case.give_to(case.olive)
  case.olive.send(case.serving("hal@example.com"))
  case
}

pub fn responded() -> Dispute {
  case = served()
  case.hal.send(Server.complaints.respond(case.id, "Larkspur is my cat's name."))
  case
}

pub const five: List<Text> = ["Amara", "Ben", "Chen", "Dara", "Elif"]
pub const new_five: List<Text> = ["Farah", "Gus", "Hana", "Ivo", "Jun"]

// The five are offered in that order, and the lists are due at noon on March 4.
// With addresses, Chen's is chen@example.com, and so on. None of them has an account yet.
pub fn offered(has_addresses: Bool = false) -> Dispute {
  case = responded()
  ids = five.map(name => {
    email: Text? = if has_addresses { "{name}@example.com" } else { none }
    add_panelist(case.olive, name, email)
  })

  case.olive.send(case.offering(ids))
  case
}

// Chen has 1 + 2, Ben has 3 + 1 and Elif has 4 + 3. Hal has struck Amara, and Cora has struck Dara.
pub fn ranked(has_addresses: Bool = false) -> Dispute {
  case = offered(has_addresses)
  case.cora.send(case.listing(case.cora, [2, 0, 1, 4]))
  case.hal.send(case.listing(case.hal, [1, 2, 4, 3]))
  case
}

// Olive has asked Chen, who is returned too.
pub fn asked() -> (Dispute, TestClient) {
  (case, chen) = (ranked(has_addresses: true), joined("chen"))
  case.olive.send(case.asking(2))
  (case, chen)
}

// Chen has accepted, and Olive has confirmed him at 10:00 on March 2.
pub fn appointed() -> (Dispute, TestClient) {
  (case, chen) = asked()
  chen.send(case.accepting())
  wait_until_march(2, "10:00")
  case.olive.send(case.confirming(2))
  (case, chen)
}

// ## What people see and do in a case

pub fn Dispute.seen_by(self, client: TestClient) -> CaseFile { client.send(Server.cases.get(@id)) }

pub fn Dispute.path(self) -> Text { "/cases/{@id}" }

pub fn Dispute.give_to(self, client: TestClient) {
  client.send(Server.handling.take_case(@id, Seen.of(@seen_by(client).officer?.email)))
}

pub fn Dispute.serving(self, email: Str, due: Moment = noon_on_march(3)) -> ExportCall<()> {
  seen = Seen.of(@seen_by(@cora).holder?.email)
  Server.handling.serve(@id, seen, "Hal Marsh", email, due)
}

pub fn Dispute.adding_exhibit(self, text: Str) -> ExportCall<()> {
  file: Upload<10_000_000> = Upload {
    client_file_name: "letter.txt",
    client_content_type: "text/plain",
    bytes: text.bytes,
  }

  Server.exhibits.add(@id, file)
}

pub fn Dispute.offering(self, panelist_ids: [Text]) -> ExportCall<()> {
  Server.offers.make(@id, panelist_ids, noon_on_march(4))
}

// The call that this side's page would make, as it stands now.
pub fn Dispute.listing(self, side: TestClient, seats: Ranking) -> ExportCall<()> {
  offer = @seen_by(side).offer else panic("there's no offer")
  Server.lists.send(@id, Seen.of(Ballot { round: offer.round, sent: offer.own_list }), seats)
}

pub fn Dispute.list_of(self, side: TestClient) -> List<Int> {
  @seen_by(side).offer?.own_list else []
}

// Whom the officer is shown as named.
pub fn Dispute.named(self) -> Seat? {
  if @seen_by(@olive).selection?.pick is some(:named(seat)) { seat } else { none }
}

pub fn Dispute.asking(self, seat: Seat, round: Int = 1) -> ExportCall<()> {
  Server.appointments.ask(@id, Seen.of(Nominee { round, seat }))
}

pub fn Dispute.accepting(self) -> ExportCall<()> { Server.panel.accept(@id, true) }

pub fn Dispute.declining(self) -> ExportCall<()> {
  Server.panel.decline(@id, "I advised Larkspur last year.")
}

pub fn Dispute.deciding(self, outcome: Outcome) -> ExportCall<()> {
  Server.panel.decide(@id, outcome, "The name is a cat's.")
}

pub fn Dispute.confirming(self, seat: Seat, round: Int = 1) -> ExportCall<()> {
  Server.appointments.confirm(@id, Seen.of(Nominee { round, seat }))
}

pub fn Dispute.recording_conflict(self, seat: Seat, round: Int = 1) -> ExportCall<()> {
  Server.appointments.record_conflict(@id, Seen.of(Nominee { round, seat }), "Acted for Larkspur.")
}

// This is the page's "Pass them over".
pub fn Dispute.recording_no_answer(self, seat: Seat) -> ExportCall<()> {
  Server.appointments.record_no_answer(@id, Seen.of(Nominee { round: 1, seat }))
}

// Whether the case is on Olive's To do.
pub fn Dispute.is_to_do(self) -> Bool {
  @olive.send(Server.docket.desk(:to_do, Query {})).page.rows.any(it => it.id == @id)
}

pub fn Dispute.postponing(self, due: Moment, seat: Seat = 2) -> ExportCall<()> {
  Server.appointments.postpone(@id, Seen.of(Nominee { round: 1, seat }), due)
}

pub fn Dispute.recording_withdrawal(self, seat: Seat, round: Int = 1) -> ExportCall<()> {
  Server.appointments.record_withdrawal(@id, Seen.of(Nominee { round, seat }), "Is unwell.")
}

pub fn Dispute.closing(self, outcome: Outcome) -> ExportCall<()> {
  CaseFile { stage, offer, .. } = @seen_by(@cora)
  seen = Seen.of(Juncture { stage, round: offer?.round, appointed: offer?.appointed })
  Server.handling.close(@id, seen, outcome, "")
}
