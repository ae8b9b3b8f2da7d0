// The people whom most scenes are about, and the steps that take their case forward.
import calls { ExportCall, Seen }
import time
import extra/data_table { Query }
import server/scenarios { TestClient, wait }
import ../share/outcomes { Outcome }
import ../share/ranking { Ranking, Seat }
import ./account { joined }
import ./appointments { Nominee }
import ./cases { CaseFile }
import ./complaints { complaint_about }
import ./docket
import ./handling { Juncture }
import ./lists { Ballot }
import ./offers
import ./panel
import ./people { invited }
import ./roster { add_panelist }

// Cora has complained about a domain name that Hal holds, and Olive is a case officer.
pub data Dispute { id: Text, cora: TestClient, hal: TestClient, olive: TestClient }

pub fn officer(name: Str) -> TestClient { invited(name, :officer).0 }

pub fn filed() -> Dispute {
  cora = joined("cora")
  id = cora.send(Server.complaints.file(complaint_about("larkspur-tea.shop")))
  Dispute { id, cora, hal: joined("hal"), olive: officer("olive") }
}

pub fn served() -> Dispute {
  case = filed()
  case.give_to(case.olive)
  case.olive.send(case.serving("hal@example.com"))
  case
}

pub fn responded() -> Dispute {
  case = served()
  case.hal.send(Server.complaints.respond(case.id, "Larkspur is my cat's name."))
  case
}

pub const five: List<Text> = ["Amara", "Ben", "Chen", "Dara", "Elif"]
pub const new_five: List<Text> = ["Farah", "Gus", "Hana", "Ivo", "Jun"]

// The five are offered in that order, and the lists are due at noon on March 4.
// With addresses, Chen's is chen@example.com, and so on. None of them has an account yet.
pub fn offered(has_addresses: Bool = false) -> Dispute {
  case = responded()
  ids = five.map(name => {
    email: Text? = if has_addresses { "{name}@example.com" } else { none }
    add_panelist(case.olive, name, email)
  })

  case.olive.send(case.offering(ids))
  case
}

// Chen has 1 + 2, Ben has 3 + 1 and Elif has 4 + 3. Hal has struck Amara, and Cora has struck Dara.
pub fn ranked(has_addresses: Bool = false) -> Dispute {
  case = offered(has_addresses)
  case.cora.send(case.listing(case.cora, [2, 0, 1, 4]))
  case.hal.send(case.listing(case.hal, [1, 2, 4, 3]))
  case
}

// Olive has asked Chen, who is returned too.
pub fn asked() -> (Dispute, TestClient) {
  (case, chen) = (ranked(has_addresses: true), joined("chen"))
  case.olive.send(case.asking(2))
  (case, chen)
}

// Chen has accepted, and Olive has confirmed him at 10:00 on March 2.
pub fn appointed() -> (Dispute, TestClient) {
  (case, chen) = asked()
  chen.send(case.accepting())
  wait_until_march(2, "10:00")
  case.olive.send(case.confirming(2))
  (case, chen)
}

// A scene starts on March 1, just after 09:00 UTC.
pub fn noon_on_march(day: Int) -> Moment {
  time.parse("2027-03-{day.zero_pad(2)}T12:00:00Z") else panic("there's no such day")
}

// `clock` is as in "09:59".
pub fn wait_until_march(day: Int, clock: Str) {
  then = time.parse("2027-03-{day.zero_pad(2)}T{clock}:00Z") else panic("there's no such time")
  wait(then - Clock.now())
}

pub fn Dispute.seen_by(self, client: TestClient) -> CaseFile { client.send(Server.cases.get(@id)) }

pub fn Dispute.path(self) -> Text { "/cases/{@id}" }

pub fn Dispute.give_to(self, client: TestClient) {
  client.send(Server.handling.take_case(@id, Seen.of(@seen_by(client).officer?.email)))
}

pub fn Dispute.serving(self, email: Str, due: Moment = noon_on_march(3)) -> ExportCall<()> {
  seen = Seen.of(@seen_by(@cora).holder?.email)
  Server.handling.serve(@id, seen, "Hal Marsh", email, due)
}

pub fn Dispute.offering(self, panelist_ids: [Text]) -> ExportCall<()> {
  Server.offers.make(@id, panelist_ids, noon_on_march(4))
}

// The call that this side's page would make, as it stands now.
pub fn Dispute.listing(self, side: TestClient, seats: Ranking) -> ExportCall<()> {
  offer = @seen_by(side).offer else panic("there's no offer")
  Server.lists.send(@id, Seen.of(Ballot { round: offer.round, sent: offer.own_list }), seats)
}

pub fn Dispute.list_of(self, side: TestClient) -> List<Int> {
  @seen_by(side).offer?.own_list else []
}

// Whom the officer is shown as named.
pub fn Dispute.named(self) -> Seat? {
  if @seen_by(@olive).selection?.pick is some(:named(seat)) { seat } else { none }
}

pub fn Dispute.asking(self, seat: Seat, round: Int = 1) -> ExportCall<()> {
  Server.appointments.ask(@id, Seen.of(Nominee { round, seat }))
}

pub fn Dispute.accepting(self) -> ExportCall<()> { Server.panel.accept(@id, true) }

pub fn Dispute.declining(self) -> ExportCall<()> {
  Server.panel.decline(@id, "I advised Larkspur last year.")
}

pub fn Dispute.deciding(self, outcome: Outcome) -> ExportCall<()> {
  Server.panel.decide(@id, outcome, "The name is a cat's.")
}

pub fn Dispute.confirming(self, seat: Seat, round: Int = 1) -> ExportCall<()> {
  Server.appointments.confirm(@id, Seen.of(Nominee { round, seat }))
}

pub fn Dispute.passing_over(self, seat: Seat, round: Int = 1) -> ExportCall<()> {
  Server.appointments.record_conflict(@id, Seen.of(Nominee { round, seat }), "Acted for Larkspur.")
}

pub fn Dispute.giving_up_on(self, seat: Seat) -> ExportCall<()> {
  Server.appointments.record_no_answer(@id, Seen.of(Nominee { round: 1, seat }))
}

// Whether the case is on Olive's To do.
pub fn Dispute.is_to_do(self) -> Bool {
  @olive.send(Server.docket.desk(:to_do, Query {})).page.rows.any(it => it.id == @id)
}

pub fn Dispute.postponing(self, due: Moment, seat: Seat = 2) -> ExportCall<()> {
  Server.appointments.postpone(@id, Seen.of(Nominee { round: 1, seat }), due)
}

pub fn Dispute.withdrawing(self, seat: Seat, round: Int = 1) -> ExportCall<()> {
  Server.appointments.record_withdrawal(@id, Seen.of(Nominee { round, seat }), "Is unwell.")
}

pub fn Dispute.closing(self, outcome: Outcome) -> ExportCall<()> {
  CaseFile { stage, offer, .. } = @seen_by(@cora)
  seen = Seen.of(Juncture { stage, round: offer?.round, appointed: offer?.appointed })
  Server.handling.close(@id, seen, outcome, "")
}
