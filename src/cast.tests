// The people whom most scenes are about, and the steps that take their case forward.
import calls { Seen }
import server/scenarios { TestClient }
import ./account { joined }
import ./cases { CaseFile }
import ./complaints { complaint_about }
import ./handling
import ./people { invited }

// Cora has complained about a domain name that Hal holds, and Olive is a case officer.
pub data Dispute { id: Text, cora: TestClient, hal: TestClient, olive: TestClient }

pub fn officer(name: Str) -> TestClient { invited(name, :officer).0 }

pub fn filed() -> Dispute {
  cora = joined("cora")
  id = cora.send(Server.complaints.file(complaint_about("larkspur-tea.shop")))
  Dispute { id, cora, hal: joined("hal"), olive: officer("olive") }
}

pub fn Dispute.seen_by(self, client: TestClient) -> CaseFile { client.send(Server.cases.get(@id)) }

pub fn Dispute.path(self) -> Text { "/cases/{@id}" }

pub fn Dispute.give_to(self, client: TestClient) {
  client.send(Server.handling.take_case(@id, Seen.of(@seen_by(client).officer?.email)))
}
