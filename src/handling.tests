import tasks
import test_tabs { css }
import server/scenarios { becomes_true }
import ./account { joined, signed_in }
import ./cast { filed, officer }
import ./complaints { complaint_about }
import ./main { play }
import ./cases

with scenarios

test "an officer takes a case, and a colleague can take it over" with test_tabs {
  play(() => {
    case = filed()
    (cora, olive) = (case.cora.open_tab(case.path()), case.olive.open_tab(case.path()))
    expect not cora.is_visible("Take this case")
    olive.click("Take this case")
    expect becomes_true(15s, () => cora.is_visible("olive@example.com"))

    omar = officer("omar").open_tab(case.path())
    omar.click("Take this case")
    omar.click("Take it")
    expect case.seen_by(case.olive).place is :colleague
    expect omar.texts(css("aside dd")) == [
      "Larkspur Tea Ltd",
      "cora@example.com",
      "omar you",
      "omar@example.com",
      "LARKSPUR",
      "Transfer of the name",
    ]
  })
}

test "of two officers who take a case at once, one gets it" {
  play(() => {
    case = filed()
    officers = [copy case.olive, officer("omar")]
    simulate(only: [], () => {
      taking = Server.handling.take_case(case.id, Seen.of(none))
      replies = tasks.map_index(2, i => officers[i].post_call(taking))
      expect replies.count(reply => reply.contains("Another officer has just taken this case."))
        == 1
      expect officers.count(client => case.seen_by(client).place is :officer) == 1
    })
  })
}

test "nobody runs their own case, not even an admin" {
  play(() => {
    admin = signed_in("admin")
    id = admin.send(Server.complaints.file(complaint_about("tea.example")))
    expect admin.send(Server.cases.get(id)).place is :complainant
    expect admin.send(Server.handling.take_case(id, Seen.of(none))) fails e
      and e.message == "You're a party to this case, so you can't run it."
  })
}

test "a stranger can't see a case or take it" {
  play(() => {
    (case, sam) = (filed(), joined("sam"))
    expect case.seen_by(sam) fails e and e.kind is :not_found
    expect sam.send(Server.handling.take_case(case.id, Seen.of(none))) fails e
      and e.kind is :forbidden
  })
}
