import test_tabs { css }
import server/scenarios { TestClient }
import ./account { joined, signed_in }
import ./cast { filed, officer }
import ./main { play }
import ./people { id_of }

with scenarios

// Returns their id.
pub fn add_panelist(client: TestClient, name: Str) -> Text {
  client.send(Server.roster.add(described(name)))
}

fn described(name: Str) -> Details {
  Details { name, based_in: "Geneva", languages: "English", background: "A trademark lawyer." }
}

test "an officer adds a panelist, edits them, and marks them as not taking cases" with test_tabs {
  play(() => {
    olive = officer("olive")
    tab = olive.open_tab("/")
    tab.click("Panelists")
    expect tab.is_visible("Add at least five panelists to begin.")
    tab.click("Add a panelist")
    tab.type("Name", "Amara Okafor")
    tab.type(test_tabs.role(:field, "Based in"), "Lagos")
    tab.click("Save")

    tab.click("Edit Amara Okafor")
    tab.type("Background", "A retired judge.")
    tab.click("Save")
    expect tab.texts(css("tbody small")) == ["A retired judge."] and tab.is_visible("Lagos")

    tab.click("Amara Okafor is taking cases")
    expect not olive.send(Server.roster.list())[0].is_available
  })
}

test "nobody is on the roster twice" {
  play(() => {
    olive = officer("olive")
    (_, ben) = (add_panelist(olive, "Amara Okafor"), add_panelist(olive, "Ben Ito"))
    taken = "That name is on the roster already."
    expect add_panelist(olive, " amara  OKAFOR") fails e and e.message == taken
    renaming = Edit.of(described("Ben Ito"), described("Amara Okafor"))
    expect olive.send(Server.roster.update(ben, renaming)) fails e and e.message == taken
  })
}

test "a party can't see or change the roster" {
  play(() => {
    (id, cora) = (add_panelist(officer("olive"), "Ben Ito"), joined("cora"))
    expect cora.send(Server.roster.list()) fails e and e.kind is :forbidden
    expect add_panelist(cora, "My Friend") fails e and e.kind is :forbidden
    expect cora.send(Server.roster.set_available(id, false)) fails e and e.kind is :forbidden
  })
}

const is_a_party = "You're a party to an open case, so you can't change the roster."

// Whether each way to change the roster is accepted. Ben is as `described` gives him.
fn changes_by(client: TestClient, ben: Str, new_name: Str) -> List<Bool> {
  replies = [
    client.post_call(Server.roster.add(described(new_name))),
    client.post_call(Server.roster.update(ben, Edit.of(described("Ben"), described("Ben")))),
    client.post_call(Server.roster.set_available(ben, false)),
  ]

  for reply in replies { expect reply.status() == 200 or reply.contains(is_a_party) }
  replies.map(reply => reply.status() == 200)
}

test "an admin with an open complaint can read the roster, but not change it until that's closed" {
  play(() => {
    (case, admin) = (filed(), signed_in("admin"))
    admin.send(Server.people.set_role(id_of(admin, "cora"), :admin))
    ben = add_panelist(case.olive, "Ben")
    expect changes_by(case.cora, ben, "Amara") == [false, false, false]
    expect case.cora.send(Server.roster.list()).map(it => it.is_available) == [true]
    expect changes_by(case.olive, ben, "Amara") == [true, true, true]

    case.give_to(case.olive)
    case.olive.send(case.closing(:dismissed))
    expect changes_by(case.cora, ben, "Chen") == [true, true, true]
  })
}

test "a holder can't change the roster from when they're served, and the page says why"
    with test_tabs {
  play(() => {
    (case, admin) = (filed(), signed_in("admin"))
    admin.send(Server.people.set_role(id_of(admin, "hal"), :officer))
    ben = add_panelist(case.hal, "Ben")
    case.give_to(case.olive)
    case.olive.send(case.serving("hal@example.com"))
    expect changes_by(case.hal, ben, "Amara") == [false, false, false]

    tab = case.hal.open_tab("/panelists")
    tab.click("Ben is taking cases")
    expect tab.screen().contains(is_a_party) and tab.is_checked("Ben is taking cases")

    // It turns out that he was the wrong person.
    case.olive.send(case.serving("nina@example.com"))
    expect changes_by(case.hal, ben, "Amara") == [true, true, true]
  })
}
