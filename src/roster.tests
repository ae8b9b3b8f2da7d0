import test_tabs { css }
import server/scenarios { TestClient }
import ./account { joined }
import ./cast { officer }
import ./main { play }

with scenarios

// Returns their id.
pub fn add_panelist(client: TestClient, name: Str) -> Text {
  client.send(Server.roster.add(described(name)))
}

fn described(name: Str) -> Details {
  Details { name, based_in: "Geneva", languages: "English", background: "A trademark lawyer." }
}

test "an officer adds a panelist, edits them, and marks them as not taking cases" with test_tabs {
  play(() => {
    olive = officer("olive")
    tab = olive.open_tab("/")
    tab.click("Panelists")
    expect tab.is_visible("Add at least five panelists to begin.")
    tab.click("Add a panelist")
    tab.type("Name", "Amara Okafor")
    tab.type(test_tabs.role(:field, "Based in"), "Lagos")
    tab.click("Save")

    tab.click("Edit Amara Okafor")
    tab.type("Background", "A retired judge.")
    tab.click("Save")
    expect tab.texts(css("tbody small")) == ["A retired judge."] and tab.is_visible("Lagos")

    tab.click("Amara Okafor is taking cases")
    expect not olive.send(Server.roster.list())[0].is_available
  })
}

test "nobody is on the roster twice" {
  play(() => {
    olive = officer("olive")
    (_, ben) = (add_panelist(olive, "Amara Okafor"), add_panelist(olive, "Ben Ito"))
    taken = "That name is on the roster already."
    expect add_panelist(olive, " amara  OKAFOR") fails e and e.message == taken
    renaming = Edit.of(described("Ben Ito"), described("Amara Okafor"))
    expect olive.send(Server.roster.update(ben, renaming)) fails e and e.message == taken
  })
}

test "a party can't see or change the roster" {
  play(() => {
    (id, cora) = (add_panelist(officer("olive"), "Ben Ito"), joined("cora"))
    expect cora.send(Server.roster.list()) fails e and e.kind is :forbidden
    expect add_panelist(cora, "My Friend") fails e and e.kind is :forbidden
    expect cora.send(Server.roster.set_available(id, false)) fails e and e.kind is :forbidden
  })
}
