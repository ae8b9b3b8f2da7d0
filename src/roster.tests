import test_tabs { css }
import server/scenarios { TestClient }
import ./cast { add_panelist, change_address, described, filed, give_role, joined, officer }
import ./main { play, play_on_old_data }

with scenarios

test "an officer adds a panelist, edits them, and marks them as not taking cases" with test_tabs {
  play(() => {
    olive = officer("olive")
    tab = olive.open_tab("/")
    tab.click("Panelists")
    expect tab.is_visible("Add at least five panelists to begin.")
    tab.click("Add a panelist")
    tab.type("Name", "Amara Okafor")
    tab.type(test_tabs.role(:field, "Based in"), "Lagos")
    tab.click("Save")

    tab.click("Edit Amara Okafor")
    tab.type("Background", "A retired judge.")
    tab.click("Save")
    expect tab.texts(css("tbody small")) == ["A retired judge."] and tab.is_visible("Lagos")

    tab.click("Amara Okafor is taking cases")
    expect not olive.send(Server.roster.list())[0].is_available
  })
}

const name_is_taken = "That name is on the roster already."

test "nobody is on the roster twice" {
  play(() => {
    olive = officer("olive")
    (_, ben) = (add_panelist(olive, "Amara Okafor"), add_panelist(olive, "Ben Ito"))
    expect add_panelist(olive, " amara  OKAFOR") fails e and e.message == name_is_taken
    renaming = Edit.of(described("Ben Ito"), described("Amara Okafor"))
    expect olive.send(Server.roster.update(ben, renaming)) fails e and e.message == name_is_taken
    _ = olive.send(Server.roster.update(ben, Edit.of(described("Ben Ito"), described("Ben ITO"))))
  })
}

test "a name with another kind of space, or a character that doesn't show, is the same name" {
  play(() => {
    olive = officer("olive")
    for name in ["Chen Wei", "山田 太郎"] { _ = add_panelist(olive, name) }
    other = add_panelist(olive, "Chen Weil")
    for name in ["Chen\u{a0}Wei", "Chen\u{200b} Wei", "山田\u{3000}太郎"] {
      expect add_panelist(olive, name) fails e and e.message == name_is_taken
      renaming = Server.roster.update(other, Edit.of(described("Chen Weil"), described(name)))
      expect olive.send(renaming) fails e and e.message == name_is_taken
    }
  })
}

fn listed_addresses(client: TestClient) -> List<Text?> {
  client.send(Server.roster.list()).map(it => it.email)
}

test "no two panelists have the same address, however it's spelled, and it can be mailed" {
  play(() => {
    olive = officer("olive")
    _ = add_panelist(olive, "Chen", "chen@example.com")
    _ = add_panelist(olive, "Eva", " éva@Example.com ")
    _ = add_panelist(olive, "Ben", " ")
    taken = "Another panelist has that address."
    for email in ["CHEN@example.com", "Éva@example.com", "e\u{301}va@example.com"] {
      expect add_panelist(olive, "Dara", email) fails e and e.message == taken
      expect change_address(olive, "Ben", email) fails e and e.message == taken
    }

    for email in ["ben", "ben@-example.com"] {
      expect change_address(olive, "Ben", email) fails e and e.field == "email"
    }

    expect listed_addresses(olive) == [some("chen@example.com"), some("éva@example.com"), none]
    change_address(olive, "Chen", none)
    change_address(olive, "Ben", "CHEN@example.com")
    expect listed_addresses(olive) == [none, some("éva@example.com"), some("chen@example.com")]
  })
}

fn saved(name: Str, email: Text? = none) -> Panelist {
  Details { based_in, languages, background, .. } = described(name).details
  Panelist { name, based_in, languages, background, is_available: true, email }
}

test "two entries that were saved with two spellings of one address stay, and can be edited" {
  play_on_old_data([saved("Bo", "bo@müller.de"), saved("Bob", "bo@xn--mller-kva.de")], [], () => {
    olive = officer("olive")
    expect listed_addresses(olive) == [some("bo@müller.de"), some("bo@xn--mller-kva.de")]
    renaming = Edit.of(described("Bo", "bo@müller.de"), described("Bodil", "bo@müller.de"))
    _ = olive.send(Server.roster.update("0", renaming))
    change_address(olive, "Bob", none)
    expect change_address(olive, "Bob", "bo@xn--mller-kva.de") fails e and e.field == "email"
  })
}

test "a name that was saved twice stays, and either entry can be edited or renamed" {
  names: List<Text> = ["Chen Wei", "Chen\u{a0}Wei"]
  play_on_old_data(names.map(name => saved(name)), [], () => {
    (olive, i) = (officer("olive"), each(0..2))
    expect olive.send(Server.roster.list()).map(it => Text(it.details.name)) == names
    olive.send(Server.roster.set_available("{i}", false))
    change_address(olive, names[i], "chen@example.com")
    listing = described(names[i], "chen@example.com")
    swapping = Server.roster.update("{i}", Edit.of(listing, described(names[1 - i])))
    expect olive.send(swapping) fails e and e.message == name_is_taken
    expect add_panelist(olive, "CHEN WEI") fails e and e.message == name_is_taken
    _ = olive.send(Server.roster.update("{i}", Edit.of(listing, described("Chen Wei Jr"))))
  })
}

test "an officer gives a panelist an address, and takes it away" with test_tabs {
  play(() => {
    olive = officer("olive")
    _ = add_panelist(olive, "Chen", "chen@example.com")
    tab = olive.open_tab("/panelists")
    (name, email) = (test_tabs.role(:field, "Name"), test_tabs.role(:field, "Email"))
    tab.click("Add a panelist")
    tab.type(name, "chen")
    tab.type(email, "CHEN@example.com")
    tab.click("Save")
    expect tab.is_visible("That name is on the roster already.") and tab.is_focused(name)
    tab.type(name, "Ben")
    tab.click("Save")
    expect tab.is_visible("Another panelist has that address.") and tab.is_focused(email)
    tab.type(email, "Ben@example.com")
    tab.click("Save")

    tab.click("Edit Chen")
    tab.type(email, "")
    tab.click("Save")
    expect tab.texts(css("tbody td:nth-child(5)")) == ["ben@example.com", ""]
  })
}

test "a party can't see or change the roster" {
  play(() => {
    (id, cora) = (add_panelist(officer("olive"), "Ben Ito"), joined("cora"))
    expect cora.send(Server.roster.list()) fails e and e.kind is :forbidden
    expect add_panelist(cora, "My Friend") fails e and e.kind is :forbidden
    expect cora.send(Server.roster.set_available(id, false)) fails e and e.kind is :forbidden
  })
}

const is_a_party = "You're a party to an open case, so you can't change the roster."

// Whether each way to change the roster is accepted. Ben is as `described` gives him.
fn changes_by(client: TestClient, ben: Str, new_name: Str) -> List<Bool> {
  replies = [
    client.post_call(Server.roster.add(described(new_name))),
    client.post_call(Server.roster.update(ben, Edit.of(described("Ben"), described("Ben")))),
    client.post_call(Server.roster.set_available(ben, false)),
  ]

  for reply in replies { expect reply.status() == 200 or reply.contains(is_a_party) }
  replies.map(reply => reply.status() == 200)
}

test "an admin with an open complaint can read the roster, but not change it until that's closed" {
  play(() => {
    case = filed()
    give_role("cora", :admin)
    ben = add_panelist(case.olive, "Ben")
    expect changes_by(case.cora, ben, "Amara") == [false, false, false]
    expect case.cora.send(Server.roster.list()).map(it => it.is_available) == [true]
    expect changes_by(case.olive, ben, "Amara") == [true, true, true]

    case.give_to(case.olive)
    case.olive.send(case.closing(:dismissed))
    expect changes_by(case.cora, ben, "Chen") == [true, true, true]
  })
}

test "a holder can't change the roster from when they're served, and the page says why"
    with test_tabs {
  play(() => {
    case = filed()
    give_role("hal", :officer)
    ben = add_panelist(case.hal, "Ben")
    case.give_to(case.olive)
    case.olive.send(case.serving("hal@example.com"))
    expect changes_by(case.hal, ben, "Amara") == [false, false, false]

    tab = case.hal.open_tab("/panelists")
    tab.click("Ben is taking cases")
    expect tab.screen().contains(is_a_party) and tab.is_checked("Ben is taking cases")

    // It turns out that he was the wrong person.
    case.olive.send(case.serving("nina@example.com"))
    expect changes_by(case.hal, ben, "Amara") == [true, true, true]
  })
}
