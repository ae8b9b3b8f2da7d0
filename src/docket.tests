import calls { Seen }
import test_tabs { BrowserTab, css, role }
import server/scenarios { TestClient, becomes_true }
import ./cast {
  Dispute, complaint_about, filed, give_role, id_of, joined, offered, officer, ranked, responded,
  served, signed_in,
}
import ./complaints
import ./main { play }
import ./handling
import ./people

with scenarios

fn domains_in(tab: BrowserTab) -> List<Text> { tab.texts(css("tbody a")) }

test "the docket puts each case on the right shelves, and can be sorted and searched"
    with test_tabs {
  play(() => {
    // One case waits for its holder, one for Olive, one for Omar and one for any officer.
    case = served()
    ids = ["oolong.example", "assam.example", "rooibos.example"].map(
      domain => case.cora.send(Server.complaints.file(complaint_about(domain)))
    )
    case.olive.send(Server.handling.take_case(ids[0], Seen.of(none)))
    officer("omar").send(Server.handling.take_case(ids[1], Seen.of(none)))

    // Her own complaint isn't on her docket.
    _ = case.olive.send(Server.complaints.file(complaint_about("olive.example")))

    tab = case.olive.open_tab("/")
    expect tab.texts(role(:tab)) == ["To do 2", "Yours 2", "Open 4", "Closed 0"]
    expect domains_in(tab) == ["oolong.example", "rooibos.example"]
    expect tab.texts(css("tbody .badge")) == ["Serve the complaint", "Needs an officer"]
    expect tab.texts(css(".cases h2")) == ["olive.example"]

    tab.click("Yours 2")
    expect domains_in(tab) == ["larkspur-tea.shop", "oolong.example"]
    expect tab.has_text(css("tbody"), "Mar 3, 2027")

    tab.click("Open 4")
    tab.click("Domain name")
    expect domains_in(tab)
      == ["assam.example", "larkspur-tea.shop", "oolong.example", "rooibos.example"]
    tab.type("Search", "marsh")
    test_tabs.wait(1s)
    expect domains_in(tab) == ["larkspur-tea.shop"]
  })
}

test "each side sees whose move it is, and not the docket" with test_tabs {
  play(() => {
    case = served()
    (cora, hal) = (case.cora.open_tab("/"), case.hal.open_tab("/"))
    expect cora.texts(css(".cases .badge")) == ["Waiting for a response"]
    expect hal.texts(css(".cases .badge")) == ["Respond"]
    expect hal.is_visible("D2027-0001: you're the holder")
    expect hal.has_text(css(".cases"), "Due Mar 3, 2027, 12:00")
    expect case.hal.send(Server.docket.desk(:open, Query {})) fails e and e.kind is :forbidden

    // A case that's waiting for Hal comes before a newer one that isn't.
    _ = case.hal.send(Server.complaints.file(complaint_about("marsh.example")))
    hal.reload()
    expect hal.texts(css(".cases h2")) == ["larkspur-tea.shop", "marsh.example"]
    expect joined("sam").open_tab("/").is_visible("You have no cases")
  })
}

test "the docket shows when the lists are due, and then asks the officer to choose" with test_tabs {
  play(() => {
    case = offered()
    _ = case.cora.send(Server.complaints.file(complaint_about("assam.example")))
    tab = case.olive.open_tab("/")
    tab.click("Open 2")
    expect tab.texts(css("tbody td:nth-child(5)")) == ["Mar 4, 2027", ""]
    tab.click("Reference")
    expect domains_in(tab) == ["assam.example", "larkspur-tea.shop"]
    tab.click("Due")
    expect domains_in(tab) == ["larkspur-tea.shop", "assam.example"]

    for side in [copy case.cora, copy case.hal] { side.send(case.listing(side, [0, 1, 2])) }
    tab.reload()
    expect tab.texts(css("tbody .badge")) == ["Confirm the choice", "Needs an officer"]
  })
}

test "a departed officer's case is on a colleague's To do, until it has an officer again"
    with test_tabs {
  play(() => {
    (case, admin, omar) = (ranked(), signed_in("admin"), officer("omar"))
    give_role("cora", :officer)
    case.olive.send(case.confirming(2))
    olive = id_of(admin, "olive")
    tab = omar.open_tab("/")
    expect domains_in(tab).is_empty()

    admin.send(Server.people.set_disabled(olive, true))
    expect becomes_true(15s, () => domains_in(tab) == ["larkspur-tea.shop"])
    expect tab.texts(css("tbody .badge")) == ["Needs a new officer"]
    expect domains_in(case.cora.open_tab("/")).is_empty()
    expect case.cora.open_tab(case.path()).count(css(".warnings")) == 0

    admin.send(Server.people.set_disabled(olive, false))
    expect becomes_true(15s, () => domains_in(tab).is_empty())
    admin.send(Server.people.set_disabled(olive, true))
    expect becomes_true(15s, () => not domains_in(tab).is_empty())
    tab.click("larkspur-tea.shop")
    expect tab.texts(css(".warnings .alert"))
      == ["This case needs a new officer, since its own has left the desk."]
    tab.click("Take this case")
    tab.click("Take it")
    expect tab.count(css(".warnings")) == 0
    tab.click("Cases")
    expect tab.texts(role(:tab)) == ["To do 0", "Yours 1", "Open 1", "Closed 0"]
  })
}

// Olive has the case.
fn case_at(stage: Stage) -> Dispute {
  case = match stage {
    :filed => filed()
    :responding => served()
    :offering => responded()
    :ranking => offered()
    :choosing | :appointed | :closed => ranked()
  }

  case.give_to(case.olive)
  if stage is :appointed { case.olive.send(case.confirming(2)) }
  if stage is :closed { case.olive.send(case.closing(:settled)) }
  case
}

fn to_do_count(client: TestClient) -> Int {
  client.send(Server.docket.desk(:to_do, Query {})).page.total
}

test "at any stage, an open case whose officer has left in any way waits for each of the others" {
  set_time_limit(2m)
  play(() => {
    stage = each(Stage.all)
    (case, admin, omar) = (case_at(stage), signed_in("admin"), officer("omar"))
    expect case.seen_by(omar).stage == stage
    for side in ["cora", "hal"] { give_role(side, :officer) }

    olive = id_of(admin, "olive")
    for (leaving, returning) in [
      (Server.people.set_disabled(olive, true), Server.people.set_disabled(olive, false)),
      (Server.people.set_role(olive, :party), Server.people.set_role(olive, :admin)),
    ] {
      admin.send(leaving)
      waiting = if stage is :closed { 0 } else { 1 }
      expect to_do_count(omar) == waiting and to_do_count(admin) == waiting

      // Hal isn't a party until he's served.
      expect to_do_count(case.cora) == 0
      expect to_do_count(case.hal) == if stage is :filed { 1 } else { 0 }
      admin.send(returning)
      expect to_do_count(omar) == 0 and to_do_count(admin) == 0
    }
  })
}
