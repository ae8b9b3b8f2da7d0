import calls { Edit, Seen }
import test_tabs { css }
import server/scenarios { wait }
import ./cast {
  add_panelist, change_address, complaint_about, filed, five, new_five, noon_on_march, offered,
  officer, ranked, responded, served,
}
import ./lists
import ./main { play }
import ./roster
import ./complaints
import ./cases

with scenarios

test "an officer picks five and orders them, and both sides get the same offer" with test_tabs {
  set_time_limit(2m)
  play(() => {
    case = responded()
    for name in five + ["Farah"] { _ = add_panelist(case.olive, name) }
    tab = case.olive.open_tab(case.path())
    tab.click("Choose the five")
    for name in ["Elif", "Farah", "Amara", "Dara"] { tab.click("Add {name}") }
    expect tab.is_disabled("Send the offer")
    tab.click("Remove Farah")
    for name in ["Chen", "Ben"] { tab.click("Add {name}") }
    expect tab.is_disabled("Add Farah")

    tab.click("Move Ben")
    tab.click("Move Chen")
    tab.click("Send the offer")
    tab.click("Send it")
    in_order: List<Text> = ["Elif", "Amara", "Dara", "Ben", "Chen"]
    expect tab.texts(css(".person strong")) == in_order
    for side in [case.cora, case.hal] {
      offer = case.seen_by(side).offer else panic("there's no offer")
      expect offer.candidates.map(it => it.name) == in_order
      expect offer.deadline == noon_on_march(6) + 5h
    }
  })
}

test "a draw fills the empty seats with people who are taking cases" with test_tabs {
  play(() => {
    case = responded()
    for name in five { _ = add_panelist(case.olive, name) }
    case.olive.send(Server.roster.set_available(add_panelist(case.olive, "Farah"), false))
    tab = case.olive.open_tab("{case.path()}/offer")
    tab.click("Add Dara")
    tab.click("Draw the rest at random")
    picked = tab.texts(css(".picked"))
    expect picked[0] == "Dara" and picked.sorted() == five and not tab.is_visible("Farah")
  })
}

test "an offer is five different panelists, made once, after the holder has had their say" {
  play(() => {
    case = served()
    ids = (five + ["Farah"]).map(name => add_panelist(case.olive, name))
    expect case.olive.send(case.offering(ids[..5])) fails e
      and e.message == "The holder still has time to respond."

    case.hal.send(Server.complaints.respond(case.id, "It's mine."))
    for wrong in [copy ids[..4], copy ids, ids[..4] + ids[..1]] {
      expect case.olive.send(case.offering(wrong)) fails e
        and e.message == "Choose 5 different panelists."
    }

    case.olive.send(Server.roster.set_available(ids[5], false))
    expect case.olive.send(case.offering(ids[1..])) fails e
      and e.message == "Farah isn't taking cases."
    for other in [copy case.cora, officer("omar")] {
      expect other.send(case.offering(ids[..5])) fails e and e.kind is :forbidden
    }

    case.olive.send(case.offering(ids[..5]))
    expect case.olive.send(case.offering(ids[..5].reversed())) fails e
      and e.message == "Five candidates have already been offered."
  })
}

test "an offer needs service, time to rank, and either a response or the time for one" {
  play(() => {
    case = filed()
    case.give_to(case.olive)
    ids = five.map(name => add_panelist(case.olive, name))
    expect case.olive.send(case.offering(ids)) fails e and e.message == "Serve the complaint first."

    case.olive.send(case.serving("hal@example.com"))
    wait(50h)
    expect case.olive.send(case.offering(ids)) fails e
      and e.message == "The holder still has time to respond."

    wait(1h)
    for (due, refusal) in [
      (noon_on_march(3), "Give at least 24 hours from now."),
      (noon_on_march(4) + 24h * 90, "Choose a time in the next 90 days."),
    ] {
      expect case.olive.send(Server.offers.make(case.id, ids, due)) fails e and e.message == refusal
    }

    case.olive.send(Server.offers.make(case.id, ids, noon_on_march(5)))
    case.hal.send(case.listing(case.hal, [0, 1, 2]))
  })
}

test "an officer can't choose alone, by leaving the sides no time to answer" {
  play(() => {
    case = served()
    ids = five.map(name => add_panelist(case.olive, name))
    expect case.olive.send(case.serving("hal@example.com", due: Clock.now() + 1s)) fails e
      and e.field == "deadline"
    case.hal.send(Server.complaints.respond(case.id, "It's mine."))
    expect case.olive.send(Server.offers.make(case.id, ids, Clock.now() + 1s)) fails e
      and e.field == "deadline"
  })
}

test "an offer gives 24 hours, but moving its deadline later has no minimum" {
  play(() => {
    case = responded()
    ids = five.map(name => add_panelist(case.olive, name))
    expect case.olive.send(Server.offers.make(case.id, ids, noon_on_march(2) - 3h - 1m)) fails e
      and e.message == "Give at least 24 hours from now."
    case.olive.send(Server.offers.make(case.id, ids, noon_on_march(2)))
    case.cora.send(case.listing(case.cora, [0, 1, 2]))

    wait(26h)
    case.olive.send(Server.offers.extend(case.id, noon_on_march(2) + 3h))
    expect case.seen_by(case.hal).offer?.deadline == noon_on_march(2) + 3h
  })
}

test "an edit to the roster doesn't change who was offered" {
  play(() => {
    case = offered()
    amara = copy case.olive.send(Server.roster.list())[0]
    listed = roster.Listing { details: amara.details }
    renamed = roster.Listing { details: roster.Details { ..amara.details, name: "Someone else" } }
    _ = case.olive.send(Server.roster.update(amara.id, Edit.of(listed, renamed)))
    expect case.seen_by(case.hal).offer?.candidates.map(it => it.name) == five
  })
}

test "an offer doesn't show the sides a candidate's address" {
  play(() => {
    case = ranked(has_addresses: true)
    for side in [copy case.cora, copy case.hal] {
      reply = side.post_call(Server.cases.get(case.id))
      for name in five {
        expect reply.contains(name) and not reply.contains("{name.lower_ascii()}@")
      }
    }
  })
}

test "nobody is offered at a side's address, the officer's, or one that was offered before" {
  play(() => {
    case = ranked(has_addresses: true)
    for seat in [2, 1, 4] { case.olive.send(case.recording_conflict(seat)) }
    offering = case.offering(new_five.map(name => add_panelist(case.olive, name)))
    for email in ["Cora@example.com", "hal@example.com", "olive@example.com"] {
      change_address(case.olive, "Jun", email)
      expect case.olive.send(offering) fails e
        and e.message == "Jun's address is a side's or yours, so they can't be offered."
    }

    change_address(case.olive, "Dara", none)
    change_address(case.olive, "Jun", "dara@example.com")
    expect case.olive.send(offering) fails e
      and e.message == "Jun's address has already been offered in this case."
    change_address(case.olive, "Jun", "jun@example.com")
    case.olive.send(offering)
  })
}

test "an officer who was offered in a case can't take it over, even after a new five" {
  play(() => {
    case = responded()
    ids = (five + new_five).map(name => add_panelist(case.olive, name))

    // He joins later, and spells it his own way.
    change_address(case.olive, "Dara", "Ömar@example.com")
    case.olive.send(case.offering(ids[..5]))
    change_address(case.olive, "Dara", none)
    omar = officer("ömar")
    refusal = "You were offered as a panelist in this case, so you can't run it."
    expect case.give_to(omar) fails e and e.message == refusal

    for side in [copy case.cora, copy case.hal] { side.send(case.listing(side, [0, 1, 2])) }
    for seat in [0, 1, 2] { case.olive.send(case.recording_conflict(seat)) }
    case.olive.send(case.offering(ids[5..]))
    expect case.give_to(omar) fails e and e.message == refusal
    case.give_to(officer("otto"))
  })
}

test "a deadline moves only later, and not once it has passed" with test_tabs {
  play(() => {
    case = offered()
    tab = case.olive.open_tab(case.path())
    tab.click("Extend the deadline")
    expect tab.value("New deadline") == "2027-03-06T17:00"
    tab.type("New deadline", "2027-03-03T12:00")
    tab.click("Extend")
    expect tab.is_visible("A deadline can only be moved later.")
    tab.type("New deadline", "2027-03-05T12:00")
    tab.click("Extend")
    expect tab.has_text(css(".step"), "or else at Mar 5, 2027, 12:00")
    tab.close()

    wait(98h)
    expect case.seen_by(case.cora).stage is :ranking
    wait(1h)
    expect case.olive.send(Server.offers.extend(case.id, noon_on_march(9))) fails e
      and e.message == "The lists have closed, and can't be reopened."
  })
}

test "when the lists have nobody left, five new people are offered and ranked afresh"
    with test_tabs {
  play(() => {
    case = ranked()
    new_ids = new_five.map(name => add_panelist(case.olive, name))
    old_list = Server.lists.send(case.id, Seen.of(lists.Ballot { round: 1, sent: none }), [0, 1, 2])
    for seat in [2, 1, 4] {
      expect case.olive.send(case.offering(new_ids)) fails e
        and e.message == "Five candidates have already been offered."
      case.olive.send(case.recording_conflict(seat))
    }

    expect case.olive.send(case.confirming(0)) fails e
      and e.message == "The lists have nobody left."
    amara = case.olive.send(Server.roster.list())[0].id
    expect case.olive.send(case.offering(new_ids[..4] + [amara])) fails e
      and e.message == "Amara has already been offered in this case."

    tab = case.olive.open_tab(case.path())
    tab.click("Choose a new five")
    expect tab.texts(css("tbody strong")) == new_five
    case.olive.send(case.offering(new_ids))

    hal = case.hal.open_tab(case.path())
    expect hal.texts(css(".ranked strong")) == new_five and hal.is_enabled("Send my list")
    expect case.cora.send(old_list) fails e and e.code == "changed_elsewhere"
    for side in [copy case.cora, copy case.hal] { side.send(case.listing(side, [3, 1, 0])) }
    case.olive.send(case.confirming(3, round: 2))
    expect case.cora.open_tab(case.path()).texts(css(".featured strong")) == ["Ivo"]
  })
}

test "an officer who is making an offer sees how busy each panelist is" with test_tabs {
  play(() => {
    case = ranked()
    case.olive.send(case.confirming(2))
    id = case.cora.send(Server.complaints.file(complaint_about("assam.example")))
    second = cast.Dispute { ..case, id }
    second.give_to(case.olive)
    tab = case.olive.open_tab("{second.path()}/offer")
    expect tab.texts(css("tbody td:nth-child(2)")) == ["0", "0", "1", "0", "0"]
  })
}
