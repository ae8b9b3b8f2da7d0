import calls { ExportCall }
import tasks
import test_tabs { css }
import server/scenarios { becomes_true, wait }
import ./cast {
  Dispute, add_panelist, complaint_about, filed, give_role, id_of, joined, new_five, noon_on_march,
  offered, officer, ranked, served, signed_in,
}
import ./complaints
import ./main { play }
import ./people
import ./lists { Ballot }
import ./cases
import ./docket

with scenarios

test "an officer takes a case, and a colleague can take it over" with test_tabs {
  play(() => {
    case = filed()
    (cora, olive) = (case.cora.open_tab(case.path()), case.olive.open_tab(case.path()))
    expect not cora.is_visible("Take this case")
    olive.click("Take this case")
    expect becomes_true(15s, () => cora.is_visible("olive@example.com"))

    omar = officer("omar").open_tab(case.path())
    omar.click("Take this case")
    omar.click("Take it")
    expect case.seen_by(case.olive).place is :colleague
    expect omar.texts(css("aside dd")) == [
      "Larkspur Tea Ltd",
      "cora@example.com",
      "Not yet known",
      "omar you",
      "omar@example.com",
      "LARKSPUR",
      "Transfer of the name",
    ]
  })
}

test "of two officers who take a case at once, one gets it" {
  play(() => {
    case = filed()
    officers = [copy case.olive, officer("omar")]
    simulate(only: [], () => {
      taking = Server.handling.take_case(case.id, Seen.of(none))
      replies = tasks.map_index(2, i => officers[i].post_call(taking))
      expect replies.count(reply => reply.contains("Another officer has just taken this case."))
        == 1
      expect officers.count(client => case.seen_by(client).place is :officer) == 1
    })
  })
}

test "nobody runs their own case, not even an admin" {
  play(() => {
    admin = signed_in("admin")
    id = admin.send(Server.complaints.file(complaint_about("tea.example")))
    expect admin.send(Server.cases.get(id)).place is :complainant
    expect admin.send(Server.handling.take_case(id, Seen.of(none))) fails e
      and e.message == "You're a party to this case, so you can't run it."
  })
}

test "a stranger can't see a case or take it" {
  play(() => {
    (case, sam) = (filed(), joined("sam"))
    expect case.seen_by(sam) fails e and e.kind is :not_found
    expect sam.send(Server.handling.take_case(case.id, Seen.of(none))) fails e
      and e.kind is :forbidden
  })
}

test "the holder finds the case when they join, after it was served on their address"
    with test_tabs {
  play(() => {
    case = filed()
    olive = case.olive.open_tab(case.path())
    olive.click("Take this case")
    expect olive.value("Response due") == "2027-03-21T17:00"
    olive.type("Holder's name", "Nina Voss")
    olive.type("Holder's email", "Cora@example.com")
    olive.click("Serve the complaint")
    expect olive.is_visible("That's the complainant's address.")
    olive.type("Holder's email", "Nina@Example.com")
    olive.click("Serve the complaint")
    expect olive.has_text(css(".step"), "It's due by Mar 21, 2027, 5:00")

    nina = joined("nina")
    expect nina.send(Server.docket.mine()).size == 1 and case.seen_by(nina).place is :holder
  })
}

test "a wrong address can be corrected, until the holder has responded" with test_tabs {
  play(() => {
    (case, nina) = (served(), joined("nina"))
    olive = case.olive.open_tab(case.path())
    olive.click("Serve again")
    expect olive.value("Holder's email") == "hal@example.com"
    olive.type("Holder's name", "Nina Voss")
    olive.type("Holder's email", "nina@example.com")
    olive.click("Serve the complaint")
    expect case.seen_by(case.hal) fails e and e.kind is :not_found
    expect case.hal.send(Server.docket.mine()).is_empty()

    nina.send(Server.complaints.respond(case.id, "It's mine."))
    expect becomes_true(15s, () => not olive.is_visible("Serve again"))
    expect case.olive.send(case.serving("hal@example.com")) fails e
      and e.message.starts_with("It's too late to change the holder")
  })
}

test "a complaint that the wrong person has responded to is closed and filed again" {
  play(() => {
    (first, nina) = (filed(), joined("nina"))
    first.give_to(first.olive)
    first.olive.send(first.serving("nina@example.com"))
    nina.send(Server.complaints.respond(first.id, "It isn't mine."))
    expect first.olive.send(first.serving("hal@example.com")) fails e
      and e.message.starts_with("It's too late to change the holder")
    first.olive.send(first.closing(:dismissed))

    id = first.cora.send(Server.complaints.file(complaint_about("larkspur-tea.shop")))
    second = Dispute { ..first, id }
    second.give_to(first.olive)
    first.olive.send(second.serving("hal@example.com"))
    expect first.seen_by(nina).place is :holder and second.seen_by(first.hal).place is :holder
    expect second.seen_by(nina) fails e and e.kind is :not_found
    expect first.seen_by(first.hal) fails e and e.kind is :not_found
  })
}

test "only the case's officer serves it, on someone else, with a deadline that makes sense" {
  play(() => {
    case = served()
    for other in [copy case.cora, copy case.hal, officer("omar")] {
      expect other.send(case.serving("nina@example.com")) fails e and e.kind is :forbidden
    }

    for email in ["olive@example.com", "cora@example.com", "nina"] {
      expect case.olive.send(case.serving(email)) fails e and e.kind is :invalid
    }

    for (due, refusal) in [
      (noon_on_march(1) - 4h, "Give at least 24 hours from now."),
      (noon_on_march(1) + 24h * 90, "Choose a time in the next 90 days."),
    ] {
      expect case.olive.send(case.serving("nina@example.com", due: due)) fails e
        and e.message == refusal
    }
  })
}

test "a service gives 24 hours, and serving again doesn't bring the time to respond forward" {
  play(() => {
    case = filed()
    case.give_to(case.olive)
    too_soon = "Give at least 24 hours from now."
    expect case.olive.send(case.serving("hal@example.com", due: noon_on_march(2) - 3h - 1m)) fails e
      and e.message == too_soon

    // A scene is already a moment past 09:00. progress.tests has the exact limit.
    case.olive.send(case.serving("hal@example.com", due: Clock.now() + 24h + 1s))
    case.olive.send(case.serving("hal@example.com", due: noon_on_march(20)))
    for email in ["hal@example.com", "nina@example.com"] {
      expect case.olive.send(case.serving(email, due: noon_on_march(19))) fails e
        and e.message == "Serving again can't bring the time to respond forward."
    }

    case.olive.send(case.serving("nina@example.com", due: noon_on_march(20)))

    // On its last day the deadline can't be kept, since a new holder would have too little time.
    wait(24h * 19)
    expect case.olive.send(case.serving("hal@example.com", due: noon_on_march(20))) fails e
      and e.message == too_soon
  })
}

test "the form for serving again doesn't suggest a time that's too early" with test_tabs {
  play(() => {
    case = served()
    case.olive.send(case.serving("hal@example.com", due: noon_on_march(30)))
    olive = case.olive.open_tab(case.path())
    olive.click("Serve again")
    expect olive.value("Response due") == "2027-03-30T12:00"
    olive.type("Response due", "2027-03-29T12:00")
    olive.click("Serve the complaint")
    expect olive.is_visible("Serving again can't bring the time to respond forward.")
  })
}

test "a complaint isn't served on a holder who was disabled after it was filed" with test_tabs {
  play(() => {
    (case, admin) = (filed(), signed_in("admin"))
    hal = id_of(admin, "hal")
    give_role("cora", :officer)
    case.cora.send(Server.people.set_disabled(hal, true))

    olive = case.olive.open_tab(case.path())
    olive.click("Take this case")
    olive.type("Holder's name", "Hal Marsh")
    olive.type("Holder's email", "Hal@example.com")
    olive.click("Serve the complaint")
    expect olive.is_visible(
      "hal@example.com can't sign in. Have their account enabled, under People, and then serve."
    )
    expect case.seen_by(case.olive).stage is :filed

    case.olive.send(Server.people.set_disabled(hal, false))
    olive.click("Serve the complaint")
    expect case.seen_by(signed_in("hal")).place is :holder
  })
}

test "a complaint isn't served once a holder who is an officer has disabled the complainant" {
  play(() => {
    (case, admin) = (filed(), signed_in("admin"))
    give_role("hal", :officer)
    case.give_to(case.olive)
    serving = case.serving("hal@example.com")
    case.hal.send(Server.people.set_disabled(id_of(admin, "cora"), true))
    expect case.olive.send(serving) fails e
      and e.message.starts_with("cora@example.com can't sign in.")
  })
}

test "a complaint isn't served on an address that an invitation is holding" {
  play(() => {
    (case, admin) = (filed(), signed_in("admin"))
    give_role("cora", :officer)
    case.cora.send(Server.people.invite("Nina", "nina@example.com", :party))
    case.give_to(case.olive)
    expect case.olive.send(case.serving("nina@example.com")) fails e
      and e.message.starts_with("nina@example.com can't create an account")

    case.olive.send(Server.people.withdraw(id_of(admin, "nina")))
    case.olive.send(case.serving("nina@example.com"))
    expect case.seen_by(joined("nina")).place is :holder
  })
}

test "if service and an attempt to shut out the holder come at once, just one is saved" {
  play(() => {
    (case, admin) = (filed(), signed_in("admin"))
    give_role("cora", :officer)
    case.give_to(case.olive)
    (address, shutting_out) = each(
      ("hal@example.com", Server.people.set_disabled(id_of(admin, "hal"), true)),
      ("nina@example.com", Server.people.invite("Nina", "nina@example.com", :party)),
    )
    sending = [(copy case.olive, case.serving(address)), (copy case.cora, shutting_out)]
    simulate(only: [], () => {
      replies = tasks.map_index(2, i => sending[i].0.post_call(sending[i].1))
      is_served = case.seen_by(case.olive).holder is not none
      expect replies.map(it => it.status() == 200) == [is_served, not is_served]
      expect admin.send(Server.people.list()).any(it => it.is_disabled or it.is_invited)
        != is_served
    })
  })
}

test "the officer records the decision, and the panelist is free again" with test_tabs {
  play(() => {
    case = ranked()
    case.olive.send(case.confirming(2))
    roster = case.olive.open_tab("/panelists")
    expect roster.texts(css("tbody td:nth-child(4)")) == ["0", "0", "1", "0", "0"]

    olive = case.olive.open_tab(case.path())
    olive.click("Close the case")
    olive.click("The name is to be transferred")
    olive.type("Note to both sides", "The registrar has ten days.")
    olive.click("Close it for good")
    expect not olive.is_visible("Close the case") and not olive.is_visible("Record a withdrawal")

    hal = case.hal.open_tab(case.path())
    expect hal.texts(css(".step h2")) == ["The name is to be transferred"]
    expect hal.is_visible("The registrar has ten days.")
      and hal.texts(css(".featured strong")) == ["Chen"]
    roster.reload()
    expect roster.texts(css("tbody td:nth-child(4)")) == ["0", "0", "0", "0", "0"]
    expect case.olive.open_tab("/").texts(test_tabs.role(:tab))
      == ["To do 0", "Yours 0", "Open 0", "Closed 1"]
  })
}

test "the officer can enter a transfer or a denial, but not a remedy that wasn't asked for"
    with test_tabs {
  play(() => {
    case = ranked()
    case.olive.send(case.confirming(2))
    olive = case.olive.open_tab(case.path())
    olive.click("Close the case")
    expect olive.texts(css("fieldset label")) == [
      "The name is to be transferred",
      "The complaint is denied",
      "The sides have settled",
      "The complaint is withdrawn or dismissed",
    ]

    expect case.olive.send(case.closing(:cancelled)) fails e
      and e.message == "A decision either denies the complaint or grants the remedy asked for."
    case.olive.send(case.closing(each(:transferred, :denied)))
  })
}

test "a decision from a screen that's out of date isn't credited to the next panelist" {
  play(() => {
    case = ranked()
    case.olive.send(case.confirming(2))
    from_old_screen = case.closing(:transferred)
    for call in [case.recording_withdrawal(2), case.confirming(1)] { case.olive.send(call) }
    expect case.olive.send(from_old_screen) fails e and e.code == "changed_elsewhere"
  })
}

test "a closing is saved only if the case stands as the officer saw it" {
  set_time_limit(2m)
  play(() => {
    case = ranked()
    second_five = new_five.map(name => add_panelist(case.olive, name))

    // The third seat is appointed in both offers, and each stage comes round more than once.
    ranking = Server.lists.send(case.id, Seen.of(Ballot { round: 2, sent: none }), [2, 0, 1])
    steps = [
      (copy case.olive, case.confirming(2)),
      (copy case.olive, case.recording_withdrawal(2)),
      (copy case.olive, case.confirming(1)),
      (copy case.olive, case.recording_withdrawal(1)),
      (copy case.olive, case.recording_conflict(4)),
      (copy case.olive, case.offering(second_five)),
      (copy case.cora, copy ranking),
      (copy case.hal, copy ranking),
      (copy case.olive, case.confirming(2, round: 2)),
    ]

    // Each earlier screen's closing is sent again after every step.
    var old_screens = List<(Text, ExportCall<()>)>()
    for (client, step) in steps {
      client.send(step)
      file = case.seen_by(case.olive)
      shown = if file.offer is some(offer) and offer.appointed is some(seat) {
        copy offer.candidates[seat].name
      } else {
        "{file.stage.name} in round {file.offer?.round else 0}"
      }

      for (was_shown, closing) in old_screens {
        if was_shown == shown { continue }
        expect case.olive.send(closing) fails e and e.code == "changed_elsewhere"
      }

      old_screens.push((shown, case.closing(:settled)))
    }

    case.olive.send(case.closing(:denied))
  })
}

test "a case that's settled early takes no more changes, and its lists stay sealed" {
  play(() => {
    case = offered()
    case.cora.send(case.listing(case.cora, [4, 1, 2]))
    expect case.olive.send(case.closing(:denied)) fails e
      and e.message == "A case can't be decided while it has no panelist."
    expect case.hal.send(case.closing(:dismissed)) fails e and e.kind is :forbidden

    case.olive.send(case.closing(:settled))
    closed = "This case has been closed."
    expect case.hal.send(case.listing(case.hal, [0, 1, 2])) fails e and e.message == closed
    expect case.give_to(officer("omar")) fails e and e.message == closed
    wait(75h)
    expect case.olive.send(case.confirming(4)) fails e and e.message == closed
    expect case.seen_by(case.olive).selection is none
  })
}
