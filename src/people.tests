import test_tabs { open_tab }
import server/scenarios { TestClient, anonymous, checkpoint }
import ./cast {
  add_panelist, change_address, filed, five, give_role, id_of, invited, joined, mailed_code,
  new_five, officer, ranked, responded, served, signed_in,
}
import ./main { play }
import ./people
import ./reset
import ./roles { Role }
import ./roster

test "an admin invites someone as an officer, demotes them, and disables them"
    with scenarios, test_tabs {
  play(() => {
    (office, since) = (signed_in("admin").open_tab("/account"), checkpoint())
    office.click("People")
    office.click("Invite someone")
    office.type("Their name", "ann")
    office.type("Their email", "ann@example.com")
    office.type("Their role", "case officer")
    office.click("Invite")
    anonymous().send(Server.reset.set_password(mailed_code("ann", since), "a-password"))

    ann = signed_in("ann")
    expect ann.send(Server.people.list()).size == 2
    office.click("Change ann@example.com")
    office.click("Make party")
    expect ann.send(Server.people.list()) fails e and e.kind is :forbidden
    office.click("Change ann@example.com")
    office.click("Disable")
    expect ann.send(Server.people.list()) fails e and e.kind is :signed_out
  })
}

test "an officer can't give a role, or change their equals or an admin" with scenarios {
  play(() => {
    ((ann, _), _) = (invited("ann", :officer), invited("bo", :officer))
    inviting = Server.people.invite("cy", "cy@example.com", :officer)
    expect ann.send(inviting) fails e and e.kind is :forbidden
    for person in ann.send(Server.people.list()) {
      expect ann.send(Server.people.set_disabled(person.id, true)) fails e and e.kind is :forbidden
    }
  })
}

test "an admin can disable another, even the first, but not themselves" with scenarios {
  play(() => {
    ((ann, ann_id), first) = (invited("ann", :admin), signed_in("admin"))
    ann.send(Server.people.set_disabled(id_of(ann, "admin"), true))
    expect first.send(Server.people.list()) fails e and e.kind is :signed_out
    expect ann.send(Server.people.set_disabled(ann_id, true)) fails e and e.kind is :forbidden
  })
}

test "a party who is an admin can't shut out the other side or the officer, until the case is closed"
    with scenarios {
  play(() => {
    (case, admin) = (served(), signed_in("admin"))
    (hal, olive) = (id_of(admin, "hal"), id_of(admin, "olive"))
    give_role("cora", :admin)
    for call in [Server.people.set_disabled(hal, true), Server.people.set_role(olive, :party)] {
      expect case.cora.send(call) fails e and e.message.starts_with("They're in a case")
    }

    case.cora.send(Server.people.set_disabled(invited("sam").1, true))
    case.olive.send(case.closing(:settled))
    case.cora.send(Server.people.set_disabled(hal, true))
  })
}

test "a party who is an admin can't invite the holder's address, however it's spelled"
    with scenarios {
  play(() => {
    case = filed()
    give_role("cora", :admin)
    case.give_to(case.olive)
    for (address, spellings) in [
      ("éva@example.com", ["éva@example.com", "Éva@example.com", "e\u{301}va@example.com"]),
      ("nina@example.com", ["nina@example.com", "NINA@Example.com"]),
    ] {
      case.olive.send(case.serving(address))
      for spelling in spellings {
        for role in Role.all {
          expect case.cora.send(Server.people.invite("Nina", spelling, role)) fails e
            and e.message.starts_with("They're in a case")
        }
      }
    }

    expect case.seen_by(joined("nina")).place is :holder
    case.cora.send(Server.people.invite("Sam", "sam@example.com", :officer))
  })
}

test "a party who is an officer can't replace or withdraw the invitation of the other side"
    with scenarios {
  play(() => {
    (case, admin) = (filed(), signed_in("admin"))
    give_role("cora", :officer)
    case.give_to(case.olive)
    case.olive.send(case.serving("nina@example.com"))
    inviting = Server.people.invite("Nina", "nina@example.com", :party)
    case.olive.send(inviting)
    withdrawing = Server.people.withdraw(id_of(admin, "nina"))
    for call in [inviting, copy withdrawing] {
      expect case.cora.send(call) fails e and e.message.starts_with("They're in a case")
    }

    case.olive.send(withdrawing)
    expect case.seen_by(joined("nina")).place is :holder
  })
}

test "a party who is an admin can't change the accounts of the current five" with scenarios {
  play(() => {
    case = ranked(has_addresses: true)
    give_role("cora", :admin)
    ids = five.map(name => invited(name.lower_ascii()).1)

    // That Chen has been ruled out makes no difference, or she could tell.
    case.olive.send(case.recording_conflict(2))
    for id in ids {
      for call in [Server.people.set_disabled(id, true), Server.people.set_role(id, :officer)] {
        expect case.cora.send(call) fails e and e.message.starts_with("They're in a case")
      }
    }

    for seat in [1, 4] { case.olive.send(case.recording_conflict(seat)) }
    new_ids = new_five.map(name => add_panelist(case.olive, name, "{name}@example.com"))
    case.olive.send(case.offering(new_ids))
    expect case.cora.send(Server.people.set_disabled(ids[2], true)) fails e
      and e.message == on_the_roster
    change_address(case.olive, "Chen", none)
    case.cora.send(Server.people.set_disabled(ids[2], true))
    inviting = Server.people.invite("Gus", "GUS@example.com", :party)
    expect case.cora.send(inviting) fails e and e.message.starts_with("They're in a case")
    case.olive.send(case.closing(:settled))
    case.cora.send(inviting)
  })
}

const on_the_roster =
  "They're on the roster, and you're a party to an open case, so you can't change their account."

test "a party who is an admin can't shut out a panelist before the offer, until the case is closed"
    with scenarios {
  play(() => {
    (case, admin, omar) = (responded(), signed_in("admin"), officer("omar"))
    give_role("cora", :admin)
    for name in five { _ = add_panelist(case.olive, name, "{name}@example.com") }
    _ = joined("chen")
    chen = id_of(admin, "chen")
    shutting_out = [
      Server.people.set_disabled(chen, true),
      Server.people.set_role(chen, :officer),
      Server.people.invite("Ben", "ben@example.com", :party),
    ]

    for call in shutting_out {
      expect case.cora.send(call) fails e and e.message == on_the_roster
    }

    for is_disabled in [true, false] { omar.send(Server.people.set_disabled(chen, is_disabled)) }
    case.olive.send(case.closing(:settled))
    for call in shutting_out { case.cora.send(call) }
  })
}

test "a holder who is an officer can't touch an invitation on the roster, however it's spelled"
    with scenarios {
  play(() => {
    (case, admin) = (served(), signed_in("admin"))
    give_role("hal", :officer)
    ben = add_panelist(case.olive, "Ben", "ben@müller.de")
    case.olive.send(Server.roster.set_available(ben, false))
    inviting = Server.people.invite("Ben", each(" BEN@müller.de", "ben@xn--mller-kva.de"), :party)
    expect case.hal.send(inviting) fails e and e.message == on_the_roster

    case.olive.send(inviting)
    invitee = admin.send(Server.people.list()).first_where(it => it.is_invited)?.id else ""
    calls = [
      copy inviting,
      Server.people.set_disabled(invitee, true),
      Server.people.withdraw(invitee),
    ]
    for call in calls {
      expect case.hal.send(call) fails e and e.message == on_the_roster
    }

    case.olive.send(case.serving("nina@example.com"))
    case.hal.send(calls[2])
  })
}
