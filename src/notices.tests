import server/scenarios { Checkpoint, PeerResponse, checkpoint, last_as_reply, set_peer, wait }
import ./cast { filed, id_of, news_for, noon_on_march, offered, ranked, signed_in }
import ./main { play }
import ./people

with scenarios

test "a holder with no account is told of the complaint, its deadline and how to get in" {
  play(() => {
    case = filed()
    case.give_to(case.olive)
    since = checkpoint()
    case.olive.send(case.serving("nina@example.com"))
    wait(10s)
    expect last_as_reply(since.outgoing_calls("MAIL nina@example.com")).body.lines() == [
      "The complaint was served on the holder.",
      "The deadline is 2027-03-03 at 12:00 UTC.",
      "",
      "To open the case, sign in or create an account as nina@example.com:",
      "https://app.example/cases/{case.id}",
    ]
  })
}

test "each person is told of the steps up to the choice that concern them" {
  play(() => {
    since = checkpoint()
    _ = ranked()
    (served, offer) = (
      "The complaint was served on the holder.",
      "Five candidates were offered for both sides to rank.",
    )

    // The first mail to each was about their account.
    expect news_for("cora", since)[1..].sorted()
      == [offer, "The complaint was filed.", served, "The holder responded."]
    expect news_for("hal", since)[1..].sorted() == [offer, served]
    expect news_for("olive", since)[1..].sorted()
      == ["Both lists are in, and can't be changed.", "The holder responded."]
  })
}

test "both sides are told of an appointment and a withdrawal, and not of a conflict" {
  play(() => {
    case = ranked()
    wait(10s)
    since = checkpoint()
    for call in [case.recording_conflict(2), case.confirming(1), case.recording_withdrawal(1)] {
      case.olive.send(call)
    }

    for side in ["cora", "hal"] {
      expect news_for(side, since).sorted()
        == ["Ben was appointed to hear the case.", "Ben withdrew from the case."]
    }

    expect news_for("olive", since).is_empty()
  })
}

test "the holder is told of the complaint, though the relay refuses the mail at first" {
  play(() => {
    case = filed()
    case.give_to(case.olive)
    set_peer("smtp", :status(550))
    case.olive.send(case.serving("nina@example.com"))
    wait(1m)
    since = checkpoint()
    set_peer("smtp", :ok)
    wait(2h)
    expect news_for("nina", since) == ["The complaint was served on the holder."]
  })
}

test "each side gets all of its mail once, however the relay has failed meanwhile" {
  set_time_limit(2m)
  play(() => {
    case = ranked()
    wait(10s)
    set_peer("smtp", each<PeerResponse>(:down, :drop, :status(451), :status(550), :status(554)))
    for call in [case.confirming(2), case.recording_withdrawal(2)] { case.olive.send(call) }
    wait(each(1m, 24h * 20))
    since = checkpoint()
    set_peer("smtp", :ok)
    wait(2h)
    for side in ["cora", "hal"] {
      expect news_for(side, since).sorted()
        == ["Chen was appointed to hear the case.", "Chen withdrew from the case."]
    }
  })
}

test "an officer who has left isn't mailed about their case" {
  play(() => {
    (case, admin) = (offered(), signed_in("admin"))
    admin.send(Server.people.set_disabled(id_of(admin, "olive"), true))
    wait(10s)
    since = checkpoint()
    for side in [copy case.cora, copy case.hal] { side.send(case.listing(side, [0, 1, 2])) }
    expect news_for("olive", since) == []
  })
}

test "mail that has been waiting goes only to those who are still in the case" {
  play(() => {
    (case, admin) = (filed(), signed_in("admin"))
    case.give_to(case.olive)
    olive = id_of(admin, "olive")
    wait(10s)
    set_peer("smtp", :down)
    case.olive.send(case.serving("hal@example.com"))
    wait(52h)

    // By now there's mail waiting for all three.
    (leaver, leaving) = each(
      ("hal", case.serving("nina@example.com", due: noon_on_march(9))),
      ("olive", Server.people.set_disabled(olive, true)),
      ("olive", Server.people.set_role(olive, :party)),
    )
    (if leaver == "hal" { copy case.olive } else { admin }).send(leaving)
    since = checkpoint()
    set_peer("smtp", :ok)
    wait(2h)
    for name in ["cora", "hal", "olive"] {
      expect news_for(name, since).is_empty() == (name == leaver)
    }
  })
}
