import calls { ExportCall, Seen }
import tasks
import test_tabs { BrowserTab, css }
import server/scenarios {
  TestClient, becomes_true, checkpoint, kill, last_as_reply, set_peer, start, wait,
}
import ./cases
import ./cast {
  Dispute, add_panelist, appointed, asked, change_address, complaint_about, five, give_role, joined,
  new_five, news_for, noon_on_march, offered, officer, ranked, responded, wait_until_march,
}
import ./complaints { NewComplaint }
import ./exhibits
import ./handling { Juncture }
import ./main { play }
import ./roster

with scenarios

fn standings(client: TestClient) -> List<Standing> {
  client.send(Server.panel.mine()).map(it => it.standing)
}

fn is_shut_out<T: Owned>(client: TestClient, call: ExportCall<T>) -> Bool {
  reply = client.post_call(call)
  reply.status() == 404 and reply.contains("There's no such case, or you aren't part of it.")
}

test "a panelist with no account is mailed, joins, sees only the request, and accepts it" {
  play(() => {
    case = ranked(has_addresses: true)
    case.cora.send(case.adding_exhibit("A letter"))
    exhibit_id = case.cora.send(Server.exhibits.list(case.id))[0].id
    too_soon = "Chen has to be asked, and accept, first."
    expect case.olive.send(case.confirming(2)) fails e and e.message == too_soon
    since = checkpoint()
    case.olive.send(case.asking(2))
    expect case.olive.send(case.asking(2)) fails e and e.message == "Chen has already been asked."
    expect case.olive.send(case.confirming(2)) fails e and e.message == too_soon
    wait(10s)
    expect last_as_reply(since.outgoing_calls("MAIL chen@example.com")).body.lines() == [
      "You're asked to hear this case as its panelist. Please accept or decline.",
      "The deadline is 2027-03-04 at 09:00 UTC.",
      "",
      "To open the case, sign in or create an account as chen@example.com:",
      "https://app.example/panel/{case.id}",
    ]

    (chen, ben) = (joined("chen"), joined("ben"))
    expect standings(chen) == [:asked] and standings(ben) == []
    reply = chen.post_call(Server.panel.get(case.id))
    for word in ["D2027-0001", "larkspur-tea.shop", "LARKSPUR", "Larkspur Tea Ltd", "Hal Marsh"] {
      expect reply.contains(word)
    }

    for word in ["copies", "cat's", "transfer", "@", "olive"] { expect not reply.contains(word) }
    for client in [copy chen, copy ben] {
      expect is_shut_out(client, Server.cases.get(case.id))
      expect is_shut_out(client, Server.exhibits.list(case.id))
      expect client.get("/exhibits/{case.id}/{exhibit_id}").status() == 404
    }

    for other in [ben, copy case.cora, copy case.olive] {
      expect is_shut_out(other, Server.panel.get(case.id))
      expect is_shut_out(other, case.accepting()) and is_shut_out(other, case.declining())
    }

    expect chen.send(Server.panel.accept(case.id, false)) fails e and e.field == "is_independent"
    answered = checkpoint()
    for _ in 0..2 { chen.send(case.accepting()) }
    expect news_for("olive", answered)
      == ["Chen accepted, and declared that they're independent of both sides."]
    expect standings(chen) == [:accepted] and is_shut_out(chen, Server.exhibits.list(case.id))
    case.olive.send(case.confirming(2))
    expect standings(chen) == [:sitting]
    expect chen.send(case.declining()) fails e and e.message == "You've already been appointed."
  })
}

fn step_in(tab: BrowserTab) -> List<Text> { tab.texts(css(".step :is(h2, button)")) }

test "the officer asks, and the panelist accepts and then declines, each on their own page"
    with test_tabs {
  play(() => {
    (case, chen) = (ranked(has_addresses: true), joined("chen").open_tab("/"))
    olive = case.olive.open_tab(case.path())
    expect step_in(olive) == ["The lists name a panelist", "Ask them", "Record a conflict"]
    olive.click("Ask them")
    expect olive.screen().contains("They'll be mailed at chen@example.com")
    olive.click("Ask")
    expect step_in(olive) == ["Waiting for an answer", "Record a conflict"]
    expect olive.has_text(css(".step"), "have until Mar 4, 2027, 9:00")

    expect becomes_true(15s, () => chen.texts(css(".cases .yours .badge")) == ["Accept or decline"])
    chen.click("larkspur-tea.shop")
    expect chen.is_visible(
      "Case D2027-0001: Larkspur Tea Ltd v. Hal Marsh, about the trademark LARKSPUR"
    )
    expect chen.has_text(css(".step"), "Please answer by Mar 4, 2027, 9:00")
    chen.click("I declare that I'm independent of both sides")
    chen.click("Accept")
    expect step_in(chen) == ["You've accepted", "Decline"]
    expect becomes_true(15s, () => {
      step_in(olive)
        == ["The panelist has accepted", "Confirm the appointment", "Record a conflict"]
    })

    chen.click("Cases")
    expect chen.texts(css(".cases li:not(.yours) .badge")) == ["Waiting to be confirmed"]
    chen.click("larkspur-tea.shop")
    chen.click("Decline")
    chen.type("Reason", "I advised Larkspur last year.")
    chen.click("Decline the case")
    expect chen.is_visible("You have no cases")
    expect becomes_true(15s, () => {
      olive.texts(css(".closed-lists li :is(strong, small, .badge)"))
        == ["Chen", "I advised Larkspur last year.", "Declined", "Ben", "Named"]
    })
  })
}

test "the officer's open page offers to pass a panelist over once their time is up" with test_tabs {
  play(() => {
    (case, _) = asked()
    wait(71h + 59m)
    olive = case.olive.open_tab(case.path())
    expect not olive.is_visible("Pass them over")
    expect becomes_true(2m, () => olive.is_visible("The answer is overdue"))
    olive.click("Pass them over")
    olive.click("Pass over")
    expect olive.texts(css(".closed-lists li :is(strong, .badge)"))
      == ["Chen", "No answer", "Ben", "Named"]
  })
}

test "each who declines is ruled out, even after accepting, until nobody is left" {
  play(() => {
    (case, chen) = asked()
    (ben, elif, since) = (joined("ben"), joined("elif"), checkpoint())
    chen.send(case.declining())
    expect news_for("olive", since) == ["Chen declined to hear the case."]
    expect case.seen_by(case.olive).selection?.ruled_out.map(it => (it.seat, it.cause, it.reason))
      == [(2, :declined, "I advised Larkspur last year.")]
    expect case.named() == 1 and standings(chen) == [] and is_shut_out(chen, case.accepting())

    case.olive.send(case.asking(1))
    for answer in [case.accepting(), case.declining()] { ben.send(answer) }
    case.olive.send(case.asking(4))
    elif.send(case.declining())
    expect case.seen_by(case.olive).selection?.pick == :nobody_left
    case.olive.send(case.offering(new_five.map(name => add_panelist(case.olive, name))))
  })
}

test "after 72 hours the officer may pass a panelist over, and until then a late answer counts" {
  play(() => {
    (case, chen) = (ranked(has_addresses: true), joined("chen"))
    expect case.is_to_do()
    expect case.olive.send(case.recording_no_answer(2)) fails e
      and e.message == "Chen hasn't been asked."
    wait_until_march(1, "10:00")
    case.olive.send(case.asking(2))
    kill()
    start([])
    wait_until_march(4, "09:59")
    since = checkpoint()
    expect not case.is_to_do() and news_for("olive", since) == []
    expect case.olive.send(case.recording_no_answer(2)) fails e
      and e.message == "Chen still has time to answer."

    wait_until_march(4, "10:00")
    expect news_for("olive", since) == ["Chen hasn't answered in time, and can be passed over."]
    expect case.is_to_do() and since.outgoing_calls("MAIL").size == 1
    if each(false, true) {
      wait_until_march(4, "10:30")
      case.olive.send(case.recording_no_answer(2))
      expect is_shut_out(chen, case.accepting()) and case.named() == 1 and case.is_to_do()
      expect case.seen_by(case.olive).selection?.ruled_out.map(it => it.cause) == [:no_answer]
    } else {
      wait_until_march(4, "11:00")
      chen.send(case.accepting())
      expect case.olive.send(case.recording_no_answer(2)) fails e
        and e.message == "Chen has accepted."
      case.olive.send(case.confirming(2))
    }
  })
}

test "an answer or a conflict puts the case back on To do, and nobody then hears of the 72 hours" {
  play(() => {
    (case, chen) = asked()
    expect not case.is_to_do()
    (client, step) = each(
      (copy chen, case.accepting()),
      (copy chen, case.declining()),
      (copy case.olive, case.recording_conflict(2)),
    )
    client.send(step)
    expect case.is_to_do()
    wait(10s)
    since = checkpoint()
    wait(80h)
    expect since.outgoing_calls("MAIL").is_empty()
  })
}

test "a conflict or the case's closing ends a request, whether or not it was accepted" {
  play(() => {
    (case, chen) = asked()
    if each(false, true) { chen.send(case.accepting()) }
    wait(10s)
    since = checkpoint()
    case.olive.send(each(case.recording_conflict(2), case.closing(:settled)))
    expect standings(chen) == [] and is_shut_out(chen, Server.panel.get(case.id))
    expect is_shut_out(chen, case.accepting()) and is_shut_out(chen, case.declining())
    expect news_for("chen", since) == [] and case.seen_by(case.olive).selection?.asked is none
  })
}

test "a request goes to the address in the offer, however its owner spells it" {
  play(() => {
    case = responded()
    ids = five.map(name => add_panelist(case.olive, name))
    change_address(case.olive, "Amara", "Éva@example.com")
    case.olive.send(case.offering(ids))
    change_address(case.olive, "Amara", "sam@example.com")
    change_address(case.olive, "Ben", "ben@example.com")
    wait(75h)
    (sam, since) = (joined("sam"), checkpoint())
    case.olive.send(case.asking(0))
    expect news_for("Éva", since).size == 1 and news_for("sam", since) == []
    expect is_shut_out(sam, case.declining())
    joined("e\u{301}va").send(case.declining())

    // Ben had no address when he was offered.
    expect case.olive.send(case.asking(1)) fails e
      and e.message == "Ben was offered with no address, so they can't be asked here."
    case.olive.send(case.confirming(1))
    expect standings(joined("ben")) == []
  })
}

test "waiting mail about a request goes to nobody who has since lost their part in it" {
  play(() => {
    (case, chen, omar) = (ranked(has_addresses: true), joined("chen"), officer("omar"))
    wait(10s)
    set_peer("smtp", :down)
    case.olive.send(case.asking(2))
    chen.send(case.declining())
    case.give_to(omar)
    wait(1m)
    since = checkpoint()
    set_peer("smtp", :ok)
    wait(2h)
    expect since.outgoing_calls("MAIL").is_empty()
  })
}

test "if a panelist declines as the officer confirms them, just one is saved" {
  play(() => {
    (case, chen) = asked()
    chen.send(case.accepting())
    sending = [(copy case.olive, case.confirming(2)), (copy chen, case.declining())]
    simulate(only: [], () => {
      replies = tasks.map_index(2, i => sending[i].0.post_call(sending[i].1))
      is_appointed = case.seen_by(case.cora).offer?.appointed == 2
      expect replies.map(it => it.status() == 200) == [is_appointed, not is_appointed]
      expect standings(chen).is_empty() != is_appointed
    })
  })
}

// ## Hearing

test "an appointed panelist is mailed, reads the papers, and withdraws" with test_tabs {
  play(() => {
    (case, chen) = asked()
    case.cora.send(case.adding_exhibit("Registered in 2020"))
    chen.send(case.accepting())
    withdrawing = Server.panel.withdraw(case.id, "I'm unwell.")
    expect chen.send(withdrawing) fails e and e.message == "You haven't been appointed."
    wait(10s)
    since = checkpoint()
    case.olive.send(case.confirming(2))
    expect news_for("chen", since) == ["Chen was appointed to hear the case."]

    tab = chen.open_tab("/")
    expect tab.texts(css(".cases .yours .badge")) == ["Decide the case"]
    tab.click("larkspur-tea.shop")
    expect tab.is_visible("The complainant asks for the transfer of the name.")
    expect tab.texts(css(".written"))
      == ["The site sells copies of our tea.", "Larkspur is my cat's name."]
    link = tab.attribute("letter.txt", "href") else panic("it's a link")
    expect chen.get(link).body == "Registered in 2020"
    expect is_shut_out(chen, Server.cases.get(case.id))
    expect is_shut_out(chen, case.adding_exhibit("A letter"))

    leaving = checkpoint()
    tab.click("Withdraw")
    tab.type("Reason", "I'm unwell.")
    tab.click("Withdraw for good")
    expect tab.is_visible("You have no cases") and chen.get(link).status() == 404
    for name in ["cora", "hal", "olive"] {
      expect news_for(name, leaving) == ["Chen withdrew from the case."]
    }

    expect leaving.outgoing_calls("MAIL").all(mail => not mail.contains("unwell"))
    for client in [copy case.cora, copy case.hal, officer("omar"), copy case.olive] {
      reply = client.post_call(Server.cases.get(case.id))
      expect reply.contains("Chen withdrew")
      expect reply.contains("unwell") == (reply.text_at("place") == "officer")
    }
  })
}

test "after any withdrawal the case is shut to a panelist, and the next hears nothing of them"
    with test_tabs {
  play(() => {
    ((case, chen), ben) = (appointed(), joined("ben"))
    (client, leaving) = each(
      (copy chen, Server.panel.withdraw(case.id, "I'm unwell.")),
      (copy case.olive, case.recording_withdrawal(2)),
    )
    since = checkpoint()
    client.send(leaving)
    case.olive.send(case.asking(1))
    tab = ben.open_tab("/panel/{case.id}")
    ben.send(case.accepting())
    case.olive.send(case.confirming(1))
    expect becomes_true(15s, () => tab.is_visible("The complaint"))
    juncture = Juncture { stage: :appointed, round: 1, appointed: 1 }
    case.olive.send(Server.handling.close(case.id, Seen.of(juncture), :settled, "Since Chen left."))
    expect becomes_true(15s, () => tab.is_visible("The sides have settled"))
    tab.click("Cases")

    expect standings(chen) == [] and is_shut_out(chen, Server.panel.get(case.id))
    expect is_shut_out(chen, Server.exhibits.list(case.id))
    expect news_for("ben", since).size == 3
    told = tab.received_text() + since.outgoing_calls("MAIL ben@").map(it => it.body).join("")
    for word in ["Amara", "Chen", "chen@", "Dara", "Elif", "unwell", "has_sent"] {
      expect not told.contains(word)
    }
  })
}

test "a panelist is mailed when the officer closes their case, and can still read it" {
  play(() => {
    (case, chen) = appointed()
    wait(10s)
    since = checkpoint()
    case.olive.send(case.closing(:settled))
    expect news_for("chen", since) == ["The case was closed. The sides have settled."]
    expect news_for("olive", since) == []
    expect chen.send(Server.panel.mine()).map(it => (it.standing, it.is_your_move))
      == [(:closed, false)]
    expect chen.send(Server.panel.get(case.id)).papers?.complaint.text
      == "The site sells copies of our tea."
    expect chen.send(Server.exhibits.list(case.id)).is_empty()
    for call in [Server.panel.withdraw(case.id, "I'm unwell."), case.deciding(:denied)] {
      expect chen.send(call) fails e and e.message == "This case has been closed."
    }
  })
}

test "a panelist who is also an officer keeps what any officer sees, and no more" {
  play(() => {
    ((case, chen), omar) = (asked(), officer("omar"))
    give_role("chen", :officer)
    for (client, step) in [
      (copy chen, case.accepting()),
      (copy case.olive, case.confirming(2)),
      (copy chen, Server.panel.withdraw(case.id, "I'm unwell.")),
    ] {
      expect case.seen_by(chen) == case.seen_by(omar) and standings(chen).size == 1
      client.send(step)
    }

    expect case.seen_by(chen) == case.seen_by(omar) and standings(chen) == []
    expect chen.send(Server.exhibits.list(case.id)).is_empty()
  })
}

// ## The due date

const reminder = "You haven't sent your decision yet."
const overdue = "The decision's due date passed."

test "everyone in a case, and the docket, shows when the decision is due" with test_tabs {
  play(() => {
    (case, chen) = appointed()
    for client in [copy case.cora, copy case.hal, copy case.olive] {
      expect client.open_tab(case.path())
        .has_text(css(".step"), "The decision is due by Mar 16, 2027, 10:00")
    }

    expect chen.open_tab("/panel/{case.id}")
      .has_text(css(".step"), "Your decision is due by Mar 16, 2027, 10:00")
    for client in [copy case.hal, chen] {
      expect client.open_tab("/").has_text(css(".cases"), "Due Mar 16, 2027, 10:00")
    }

    olive = case.olive.open_tab("/")
    olive.click("Yours 1")
    expect olive.texts(css("tbody td:nth-child(5)")) == ["Mar 16, 2027"]
  })
}

fn time_left(tab: BrowserTab) -> List<Text> { tab.texts(css("time")) }

test "a minute after a request it has 3 days left, and a minute after an appointment 14"
    with test_tabs {
  play(() => {
    (case, chen) = asked()
    wait(1m)
    expect time_left(chen.open_tab("/panel/{case.id}")) == ["in 3 days"]
    expect time_left(case.olive.open_tab(case.path())) == ["in 3 days"]

    chen.send(case.accepting())
    case.olive.send(case.confirming(2))
    wait(1m)
    expect time_left(chen.open_tab("/panel/{case.id}")) == ["in 14 days"]
    for side in [copy case.cora, copy case.hal] {
      expect time_left(side.open_tab(case.path())) == ["in 14 days"]
    }

    for client in [chen, copy case.cora] {
      expect time_left(client.open_tab("/")) == ["in 14 days"]
    }
  })
}

test "the time left is to the nearest day until 48 hours, and keeps up on an open page"
    with test_tabs {
  play(() => {
    (case, chen) = asked()
    wait(11h)
    tab = chen.open_tab("/panel/{case.id}")
    expect time_left(tab) == ["in 3 days"]
    wait(2h)
    expect time_left(tab) == ["in 2 days"]
    wait(12h)
    expect time_left(tab) == ["in 1 day"]
    wait(25h - 30m)
    expect time_left(tab) == ["in 22 hours"]
  })
}

test "the panelist is reminded, and then the officer chases the decision and moves its date"
    with test_tabs {
  play(() => {
    (case, chen) = appointed()
    wait(1m)
    since = checkpoint()
    wait_until_march(15, "09:59")
    expect news_for("chen", since) == []
    wait_until_march(15, "10:00")
    expect news_for("chen", since) == [reminder]
    wait_until_march(16, "09:59")
    expect not case.is_to_do() and news_for("olive", since) == []
    wait_until_march(16, "10:00")
    expect news_for("olive", since) == [overdue] and since.outgoing_calls("MAIL").size == 2

    olive = case.olive.open_tab("/")
    expect olive.texts(css("tbody .badge")) == ["Chase the decision"]
    olive.click("larkspur-tea.shop")
    olive.click("Move the due date")
    olive.type("New due date", "2027-03-20T12:00")
    moved = checkpoint()
    olive.click("Move it")
    expect olive.has_text(css(".step"), "due by Mar 20, 2027, 12:00") and not case.is_to_do()
    olive.close()
    for name in ["cora", "hal", "chen"] {
      expect news_for(name, moved) == ["The decision's due date was moved."]
    }

    expect moved.outgoing_calls("MAIL").all(it => it.contains("2027-03-20 at 12:00 UTC"))
    for day in [19, 20] {
      expect case.olive.send(case.postponing(noon_on_march(day))) fails e
        and e.message == "A deadline can only be moved later."
    }

    again = checkpoint()
    wait_until_march(20, "12:00")
    expect news_for("chen", again) == [reminder] and news_for("olive", again) == [overdue]
    wait_until_march(21, "10:00")
    chen.send(case.deciding(:denied))
    expect not case.is_to_do()
  })
}

test "the suggested due date is a week after the saved one, or after today if that has passed"
    with test_tabs {
  play(() => {
    (case, _) = appointed()
    olive = case.olive.open_tab(case.path())
    olive.click("Move the due date")
    expect olive.value("New due date") == "2027-03-23T17:00"
    olive.close()

    // The day that counts is the one on which the button is pressed.
    wait_until_march(19, "23:59")
    later = case.olive.open_tab(case.path())
    wait_until_march(20, "00:01")
    later.click("Move the due date")
    expect later.value("New due date") == "2027-03-27T17:00"
  })
}

test "only the case's officer moves a due date, within 90 days, for the panelist whom they saw" {
  play(() => {
    (case, chen) = appointed()
    for other in [chen, copy case.cora, officer("omar")] {
      expect other.send(case.postponing(noon_on_march(20))) fails e and e.kind is :forbidden
    }

    expect case.olive.send(case.postponing(noon_on_march(2) + 24h * 90)) fails e
      and e.message == "Choose a time in the next 90 days."
    expect case.olive.send(case.postponing(noon_on_march(20), seat: 1)) fails e
      and e.code == "changed_elsewhere"
    case.olive.send(case.postponing(noon_on_march(1) + 24h * 90))
  })
}

test "a replacement has 14 days of their own, and nobody hears of the old due date" {
  play(() => {
    ((case, chen), ben) = (appointed(), joined("ben"))
    chen.send(Server.panel.withdraw(case.id, "I'm unwell."))
    expect case.seen_by(case.cora).offer?.decision_due is none
    is_replaced = each(false, true)
    if is_replaced {
      case.olive.send(case.asking(1))
      ben.send(case.accepting())
      wait_until_march(10, "10:00")
      case.olive.send(case.confirming(1))
      due = ben.send(Server.panel.get(case.id)).brief.due else panic("there's a due date")
      expect "{due}".starts_with("2027-03-24T10:00:00")
    }

    wait(1m)
    since = checkpoint()
    wait_until_march(22, "10:00")
    expect since.outgoing_calls("MAIL").is_empty() and case.is_to_do() != is_replaced
  })
}

test "a candidate with no address is confirmed unasked, has 14 days, and is chased by the officer" {
  play(() => {
    case = ranked()
    wait_until_march(2, "10:00")
    confirming = checkpoint()
    case.olive.send(case.confirming(2))
    wait(1m)
    expect last_as_reply(confirming.outgoing_calls("MAIL cora@")).body.lines()[1]
      == "The deadline is 2027-03-16 at 10:00 UTC."
    since = checkpoint()
    wait_until_march(16, "10:00")
    expect news_for("olive", since) == [overdue] and since.outgoing_calls("MAIL").size == 1
    expect case.is_to_do()
  })
}

// ## Deciding

test "the panelist decides, and everyone in the case is mailed and reads the reasons"
    with test_tabs {
  play(() => {
    (case, chen) = appointed()
    olive = case.olive.open_tab(case.path())
    olive.click("Close the case")
    expect olive.texts(css("fieldset label"))
      == ["The sides have settled", "The complaint is withdrawn or dismissed"]

    tab = chen.open_tab("/panel/{case.id}")
    expect tab.texts(css("fieldset label"))
      == ["The name is to be transferred", "The complaint is denied"]
    tab.click("The name is to be transferred")
    tab.type("Your reasons", " ")
    tab.click("Send the decision")
    expect tab.is_visible("Give your reasons, in up to 40,000 characters.")
    tab.type("Your reasons", "The site sells copies.")
    tab.click("Send the decision")
    wait(10s)
    since = checkpoint()
    tab.click("Send it")
    expect not tab.is_visible("Send the decision") and not tab.is_visible("Withdraw")

    others = [copy case.cora, copy case.hal, copy case.olive].map(it => it.open_tab(case.path()))
    for reader in others + [tab] {
      expect reader.texts(css(".step :is(h2, .written)"))
        == ["The name is to be transferred", "The site sells copies."]
    }

    for name in ["cora", "hal", "olive", "chen"] {
      expect news_for(name, since) == ["The case was closed. The name is to be transferred."]
    }
  })
}

// Chen is appointed in a second case, in which Cora has asked for the name to be cancelled.
fn hearing_a_cancellation() -> (Dispute, TestClient) {
  (first, chen) = (offered(has_addresses: true), joined("chen"))
  complaint = NewComplaint { ..complaint_about("assam.example"), remedy: :cancellation }
  case = Dispute { ..first, id: first.cora.send(Server.complaints.file(complaint)) }
  case.give_to(case.olive)
  case.olive.send(case.serving("hal@example.com"))
  case.hal.send(Server.complaints.respond(case.id, "It's mine."))
  case.olive.send(case.offering(case.olive.send(Server.roster.list()).map(it => it.id)))
  for side in [copy case.cora, copy case.hal] { side.send(case.listing(side, [2, 0, 1])) }
  case.olive.send(case.asking(2))
  chen.send(case.accepting())
  case.olive.send(case.confirming(2))
  (case, chen)
}

test "a name is cancelled and not transferred if that was asked for, and a side sees who decided"
    with test_tabs {
  play(() => {
    (case, chen) = hearing_a_cancellation()
    tab = chen.open_tab("/panel/{case.id}")
    expect tab.texts(css("fieldset label"))
      == ["The name is to be cancelled", "The complaint is denied"]
    expect chen.send(case.deciding(:transferred)) fails e
      and e.message == "A decision either denies the complaint or grants the remedy asked for."
    tab.click("The name is to be cancelled")
    tab.type("Your reasons", "The site sells copies.")
    tab.click("Send the decision")
    tab.click("Send it")

    shown = css(".step > :is(h2, h3, p), .step .featured strong")
    ending: List<Text> = [
      "The name is to be cancelled",
      "This case was closed on Mar 1, 2027.",
      "Reasons",
      "The site sells copies.",
    ]

    expect tab.texts(shown) == ending
    expect case.hal.open_tab(case.path()).texts(shown) == ending + ["Decided by", "Chen"]
  })
}

test "only the panelist decides, once, within the remedy, and with up to 40,000 characters of reasons" {
  play(() => {
    (case, chen) = appointed()
    for outcome in [Outcome.transferred, :denied] {
      expect case.olive.send(case.closing(outcome)) fails e
        and e.message == "This panelist gives their own decision."
      for other in [copy case.olive, copy case.cora] {
        expect is_shut_out(other, case.deciding(outcome))
      }
    }

    for outcome in [Outcome.cancelled, :settled, :dismissed] {
      expect chen.send(case.deciding(outcome)) fails e
        and e.message == "A decision either denies the complaint or grants the remedy asked for."
    }

    longest = "é".repeat(40_000)
    for (reasons, status) in [("", 400), (" ", 400), (longest + "é", 400), (longest, 200)] {
      body = `{"id":"` + case.id + `","outcome":"transferred","reasons":"` + reasons + `"}`
      expect chen.post("/_calls/panel/decide", body).status() == status
    }

    expect case.seen_by(case.hal).ending?.reasons == longest
    expect chen.send(case.deciding(:denied)) fails e and e.message == "This case has been closed."
  })
}

test "nobody decides before they're appointed, or from a screen that was open as they withdrew" {
  play(() => {
    (case, chen) = asked()
    chen.send(case.accepting())
    expect chen.send(case.deciding(:denied)) fails e and e.message == "You haven't been appointed."
    case.olive.send(case.confirming(2))
    chen.send(Server.panel.withdraw(case.id, "I'm unwell."))
    expect is_shut_out(chen, case.deciding(:denied))

    ben = joined("ben")
    case.olive.send(case.asking(1))
    ben.send(case.accepting())
    case.olive.send(case.confirming(1))
    expect is_shut_out(chen, case.deciding(:denied))
    ben.send(case.deciding(:denied))
  })
}

test "of a decision, a withdrawal and a settlement that are sent at once, one is saved" {
  play(() => {
    (case, chen) = appointed()
    sending = [
      (copy chen, case.deciding(:denied)),
      (copy case.olive, case.recording_withdrawal(2)),
      (copy case.olive, case.closing(:settled)),
    ]

    simulate(only: [], () => {
      replies = tasks.map_index(3, i => sending[i].0.post_call(sending[i].1))
      ending = case.seen_by(case.hal).ending
      expect replies.map(it => it.status() == 200)
        == [ending?.reasons is not none, ending is none, ending?.outcome == :settled]
      expect replies.count(it => it.status() == 200) == 1
    })
  })
}

test "a decision is saved with its reasons, even if the server crashes or its disk fails" {
  play(() => {
    (case, chen) = appointed()
    same_call = chen.with_header("idempotency-key", "the-decision")
    _ = simulate(() => same_call.post_call(case.deciding(:denied)))
    same_call.send(case.deciding(:denied))
    expect case.seen_by(case.hal).ending?.reasons == "The name is a cat's."
  })
}
