import tasks
import test_tabs { BrowserTab, css }
import server/scenarios { becomes_true, kill, start, wait }
import ./cast { offered, officer, ranked }
import ./main { play }

with scenarios

fn named_so_far(tab: BrowserTab) -> List<Text> {
  tab.texts(css(".closed-lists li :is(strong, small, .badge)"))
}

fn featured_in(tab: BrowserTab) -> List<Text> { tab.texts(css(".step .person strong")) }

test "a conflict, an appointment and a withdrawal all go by the same lists" with test_tabs {
  play(() => {
    case = ranked()
    (olive, hal) = (case.olive.open_tab(case.path()), case.hal.open_tab(case.path()))
    expect featured_in(olive) == ["Chen"] and featured_in(hal).is_empty()
    expect named_so_far(olive) == ["Chen", "Named"]
    for other in ["Amara", "Ben", "Dara", "Elif"] { expect not olive.screen().contains(other) }

    olive.click("Record a conflict")
    olive.type("Reason", "Acted for Larkspur.")
    olive.click("Record it")
    expect featured_in(olive) == ["Ben"] and not olive.is_visible("Record it")
    olive.click("Confirm the appointment")
    olive.click("Appoint")
    expect becomes_true(15s, () => featured_in(hal) == ["Ben"])
    expect named_so_far(olive) == ["Chen", "Acted for Larkspur.", "Conflict", "Ben", "Appointed"]
    expect named_so_far(hal).is_empty() and not hal.is_visible("Record a withdrawal")

    olive.click("Record a withdrawal")
    olive.type("Reason", "Is unwell.")
    olive.click("Record it")
    expect olive.is_visible("The lists name a replacement") and featured_in(olive) == ["Elif"]
    expect named_so_far(olive) == [
      "Chen",
      "Acted for Larkspur.",
      "Conflict",
      "Ben",
      "Is unwell.",
      "Withdrew",
      "Elif",
      "Named",
    ]
    expect becomes_true(15s, () => hal.is_visible("Ben has withdrawn"))
    expect featured_in(hal).is_empty()

    olive.click("Record a conflict")
    olive.type("Reason", "Knows the holder.")
    olive.click("Record it")
    expect olive.is_visible("The lists have nobody left") and olive.is_visible("Choose a new five")
    expect olive.is_visible("Nobody is left.") and featured_in(olive).is_empty()
    expect case.list_of(case.cora) == [2, 0, 1, 4] and case.list_of(case.hal) == [1, 2, 4, 3]
    expect hal.is_visible("Only you can read this.")
  })
}

test "a tie goes to whoever was offered first" with test_tabs {
  play(() => {
    case = offered()
    case.cora.send(case.listing(case.cora, [3, 1, 0]))
    case.hal.send(case.listing(case.hal, [1, 3, 0]))
    tab = case.olive.open_tab(case.path())
    expect featured_in(tab) == ["Ben"]

    // That it was a tie would say something about the lists.
    expect tab.is_visible("By the lists, this is the best candidate who is left.")
  })
}

test "at the deadline, a missing list is no preference" with test_tabs {
  play(() => {
    case = offered()
    case.hal.send(case.listing(case.hal, [3, 1, 0, 2]))
    expect case.seen_by(case.olive).selection is none
    expect case.olive.send(case.confirming(3)) fails e
      and e.message == "Nobody is named until both lists are in or the deadline has passed."

    wait(75h)
    tab = case.olive.open_tab(case.path())
    expect featured_in(tab) == ["Dara"]
    expect tab.texts(css(".closed-lists .status"))
      == ["The complainant hasn't sent a list", "The holder's list is in"]
    case.olive.send(case.recording_conflict(3))
    expect case.named() == 1
    expect case.cora.open_tab(case.path())
      .is_visible("You didn't send one, which counts as having no preference.")
  })
}

test "with no lists at all, the order of the offer decides" with test_tabs {
  play(() => {
    case = offered()
    wait(75h)
    tab = case.olive.open_tab(case.path())
    expect featured_in(tab) == ["Amara"]
    expect tab.is_visible("Neither side sent a list, so the order of the offer decides.")
  })
}

test "only the case's officer decides, and only on the person who is named" {
  play(() => {
    case = ranked()
    for other in [copy case.cora, copy case.hal, officer("omar")] {
      expect case.seen_by(other).selection is none
      for call in [case.confirming(2), case.recording_conflict(2), case.recording_withdrawal(2)] {
        expect other.send(call) fails e and e.kind is :forbidden
      }
    }

    for seat in [0, 1, 3, 4] {
      for call in [case.confirming(seat), case.recording_conflict(seat)] {
        expect case.olive.send(call) fails e and e.message == "The lists now name someone else."
      }
    }

    expect case.olive.send(case.recording_withdrawal(2)) fails e
      and e.message == "This case has no panelist at the moment."
    case.olive.send(case.confirming(2))
    expect case.olive.send(case.recording_conflict(2)) fails e
      and e.message == "A panelist has already been appointed."
  })
}

test "of a conflict and a confirmation that are sent at once, one is saved" {
  play(() => {
    case = ranked()
    sending = [case.confirming(2), case.recording_conflict(2), case.recording_conflict(2)]
    simulate(only: [], () => {
      replies = tasks.map_index(3, i => case.olive.post_call(sending[i]))
      expect replies.count(reply => reply.status() == 200) == 1
      expected = if replies[0].status() == 200 { some(2) } else { none }
      expect case.seen_by(case.cora).offer?.appointed == expected
    })
  })
}

test "a conflict rules out one person, even if the server crashes or its disk fails" {
  play(() => {
    case = ranked()
    same_call = case.olive.with_header("idempotency-key", "the-conflict")
    _ = simulate(() => same_call.post_call(case.recording_conflict(2)))
    same_call.send(case.recording_conflict(2))
    case.olive.send(case.confirming(1))
  })
}

test "a withdrawal from an old screen doesn't remove the replacement" {
  play(() => {
    case = ranked()
    for call in [case.confirming(2), case.recording_withdrawal(2), case.confirming(1)] {
      case.olive.send(call)
    }

    kill()
    start([])
    expect case.olive.send(case.recording_withdrawal(2)) fails e and e.code == "changed_elsewhere"
    expect case.seen_by(case.cora).offer?.appointed == 1
  })
}
