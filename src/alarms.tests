import test_tabs { css }
import server/scenarios { becomes_true, checkpoint, kill, move_clock, start, wait }
import ./cast { noon_on_march, offered, ranked, served }
import ./main { play }
import ./notices { news_for }
import ./offers

with scenarios

const reminder = "You haven't sent your list. Without one, you'll be taken to have no preference."
const lists_overdue = "The deadline passed, and the lists have closed."

test "a side that hasn't answered is reminded a day before, and everyone hears of the deadline" {
  play(() => {
    case = offered()
    case.cora.send(case.listing(case.cora, [4, 1, 2]))
    case.olive.send(Server.offers.extend(case.id, noon_on_march(5)))
    wait(1m)
    since = checkpoint()
    wait(74h)
    expect news_for("hal", since).is_empty()
    wait(1h)
    expect news_for("hal", since) == [reminder] and news_for("cora", since).is_empty()

    // The server is down when the deadline passes.
    kill()
    wait(25h)
    start([])
    expect news_for("olive", since) == [lists_overdue]
      and news_for("cora", since) == [lists_overdue]
    expect news_for("hal", since) == [reminder, lists_overdue]
  })
}

test "nobody hears of a deadline that no longer matters" {
  play(() => {
    if each(true, false) {
      _ = ranked()
    } else {
      case = offered()
      case.olive.send(case.closing(:settled))
    }

    wait(1m)
    since = checkpoint()
    wait(80h)
    expect since.outgoing_calls("MAIL").is_empty()
  })
}

test "the officer is told when the holder's time is up" {
  play(() => {
    (_, since) = (served(), checkpoint())
    wait(51h)
    expect news_for("olive", since) == ["The time to respond ran out."]
  })
}

test "a screen that's open moves on when the deadline passes" with test_tabs {
  play(() => {
    case = offered()
    wait(74h + 59m)
    tab = case.hal.open_tab(case.path())
    expect tab.is_visible("Send my list")
    expect becomes_true(2m, () => tab.texts(css(".step h2")) == ["The lists have closed"])
  })
}

test "the deadline is recorded and mailed once, though the officer asks at that very instant" {
  play(() => {
    case = offered(has_addresses: true)
    wait(74h)
    since = checkpoint()

    // No time passes, so the alarm hasn't rung.
    move_clock(noon_on_march(4) - Clock.now())
    case.olive.send(case.asking(0))
    wait(1h)
    for (name, side) in [("cora", copy case.cora), ("hal", copy case.hal)] {
      expect case.seen_by(side).history.count(it => it.text == lists_overdue) == 1
      expect news_for(name, since) == [lists_overdue]
    }
  })
}
