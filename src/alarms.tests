import calls { ExportCall }
import tasks
import test_tabs { css }
import server/scenarios { TestClient, becomes_true, checkpoint, kill, move_clock, start, wait }
import ./cast {
  Dispute, add_panelist, appointed, asked, five, new_five, news_for, noon_on_march, offered,
  officer, ranked, served, wait_until_march,
}
import ./main { play }
import ./offers
import ./complaints

with scenarios

const reminder = "You haven't sent your list. Without one, you'll be taken to have no preference."
const lists_overdue = "The deadline passed, and the lists have closed."

test "a side that hasn't answered is reminded a day before, and everyone hears of the deadline" {
  play(() => {
    case = offered()
    case.cora.send(case.listing(case.cora, [4, 1, 2]))
    case.olive.send(Server.offers.extend(case.id, noon_on_march(5)))
    wait(1m)
    since = checkpoint()
    wait(74h)
    expect news_for("hal", since).is_empty()
    wait(1h)
    expect news_for("hal", since) == [reminder] and news_for("cora", since).is_empty()

    // The server is down when the deadline passes.
    kill()
    wait(25h)
    start([])
    expect news_for("olive", since) == [lists_overdue]
      and news_for("cora", since) == [lists_overdue]
    expect news_for("hal", since) == [reminder, lists_overdue]
  })
}

test "nobody hears of a deadline that no longer matters" {
  play(() => {
    if each(true, false) {
      _ = ranked()
    } else {
      case = offered()
      case.olive.send(case.closing(:settled))
    }

    wait(1m)
    since = checkpoint()
    wait(80h)
    expect since.outgoing_calls("MAIL").is_empty()
  })
}

test "the officer is told when the holder's time is up" {
  play(() => {
    (_, since) = (served(), checkpoint())
    wait(51h)
    expect news_for("olive", since) == ["The time to respond ran out."]
  })
}

test "a screen that's open moves on when the deadline passes" with test_tabs {
  play(() => {
    case = offered()
    wait(74h + 59m)
    tab = case.hal.open_tab(case.path())
    expect tab.is_visible("Send my list")
    expect becomes_true(2m, () => tab.texts(css(".step h2")) == ["The lists have closed"])
  })
}

test "the deadline is recorded and mailed once, though the officer asks at that very instant" {
  play(() => {
    case = offered(has_addresses: true)
    wait(74h)
    since = checkpoint()

    // No time passes, so the alarm hasn't rung.
    move_clock(noon_on_march(4) - Clock.now())
    case.olive.send(case.asking(0))
    wait(1h)
    for (name, side) in [("cora", copy case.cora), ("hal", copy case.hal)] {
      expect case.seen_by(side).history.count(it => it.text == lists_overdue) == 1
      expect news_for(name, since) == [lists_overdue]
    }
  })
}

test "a takeover at the instant of the deadline comes after it, so the old officer gets its mail" {
  play(() => {
    (case, omar) = (offered(has_addresses: true), officer("omar"))
    wait(74h)
    (earlier, since) = (case.seen_by(case.cora).history.size, checkpoint())
    move_clock(noon_on_march(4) - Clock.now())
    case.give_to(omar)
    wait(1h)
    expect case.seen_by(case.cora).history[earlier..].map(it => it.text)
      == [lists_overdue, "omar (omar@example.com) became the case officer."]
    for name in ["cora", "hal", "olive"] { expect news_for(name, since) == [lists_overdue] }
    expect news_for("omar", since) == []
  })
}

test "a due date that's moved to less than a day away has no reminder, and can be missed again" {
  play(() => {
    (case, _) = appointed()
    wait_until_march(17, "10:00")
    since = checkpoint()
    case.olive.send(case.postponing(noon_on_march(17) + 8h))
    wait_until_march(18, "10:00")
    overdue = "The decision's due date passed."
    expect news_for("chen", since) == ["The decision's due date was moved."]
    expect news_for("olive", since) == [overdue]
    expect case.seen_by(case.olive).history.count(it => it.text == overdue) == 2
  })
}

type Missed = response | lists | answer | decision

// A deadline that nobody is going to meet, what's said of it, and some ways to go on afterward.
data Lapse {
  case: Dispute,
  due: Moment?,
  news: Text,
  sequels: List<(TestClient, List<ExportCall<()>>)>,
}

fn lapse(missed: Missed) -> Lapse {
  match missed {
    :response => {
      case = served()
      ids = five.map(name => add_panelist(case.olive, name))
      Lapse {
        case,
        due: noon_on_march(3),
        news: "The time to respond ran out.",
        sequels: [
          (case.olive, [Server.offers.make(case.id, ids, noon_on_march(9))]),
          (case.olive, [case.serving("nina@example.com", due: noon_on_march(9))]),
          (case.hal, [Server.complaints.respond(case.id, "I was away.")]),
        ],
      }
    }
    :lists => {
      case = offered()
      case.cora.send(case.listing(case.cora, [0, 1, 2]))
      ids = new_five.map(name => add_panelist(case.olive, name))
      starting_over = [0, 1, 2].map(seat => case.recording_conflict(seat))
        + [Server.offers.make(case.id, ids, noon_on_march(9))]
      Lapse {
        case,
        due: noon_on_march(4),
        news: lists_overdue,
        sequels: [(case.olive, [case.confirming(0)]), (case.olive, starting_over)],
      }
    }
    :answer => {
      (case, chen) = asked()
      Lapse {
        case,
        due: case.seen_by(case.olive).selection?.asked?.due,
        news: "Chen hasn't answered in time, and can be passed over.",
        sequels: [
          (case.olive, [case.recording_no_answer(2)]),
          (chen, [case.accepting()]),
          (chen, [case.declining()]),
        ],
      }
    }
    :decision => {
      (case, chen) = appointed()
      Lapse {
        case,
        due: case.seen_by(case.olive).offer?.decision_due,
        news: "The decision's due date passed.",
        sequels: [
          (case.olive, [case.postponing(noon_on_march(30))]),
          (case.olive, [case.recording_withdrawal(2)]),
          (chen, [case.deciding(:denied)]),
        ],
      }
    }
  }
}

test "every missed deadline is recorded once, before whatever is done next, however soon that is" {
  set_time_limit(3m)
  play(() => {
    Lapse { case, due, news, sequels } = lapse(each(Missed.all))
    deadline = due else panic("there's a deadline")
    wait(1m)
    (earlier, since) = (case.seen_by(case.olive).history.size, checkpoint())

    // The alarm has rung, or just the reminder has, or neither.
    wait(max(0s, deadline - Clock.now() + each(1m, -1h, -25h)))
    move_clock(max(0s, deadline - Clock.now()))
    if sequels.get(each(0..=sequels.size)) is some((client, steps)) {
      for step in steps { client.send(step) }
    } else {
      case.olive.send(case.closing(:settled))
    }

    wait(1h)
    later = case.seen_by(case.olive).history[earlier..].map(it => it.text)
    expect later.size > 1 and later[0] == news and not later[1..].has(news)
    for side in ["cora", "hal"] {
      expect news_for(side, since).count(it => it == news) == Int(news == lists_overdue)
    }
  })
}

test "no deadline is recorded if the case moves on just before it" {
  play(() => {
    Lapse { case, due, news, .. } = lapse(each(Missed.all))
    move_clock((due else panic("there's a deadline")) - Clock.now() - 1s)
    case.olive.send(case.closing(:settled))
    wait(1h)
    expect not case.seen_by(case.olive).history.any(it => it.text == news)
  })
}

test "the deadline is recorded once when the alarm and two of the officer's tabs race" {
  play(() => {
    case = offered()
    wait(74h)
    calls = [case.confirming(0), case.recording_conflict(0)]
    simulate(only: [], () => {
      wait(noon_on_march(4) - Clock.now())
      replies = tasks.map_index(2, i => case.olive.post_call(calls[i]))
      expect replies.count(it => it.status() == 200) == 1
      wait(1m)
      expect case.seen_by(case.hal).history.count(it => it.text == lists_overdue) == 1
    })
  })
}
