import tasks
import test_tabs { css }
import server/scenarios { becomes_true, kill, start, wait }
import ./cast { offered }
import ./main { play }
import ./offers

with scenarios

test "a side strikes two, ranks the rest, and changes its mind" with test_tabs {
  set_time_limit(2m)
  play(() => {
    case = offered()
    tab = case.cora.open_tab(case.path())
    for step in ["Strike Amara", "Strike Dara", "Move Elif up", "Move Ben down"] { tab.click(step) }
    expect tab.is_disabled("Strike Chen") and tab.is_visible("Struck out: 2 of 2")
    expect tab.texts(css(".ranked strong")) == ["Elif", "Ben", "Chen"]
    expect tab.texts(css(".ranked .numeral")) == ["1", "2", "3"]
    tab.click("Send my list")
    expect case.list_of(case.cora) == [4, 1, 2] and tab.is_disabled("Send the changes")

    tab.reload()
    tab.click("Restore Dara")
    expect tab.is_visible("Not sent yet")
    tab.click("Send the changes")
    expect case.list_of(case.cora) == [4, 1, 2, 3] and not tab.is_visible("Not sent yet")
    expect case.cora.open_tab("/").texts(css(".cases .badge")) == ["Waiting for the lists"]
    expect case.hal.open_tab("/").texts(css(".cases .badge")) == ["Rank the candidates"]
  })
}

test "the second list closes both, and each side then sees only its own" with test_tabs {
  set_time_limit(2m)
  play(() => {
    case = offered()
    case.cora.send(case.listing(case.cora, [4, 1, 2]))
    expect case.olive.open_tab(case.path()).texts(css(".step .status"))
      == ["The complainant's list is in", "The holder hasn't sent a list"]

    (cora, hal) = (case.cora.open_tab(case.path()), case.hal.open_tab(case.path()))
    expect hal.texts(css(".ranked strong")) == cast.five
    hal.click("Strike Elif")
    hal.click("Send my list")
    hal.click("Send it")
    expect hal.texts(css(".own-list li"))
      == ["1 Amara", "2 Ben", "3 Chen", "4 Dara", "Elif struck out"]
    expect becomes_true(15s, () => not cora.is_visible("Send the changes"))
    expect cora.texts(css(".own-list li"))
      == ["1 Elif", "2 Ben", "3 Chen", "Amara struck out", "Dara struck out"]

    for side in [copy case.cora, copy case.hal] {
      expect side.send(case.listing(side, [0, 1, 2])) fails e
        and e.message == "Both lists are in, so neither can change."
    }

    expect case.olive.send(Server.offers.extend(case.id, cast.noon_on_march(9))) fails e
      and e.message == "The lists have closed, and can't be reopened."
  })
}

test "a change that's overtaken by the other side's list is refused, and says so" with test_tabs {
  set_time_limit(2m)
  play(() => {
    case = offered()
    case.cora.send(case.listing(case.cora, [4, 1, 2]))
    tab = case.cora.open_tab(case.path())
    tab.click("Restore Dara")
    tab.set_network(:late_request(2s))
    tab.click("Send the changes")
    case.hal.send(case.listing(case.hal, [0, 1, 2]))
    expect becomes_true(15s, () => tab.is_visible("Both lists are in, so neither can change."))
    expect case.list_of(case.cora) == [4, 1, 2]
  })
}

test "a screen follows a list that's sent from another device, and warns of unsent changes"
    with test_tabs {
  set_time_limit(2m)
  play(() => {
    case = offered()
    tab = case.cora.open_tab(case.path())
    case.cora.send(case.listing(case.cora, [4, 1, 2]))
    expect becomes_true(15s, () => tab.texts(css(".ranked strong")) == ["Elif", "Ben", "Chen"])
    expect not tab.is_visible("Not sent yet")

    // A test's tab declines to leave.
    tab.click("Move Chen up")
    tab.click("Cases")
    expect tab.address() == case.path()
    tab.click("Undo changes")
    tab.click("Cases")
    expect tab.address() == "/"
  })
}

test "a list is saved once, whatever the network does" with test_tabs {
  set_time_limit(2m)
  play(() => {
    case = offered()
    tab = case.hal.open_tab(case.path())
    tab.click("Strike Ben")
    tab.set_network(each(:lost_request(1), :lost_reply(1), :repeat(5s)))
    tab.click("Send my list")
    wait(45s)
    expect case.list_of(case.hal) == [0, 2, 3, 4] and tab.is_disabled("Send the changes")
  })
}

test "two lists that are sent at once are both kept, even through a restart" {
  play(() => {
    case = offered()
    sides = [copy case.cora, copy case.hal]
    sending = [case.listing(case.cora, [4, 1, 2]), case.listing(case.hal, [0, 1, 2])]
    simulate(only: [], () => {
      expect tasks.map_index(2, i => sides[i].post_call(sending[i])).all(it => it.status() == 200)
    })

    kill()
    start([])
    expect case.list_of(case.cora) == [4, 1, 2] and case.list_of(case.hal) == [0, 1, 2]
    expect case.seen_by(case.olive).stage is :choosing
  })
}

test "a list from a screen that's out of date doesn't undo a newer one" {
  play(() => {
    case = offered()
    from_old_screen = case.listing(case.cora, [0, 1, 2])
    case.cora.send(case.listing(case.cora, [4, 1, 2]))
    expect case.cora.send(from_old_screen) fails e and e.code == "changed_elsewhere"
  })
}

test "no list is sent or changed after the deadline" {
  play(() => {
    case = offered()
    wait(74h)
    case.cora.send(case.listing(case.cora, [4, 1, 2]))
    wait(1h)
    for side in [copy case.cora, copy case.hal] {
      expect side.send(case.listing(side, [0, 1, 2])) fails e
        and e.message == "The deadline has passed, so the lists have closed."
    }
  })
}

test "the server refuses a list from an officer, or one that the page couldn't make" {
  play(() => {
    case = offered()
    expect case.olive.send(case.listing(case.olive, [0, 1, 2])) fails e and e.kind is :forbidden

    body = case.cora.new_call(case.listing(case.cora, [0, 1, 2])).body
    for wrong in ["[]", "[0,1]", "[0,1,1]", "[0,1,5]", "[0,1,-1]"] {
      expect case.cora.post("/_calls/lists/send", body.replace("[0,1,2]", wrong)).status() == 400
    }

    expect case.cora.post("/_calls/lists/send", body).status() == 200
  })
}
