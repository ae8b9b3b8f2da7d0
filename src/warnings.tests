import test_tabs { BrowserTab, css }
import server/scenarios { becomes_true, kill, set_peer, start }
import ./account { joined }
import ./cast { filed, noon_on_march, officer }
import ./main { play }
import ./people { id_of }

with scenarios

const not_mailed = "The mail that serves the holder hasn't gone yet."
const not_joined = "The holder hasn't joined yet."
const holder_disabled = "The holder's account is disabled, so they can't sign in."

fn warnings_in(tab: BrowserTab) -> List<Text> { tab.texts(css(".warnings .alert")) }

test "the officer is warned for as long as the holder may be missing the case" with test_tabs {
  set_time_limit(2m)
  play(() => {
    (case, omar) = (filed(), officer("omar"))
    case.give_to(case.olive)
    set_peer("smtp", :down)
    case.olive.send(case.serving("nina@example.com"))
    expect warnings_in(case.olive.open_tab(case.path())) == [not_mailed, not_joined]

    kill()
    start([])
    (olive, cora) = (case.olive.open_tab(case.path()), case.cora.open_tab(case.path()))
    expect warnings_in(olive) == [not_mailed, not_joined] and warnings_in(cora).is_empty()

    set_peer("smtp", :ok)
    expect becomes_true(3m, () => warnings_in(olive) == [not_joined])
    _ = joined("nina")
    expect becomes_true(15s, () => warnings_in(olive).is_empty())
    omar.send(Server.people.set_disabled(id_of(omar, "nina"), true))
    expect becomes_true(15s, () => warnings_in(olive) == [holder_disabled])
    expect warnings_in(cora).is_empty()
    expect case.seen_by(case.olive).response_due == noon_on_march(3)
  })
}
