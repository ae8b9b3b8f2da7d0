import calls { Seen }
import test_tabs { BrowserTab, css }
import server/scenarios {
  Behavior, becomes_true, checkpoint, kill, set_peer, set_peer_behavior, start, wait,
}
import ./cast {
  Dispute, add_panelist, change_address, filed, five, id_of, joined, news_for, noon_on_march,
  officer, ranked, responded,
}
import ./handling
import ./main { play }
import ./people

with scenarios

const not_mailed = "The mail that serves the holder hasn't gone yet."
const not_joined = "The holder hasn't joined yet."
const complainant_disabled = "The complainant's account is disabled, so they can't sign in."
const holder_disabled = "The holder's account is disabled, so they can't sign in."

fn warnings_in(tab: BrowserTab) -> List<Text> { tab.texts(css(".warnings .alert")) }

test "the officer is warned for as long as the holder may be missing the case" with test_tabs {
  set_time_limit(2m)
  play(() => {
    (case, omar) = (filed(), officer("omar"))
    case.give_to(case.olive)
    set_peer("smtp", :down)
    case.olive.send(case.serving("nina@example.com"))
    expect warnings_in(case.olive.open_tab(case.path())) == [not_mailed, not_joined]

    kill()
    start([])
    (olive, cora) = (case.olive.open_tab(case.path()), case.cora.open_tab(case.path()))
    expect warnings_in(olive) == [not_mailed, not_joined] and warnings_in(cora).is_empty()

    set_peer("smtp", :ok)
    expect becomes_true(3m, () => warnings_in(olive) == [not_joined])
    _ = joined("nina")
    expect becomes_true(15s, () => warnings_in(olive).is_empty())
    omar.send(Server.people.set_disabled(id_of(omar, "nina"), true))
    expect becomes_true(15s, () => warnings_in(olive) == [holder_disabled])
    expect warnings_in(cora).is_empty()
    expect case.seen_by(case.olive).response_due == noon_on_march(3)
  })
}

test "an earlier service's mail doesn't count for a later one, even to the same address" {
  play(() => {
    case = filed()
    case.give_to(case.olive)
    wait(10s)
    since = checkpoint()
    set_peer("smtp", :slow(10s))
    case.olive.send(case.serving("hal@example.com"))
    wait(1s)
    set_peer("smtp", :status(550))
    case.olive.send(case.serving("hal@example.com"))
    wait(1m)
    expect since.outgoing_calls("MAIL hal@example.com").size > 0
    expect case.olive.send(Server.warnings.list(case.id)) == [:holder_not_mailed]
  })
}

test "the complainant's mail doesn't end the warning that the holder's hasn't gone" {
  play(() => {
    case = filed()
    case.give_to(case.olive)
    since = checkpoint()
    set_peer_behavior("smtp", Behavior { response: :status(550), path: "nina@example.com" })
    case.olive.send(case.serving("nina@example.com"))
    expect news_for("cora", since).has("The complaint was served on the holder.")
    expect case.olive.send(Server.warnings.list(case.id))
      == [:holder_not_mailed, :holder_not_joined]
  })
}

test "only the case's officer is warned, and only while the case is open" {
  play(() => {
    (case, omar, sam) = (filed(), officer("omar"), joined("sam"))
    case.give_to(case.olive)
    set_peer("smtp", :down, optional: true)
    case.olive.send(case.serving("hal@example.com"))
    asking = Server.warnings.list(case.id)
    expect case.olive.send(asking) == [:holder_not_mailed]
    for other in [copy case.cora, copy case.hal, copy omar] { expect other.send(asking).is_empty() }
    expect sam.send(asking) fails e and e.kind is :not_found
    case.give_to(omar)
    expect omar.send(asking) == [:holder_not_mailed]
    omar.send(case.closing(:settled))
    expect omar.send(asking).is_empty()
  })
}

const chen_disabled = "Chen's account is disabled, so they can't sign in."

test "the officer is told of a disabled panelist, when picking five and while he's named or asked"
    with test_tabs {
  set_time_limit(2m)
  play(() => {
    (case, omar, _) = (responded(), officer("omar"), joined("chen"))
    for name in five { _ = add_panelist(case.olive, name, "{name}@example.com") }
    omar.send(Server.people.set_disabled(id_of(omar, "chen"), true))
    olive = case.olive.open_tab("{case.path()}/offer")
    note = "Their account is disabled, so they can't sign in."
    just_chen = [false, false, true, false, false]
    expect olive.texts(css("tbody tr")).map(it => it.contains(note)) == just_chen
    for name in five { olive.click("Add {name}") }
    expect olive.texts(css(".candidate")).map(it => it.contains(note)) == just_chen
    olive.click("Send the offer")
    olive.click("Send it")
    expect warnings_in(olive).is_empty()

    case.cora.send(case.listing(case.cora, [4, 2, 1]))
    case.hal.send(case.listing(case.hal, [2, 4, 1]))
    expect becomes_true(15s, () => warnings_in(olive) == [chen_disabled])
    olive.click("Ask them")
    olive.click("Ask")
    expect olive.is_visible("Waiting for an answer") and warnings_in(olive) == [chen_disabled]
    for other in [copy case.cora, copy case.hal, copy omar] {
      expect other.send(Server.warnings.list(case.id)).is_empty()
    }

    due = case.seen_by(case.olive).selection?.asked?.due
    omar.send(Server.people.set_disabled(id_of(omar, "chen"), false))
    expect becomes_true(15s, () => warnings_in(olive).is_empty())
    expect case.seen_by(case.olive).selection?.asked?.due == due
  })
}

test "a disabled panelist's warning follows who is named or appointed, at the address in the offer" {
  play(() => {
    (case, chen, _) = (ranked(has_addresses: true), joined("chen"), joined("ben"))
    (olive, asking) = (copy case.olive, Server.warnings.list(case.id))
    olive.send(Server.people.set_disabled(id_of(olive, "ben"), true))
    olive.send(case.asking(2))
    chen.send(case.accepting())
    olive.send(case.confirming(2))
    wait(10s)
    expect olive.send(asking).is_empty()

    olive.send(Server.people.set_disabled(id_of(olive, "chen"), true))
    change_address(olive, "Chen", "wei@example.com")
    expect olive.send(asking) == [:panelist_disabled("Chen")]
    olive.send(case.recording_withdrawal(2))
    expect olive.send(asking) == [:panelist_disabled("Ben")]
    olive.send(each(case.recording_conflict(1), case.closing(:settled)))
    expect olive.send(asking).is_empty()
  })
}

test "a panelist's invitation that was disabled is shown as a disabled account, and only to officers" {
  play(() => {
    olive = officer("olive")
    olive.send(Server.people.invite("Ben", "ben@xn--mller-kva.de", :party))
    (ben, _) = (add_panelist(olive, "Ben", "ben@müller.de"), add_panelist(olive, "Amara"))
    asking = Server.warnings.disabled_panelists()
    expect olive.send(asking).is_empty()
    invitee = olive.send(Server.people.list()).first_where(it => it.is_invited)?.id else ""
    olive.send(Server.people.set_disabled(invitee, true))
    expect olive.send(asking) == [ben]
    expect joined("sam").send(asking) fails e and e.kind is :forbidden
  })
}

type Someone = cora | hal | nina

type Step =
  | serve_hal
  | serve_nina
  | relay_fails(is_refusal: Bool)
  | relay_recovers
  | invite_nina
  | nina_joins
  | disable_or_enable(Someone)
  | restart

type Steps = List<Step> where 4 <= it.size <= 10

data Model {
  holder: Someone? = none,
  is_relay_up: Bool = true,
  is_mail_waiting: Bool = false,
  is_nina_invited: Bool = false,
  has_nina_joined: Bool = false,
  disabled: List<Someone> = [],
}

fn Model.warnings(self) -> List<Text> {
  var expected = List<Text>()
  if @is_mail_waiting { expected.push(not_mailed) }
  if @holder == :nina and not @has_nina_joined { expected.push(not_joined) }
  if @disabled.has(:cora) { expected.push(complainant_disabled) }
  if @holder is some(holder) and @disabled.has(holder) { expected.push(holder_disabled) }
  expected
}

// Does nothing if the step isn't possible now.
fn Model.take_step(edit self, case: Dispute, step: Step) {
  olive = case.olive
  match step {
    :serve_hal | :serve_nina => {
      holder: Someone = if step is :serve_hal { :hal } else { :nina }
      if @disabled.has(holder) or @disabled.has(:cora) { return }
      if holder is :nina and @is_nina_invited { return }
      seen = Seen.of(case.seen_by(olive).holder?.email)
      address = "{holder.name}@example.com"
      olive.send(Server.handling.serve(case.id, seen, "Holder", address, noon_on_march(20)))
      (@holder, @is_mail_waiting) = (holder, not @is_relay_up)
    }
    :relay_fails(is_refusal) => {
      set_peer("smtp", if is_refusal { :status(550) } else { :down }, optional: true)
      @is_relay_up = false
    }
    :relay_recovers => {
      set_peer("smtp", :ok, optional: true)
      wait(2h)
      (@is_relay_up, @is_mail_waiting) = (true, false)
    }
    :invite_nina => if not @has_nina_joined and not @is_nina_invited {
      olive.send(Server.people.invite("Nina", "nina@example.com", :party))
      @is_nina_invited = true
    }
    :nina_joins => if @is_relay_up and not @has_nina_joined {
      if @is_nina_invited { olive.send(Server.people.withdraw(id_of(olive, "nina"))) }
      _ = joined("nina")
      (@is_nina_invited, @has_nina_joined) = (false, true)
    }
    :disable_or_enable(who) => if who is not :nina or @has_nina_joined {
      was_disabled = @disabled.has(who)
      olive.send(Server.people.set_disabled(id_of(olive, who.name), not was_disabled))
      if was_disabled { @disabled.retain(it => it != who) } else { @disabled.push(who) }
    }
    :restart => {
      kill()
      start([])
    }
  }
}

test "after any steps, the officer has just the warnings that are true" (steps: Steps)
    with test_tabs {
  set_time_limit(5m)
  play(() => {
    case = filed()
    case.give_to(case.olive)
    var model = Model {}
    for step in steps {
      model.take_step(case, step)
      wait(10s)
      tab = case.olive.open_tab(case.path())
      expect warnings_in(tab) == model.warnings()
      tab.close()
    }
  })
}
