// One address can be spelled with other capitals or accents. If its domain isn't in ASCII, it also
// has a spelling that begins with xn--, and may look like an address at another domain.
import test_tabs { BrowserTab, css, open_tab, role }
import server/saved_state
import server/scenarios {
  Checkpoint, TestClient, anonymous, as_user, checkpoint, kill, start, wait,
}
import ./account
import ./cast {
  Dispute, add_panelist, code_mailed_to, complaint_about, described, filed, five, invited, joined,
  joined_at, noon_on_march, officer, responded, signed_in_at,
}
import ./complaints
import ./docket
import ./main { play, play_on_old_data }
import ./panel
import ./people
import ./records { Case, Complaint, Service }
import ./reset
import ./roster
import ./warnings

with scenarios

// Only Chromium rewrites what's typed in a field. Asking for the layout moves a test there.
fn in_chromium(take tab: BrowserTab) -> BrowserTab {
  expect tab.bounding_box(css("body")).width > 0.0
  tab
}

// Where mail has gone, once the queue has had time to empty.
fn mailboxes(since: Checkpoint) -> List<Text> {
  wait(10s)
  since.outgoing_calls("MAIL").map(call => Text(call.text.words().list()[1])).sorted()
}

test "a complaint is served on the address that was typed, and its holder gets in by typing that"
    with test_tabs {
  set_time_limit(3m)
  play(() => {
    (case, stranger) = (filed(), joined_at("ann@strasse.de", "ann@strasse.de"))
    case.give_to(case.olive)
    olive = in_chromium(case.olive.open_tab(case.path()))
    wait(10s)
    serving = checkpoint()
    olive.type("Holder's name", "Ann Voss")
    olive.type("Holder's email", "ann@straße.de")
    olive.click("Serve the complaint")
    expect mailboxes(serving) == ["ann@xn--strae-oqa.de", "cora@example.com"]
    expect olive.is_visible("ann@straße.de")
    expect case.seen_by(stranger) fails e and e.kind is :not_found

    (ann, joining) = (open_tab("/", browser: "ann"), checkpoint())
    ann.click("Create an account")
    ann.type("Email", "ann@straße.de")
    ann.type("Name", "Ann")
    ann.type("Password", "ann's password")
    ann.click("Join")
    ann.type("Code", code_mailed_to("ann@xn--strae-oqa.de", joining))
    ann.click("Join")
    ann.click("Account menu")
    ann.click("Sign out")
    ann.type("Email", "ann@straße.de")
    ann.type("Password", "ann's password")
    ann.click("Sign in")
    expect ann.is_visible("D2027-0001: you're the holder")
  })
}

test "a panelist is saved with the address that was typed" with test_tabs {
  set_time_limit(3m)
  play(() => {
    olive = officer("olive")
    tab = in_chromium(olive.open_tab("/panelists"))
    tab.click("Add a panelist")
    tab.type(role(:field, "Name"), "Jo")
    tab.type(role(:field, "Email"), "jo@straße.de")
    tab.click("Save")
    expect olive.send(Server.roster.list()).map(it => it.email) == [some("jo@straße.de")]
  })
}

// Each is something that may be typed, and the mailbox that it means by IDNA 2008. Until the forms
// sent what was typed, Chromium sent the xn-- spelling, so those rows also stand for older data.
const spellings: List<(Text, Text)> = [
  ("ann@straße.de", "ann@xn--strae-oqa.de"),
  ("ann@STRAẞE.de", "ann@xn--strae-oqa.de"),
  ("ann@xn--strae-oqa.de", "ann@xn--strae-oqa.de"),
  ("ann@strasse.de", "ann@strasse.de"),
  ("bo@müller.de", "bo@xn--mller-kva.de"),
  (" bo@\u{ff4d}u\u{308}ller。de ", "bo@xn--mller-kva.de"),
  ("bo@xn--mller-kva.de", "bo@xn--mller-kva.de"),
  ("nikos@νίκος.gr", "nikos@xn--kxawhkp.gr"),
  ("nikos@νίκοσ.gr", "nikos@xn--kxawhku.gr"),
  ("sara@نامه\u{200c}ای.ir", "sara@xn--mgba3gch31f060k.ir"),
  ("sara@نامهای.ir", "sara@xn--mgba3gch31f.ir"),
  ("josé@müller.de", "josé@xn--mller-kva.de"),
  ("josé@xn--mller-kva.de", "josé@xn--mller-kva.de"),
]

// Every two spellings that have the same name before the @.
fn each_pair() -> ((Text, Text), (Text, Text)) {
  first = each(spellings)
  (first, each(spellings.filter(it => it.1.cut('@').0 == first.1.cut('@').0)))
}

test "a complaint reaches just the mailbox that was typed, however each person spells theirs" {
  set_time_limit(3m)
  play(() => {
    ((served, served_box), (typed, own_box)) = each_pair()
    (case, joins_first) = (filed(), each(true, false))
    case.give_to(case.olive)
    if joins_first { _ = joined_at(typed, own_box) }
    wait(10s)
    since = checkpoint()
    case.olive.send(case.serving(served))
    expect mailboxes(since) == [served_box, "cora@example.com"].sorted()
    if not joins_first { _ = joined_at(typed, own_box) }
    expect signed_in_at(typed).send(Server.docket.mine()).size == Int(own_box == served_box)
    if own_box == served_box {
      expect signed_in_at(served).send(Server.docket.mine()).size == 1
      expect case.olive.send(Server.warnings.list(case.id)).is_empty()
    } else {
      expect anonymous().send(Server.account.sign_in(served, "a-password")) fails _
      expect case.olive.send(Server.warnings.list(case.id)) == [:holder_not_joined]
      expect case.seen_by(joined_at(served, served_box)).place is :holder
    }
  })
}

test "a request reaches just the mailbox on the roster, however the panelist spells theirs" {
  set_time_limit(3m)
  play(() => {
    ((offered, offered_box), (typed, own_box)) = each_pair()
    (case, joins_first) = (responded(), each(true, false))
    if joins_first { _ = joined_at(typed, own_box) }
    ids = five.map(
      name => add_panelist(case.olive, name, if name == "Amara" { offered } else { "" })
    )
    case.olive.send(case.offering(ids))
    for side in [copy case.cora, copy case.hal] { side.send(case.listing(side, [0, 1, 2])) }
    wait(10s)
    since = checkpoint()
    case.olive.send(case.asking(0))
    expect mailboxes(since) == [offered_box]
    if not joins_first { _ = joined_at(typed, own_box) }
    expect signed_in_at(typed).send(Server.panel.mine()).size == Int(own_box == offered_box)
    listed_twice = case.olive.post_call(Server.roster.add(described("Jo", typed)))
    expect listed_twice.contains("Another panelist has that address.") == (own_box == offered_box)
  })
}

test "in Chromium, each form reaches the mailbox that was typed" with test_tabs {
  set_time_limit(5m)
  play(() => {
    (typed, mailbox) = each(spellings.filter(it => it.0 is "nikos@νίκος.gr" | "josé@müller.de"))
    case = filed()
    case.give_to(case.olive)
    olive = in_chromium(case.olive.open_tab("/panelists"))
    olive.click("Add a panelist")
    olive.type(role(:field, "Name"), "Jo")
    olive.type(role(:field, "Email"), typed)
    olive.click("Save")
    expect olive.is_visible(typed)

    inviting = checkpoint()
    olive.click("People")
    olive.click("Invite someone")
    olive.type("Their name", "Jo")
    olive.type("Their email", typed)
    olive.click("Invite")
    anonymous().send(Server.reset.set_password(code_mailed_to(mailbox, inviting), "a-password"))
    expect olive.is_visible(typed)

    wait(11m)
    (jo, forgetting) = (open_tab("/forgot-password", browser: "jo"), checkpoint())
    jo.type("Email", typed)
    jo.click("Send a link")
    expect mailboxes(forgetting) == [mailbox]

    serving = checkpoint()
    olive.visit(case.path())
    olive.type("Holder's name", "Jo")
    olive.type("Holder's email", typed)
    olive.click("Serve the complaint")
    expect mailboxes(serving) == ["cora@example.com", mailbox]

    jo.visit("/")
    jo.type("Email", typed)
    jo.type("Password", "a-password")
    jo.click("Sign in")
    expect jo.is_visible("D2027-0001: you're the holder")
  })
}

// Other browsers left the domain as it was typed, as ADMIN_EMAIL still does.
test "an account that was saved with its domain as it was typed answers to both spellings" {
  play(() => {
    case = filed()
    case.give_to(case.olive)
    kill()
    start(["ADMIN_EMAIL=bo@müller.de"])
    typed = each("bo@müller.de", "bo@xn--mller-kva.de")
    case.olive.send(case.serving(typed))
    expect case.seen_by(signed_in_at(typed)).place is :holder
    expect case.olive.send(Server.warnings.list(case.id)).all(it => it is :holder_not_mailed)

    // A second account there would be a way round being disabled.
    since = checkpoint()
    anonymous().send(Server.account.join("Bo", typed, "a-password", none))
    code = code_mailed_to("bo@xn--mller-kva.de", since)
    expect anonymous().send(Server.account.join("Bo", typed, "a-password", code)) fails e
      and e.code == "taken"
  })
}

test "whoever was served or joined while Chromium rewrote müller.de gets in by typing that"
    with test_tabs {
  set_time_limit(3m)
  play(() => {
    (case, had_joined) = (filed(), each(true, false))
    case.give_to(case.olive)
    rewritten = "bo@xn--mller-kva.de"
    case.olive.send(case.serving(rewritten))
    wait(10s)
    _ = joined_at(if had_joined { rewritten } else { "bo@müller.de" }, rewritten)
    bo = in_chromium(open_tab("/", browser: "bo"))
    bo.type("Email", "bo@müller.de")
    bo.type("Password", "a-password")
    bo.click("Sign in")
    expect bo.is_visible("D2027-0001: you're the holder")
  })
}

test "a complaint isn't served on an address that can't be mailed" {
  play(() => {
    case = filed()
    case.give_to(case.olive)
    for email in ["nina@-example.com", "nina%voss@example.com", "nina!@example.com"] {
      expect case.olive.send(case.serving(email)) fails e and e.field == "email"
    }
  })
}

test "a holder gets the case, though their account has their address in other capitals" {
  play(() => {
    (case, eva) = (filed(), joined("éva"))
    case.give_to(case.olive)
    case.olive.send(case.serving("ÉVA@example.com"))
    expect case.seen_by(eva).place is :holder
  })
}

test "a holder gets the case, though they join afterward with their address in other capitals" {
  play(() => {
    case = filed()
    case.give_to(case.olive)
    case.olive.send(case.serving("Éva@example.com"))
    expect case.seen_by(joined("éva")).place is :holder
  })
}

const ways_to_write_eva: List<Text> = ["éva", "Éva", "e\u{301}va"]

test "a holder has every case that's served on them, whenever and however they get an account" {
  play(() => {
    first = filed()
    second_id = first.cora.send(Server.complaints.file(complaint_about("assam.example")))
    disputes = [copy first, Dispute { ..first, id: second_id }]
    for case in disputes { case.give_to(case.olive) }

    // The two services and the account each spell the address in their own way.
    (turn, served_before, is_invited) = (each(0..3), each(0..=2), each(false, true))
    serve = [0, 1].map(i => disputes[i].serving("{ways_to_write_eva[(turn + i) % 3]}@Example.COM"))
    name = ways_to_write_eva[(turn + 2) % 3]
    for call in serve[..served_before] { first.olive.send(call) }
    eva = if is_invited { invited(name).0 } else { joined(name) }
    for call in serve[served_before..] { first.olive.send(call) }

    expect eva.send(Server.docket.mine()).size == 2
    for case in disputes { eva.send(Server.complaints.respond(case.id, "It's mine.")) }
  })
}

test "serving again corrects how an address is spelled" {
  play(() => {
    case = filed()
    case.give_to(case.olive)
    for email in ["nikos@νίκοσ.gr", "nikos@νίκος.gr"] {
      case.olive.send(case.serving(email))
      expect case.seen_by(case.olive).holder?.email == email
    }
  })
}

test "what isn't an address gets no code and no invitation" {
  play(() => {
    (typed, olive) = (
      each("ann", "ann@", "ann@a b.de", "ann@a\u{fe6b}b.de", "a@{"ü".repeat(600)}.de"),
      officer("olive"),
    )
    expect anonymous().send(Server.account.join("Ann", typed, "a-password", none)) fails e
      and e.message == "That isn't a valid email address."
    expect olive.send(Server.people.invite("Ann", typed, :party)) fails e and e.kind is :invalid
  })
}

test "two accounts that were saved with two spellings of one address each answer to their own" {
  play(() => {
    _ = joined_at("bo@xn--mller-kva.de", "bo@xn--mller-kva.de")
    kill()
    start(["ADMIN_EMAIL=bo@müller.de"])
    for typed in ["bo@müller.de", "bo@xn--mller-kva.de"] {
      expect signed_in_at(typed).send(Server.account.me()).email == typed
    }
  })
}

fn served_on(email: Str) -> Case {
  complaint = Complaint {
    reference: "D2027-0001",
    domain: "tea.example",
    trademark: "TEA",
    remedy: :transfer,
    complainant: Person { name: "Cora", email: "cora@example.com" },
    filed_at: noon_on_march(1) - 24h,
  }

  Case {
    complaint,
    service: Service {
      holder: Person { name: "Cy", email: Address(email) },
      response_due: noon_on_march(3),
    },
  }
}

test "if a holder was served under both spellings, the officer is warned until they have each case" {
  play_on_old_data([], [served_on("cy@müller.de"), served_on("cy@xn--mller-kva.de")], () => {
    (cy, olive) = (joined_at("cy@müller.de", "cy@xn--mller-kva.de"), officer("olive"))
    expect cy.send(Server.docket.mine()).map(it => it.id) == ["0"]
    second = Dispute { id: "1", cora: olive, hal: cy, olive }
    second.give_to(olive)
    expect olive.send(Server.warnings.list("1")) == [:holder_not_joined]
    olive.send(second.serving("cy@xn--mller-kva.de"))
    wait(10s)
    expect olive.send(Server.warnings.list("1")).is_empty()
    expect cy.send(Server.docket.mine()).size == 2
  })
}

// Whether an account at the first address keeps anyone from joining at the second.
fn are_one_account(first: Str, second: Str) -> Bool {
  var tx = saved_state.fake_tx("", Moment.epoch())
  _ = members.add_account(edit tx, first, members.no_password(), database) catch _ { return false }
  tx.members.any_by_name(second) is not none
}

fn ways_to_write(letters: Str) -> List<Text> {
  cased: List<Text> = [Text(letters), unicode.upper(letters), unicode.lower(letters)]
  cased + cased.map(unicode.nfc) + cased.map(unicode.nfd) + cased.map(unicode.nfkc)
}

// A case's claims are only as good as this comparison. If it told apart two spellings of one
// account, a side could be shut out, and if it confused two accounts, a stranger could get in.
test "a case takes two addresses for one exactly when the accounts do" {
  set_time_limit(2m)

  // Latin, Greek and Cyrillic, and then the signs and ligatures that look like their letters.
  (from, to) = each((0x41, 0x530), (0x1e00, 0x2000), (0x2126, 0x212c), (0xfb00, 0xfb07))
  for code in from..to {
    letters = "{Char(u32(code))}é"
    first = "{letters}@example.com"
    if not server_account.is_email(first) { continue }
    others = ways_to_write(letters).map(spelling => "{spelling}@example.com")
    expect others.filter(it => are_same(first, it))
      == others.filter(it => are_one_account(first, it))
  }
}
