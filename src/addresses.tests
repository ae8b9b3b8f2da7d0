// An address whose domain isn't in ASCII has a second spelling, which begins with xn--, and may
// look like an address at another domain.
import test_tabs { BrowserTab, css, open_tab, role }
import server/scenarios { Checkpoint, TestClient, anonymous, as_user, checkpoint, wait }
import ./account { code_mailed_to }
import ./cast { filed, officer }
import ./main { play }
import ./roster

with scenarios

// Only Chromium rewrites what's typed in a field. Asking for the layout moves a test there.
fn in_chromium(take tab: BrowserTab) -> BrowserTab {
  expect tab.bounding_box(css("body")).width > 0.0
  tab
}

// `mailbox` is where the code is expected.
fn joined_at(typed: Str, mailbox: Str) -> TestClient {
  since = checkpoint()
  anonymous().send(Server.account.join("Ann", typed, "a-password", none))
  joining = Server.account.join("Ann", typed, "a-password", code_mailed_to(mailbox, since))
  as_user(mailbox).with_login(anonymous().post_call(joining))
}

// Where mail has gone, once the queue has had time to empty.
fn mailboxes(since: Checkpoint) -> List<Text> {
  wait(10s)
  since.outgoing_calls("MAIL").map(call => Text(call.text.words().list()[1])).sorted()
}

test "a complaint is served on the address that was typed, and its holder gets in by typing that"
    with test_tabs {
  set_time_limit(3m)
  play(() => {
    (case, stranger) = (filed(), joined_at("ann@strasse.de", "ann@strasse.de"))
    case.give_to(case.olive)
    olive = in_chromium(case.olive.open_tab(case.path()))
    wait(10s)
    serving = checkpoint()
    olive.type("Holder's name", "Ann Voss")
    olive.type("Holder's email", "ann@straße.de")
    olive.click("Serve the complaint")
    expect mailboxes(serving) == ["ann@xn--strae-oqa.de", "cora@example.com"]
    expect olive.is_visible("ann@straße.de")
    expect case.seen_by(stranger) fails e and e.kind is :not_found

    (ann, joining) = (open_tab("/", browser: "ann"), checkpoint())
    ann.click("Create an account")
    ann.type("Email", "ann@straße.de")
    ann.type("Name", "Ann")
    ann.type("Password", "ann's password")
    ann.click("Join")
    ann.type("Code", code_mailed_to("ann@xn--strae-oqa.de", joining))
    ann.click("Join")
    ann.click("Account menu")
    ann.click("Sign out")
    ann.type("Email", "ann@straße.de")
    ann.type("Password", "ann's password")
    ann.click("Sign in")
    expect ann.is_visible("D2027-0001: you're the holder")
  })
}

test "a panelist is saved with the address that was typed" with test_tabs {
  set_time_limit(3m)
  play(() => {
    olive = officer("olive")
    tab = in_chromium(olive.open_tab("/panelists"))
    tab.click("Add a panelist")
    tab.type(role(:field, "Name"), "Jo")
    tab.type(role(:field, "Email"), "jo@straße.de")
    tab.click("Save")
    expect olive.send(Server.roster.list()).map(it => it.email) == [some("jo@straße.de")]
  })
}
