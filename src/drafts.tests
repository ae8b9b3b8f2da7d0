// The long texts that people write, before they've sent them.
import test_tabs { BrowserTab, css, TabStorageArea }
import server/scenarios { TestClient, becomes_true, wait }
import ./cast { appointed, id_of, joined, served, sign_in_by_form }
import ./main { play }
import ./people

with scenarios, test_tabs

const writing = "My cat is Larkspur."

test "a look at the evidence or the history doesn't lose a response" {
  play(() => {
    case = served()
    var hal = case.hal.open_tab(case.path())
    hal.type("Your response", writing)
    match each("reload", "back", "close") {
      "reload" => {
        hal.click("Evidence")
        hal.reload()
      }
      "back" => {
        hal.click("History")
        hal.click("Cases")
        hal.back()
      }
      else => {
        hal.click("Evidence")
        hal.close()
        hal = case.hal.open_tab(case.path())
      }
    }

    hal.click("Statements")
    expect hal.value("Your response") == writing
  })
}

test "a day away doesn't lose a decision" {
  play(() => {
    (case, chen) = appointed()
    tab = chen.open_tab("/panel/{case.id}")
    tab.type("Your reasons", writing)
    tab.close()
    wait(25h)
    expect chen.open_tab("/panel/{case.id}").value("Your reasons") == writing
  })
}

type Paper = grounds | response | decision

// Someone who has a paper to write, and where they write it.
data Writer { name: Text, client: TestClient, path: Text, field: Text }

fn writer_of(paper: Paper) -> Writer {
  match paper {
    :grounds => Writer { name: "cora", client: joined("cora"), path: "/file", field: "Grounds" }
    :response => {
      case = served()
      Writer { name: "hal", client: case.hal, path: case.path(), field: "Your response" }
    }
    :decision => {
      (case, chen) = appointed()
      Writer { name: "chen", client: chen, path: "/panel/{case.id}", field: "Your reasons" }
    }
  }
}

type Hours = Int where 0 <= it <= 96
type Detour = evidence | history | reload | leave_and_go_back | close_for(Hours) | hide_for(Hours)
type Detours = List<Detour> where 1 <= it.size <= 3
type Sittings = List<Detours> where 1 <= it.size <= 2

fn Writer.make(self, edit tab: BrowserTab, detour: Detour) {
  match detour {
    :evidence => if tab.is_visible("Statements") { tab.click("Evidence") }
    :history => if tab.is_visible("Statements") { tab.click("History") }
    :reload => tab.reload()
    :leave_and_go_back => {
      tab.click("Cases")
      tab.back()
    }
    :close_for(hours) => {
      tab.close()
      wait(1h * hours)
      tab = @client.open_tab(@path)
    }
    :hide_for(hours) => {
      tab.hide()
      wait(1h * hours)
      tab.show()
      tab.reload()
    }
  }
}

test "whatever someone does between sittings, their unsent paper is there" (sittings: Sittings) {
  set_time_limit(5m)
  play(() => {
    writer = writer_of(each(Paper.all))
    var tab = writer.client.open_tab(writer.path)
    for i, detours in sittings {
      text = "{writing}\nThat was sitting {i}."
      tab.type(writer.field, text)
      for detour in detours { writer.make(edit tab, detour) }
      if tab.is_visible("Statements") { tab.click("Statements") }
      expect tab.value(writer.field) == text
    }
  })
}

fn has_stored(tab: BrowserTab, text: Str) -> Bool {
  TabStorageArea.all.any(
    area => tab.stored_keys(area).any(key => tab.stored(area, key)?.contains(text) == true)
  )
}

const how_long = "Until you send this, it's kept in this browser, for 30 days from when you signed in. It's erased sooner if you sign out or are signed out, someone else signs in here, or the browser's data is cleared."

test "the empty field says that signing out erases a paper, and the next person can't read it" {
  play(() => {
    writer = writer_of(each(Paper.all))
    _ = joined("sam")
    tab = writer.client.open_tab(writer.path)
    expect tab.value(writer.field) == "" and tab.has_text(css("form"), how_long)
    tab.type(writer.field, writing)
    wait(5s)
    expect has_stored(tab, writing)
    tab.click("Account menu")
    tab.click("Sign out")
    expect not has_stored(tab, writing)

    sign_in_by_form(tab, "sam", "a-password")
    for path in [copy writer.path, "/file"] {
      tab.visit(path)
      expect not tab.screen().contains(writing)
    }

    expect tab.value("Grounds") == ""
  })
}

test "a paper lasts as long as the field says, and a session that has ended leaves nothing" {
  play(() => {
    writer = writer_of(each(Paper.all))
    var tab = writer.client.open_tab(writer.path)
    tab.type(writer.field, writing)
    tab.close()

    // Chen signed in a day before he was appointed.
    wait(24h * 28)
    tab = writer.client.open_tab(writer.path)
    expect tab.value(writer.field) == writing
    tab.close()
    wait(24h * 3)
    tab = writer.client.open_tab(writer.path)
    expect tab.is_visible("Sign in") and not has_stored(tab, writing)
  })
}

test "a paper is kept until it has been sent, and no longer" {
  play(() => {
    paper = each(Paper.all)
    writer = writer_of(paper)
    tab = writer.client.open_tab(writer.path)
    tab.type(writer.field, writing)
    if paper is :grounds {
      tab.type("Domain name", "tea.example")
      tab.type("Trademark", "TEA")
      tab.click("Cancel the name")
      tab.reload()
      tab.click("File the complaint")
      expect tab.is_visible("Cancellation of the name")
    } else {
      if paper is :decision { tab.click("The complaint is denied") }
      tab.click("Send the {paper.name}")
      tab.click("Cancel")
      tab.reload()
      tab.click("Send the {paper.name}")
      tab.click("Send it")
    }

    wait(5s)
    expect tab.texts(css(".written")).has(writing) and not has_stored(tab, writing)
  })
}

test "a paper can still be copied once its case has been closed" {
  play(() => {
    case = served()
    hal = case.hal.open_tab(case.path())
    hal.type("Your response", writing)
    hal.close()
    case.olive.send(case.closing(:settled))
    tab = case.hal.open_tab(case.path())
    expect not tab.is_visible("Send the response") and tab.screen().contains(writing)
  })
}

test "Cancel erases a complaint, as its form says" {
  play(() => {
    tab = joined("cora").open_tab("/file")
    expect tab.has_text(css("form"), "{how_long} Cancel erases it too.")
    tab.type("Grounds", writing)
    tab.click("Cancel")
    tab.click("File a complaint")
    expect tab.value("Grounds") == "" and tab.value("Trademark owner") == "cora"
  })
}

test "the longest response is kept, and goes when someone else signs in over an ended session" {
  set_time_limit(2m)
  play(() => {
    (case, _) = (served(), joined("sam"))
    tab = case.hal.open_tab(case.path())
    longest = "\u{20BB7}".repeat(40_000 - writing.size) + writing
    tab.paste("Your response", longest)
    tab.reload()
    expect tab.value("Your response") == longest

    case.olive.send(Server.people.set_disabled(id_of(case.olive, "hal"), true))
    expect becomes_true(1m, () => tab.is_visible("Your session has ended."))
    expect not tab.screen().contains(writing)
    sign_in_by_form(tab, "sam", "a-password")
    expect tab.is_visible("Account menu")
    expect not tab.screen().contains(writing) and not has_stored(tab, writing)
  })
}
