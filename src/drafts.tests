// The long texts that people write, before they've sent them.
import test_tabs { BrowserTab, css, TabStorageArea }
import server/scenarios { TestClient, wait }
import ./account { joined, sign_in_by_form }
import ./cast { appointed, served }
import ./main { play }

with scenarios, test_tabs

const writing = "My cat is Larkspur."

test "a look at the evidence or the history doesn't lose a response" {
  play(() => {
    case = served()
    var hal = case.hal.open_tab(case.path())
    hal.type("Your response", writing)
    match each("reload", "back", "close") {
      "reload" => {
        hal.click("Evidence")
        hal.reload()
      }
      "back" => {
        hal.click("History")
        hal.click("Cases")
        hal.back()
      }
      else => {
        hal.click("Evidence")
        hal.close()
        hal = case.hal.open_tab(case.path())
      }
    }

    hal.click("Statements")
    expect hal.value("Your response") == writing
  })
}

test "a day away doesn't lose a decision" {
  play(() => {
    (case, chen) = appointed()
    tab = chen.open_tab("/panel/{case.id}")
    tab.type("Your reasons", writing)
    tab.close()
    wait(25h)
    expect chen.open_tab("/panel/{case.id}").value("Your reasons") == writing
  })
}

type Paper = grounds | response | decision

// Someone who has a paper to write, and where they write it.
data Writer { name: Text, client: TestClient, path: Text, field: Text }

fn writer_of(paper: Paper) -> Writer {
  match paper {
    :grounds => Writer { name: "cora", client: joined("cora"), path: "/file", field: "Grounds" }
    :response => {
      case = served()
      Writer { name: "hal", client: case.hal, path: case.path(), field: "Your response" }
    }
    :decision => {
      (case, chen) = appointed()
      Writer { name: "chen", client: chen, path: "/panel/{case.id}", field: "Your reasons" }
    }
  }
}

type Hours = Int where 0 <= it <= 96
type Detour = evidence | history | reload | leave_and_go_back | close_for(Hours) | hide_for(Hours)
type Detours = List<Detour> where 1 <= it.size <= 3
type Sittings = List<Detours> where 1 <= it.size <= 2

fn Writer.make(self, edit tab: BrowserTab, detour: Detour) {
  match detour {
    :evidence => if tab.is_visible("Statements") { tab.click("Evidence") }
    :history => if tab.is_visible("Statements") { tab.click("History") }
    :reload => tab.reload()
    :leave_and_go_back => {
      tab.click("Cases")
      tab.back()
    }
    :close_for(hours) => {
      tab.close()
      wait(1h * hours)
      tab = @client.open_tab(@path)
    }
    :hide_for(hours) => {
      tab.hide()
      wait(1h * hours)
      tab.show()
      tab.reload()
    }
  }
}

test "whatever someone does between sittings, their unsent paper is there" (sittings: Sittings) {
  set_time_limit(5m)
  play(() => {
    writer = writer_of(each(Paper.all))
    var tab = writer.client.open_tab(writer.path)
    for i, detours in sittings {
      text = "{writing}\nThat was sitting {i}."
      tab.type(writer.field, text)
      for detour in detours { writer.make(edit tab, detour) }
      if tab.is_visible("Statements") { tab.click("Statements") }
      expect tab.value(writer.field) == text
    }
  })
}

fn has_stored(tab: BrowserTab, text: Str) -> Bool {
  TabStorageArea.all.any(
    area => tab.stored_keys(area).any(key => tab.stored(area, key)?.contains(text) == true)
  )
}

const how_long = "Until you send this, it's kept in this browser, for 30 days from when you signed in. It's erased sooner if you sign out, are signed out or someone else signs in here."

test "the empty field says that signing out erases a paper, and the next person can't read it" {
  play(() => {
    writer = writer_of(each(Paper.all))
    _ = joined("sam")
    tab = writer.client.open_tab(writer.path)
    expect tab.value(writer.field) == "" and tab.has_text(css("form"), how_long)
    tab.type(writer.field, writing)
    wait(5s)
    expect has_stored(tab, writing)
    tab.click("Account menu")
    tab.click("Sign out")
    expect not has_stored(tab, writing)

    sign_in_by_form(tab, "sam", "a-password")
    for path in [copy writer.path, "/file"] {
      tab.visit(path)
      expect not tab.screen().contains(writing)
    }

    expect tab.value("Grounds") == ""
  })
}
