// Scenes run the real main on a simulated network, disk and clock.
import test_tabs { BrowserTab, css, open_tab, role }
import server/rules
import server/scenarios
import server/store
import ./cast { five, join_by_form, joined, sign_in_by_form }  // `joined` is for stet eval.
import ./records { Case, Panelist, Statement }

// Starts the server and runs a scene. Put any settings that the server needs here, as in "LIMIT=5".
pub fn play(scene: fn()) { play_with(main, scene) }

fn play_with(program: concurrent fn() -> u8, scene: fn()) {
  settings: [Str] = [
    "ADMIN_EMAIL=admin@example.com",
    "ADMIN_PASSWORD=a-password",
    "SMTP={scenarios.mail_relay_address("smtp")}",
    "MAIL_FROM=app@example.com",
    "SITE_URL=https://app.example",
  ]

  scenarios.run(program, settings: settings, scene)
}

// A store with no rules, which can save rows as an earlier release might have.
type OldState {
  panelists: store.Table<Text, Panelist> = store.Table(),
  cases: store.Table<Text, Case> = store.Table(),
  grounds: store.Table<Text, Statement> = store.Table(),
}

OldState is store.Tables

OldState is saved_state.Stored {
  fn rules(_before: OldState, _after: OldState, edit _tx: saved_state.Tx) {}
}

// Runs a scene on a desk that had already saved these. The ids of each are "0", "1" and so on.
pub fn play_on_old_data(roster: [Panelist], cases: [Case], scene: fn()) {
  play_with(() => {
    earlier = saved_state.Database<OldState>.new()
    with saved_state.Store = earlier.open() {
      earlier.change(rules.no_caller(), (db, _) => {
        for i, panelist in roster { db.panelists.insert("{i}", panelist) }
        for i, case in cases {
          db.cases.insert("{i}", case)
          db.grounds.insert("{i}", "It's ours.")
        }
      })

      earlier.close()
    }

    main()
  }, scene)
}

fn sign_out(tab: BrowserTab) {
  tab.click("Account menu")
  tab.click("Sign out")
}

// The next person in README.md's example signs in or joins, and opens the case.
fn open_case_as(tab: BrowserTab, name: Str, is_new: Bool = false) {
  sign_out(tab)
  if is_new { join_by_form(tab, name) } else { sign_in_by_form(tab, name, "a-password") }
  tab.click("larkspur-tea.shop")
}

test "README.md's example names Chen and then Ben, and ends with a decided case"
    with scenarios, test_tabs {
  set_time_limit(2m)
  play(() => {
    tab = open_tab("/")
    join_by_form(tab, "Cora")
    tab.click("File a complaint")
    tab.type("Domain name", "larkspur-tea.shop")
    tab.type("Trademark", "LARKSPUR")
    tab.type("Grounds", "It's ours.")
    tab.click("File the complaint")

    sign_out(tab)
    sign_in_by_form(tab, "admin", "a-password")
    tab.click("Panelists")
    for name in five {
      tab.click("Add a panelist")
      tab.type(role(:field, "Name"), name)
      if name == "Ben" { tab.type(role(:field, "Email"), "ben@example.com") }
      tab.click("Save")
    }

    for target in ["Cases", "larkspur-tea.shop", "Take this case"] { tab.click(target) }
    tab.type("Holder's name", "Hal")
    tab.type("Holder's email", "hal@example.com")
    tab.click("Serve the complaint")

    open_case_as(tab, "Hal", is_new: true)
    tab.type("Your response", "It's mine.")
    for target in ["Send the response", "Send it"] { tab.click(target) }

    open_case_as(tab, "admin")
    tab.click("Choose the five")
    for name in five { tab.click("Add {name}") }
    for target in ["Send the offer", "Send it"] { tab.click(target) }

    open_case_as(tab, "cora")
    for target in ["Strike Dara", "Move Chen up", "Move Chen up", "Send my list"] {
      tab.click(target)
    }

    expect tab.texts(css(".ranked strong")) == ["Chen", "Amara", "Ben", "Elif"]
    open_case_as(tab, "hal")
    for target in ["Strike Amara", "Move Elif up"] { tab.click(target) }
    expect tab.texts(css(".ranked strong")) == ["Ben", "Chen", "Elif", "Dara"]
    for target in ["Send my list", "Send it"] { tab.click(target) }

    open_case_as(tab, "admin")
    expect tab.texts(css(".featured strong")) == ["Chen"]
    for target in ["Confirm the appointment", "Appoint", "Record a withdrawal"] {
      tab.click(target)
    }

    tab.type("Reason", "Is unwell.")
    tab.click("Record it")
    expect tab.texts(css(".featured strong")) == ["Ben"]
    for target in ["Ask them", "Ask"] { tab.click(target) }

    open_case_as(tab, "Ben", is_new: true)
    for target in ["I declare that I'm independent of both sides", "Accept"] { tab.click(target) }
    open_case_as(tab, "admin")
    for target in ["Confirm the appointment", "Appoint"] { tab.click(target) }

    open_case_as(tab, "ben")
    tab.click("The name is to be transferred")
    tab.type("Your reasons", "It's theirs.")
    for target in ["Send the decision", "Send it"] { tab.click(target) }
    for side in ["cora", "hal"] {
      open_case_as(tab, side)
      expect tab.texts(css(".step :is(h2, .written), .featured strong"))
        == ["The name is to be transferred", "It's theirs.", "Ben"]
    }
  })
}
