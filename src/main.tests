// Scenes run the real main on a simulated network, disk and clock.
import server/rules
import server/scenarios
import server/store
import ./cast { joined }  // so that stet eval has it
import ./records { Case, Panelist, Statement }

// Starts the server and runs a scene. Put any settings that the server needs here, as in "LIMIT=5".
pub fn play(scene: fn()) { play_with(main, scene) }

fn play_with(program: concurrent fn() -> u8, scene: fn()) {
  settings: [Str] = [
    "ADMIN_EMAIL=admin@example.com",
    "ADMIN_PASSWORD=a-password",
    "SMTP={scenarios.mail_relay_address("smtp")}",
    "MAIL_FROM=app@example.com",
    "SITE_URL=https://app.example",
  ]

  scenarios.run(program, settings: settings, scene)
}

// A store with no rules, which can save rows as an earlier release might have.
type OldState {
  panelists: store.Table<Text, Panelist> = store.Table(),
  cases: store.Table<Text, Case> = store.Table(),
  grounds: store.Table<Text, Statement> = store.Table(),
}

OldState is store.Tables

OldState is saved_state.Stored {
  fn rules(_before: OldState, _after: OldState, edit _tx: saved_state.Tx) {}
}

// Runs a scene on a desk that had already saved these. The ids of each are "0", "1" and so on.
pub fn play_on_old_data(roster: [Panelist], cases: [Case], scene: fn()) {
  play_with(() => {
    earlier = saved_state.Database<OldState>.new()
    with saved_state.Store = earlier.open() {
      earlier.change(rules.no_caller(), (db, _) => {
        for i, panelist in roster { db.panelists.insert("{i}", panelist) }
        for i, case in cases {
          db.cases.insert("{i}", case)
          db.grounds.insert("{i}", "It's ours.")
        }
      })

      earlier.close()
    }

    main()
  }, scene)
}
