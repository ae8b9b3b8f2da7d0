// The long texts that people write, before they've sent them.
import test_tabs { css }
import server/scenarios { wait }
import ./account { sign_in_by_form }
import ./cast { appointed, served }
import ./main { play }

with scenarios, test_tabs

const writing = "My cat is Larkspur."

test "a look at the evidence or the history doesn't lose a response" {
  play(() => {
    case = served()
    var hal = case.hal.open_tab(case.path())
    hal.type("Your response", writing)
    match each("reload", "back", "close") {
      "reload" => {
        hal.click("Evidence")
        hal.reload()
      }
      "back" => {
        hal.click("History")
        hal.click("Cases")
        hal.back()
      }
      else => {
        hal.click("Evidence")
        hal.close()
        hal = case.hal.open_tab(case.path())
      }
    }

    hal.click("Statements")
    expect hal.value("Your response") == writing
  })
}

test "a day away doesn't lose a decision" {
  play(() => {
    (case, chen) = appointed()
    tab = chen.open_tab("/panel/{case.id}")
    tab.type("Your reasons", writing)
    tab.close()
    wait(25h)
    expect chen.open_tab("/panel/{case.id}").value("Your reasons") == writing
  })
}
