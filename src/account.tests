import test_tabs { open_tab }
import server/scenarios { anonymous, checkpoint }
import ./cast { join_by_form, joined, mailed_code, sign_in_by_form, signed_in }
import ./main { play }

test "signing in takes the right password, which its owner can change" with scenarios, test_tabs {
  play(() => {
    (_, tab) = (joined("ann"), open_tab("/"))
    sign_in_by_form(tab, "ann", "a-wrong-one")
    expect tab.is_visible("Those details don't match an account.")
    sign_in_by_form(tab, "ann", "a-password")
    tab.visit("/account")
    tab.type("Current password", "a-password")
    tab.type("New password", "another-password")
    tab.click("Change password")
    expect tab.is_visible("Your password has been changed.")
  })
}

test "nobody joins without the code that was mailed to their address" with scenarios {
  play(() => {
    since = checkpoint()
    anonymous().send(Server.account.join("ann", "ann@example.com", "a-password", none))
    joining = Server.account.join("bo", "bo@example.com", "a-password", mailed_code("ann", since))
    expect anonymous().post_call(joining).contains("That code is wrong")
    expect anonymous().send(Server.account.sign_in("bo@example.com", "a-password")) fails _
  })
}

test "signing out clears every tab" with scenarios, test_tabs {
  play(() => {
    tab = open_tab("/")
    join_by_form(tab, "ann")
    expect tab.is_visible("Your cases")
    other = open_tab("/")
    other.click("Account menu")
    other.click("Sign out")
    expect tab.is_visible("Sign in") and not tab.is_visible("Your cases")
  })
}

test "the first admin can give the name that parties will see" with scenarios, test_tabs {
  play(() => {
    admin = signed_in("admin")
    tab = admin.open_tab("/account")
    tab.type("Your name", "Ada Lind")
    tab.click("Save your name")
    expect admin.send(Server.account.me()).name == "Ada Lind"
  })
}
