import test_tabs { css, open_tab }
import server/scenarios { anonymous, checkpoint, wait }
import ./account_helpers { joined, sign_in_by_form }
import ./main { play }

test "signing in takes the right password, which its owner can change" with scenarios, test_tabs {
  play(() => {
    (_, tab) = (joined("ann"), open_tab("/"))
    sign_in_by_form(tab, "ann", "a-wrong-one")
    expect tab.is_visible("Those details don't match an account.")
    sign_in_by_form(tab, "ann", "a-password")
    tab.visit("/account")
    tab.type("Current password", "a-password")
    tab.type("New password", "another-password")
    tab.click("Change password")
    expect tab.is_visible("Your password has been changed.")
  })
}

test "a visitor is told to ask for an invitation, and a call to join is refused"
    with scenarios, test_tabs {
  play(() => {
    (tab, since) = (open_tab("/"), checkpoint())
    expect tab.is_visible("New here? Ask your supervisor for an invitation.")
    expect tab.texts(css("button, a")) == ["Sign in", "Forgot your password?"]

    joining = Server.account.join("x", "x@example.com", "a-password", each(none, "", "k7qm-2x9d"))
    expect anonymous().send(joining) fails e
      and e.kind is :forbidden
      and e.message == "You need an invitation to join."
    wait(1m)
    expect since.outgoing_calls("MAIL x@example.com").is_empty()
    expect anonymous().send(Server.account.sign_in("x@example.com", "a-password")) fails _
  })
}
