import test_tabs { open_tab }
import server/scenarios { anonymous, checkpoint, wait }
import ./helpers/accounts { joined, sign_in_by_form }
import ./main { play }

test "signing in takes the right password, which its owner can change" with scenarios, test_tabs {
  play(() => {
    (_, tab) = (joined("ann"), open_tab("/"))
    sign_in_by_form(tab, "ann", "a-wrong-one")
    expect tab.is_visible("Those details don't match an account.")
    sign_in_by_form(tab, "ann", "a-password")
    tab.visit("/account")
    tab.type("Current password", "a-password")
    tab.type("New password", "another-password")
    tab.click("Change password")
    expect tab.is_visible("Your password has been changed.")
  })
}

test "a visitor is told to ask for an invitation, and a direct call to join is refused"
    with scenarios, test_tabs {
  play(() => {
    (tab, since) = (open_tab("/"), checkpoint())
    expect tab.is_visible("New here? Ask the postmaster to invite you.")
    expect not tab.screen().contains("Create an account")

    code: Text? = each(none, some("123456"))
    reply = anonymous().post_call(Server.account.join("Zed", "zed@example.com", "a-password", code))
    expect reply.status() == 403 and reply.contains("You need an invitation to join.")
    wait(1h)
    expect since.outgoing_calls("MAIL").is_empty()
    expect anonymous().send(Server.account.sign_in("zed@example.com", "a-password")) fails _
  })
}
