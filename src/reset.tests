import test_tabs { open_tab }
import server/scenarios { anonymous, checkpoint, wait }
import ./account { email_of, joined, mailed_code, sign_in_by_form, signed_in }
import ./main { play }
import ./people

test "a mailed link replaces a forgotten password, and works once" with scenarios, test_tabs {
  play(() => {
    (old_session, tab, since) = (joined("ann"), open_tab("/"), checkpoint())
    tab.click("Forgot your password?")
    tab.type("Email", "ann@example.com")
    tab.click("Send a link")
    code = mailed_code("ann", since)

    tab.visit("/reset#{code}")
    tab.type("Password", "another-password")
    tab.click("Set password")
    tab.click("Sign in with it")
    sign_in_by_form(tab, "ann", "another-password")
    expect tab.is_visible("Sign out")
    expect old_session.send(Server.account.my_name()) fails e and e.kind is :signed_out
    expect anonymous().send(Server.reset.set_password(code, "a-third-password")) fails _
  })
}

test "a link is worded as an invitation until that has been accepted" with scenarios {
  play(() => {
    (admin, _, since) = (signed_in("admin"), joined("ann"), checkpoint())
    admin.send(Server.people.invite("Di", "di@example.com", :landowner))
    wait(1h)
    for name in ["ann", "di"] { anonymous().send(Server.reset.send_link(email_of(name))) }
    wait(1m)

    [reset] = since.outgoing_calls("MAIL ann@") else never
    expect reset.header("subject").ends_with("Reset your password")
      and reset.contains("within an hour")
    invitations = since.outgoing_calls("MAIL di@")
    expect invitations.size == 2 and invitations.all(it => it.contains("within a week"))
    expect invitations.all(it => it.header("subject").ends_with("for an earthquake survey"))
  })
}
