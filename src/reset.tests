import test_tabs { open_tab }
import server/scenarios { anonymous, checkpoint }
import ./account
import ./helpers/accounts { joined, mailed_code, sign_in_by_form }
import ./main { play }

test "a mailed link replaces a forgotten password, and works once" with scenarios, test_tabs {
  play(() => {
    (old_session, tab, since) = (joined("ann"), open_tab("/"), checkpoint())
    tab.click("Forgot your password?")
    tab.type("Email", "ann@example.com")
    tab.click("Send a link")
    code = mailed_code("ann", since)

    tab.visit("/reset#{code}")
    tab.type("Password", "another-password")
    tab.click("Set password")
    tab.click("Sign in with it")
    sign_in_by_form(tab, "ann", "another-password")
    expect tab.is_visible("Your account")
    expect old_session.send(Server.account.my_name()) fails e and e.kind is :signed_out
    expect anonymous().send(Server.reset.set_password(code, "a-third-password")) fails _
  })
}

test "a link still works after its reader has switched to Spanish" with scenarios, test_tabs {
  play(() => {
    (_, since) = (joined("ann"), checkpoint())
    anonymous().send(Server.reset.send_link("ann@example.com"))
    tab = open_tab("/reset#{mailed_code("ann", since)}")
    tab.click("Español")
    tab.type("Contraseña", "another-password")
    tab.click("Guardar contraseña")
    expect tab.is_visible("Se guardó su contraseña.")
  })
}
