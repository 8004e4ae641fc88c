// Scenes get their users from `joined` and `signed_in`, and from people.tests.
import test_tabs { BrowserTab, css, open_blank_tab, open_tab }
import server/scenarios {
  Checkpoint, Reply, TestClient, anonymous, as_user, becomes_true, checkpoint, last_as_reply, wait,
}
import ./main { play }

// `Server.FILE.NAME(…)` makes the call that the page would. A client's `send` sends it and returns
// the result, or fails as it would on the page. `post_call` returns the whole reply.
pub fn joined(name: Str) -> TestClient {
  since = checkpoint()
  _ = post_join(name, none)
  as_user(name).with_login(post_join(name, mailed_code(name, since)))
}

pub fn email_of(name: Str) -> Text { "{name.lower_ascii()}@example.com" }

fn post_join(name: Str, code: Text?) -> Reply {
  anonymous().post_call(Server.account.join(name, email_of(name), "a-password", code))
}

// Returns the code in the newest mail to them, which starts with it or has a link that ends in it.
pub fn mailed_code(name: Str, since: Checkpoint) -> Text {
  to_them: Text = "MAIL {email_of(name)}"
  expect becomes_true(20s, () => not since.outgoing_calls(to_them).is_empty())
  body = copy last_as_reply(since.outgoing_calls(to_them)).body
  Text((body.cut('#').1 else body).lines()[0])
}

// The settings in `play` add an admin, who is `signed_in("admin")`.
pub fn signed_in(name: Str) -> TestClient {
  signing_in = Server.account.sign_in("{name}@example.com", "a-password")
  as_user(name).with_login(anonymous().post_call(signing_in))
}

pub fn sign_in_by_form(tab: BrowserTab, name: Str, password: Str) {
  tab.type("Email", "{name}@example.com")
  tab.type("Password", password)
  tab.click("Sign in")
}

// Signs in from a browser that's set to this kind of Spanish, such as "es-CL".
pub fn tab_in(language: Str, name: Str) -> BrowserTab {
  tab = open_blank_tab(browser: name)
  tab.set_language(language)
  tab.set_time_zone("America/Santiago")
  tab.visit("/")
  tab.type("Correo", email_of(name))
  tab.type("Contraseña", "a-password")
  tab.click("Ingresar")
  tab
}

test "signing in takes the right password, which its owner can change" with scenarios, test_tabs {
  play(() => {
    (_, tab) = (joined("ann"), open_tab("/"))
    sign_in_by_form(tab, "ann", "a-wrong-one")
    expect tab.is_visible("Those details don't match an account.")
    sign_in_by_form(tab, "ann", "a-password")
    tab.visit("/account")
    tab.type("Current password", "a-password")
    tab.type("New password", "another-password")
    tab.click("Change password")
    expect tab.is_visible("Your password has been changed.")
  })
}

test "anyone can join from the sign-in form, as a landowner" with scenarios, test_tabs {
  play(() => {
    (tab, since) = (open_tab("/"), checkpoint())
    tab.click("Create an account")
    tab.type("Email", "di@example.com")
    tab.type("Name", "Di")
    tab.type("Password", "a-password")
    tab.click("Join")
    tab.type("Code", mailed_code("Di", since))
    tab.click("Join")
    expect tab.has_text(css("main"), "Nobody has asked about your land yet.")
  })
}

test "nobody joins without the code that was mailed to their address" with scenarios {
  play(() => {
    since = checkpoint()
    _ = post_join("ann", none)
    expect post_join("bo", mailed_code("ann", since)).contains("That code is wrong")
    expect anonymous().send(Server.account.sign_in("bo@example.com", "a-password")) fails _
  })
}

test "someone who asks to join is mailed a code, and what to do with it in both languages"
    with scenarios {
  play(() => {
    since = checkpoint()
    _ = post_join("Di", none)
    wait(10m)
    [sent] = since.outgoing_calls("MAIL") else never
    expect sent.header("from") == "app@example.com" and sent.header("to") == "di@example.com"
    expect sent.header("subject") == "Su código / Your code to join"
    lines = last_as_reply(since.outgoing_calls("MAIL")).body.lines()
    expect lines[1..] == [
      "",
      "Ingrese este código dentro de una hora.",
      "Enter that code within an hour.",
      "",
      "Si no esperaba este correo, ignórelo.",
      "If you didn't expect it, ignore it.",
    ]
    _ = post_join("Di", Text(lines[0]))
    expect signed_in("Di").send(Server.account.my_name()) == "Di"
  })
}
