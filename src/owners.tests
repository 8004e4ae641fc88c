import test_tabs { css }
import server/scenarios { TestClient, anonymous, checkpoint, last_as_reply, wait }
import ../share/period { days }
import ./account { mailed_code, signed_in }
import ./main { play }
import ./people { invited }
import ./reset
import ./roles { Role }
import ./samples { add_busy_valley, add_valley, open_busy_valley, own_spots, spot_of, valley }
import ./surveys

with scenarios

fn owner_named(researcher: TestClient, survey_id: Str, name: Str) -> Owner {
  copy researcher.send(Server.owners.list(survey_id)).first_where(it => it.name == name) else never
}

test "only owners with something left to answer can be emailed, as the list says" {
  play(() => {
    admin = signed_in("admin")
    id = add_busy_valley(admin)
    listed = admin.send(Server.owners.list(id))
    expect listed.filter(it => it.may_ask).map(it => it.name) == ["Hugo", "Marta", "Elena"]
    for owner in listed {
      expect owner.may_ask != (admin.send(Server.owners.ask(id, owner.id)) fails _)
    }
  })
}

test "an owner is emailed at most once a day, and not once the survey is over" {
  play(() => {
    admin = signed_in("admin")
    id = add_busy_valley(admin)
    soon = Survey { ..valley(), period: days("03-01", "03-02") }
    _ = admin.send(Server.surveys.update(id, calls.Edit.of(valley(), soon)))
    asking = Server.owners.ask(id, owner_named(admin, id, "Hugo").id)
    admin.send(asking)
    wait(23h)
    expect admin.send(asking) fails e and e.message.contains("already been emailed")
    wait(1h)
    admin.send(asking)
    wait(25h)
    expect admin.send(asking) fails e and e.message == "Those dates have already passed."
  })
}

test "an owner whose account is disabled isn't emailed" {
  play(() => {
    admin = signed_in("admin")
    id = add_busy_valley(admin)
    hugo = owner_named(admin, id, "Hugo")
    admin.send(Server.people.set_disabled(hugo.id, true))
    expect admin.send(Server.owners.ask(id, hugo.id)) fails e and e.message.contains("disabled")
  })
}

test "an owner who hasn't signed in yet is sent a new invitation" {
  play(() => {
    admin = signed_in("admin")
    id = add_busy_valley(admin)
    wait(1m)
    since = checkpoint()
    admin.send(Server.owners.ask(id, owner_named(admin, id, "Marta").id))
    anonymous().send(Server.reset.set_password(mailed_code("Marta", since), "a-password"))
    expect own_spots(signed_in("Marta")).size == 2
  })
}

test "a researcher isn't offered to email an owner whom only an admin can invite again" {
  play(() => {
    (bo, _) = invited("bo", :researcher)
    signed_in("admin").send(Server.people.invite("Cy", "cy@example.com", :researcher))
    expect not owner_named(bo, add_valley(bo, [spot_of("Cy", 400)]), "Cy").may_ask
  })
}

test "whatever their roles, an email is offered exactly when it can be sent" {
  set_time_limit(2m)
  play(() => {
    ((sender, _), role) = (invited("bo", each(:researcher, :admin)), each(Role.all))
    if each(true, false) {
      _ = invited("cy", role)
    } else {
      signed_in("admin").send(Server.people.invite("cy", "cy@example.com", role))
    }

    id = add_valley(sender, [spot_of("cy", 400)])
    owner = owner_named(sender, id, "cy")
    expect owner.may_ask != (sender.send(Server.owners.ask(id, owner.id)) fails _)
  })
}

test "the table puts the owners who are needed first, and emails one once" with test_tabs {
  play(() => {
    tab = open_busy_valley()
    tab.click("Owners (6)")
    expect tab.texts(css("tbody b"))[..2] == ["Hugo", "Marta"]
    expect tab.texts(css("tbody tr:first-child td"))[1..4] == ["3", "3", "2"]
    expect tab.texts(css("tbody tr:nth-child(3) td"))[1..4] == ["2", "0", "0"]

    since = checkpoint()
    tab.set_network(:lost_reply(1))
    tab.click("Send email to Hugo")
    wait(1m)
    mails = since.outgoing_calls("MAIL hugo@example.com")
    expect mails.size == 1 and last_as_reply(mails).contains("https://app.example/land")
    expect not tab.is_visible("Send email to Hugo")
  })
}
