import tasks
import test_tabs { css }
import server/scenarios { anonymous, checkpoint }
import ./account { joined, mailed_code, signed_in }
import ./main { play }
import ./reset
import ./samples { add_valley, all_april, answering, spot_of, spots_in }

with scenarios

test "spots are listed in order along the line, and only in their own survey" {
  play(() => {
    admin = signed_in("admin")
    id = add_valley(admin, [spot_of("bo", 3_000), spot_of("ann", 0), spot_of("bo", 900)])
    _ = add_valley(admin, [spot_of("cy", 900)])
    expect spots_in(admin, id).map(it => "{it.distance} {it.owner_name}")
      == ["0 ann", "900 bo", "3000 bo"]
  })
}

test "a new owner is invited, and one who has an account is found however their email is typed" {
  play(() => {
    (admin, _, since) = (signed_in("admin"), joined("bo"), checkpoint())
    shouted = SpotDetails {
      ..spot_of("Robert", 900),
      owner_email: each(" BO@Example.com ", "bo@example.com\u{a0}"),
    }

    id = add_valley(admin, [spot_of("ann", 400), shouted])
    expect spots_in(admin, id).map(it => it.owner_name) == ["ann", "bo"]
    anonymous().send(Server.reset.set_password(mailed_code("ann", since), "a-password"))
    expect not signed_in("ann").send(Server.account.is_researcher())
  })
}

test "someone who has an account can be listed, even with an ñ in their address" {
  play(() => {
    (admin, owner_email) = (signed_in("admin"), each("rosa@viña.example", "muñoz@example.com"))
    admin.send(Server.people.invite("Rosa", owner_email, :landowner))
    id = add_valley(admin, [SpotDetails { distance: 400, place: "Vineyard", owner_email }])
    expect spots_in(admin, id)[0].owner_name == "Rosa"
  })
}

test "a spot that can't be added is explained, and nobody is invited for it" {
  play(() => {
    admin = signed_in("admin")
    id = add_valley(admin, [spot_of("ann", 400)])
    (details, reason) = each(
      (spot_of("bo", 400), "Two spots can't both be at 400 m."),
      (spot_of("bo", 3_001), "3001 m is past the end of the line, which is 3000 m long."),
      (
        SpotDetails { ..spot_of("bo", 5), owner_name: none },
        "bo@example.com is new here, so give their name too.",
      ),
      (SpotDetails { ..spot_of("bo", 5), owner_email: "bo" }, "“bo” isn't an email address."),

      // Unlike a paste, the form reports the distance before the address.
      (
        SpotDetails { ..spot_of("bo", 400), owner_email: "bo" },
        "Two spots can't both be at 400 m.",
      ),
    )
    expect admin.send(Server.spots.add(id, details)) fails e and e.message == reason
    expect admin.send(Server.people.list()).size == 2
  })
}

test "of several spots that are added at one distance at the same time, just one is saved" {
  play(() => {
    admin = signed_in("admin")
    id = add_valley(admin, [])
    replies =
      tasks.map_index(4, i => admin.post_call(Server.spots.add(id, spot_of("owner{i}", 400))))
    expect replies.count(reply => reply.status() == 200) == 1
    expect spots_in(admin, id).size == 1
  })
}

test "a spot isn't changed or removed from a screen that's behind" {
  play(() => {
    admin = signed_in("admin")
    id = add_valley(admin, [spot_of("ann", 400)])
    stale = Seen.of(spots_in(admin, id)[0])
    admin.send(Server.spots.change(stale, spot_of("ann", 450)))
    expect admin.send(Server.spots.change(stale, spot_of("bo", 400))) fails e
      and e.code == "changed_elsewhere"
    expect admin.send(Server.spots.remove(stale)) fails e and e.code == "changed_elsewhere"
    admin.send(Server.spots.remove(Seen.of(spots_in(admin, id)[0])))
    expect admin.send(Server.spots.remove(stale)) fails e
      and e.message == "That spot has been removed."
  })
}

test "an invitation isn't withdrawn while its owner has a spot" {
  play(() => {
    admin = signed_in("admin")
    listed = spots_in(admin, add_valley(admin, [spot_of("ann", 400)]))[0]
    withdrawal = Server.people.withdraw(listed.owner_id)
    expect admin.send(withdrawal) fails e
      and e.message.starts_with("They're listed as a spot's owner.")
    admin.send(Server.spots.remove(Seen.of(listed)))
    admin.send(withdrawal)
  })
}

// ## Through the page

test "a researcher adds a spot for a new owner, and then finds that owner by name" with test_tabs {
  play(() => {
    admin = signed_in("admin")
    tab = admin.open_tab("/surveys/{add_valley(admin, [])}?tab=spots")
    tab.click("Add a spot")
    tab.type("Distance from the start (m)", "1200")
    tab.type("Place, as its owner would know it", "Orchard")
    tab.type("Owner's email", "rh@example.com")
    tab.type("Owner's name", "Rosa Huenchumil")
    tab.click("Add spot")

    tab.click("Add a spot")
    tab.type("Distance from the start (m)", "1200")
    tab.type("Place, as its owner would know it", "Well")
    tab.type("Owner's email", "rosa")
    tab.click(css("[role=option]"))
    expect tab.is_visible("That's Rosa Huenchumil.")
    tab.click("Add spot")
    expect tab.is_visible("Two spots can't both be at 1200 m.")
    tab.type("Distance from the start (m)", "300")
    tab.click("Add spot")
    expect tab.texts(css("tbody td")) == [
      "300 m", "Well", "Rosa Huenchumil", "Unanswered", "",
      "1,200 m", "Orchard", "Rosa Huenchumil", "Unanswered", "",
    ]
  })
}

test "a researcher reads an answer, is warned before erasing it, and removes the spot"
    with test_tabs {
  play(() => {
    (admin, ann) = (signed_in("admin"), joined("ann"))
    id = add_valley(admin, [spot_of("ann", 400)])
    ann.send(answering(ann, [400], all_april(), "Mind the dog"))
    tab = admin.open_tab("/surveys/{id}?tab=spots")
    tab.click("400 m")
    expect tab.texts(css("dialog dd"))[..5]
      == ["ann (ann@example.com)", "Usable", "Lay", "Apr 1 – Apr 30, 2027", "Mind the dog"]

    tab.click("Edit")
    expect tab.has_text(css("dialog"), "Any change erases that answer")
    tab.type("Distance from the start (m)", "450")
    tab.click("Save")
    expect tab.texts(css("dialog dd")) == ["ann (ann@example.com)", "Unanswered"]
    tab.click("Remove")
    expect tab.is_visible("Remove the spot at 450 m?")
    tab.click("Remove spot")
    expect spots_in(admin, id).is_empty() and tab.count(css("dialog")) == 0
  })
}

test "a researcher is told that a refusal outlasts new words, and it does" with test_tabs {
  play(() => {
    (admin, ann) = (signed_in("admin"), joined("ann"))
    id = add_valley(admin, [spot_of("ann", 400)])
    ann.send(answering(ann, [400], :refuse))
    tab = admin.open_tab("/surveys/{id}?tab=spots")
    tab.click("400 m")
    tab.click("Edit")
    expect tab.has_text(css("dialog"), "That stands if you only describe it differently")
    tab.type("Place, as its owner would know it", "Orchard")
    tab.click("Save")
    expect tab.texts(css("tbody td")) == ["400 m", "Orchard", "ann", "Refused", ""]
  })
}
