import calls { Edit, Seen }
import test_tabs
import server/access_test { Customer }
import server/scenarios {
  PeerResponse, Reply, TestClient, anonymous, becomes_true, checkpoint, set_peer, wait,
}
import server/two_worlds
import ../share/spot { LineSpot }
import ./account { email_of, joined, mailed_code, signed_in }
import ./main { play }
import ./people { invited }
import ./samples { add_valley, all_april, answering, own_spots, spot_of, spots_in }
import ./sensors
import ./spots
import ./owners
import ./surveys
import ./pasting
import ./reset

// This fails if a user can see or change what's another's, or use what's only for staff. It finds
// each export by itself. Only joining and choosing a password are open to everyone.
test "each route keeps users apart" with scenarios {
  set_time_limit(5m)
  access_test.run(play, set_up_users, [
    :shared("/_calls/account/join"),
    :shared("/_calls/reset/*"),
  ])
}

test "a landowner is refused the researchers' calls, even for their own spot" with scenarios {
  play(() => {
    (admin, ann) = (signed_in("admin"), joined("ann"))
    id = add_valley(admin, [spot_of("ann", 400)])
    line = admin.send(Server.surveys.line(id))
    (survey, spot) = (line.summary.survey, line.spots[0])
    replies = [
      ann.post_call(Server.surveys.list()),
      ann.post_call(Server.surveys.line(id)),
      ann.post_call(Server.surveys.add(survey)),
      ann.post_call(Server.surveys.update(id, Edit.of(survey, survey))),
      ann.post_call(Server.surveys.remove(Seen.of(line.summary))),
      ann.post_call(Server.spots.add(id, spot_of("ann", 500))),
      ann.post_call(Server.spots.change(Seen.of(spot), spot_of("ann", 500))),
      ann.post_call(Server.spots.remove(Seen.of(spot))),
      ann.post_call(Server.pasting.add_spots(id, "500,Well,Ann,ann@example.com")),
      ann.post_call(Server.owners.list(id)),
      ann.post_call(Server.owners.ask(id, spot.owner_id)),
    ]
    for reply in replies { expect reply.status() == 403 }
  })
}

test "an open page is sent no more answers once its researcher is demoted"
    with scenarios, test_tabs {
  play(() => {
    (ann, (bo, bo_id)) = (joined("ann"), invited("bo", :researcher))
    tab = bo.open_tab("/surveys/{add_valley(bo, [spot_of("ann", 400)])}")
    ann.send(answering(ann, [400], all_april(), "Mind the dog"))
    expect becomes_true(15s, () => tab.received_text().contains("Mind the dog"))

    signed_in("admin").send(Server.people.set_role(bo_id, :landowner))
    ann.send(answering(ann, [400], all_april(), "The key is under the pot"))
    wait(1m)
    expect not tab.received_text().contains("under the pot")
    expect not tab.is_visible("Aconcagua crossing")
  })
}

test "a landowner's open page isn't sent a byte when a neighbor answers" with scenarios, test_tabs {
  play(() => {
    (ann, bo) = (joined("ann"), joined("bo"))
    _ = add_valley(signed_in("admin"), [spot_of("ann", 400), spot_of("bo", 800)])
    tab = bo.open_tab("/land")
    bo.send(answering(bo, [800], :refuse))
    expect becomes_true(5s, () => tab.is_visible("You refused this spot."))

    received = tab.received_text().size
    ann.send(answering(ann, [400], all_april()))
    wait(5s)
    expect tab.received_text().size == received
  })
}

// These tests play a scene twice, changing only a secret, and fail if any route then sends an
// outsider something different.
test "only researchers can tell what a member's email address is" with scenarios {
  set_time_limit(5m)
  two_worlds.run(play, worlds => {
    (admin, (bo, _)) = (signed_in("admin"), invited("bo"))
    id = add_valley(admin, [spot_of("bo", 800)])
    _ = worlds.secretly_either(
      owner: admin,
      outsiders: [bo, anonymous()],
      () => admin.post_call(Server.people.invite("Ann", "ann@example.com", :landowner)),
      () => admin.post_call(Server.people.invite("Ann", "amy@example.com", :landowner)),
    )
    pry(bo, id)
  })
}

test "a landowner can't tell whether or what their neighbor has answered" with scenarios {
  set_time_limit(5m)
  decision = each(all_april(), :refuse)
  two_worlds.run(play, worlds => {
    (ann, bo) = (joined("ann"), joined("bo"))
    id = add_valley(signed_in("admin"), [spot_of("ann", 400), spot_of("bo", 800)])
    anns_answer = answering(ann, [400], decision, "The gate's code is 4821")
    _ = worlds.secretly(
      owner: ann,
      outsiders: [copy bo, anonymous()],
      () => ann.post_call(anns_answer),
    )
    bo.send(answering(bo, [800], all_april()))
    pry(bo, id)
  })
}

// A sign-in that's held back for 29 s gets another random token in each world, so it's left out.
test "a landowner can't tell whether an email was delivered, even their own" with scenarios {
  set_time_limit(5m)
  two_worlds.run(
    play,
    worlds => {
      (admin, _, bo) = (signed_in("admin"), joined("ann"), joined("bo"))
      id = add_valley(admin, [spot_of("ann", 400), spot_of("bo", 800)])
      listed = spots_in(admin, id)
      _ = worlds.secretly_either(
        owner: admin,
        outsiders: [copy bo, anonymous()],
        () => ask_through(:ok, admin, id, listed),
        () => ask_through(:status(550), admin, id, listed),
      )
      pry(bo, id)
    },
    except: ["POST /_calls/account/sign_in"],
  )
}

// Emails both owners, while the relay responds like this.
fn ask_through(relay: PeerResponse, admin: TestClient, id: Str, listed: [LineSpot]) -> Reply {
  set_peer("smtp", relay, optional: true)
  admin.send(Server.owners.ask(id, listed[0].owner_id))
  reply = admin.post_call(Server.owners.ask(id, listed[1].owner_id))
  wait(7s)
  set_peer("smtp", :ok, optional: true)
  reply
}

test "a landowner can't tell where the other spots are, or whose" with scenarios {
  set_time_limit(5m)
  two_worlds.run(play, worlds => {
    (admin, bo, _, _) = (signed_in("admin"), joined("bo"), joined("ann"), joined("amy"))
    id = add_valley(admin, [spot_of("bo", 800)])
    _ = worlds.secretly_either(
      owner: admin,
      outsiders: [bo, anonymous()],
      () => admin.post_call(Server.spots.add(id, spot_of("ann", 400, "Orchard"))),
      () => admin.post_call(Server.spots.add(id, spot_of("amy", 900, "Pasture"))),
    )
    pry(bo, id)
  })
}

test "a landowner can't tell whether their neighbor has a sensor" with scenarios {
  set_time_limit(5m)
  two_worlds.run(play, worlds => {
    (admin, _, bo) = (signed_in("admin"), joined("ann"), joined("bo"))
    id = add_valley(admin, [spot_of("ann", 400), spot_of("bo", 800)])
    listed = spots_in(admin, id)
    _ = admin.send(Server.sensors.lay(listed[1].id, 800, "S2", :unanswered))
    laying = Server.sensors.lay(listed[0].id, 400, "S1", :unanswered)
    _ = worlds.secretly(
      owner: admin,
      outsiders: [copy bo, anonymous()],
      () => admin.post_call(laying),
    )
    bo.send(answering(bo, [800], :refuse))
    for outsider in [copy bo, anonymous()] {
      _ = outsider.post_call(Server.spots.change(Seen.of(listed[0]), spot_of("ann", 401)))
      _ = outsider.post_call(Server.spots.remove(Seen.of(listed[0])))
    }

    pry(bo, id)
  })
}

test "an owner can't tell that a sensor was collected from their spot while it was another's"
    with scenarios {
  set_time_limit(5m)
  two_worlds.run(play, worlds => {
    (admin, _, bo) = (signed_in("admin"), joined("ann"), joined("bo"))
    id = add_valley(admin, [spot_of("ann", 400), spot_of("bo", 800)])
    _ = worlds.secretly(owner: admin, outsiders: [copy bo, anonymous()], () => {
      _ = admin.send(Server.sensors.lay(spots_in(admin, id)[0].id, 400, "S1", :unanswered))
      laid = admin.send(Server.surveys.line(id)).sensors[0]
      admin.post_call(Server.sensors.collect(id, Seen.of(laid)))
    })

    admin.send(Server.spots.change(Seen.of(spots_in(admin, id)[0]), spot_of("bo", 400)))
    bo.send(answering(bo, [400], all_april()))
    pry(bo, id)
  })
}

test "a former owner can't tell what the spot's new owner has answered" with scenarios {
  set_time_limit(5m)
  two_worlds.run(play, worlds => {
    (admin, ann, bo) = (signed_in("admin"), joined("ann"), joined("bo"))
    id = add_valley(admin, [spot_of("bo", 400), spot_of("bo", 800)])

    // This has the spot as unanswered, which it will be in just one of the worlds.
    from_old_screen = answering(bo, [400], all_april())
    bo.send(from_old_screen)
    admin.send(Server.spots.change(Seen.of(spots_in(admin, id)[0]), spot_of("ann", 400)))
    anns_answer = answering(ann, [400], :refuse, "The gate's code is 4821")
    _ = worlds.secretly(owner: ann, outsiders: [copy bo], () => ann.post_call(anns_answer))
    expect bo.send(from_old_screen) fails e and e.kind is :not_found
    expect own_spots(bo).map(spot => spot.distance) == [800]
    pry(bo, id)
  })
}

test "a former owner can't tell whether their spot was given away or removed" with scenarios {
  set_time_limit(5m)
  two_worlds.run(play, worlds => {
    (admin, _, bo) = (signed_in("admin"), joined("ann"), joined("bo"))
    id = add_valley(admin, [spot_of("bo", 400), spot_of("bo", 800)])
    (seen, from_old_screen) = (Seen.of(spots_in(admin, id)[0]), answering(bo, [400], :refuse))
    _ = worlds.secretly_either(
      owner: admin,
      outsiders: [copy bo],
      () => admin.post_call(Server.spots.change(seen, spot_of("ann", 400))),
      () => admin.post_call(Server.spots.remove(seen)),
    )
    expect bo.send(from_old_screen) fails e and e.kind is :not_found
    pry(bo, id)
  })
}

test "a spot's new owner can't tell what its former owner answered" with scenarios {
  set_time_limit(5m)
  two_worlds.run(play, worlds => {
    (admin, ann, bo) = (signed_in("admin"), joined("ann"), joined("bo"))
    id = add_valley(admin, [spot_of("ann", 400), spot_of("ann", 800)])
    anns_answer = answering(ann, [400, 800], :refuse, "The gate's code is 4821")
    _ = worlds.secretly(owner: ann, outsiders: [copy bo], () => ann.post_call(anns_answer))
    admin.send(Server.spots.change(Seen.of(spots_in(admin, id)[1]), spot_of("bo", 800)))
    bo.send(answering(bo, [800], all_april()))
    pry(bo, id)
  })
}

test "an owner can't tell that someone refused a spot that was removed from their distance"
    with scenarios {
  set_time_limit(5m)
  two_worlds.run(play, worlds => {
    (admin, ann, bo) = (signed_in("admin"), joined("ann"), joined("bo"))
    id = add_valley(admin, [spot_of("ann", 400), spot_of("ann", 800)])
    anns_answer = answering(ann, [400, 800], :refuse, "The gate's code is 4821")
    _ = worlds.secretly(owner: ann, outsiders: [copy bo], () => ann.post_call(anns_answer))
    admin.send(Server.spots.remove(Seen.of(spots_in(admin, id)[1])))
    _ = admin.send(Server.spots.add(id, spot_of("bo", 800)))
    bo.send(answering(bo, [800], :refuse))
    pry(bo, id)
  })
}

test "a researcher who was demoted can't tell what's answered afterward" with scenarios {
  set_time_limit(5m)
  two_worlds.run(play, worlds => {
    (ann, (bo, bo_id)) = (joined("ann"), invited("bo", :researcher))
    id = add_valley(bo, [spot_of("ann", 400), spot_of("bo", 800)])
    anns_spot = Seen.of(spots_in(bo, id)[0])
    signed_in("admin").send(Server.people.set_role(bo_id, :landowner))
    anns_answer = answering(ann, [400], :refuse, "The gate's code is 4821")
    _ = worlds.secretly(owner: ann, outsiders: [copy bo], () => ann.post_call(anns_answer))

    // Bo keeps his session, and all that he saw as a researcher.
    expect bo.send(Server.surveys.line(id)) fails e and e.kind is :forbidden
    expect bo.send(Server.spots.remove(anns_spot)) fails e and e.kind is :forbidden
    expect bo.send(anns_answer) fails e and e.kind is :not_found
    bo.send(answering(bo, [800], all_april()))
    pry(bo, id)
  })
}

test "a landowner can't tell how many spots were pasted between their own" with scenarios {
  set_time_limit(5m)
  two_worlds.run(play, worlds => {
    (admin, _, bo) = (signed_in("admin"), joined("ann"), joined("bo"))
    id = add_valley(admin, [])
    (well, barn) = ("100,Well,,bo@example.com", "800,Barn,,bo@example.com")
    orchard = "400,Orchard,,ann@example.com"
    _ = worlds.secretly_either(
      owner: admin,
      outsiders: [copy bo],
      () => admin.post_call(Server.pasting.add_spots(id, "{well}\n{orchard}\n{barn}")),
      () => admin.post_call(Server.pasting.add_spots(id, "{well}\n{barn}")),
    )
    pry(bo, id)
  })
}

// A landowner and a visitor send the two writes whose arguments two_worlds can't make up. The paste
// has Ann's address and her spot's distance, so its refusal would differ if either were looked up.
fn pry(landowner: TestClient, survey_id: Str) {
  paste = Server.pasting.add_spots(survey_id, "400,Orchard,,ann@example.com")
  expect landowner.post_call(paste).status() == 403
  expect anonymous().post_call(paste).status() == 401

  for i, outsider in [copy landowner, anonymous()] {
    spare: Text = "spare{i}"
    (_, since) = (joined(spare), checkpoint())
    outsider.send(Server.reset.send_link(email_of(spare)))
    outsider.send(Server.reset.set_password(mailed_code(spare, since), "another-password"))
  }
}

// What a researcher may use is listed after `except`, so a new route is taken to be for admins.
const only_for_admins = """
  /_calls/people/* except /_calls/people/list /_calls/people/invite /_calls/people/withdraw
  /_calls/people/set_disabled
  """

// This is called for each of two users, on one server. It calls the exports whose arguments the
// test can't make up.
fn set_up_users(name: Str) -> Customer {
  (user, signed_out, admin) = (joined(name), joined("old-{name}"), signed_in("admin"))
  expect signed_out.post("/_calls/sign_out", "").status() == 204
  ((clerk, _), (leaver, leaver_id)) =
    (invited("clerk-{name}", :researcher), invited("left-{name}", :researcher))
  survey_id = add_valley(admin, [
    spot_of(name, 400, "{name}'s orchard"),
    spot_of(name, 900),
    spot_of(name, 950),
  ])
  admin.send(Server.owners.ask(survey_id, spots_in(admin, survey_id)[0].owner_id))
  user.send(answering(user, [400], all_april(), "{name} has the key"))
  _ = admin.send(Server.pasting.add_spots(survey_id, "1200,{name}'s well,,{email_of(name)}"))
  listed = spots_in(admin, survey_id)
  _ = admin.send(Server.sensors.lay(listed[0].id, 400, "{name}'s first", :not_started))
  laid = admin.send(Server.surveys.line(survey_id)).sensors[0]

  // Each of these only works once, so it's on a spot that nothing later needs.
  admin.send(Server.spots.remove(Seen.of(listed[2])))
  admin.send(Server.spots.change(Seen.of(listed[1]), spot_of(name, 800, "{name}'s barn")))
  admin.send(Server.sensors.collect(survey_id, Seen.of(laid)))
  _ = admin.send(Server.sensors.lay(listed[3].id, 1_200, "{name}'s second", :unanswered))
  Customer {
    people: [user],
    staff: [copy admin, copy clerk],  // They may see every user's data.
    staff_only: [
      "/_calls/owners/*", "/_calls/pasting/*", "/_calls/people/*", "/_calls/sensors/*",
      "/_calls/spots/*", "/_calls/surveys/*",
    ],
    refused: [(signed_out, "/_calls/account/my_name"), (clerk, only_for_admins)],
    leavers: [(leaver, admin.new_call(Server.people.set_disabled(leaver_id, true)))],
  }
}
