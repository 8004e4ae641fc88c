import calls { Edit, Seen }
import server/access_test { Customer }
import server/scenarios { anonymous }
import server/two_worlds
import ./account { joined, signed_in }
import ./main { play }
import ./people { invited }
import ./samples { add_valley, all_april, answering, spot_of, spots_in }
import ./spots
import ./owners
import ./surveys
import ./pasting

// This fails if a user can see or change what's another's, or use what's only for staff. It finds
// each export by itself. If the app is meant to share
// something, list that here.
test "each route keeps users apart" with scenarios {
  set_time_limit(5m)
  access_test.run(play, set_up_users, [
    :shared("/_calls/account/join"),
    :shared("/_calls/reset/*"),
  ])
}

test "a landowner is refused the researchers' calls, even for their own spot" with scenarios {
  play(() => {
    (admin, ann) = (signed_in("admin"), joined("ann"))
    id = add_valley(admin, [spot_of("ann", 400)])
    line = admin.send(Server.surveys.line(id))
    (survey, spot) = (line.summary.survey, line.spots[0])
    replies = [
      ann.post_call(Server.surveys.list()),
      ann.post_call(Server.surveys.line(id)),
      ann.post_call(Server.surveys.add(survey)),
      ann.post_call(Server.surveys.update(id, Edit.of(survey, survey))),
      ann.post_call(Server.surveys.remove(Seen.of(line.summary))),
      ann.post_call(Server.spots.add(id, spot_of("ann", 500))),
      ann.post_call(Server.spots.change(Seen.of(spot), spot_of("ann", 500))),
      ann.post_call(Server.spots.remove(Seen.of(spot))),
      ann.post_call(Server.pasting.add_spots(id, "500,Well,Ann,ann@example.com")),
      ann.post_call(Server.owners.list(id)),
      ann.post_call(Server.owners.ask(id, spot.owner_id)),
    ]
    for reply in replies { expect reply.status() == 403 }
  })
}

// These tests play a scene twice, changing only a secret, and fail if any route then sends an
// outsider something different.
test "only researchers can tell what a member's email address is" with scenarios {
  set_time_limit(5m)
  two_worlds.run(play, worlds => {
    (admin, (bo, _)) = (signed_in("admin"), invited("bo"))
    _ = worlds.secretly_either(
      owner: admin,
      outsiders: [bo, anonymous()],
      () => admin.post_call(Server.people.invite("Ann", "ann@example.com", :landowner)),
      () => admin.post_call(Server.people.invite("Ann", "amy@example.com", :landowner)),
    )
  })
}

test "a landowner can't tell whether or what their neighbor has answered" with scenarios {
  set_time_limit(5m)
  decision = each(all_april(), :refuse)
  two_worlds.run(play, worlds => {
    (ann, bo) = (joined("ann"), joined("bo"))
    _ = add_valley(signed_in("admin"), [spot_of("ann", 400), spot_of("bo", 800)])
    anns_answer = answering(ann, [400], decision, "The gate's code is 4821")
    _ = worlds.secretly(
      owner: ann,
      outsiders: [copy bo, anonymous()],
      () => ann.post_call(anns_answer),
    )
    bo.send(answering(bo, [800], all_april()))
  })
}

test "a landowner can't tell where the other spots are, or whose" with scenarios {
  set_time_limit(5m)
  two_worlds.run(play, worlds => {
    (admin, bo, _, _) = (signed_in("admin"), joined("bo"), joined("ann"), joined("amy"))
    id = add_valley(admin, [spot_of("bo", 800)])
    _ = worlds.secretly_either(
      owner: admin,
      outsiders: [bo, anonymous()],
      () => admin.post_call(Server.spots.add(id, spot_of("ann", 400, "Orchard"))),
      () => admin.post_call(Server.spots.add(id, spot_of("amy", 900, "Pasture"))),
    )
  })
}

// List what a lower role may use after `except`, so that a route that's added later is refused too.
const only_for_admins = """
  /_calls/people/* except /_calls/people/list /_calls/people/invite /_calls/people/withdraw
  /_calls/people/set_disabled
  """

// This is called for each of two users, on one server. If the test can't make an export work, it
// prints a line to add here, and a release waits for that.
fn set_up_users(name: Str) -> Customer {
  (user, signed_out, admin) = (joined(name), joined("old-{name}"), signed_in("admin"))
  expect signed_out.post("/_calls/sign_out", "").status() == 204
  ((clerk, _), (leaver, leaver_id)) =
    (invited("clerk-{name}", :researcher), invited("left-{name}", :researcher))
  survey_id = add_valley(admin, [spot_of(name, 300), spot_of(name, 900), spot_of(name, 950)])
  listed = spots_in(admin, survey_id)[0]
  admin.send(Server.owners.ask(survey_id, listed.owner_id))
  admin.send(Server.spots.change(Seen.of(listed), spot_of(name, 400, "{name}'s orchard")))
  user.send(answering(user, [400], all_april(), "{name} has the key"))
  admin.send(Server.spots.remove(Seen.of(spots_in(admin, survey_id)[2])))
  Customer {
    people: [user],
    staff: [copy admin, copy clerk],  // They may see every user's data.
    staff_only: [
      "/_calls/owners/*", "/_calls/pasting/*", "/_calls/people/*", "/_calls/spots/*",
      "/_calls/surveys/*",
    ],
    refused: [(signed_out, "/_calls/account/my_name"), (clerk, only_for_admins)],
    leavers: [(leaver, admin.new_call(Server.people.set_disabled(leaver_id, true)))],
  }
}
