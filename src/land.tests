import json
import test_tabs { open_tab, css }
import server/scenarios { TestClient, anonymous, checkpoint, kill, power_loss, start, wait }
import ../share/period { day, days }
import ../share/survey { Survey }
import ./account { joined, mailed_code, signed_in }
import ./field_work { Field, west_to_east }
import ./main { play }
import ./races { Delays, race }
import ./samples { add_valley, all_april, answering, own_spots, spot_of, spots_in, valley }
import ./spots
import ./surveys

with scenarios

test "an owner is sent their own spots, and a stranger none" {
  play(() => {
    (admin, ann) = (signed_in("admin"), joined("ann"))
    _ = add_valley(admin, [spot_of("ann", 900), spot_of("bo", 600), spot_of("ann", 400)])
    expect own_spots(ann).map(spot => spot.distance) == [400, 900]
    expect joined("mal").send(Server.land.mine()).requests.is_empty()
    expect anonymous().send(Server.land.mine()) fails e and e.kind is :signed_out
  })
}

test "an owner's spots are listed once each, under their own surveys" {
  play(() => {
    (admin, ann) = (signed_in("admin"), joined("ann"))
    first = add_valley(admin, [spot_of("ann", 900)])
    second = add_valley(admin, [spot_of("ann", 700), spot_of("bo", 400)])
    _ = add_valley(admin, [spot_of("bo", 900)])
    _ = admin.send(Server.spots.add(first, spot_of("ann", 400)))
    requests = ann.send(Server.land.mine()).requests
    expect requests.map(it => it.survey_id) == [first, second]
    expect requests.map(it => it.spots.map(spot => spot.distance)) == [[400, 900], [700]]
  })
}

test "an owner's surveys are in order of date, with those that are over last" {
  play(() => {
    (admin, ann) = (signed_in("admin"), joined("ann"))
    (may, march, april) = (days("05-01", "05-09"), days("03-01", "03-01"), days("04-01", "04-09"))
    for period in [may, march, april] {
      id = admin.send(Server.surveys.add(Survey { ..valley(), period }))
      _ = admin.send(Server.spots.add(id, spot_of("ann", 400)))
    }

    wait(24h)
    expect ann.send(Server.land.mine()).requests.map(it => it.period) == [april, may, march]
  })
}

test "nobody else can answer for a spot, even an admin who lists it beside their own" {
  play(() => {
    (admin, ann, bo) = (signed_in("admin"), joined("ann"), joined("bo"))
    id = add_valley(admin, [spot_of("ann", 400), spot_of("bo", 600), spot_of("admin", 800)])
    for other in [bo, copy admin] {
      both: Seen<ChosenSpots> = Seen.of(own_spots(other) + own_spots(ann))
      expect other.send(Server.land.answer(both, Seen.of(valley().terms()), Reply {
        decision: all_april(),
      })) fails e and e.kind is :not_found
    }

    expect spots_in(admin, id).all(spot => spot.answer is none)
  })
}

test "an answer is saved as it was given, for just the spots that were chosen" {
  play(() => {
    (admin, ann) = (signed_in("admin"), joined("ann"))
    id = add_valley(admin, [400, 600, 900].map(distance => spot_of("ann", distance)))
    for_ever = Period { first: day("04-10"), last: Date.parse("9999-12-31") else never }
    reply = Reply {
      decision: :allow([for_ever, days("01-01", "01-02"), days("04-01", "04-12"), for_ever]),
      note: " Cierre el portón\n",
    }

    listed = own_spots(ann)
    ann.send(Server.land.answer(Seen.of([listed[2], listed[0]]), Seen.of(valley().terms()), reply))
    saved = spots_in(admin, id)
    expect saved.map(it => it.standing(valley().period)) == [:usable, :unanswered, :usable]
    for spot in [saved[0], saved[2]] {
      expect spot.answer?.decision == reply.decision and spot.answer?.note == reply.note
    }

    expect own_spots(ann).map(it => it.answer) == saved.map(it => it.answer)
  })
}

test "a permission needs a day that hasn't passed" {
  play(() => {
    ann = joined("ann")
    _ = add_valley(signed_in("admin"), [spot_of("ann", 400)])
    february = days("02-01", "02-28")
    expect ann.send(answering(ann, [400], :allow([february]))) fails e
      and e.message == "Those dates have already passed."
    ann.send(answering(ann, [400], :allow([february, days("03-01", "03-01")])))
  })
}

test "a spot that changes loses its answer, and can't be answered as it was" {
  play(() => {
    (admin, ann) = (signed_in("admin"), joined("ann"))
    id = add_valley(admin, [spot_of("ann", 400)])
    ann.send(answering(ann, [400], all_april()))
    from_old_screen = answering(ann, [400], all_april())

    admin.send(Server.spots.change(Seen.of(spots_in(admin, id)[0]), spot_of("ann", 400)))
    expect spots_in(admin, id)[0].answer is not none

    changed = each(spot_of("ann", 410), spot_of("ann", 400, "The garden"), spot_of("bo", 400))
    admin.send(Server.spots.change(Seen.of(spots_in(admin, id)[0]), changed))
    expect ann.send(from_old_screen) fails _
    expect spots_in(admin, id)[0].answer is none
  })
}

test "a researcher doesn't erase an answer that they haven't seen" {
  play(() => {
    (admin, ann) = (signed_in("admin"), joined("ann"))
    unanswered = Seen.of(spots_in(admin, add_valley(admin, [spot_of("ann", 400)]))[0])
    ann.send(answering(ann, [400], :refuse))
    expect admin.send(Server.spots.change(unanswered, spot_of("ann", 410))) fails e
      and e.code == "changed_elsewhere"
  })
}

test "a permission that arrives late doesn't undo a newer refusal" {
  play(() => {
    ann = joined("ann")
    _ = add_valley(signed_in("admin"), [spot_of("ann", 400)])
    late = answering(ann, [400], all_april())
    ann.send(answering(ann, [400], :refuse))
    expect ann.send(late) fails e and e.code == "changed_elsewhere"
  })
}

test "a spot that's allowed and moved at the same time is never left allowed at its new place" (
  delays: Delays,
) {
  play(() => {
    (admin, ann) = (signed_in("admin"), joined("ann"))
    id = add_valley(admin, [spot_of("ann", 400)])
    moving = Server.spots.change(Seen.of(spots_in(admin, id)[0]), spot_of("ann", 410))
    replies =
      race(delays, [ann.new_call(answering(ann, [400], all_april())), admin.new_call(moving)])
    expect replies.count(reply => reply.status() == 200) == 1
    saved = spots_in(admin, id)[0]
    expect (saved.distance == 400) == (saved.answer is not none)
  })
}

test "of two answers that share a spot and are sent at the same time, just one is saved, whole" (
  delays: Delays,
) {
  play(() => {
    ann = joined("ann")
    _ = add_valley(signed_in("admin"), [400, 600, 900].map(distance => spot_of("ann", distance)))
    replies = race(delays, [
      ann.new_call(answering(ann, [400, 600], all_april())),
      ann.new_call(answering(ann, [600, 900], :refuse)),
    ])
    expect replies.map(reply => reply.status()).sorted() == [200, 400]
    expect replies.any(reply => reply.contains("changed_elsewhere"))
    expected: List<Decision?> = if replies[0].status() == 200 {
      [all_april(), all_april(), none]
    } else {
      [none, :refuse, :refuse]
    }

    expect own_spots(ann).map(spot => spot.answer?.decision) == expected
  })
}

test "a refusal is saved for all of its spots, through a crash and a restart" {
  play(() => {
    ann = joined("ann")
    _ = add_valley(signed_in("admin"), [spot_of("ann", 400), spot_of("ann", 900)])
    refusal = answering(ann, [400, 900], :refuse)
    same_call = ann.with_header("idempotency-key", "refusal")
    _ = simulate(() => same_call.post_call(refusal))
    same_call.send(refusal)
    kill()
    start([])
    expect own_spots(ann).count(spot => spot.answer?.decision == :refuse) == 2
  })
}

test "whatever fails, an answer is never half saved, or lost once it's confirmed" {
  play(() => {
    admin = signed_in("admin")
    _ = add_valley(admin, [spot_of("admin", 400), spot_of("admin", 900)])
    refusal = answering(admin, [400, 900], :refuse)
    reply = simulate(() => admin.post_call(refusal))
    power_loss()
    start([])
    saved = own_spots(admin).count(spot => spot.answer?.decision == :refuse)
    expect saved == 2 or (saved == 0 and reply.end is not :status(200))
  })
}

// ## Naming a spot twice

// The page never names a spot twice, so this writes the call out. The spots are unanswered.
fn post_refusal(owner: TestClient, named: [OwnSpot]) -> scenarios.Reply {
  seen =
    named.map(it => "\{\"id\":\"{it.id}\",\"distance\":{it.distance},\"place\":\"{it.place}\"}")
  terms = `{"start_name":"West","purpose":` + json.encode(valley().purpose) + "}"
  reply = `{"decision":"refuse","note":""}`
  owner.post(
    "/_calls/land/answer",
    "\{\"seen\":[{seen.join(",")}],\"terms\":{terms},\"reply\":{reply}}",
  )
}

test "an answer that names a spot twice is refused" {
  play(() => {
    field = Field.unanswered()
    reply = post_refusal(field.ann, own_spots(field.ann) + own_spots(field.ann))
    expect reply.status() == 400 and reply.contains("An answer can only name each spot once.")
    expect field.standings().all(it => it is :unanswered)
  })
}

type Pick = Int where 0 <= it <= 2
type Picks = List<Pick> where it.size <= 5

test "an answer is saved whole if it names no spot twice, and otherwise not at all" (picks: Picks) {
  set_time_limit(2m)
  play(() => {
    admin = signed_in("admin")
    id = admin.send(Server.surveys.add(west_to_east()))
    for distance in [100, 200, 300] {
      _ = admin.send(Server.spots.add(id, spot_of("admin", distance)))
    }

    listed = own_spots(admin)
    is_valid = Set.of(picks).size == picks.size
    expect post_refusal(admin, picks.map(i => listed[i])).status()
      == if is_valid { 200 } else { 400 }
    for i, spot in own_spots(admin) {
      expect (spot.answer is not none) == (is_valid and picks.any(it => it == i))
    }
  })
}

// ## Through the page

test "an owner allows a spot, changes its dates, and then refuses it" with test_tabs {
  play(() => {
    ann = joined("ann")
    _ = add_valley(signed_in("admin"), [spot_of("ann", 1_400, "Orchard"), spot_of("bo", 900)])
    tab = ann.open_tab("/")
    expect tab.is_visible("Proposed for Apr 5 – Apr 18, 2027 (14 days)")
    expect tab.is_visible("1,400 m from Cerro Orolonco") and tab.is_visible("1 spot to answer")

    tab.click("Allow")
    tab.type("Last day", "2027-04-10")
    expect tab.has_text(css("dialog"), "The survey needs every day of Apr 5 – Apr 18, 2027.")
    tab.type("Anything that the crew should know (optional)", "Shut the gate")
    tab.click("Give permission")
    expect tab.has_text(css(".answer"), "You allowed Apr 5 – Apr 10, 2027. That doesn't cover")

    tab.click("Change dates")
    tab.click("Add other dates")
    tab.type(css(".dates + .dates .pair > :first-child input"), "2027-04-11")
    tab.type(css(".dates + .dates .pair > :last-child input"), "2027-04-20")
    expect tab.has_text(css("dialog"), "These dates cover the whole survey.")
    tab.click("Give permission")
    expect tab.texts(css(".answer"))
      == ["You allowed Apr 5 – Apr 10, 2027 and Apr 11 – Apr 20, 2027."]
    expect tab.is_visible("Shut the gate") and tab.is_visible("All answered. Thank you!")

    tab.click("Refuse")
    tab.click("Send refusal")
    expect tab.texts(css(".answer")) == ["You refused this spot."]
      and not tab.is_visible("Shut the gate")
  })
}

test "a double click or Enter removes just its own set of dates" with test_tabs {
  play(() => {
    ann = joined("ann")
    _ = add_valley(signed_in("admin"), [spot_of("ann", 400)])
    var periods: List<Period> = [
      days("04-01", "04-03"), days("04-05", "04-18"), days("05-01", "05-09"),
    ]
    ann.send(answering(ann, [400], :allow(periods)))
    tab = ann.open_tab("/land")
    tab.click("Change dates")
    row = each(0..3)
    button = css(".dates:nth-of-type({row + 1}) button")
    if each(true, false) { tab.double_click(button) } else { tab.press_in(button, "enter") }
    tab.click("Give permission")
    _ = periods.remove(row)
    expect own_spots(ann)[0].answer?.decision == :allow(periods)
  })
}

test "allowing all that are waiting leaves a refusal alone, even if the reply is lost"
    with test_tabs {
  play(() => {
    ann = joined("ann")
    _ = add_valley(signed_in("admin"), [400, 600, 900].map(distance => spot_of("ann", distance)))
    ann.send(answering(ann, [600], :refuse))
    tab = ann.open_tab("/land")
    tab.click("Allow all")
    tab.set_network(each(:ok, :lost_reply(1)))
    tab.click("Give permission")
    wait(45s)
    allowed = "You allowed Apr 5 – Apr 18, 2027."
    expect tab.texts(css(".answer")) == [allowed, "You refused this spot.", allowed]
    expect tab.count(css("dialog")) == 0
  })
}

test "an owner is stopped if the spot changes while they're answering" with test_tabs {
  play(() => {
    (admin, ann) = (signed_in("admin"), joined("ann"))
    id = add_valley(admin, [spot_of("ann", 400, "Orchard")])
    tab = ann.open_tab("/land")
    tab.click("Allow")
    admin.send(Server.spots.change(Seen.of(spots_in(admin, id)[0]), spot_of("ann", 400, "Patio")))
    wait(15s)
    tab.click("Give permission")
    expect tab.has_text(css("dialog"), "has changed since") and tab.has_text(css("dialog"), "Patio")
    expect own_spots(ann)[0].answer is none
  })
}

test "an owner goes from their invitation to a permission, in Spanish" with test_tabs {
  play(() => {
    since = checkpoint()
    _ = add_valley(signed_in("admin"), [spot_of("ann", 400)])
    tab = open_tab("/reset#{mailed_code("ann", since)}")
    tab.click("Español")
    tab.type("Contraseña", "una-clave-larga")
    tab.click("Guardar contraseña")
    tab.click("Ingresar con ella")
    tab.type("Correo", "ann@example.com")
    tab.type("Contraseña", "una-clave-larga")
    tab.click("Ingresar")

    tab.click("Autorizar")
    tab.type("Primer día", "2027-02-01")
    tab.type("Último día", "2027-02-02")
    tab.click("Dar permiso")
    expect tab.is_visible("Esas fechas ya pasaron.")
    tab.type("Último día", "2027-05-02")
    tab.click("Dar permiso")
    expect tab.is_visible("Todo respondido. ¡Gracias!")
  })
}
