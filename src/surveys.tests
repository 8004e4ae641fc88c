import test_tabs { css }
import server/scenarios { wait }
import ../share/period { days }
import ./account { joined, signed_in }
import ./main { play }
import ./samples { add_valley, all_april, answering, own_spots, spot_of, valley }

with scenarios

test "a survey can't be given dates that are over" {
  play(() => {
    admin = signed_in("admin")
    too_late = Survey { ..valley(), period: days("02-20", "02-28") }
    expect admin.send(Server.surveys.add(too_late)) fails e
      and e.message == "Those dates have already passed."
    _ = admin.send(Server.surveys.add(Survey { ..valley(), period: days("02-20", "03-01") }))
  })
}

test "a survey that's over can be renamed, but not moved to other dates that are over" {
  play(() => {
    one_day = Survey { ..valley(), period: days("03-01", "03-01") }
    id = signed_in("admin").send(Server.surveys.add(one_day))
    wait(24h)
    admin = signed_in("admin")
    expect admin.send(Server.surveys.list())[0].is_over
    earlier = Edit.of(one_day, Survey { ..one_day, period: days("02-28", "03-01") })
    expect admin.send(Server.surveys.update(id, earlier)) fails e
      and e.message == "Those dates have already passed."
    _ = admin.send(Server.surveys.update(id, Edit.of(one_day, Survey { ..one_day, name: "Done" })))
  })
}

test "a line isn't shortened past one of its spots" {
  play(() => {
    admin = signed_in("admin")
    id = add_valley(admin, [spot_of("ann", 2_500)])
    shorter = Edit.of(valley(), Survey { ..valley(), length: 2_499 })
    expect admin.send(Server.surveys.update(id, shorter)) fails e
      and e.message == "That would leave some spots past the end of the line."
  })
}

test "a ready line stops being ready if its dates, its limit or its length ask for more" {
  play(() => {
    (admin, ann) = (signed_in("admin"), joined("ann"))
    distances = [500, 1_000, 1_500, 2_000, 2_500]
    id = add_valley(admin, distances.map(distance => spot_of("ann", distance)))
    ann.send(answering(ann, distances, all_april()))
    expect admin.send(Server.surveys.list())[0].plan.verdict() is :ready

    changed = each(
      Survey { ..valley(), period: days("04-20", "05-01") },
      Survey { ..valley(), gap_limit: 499 },
      Survey { ..valley(), length: 3_001 },
    )
    _ = admin.send(Server.surveys.update(id, Edit.of(valley(), changed)))
    expect admin.send(Server.surveys.list())[0].plan.verdict() is :blocked
  })
}

test "deleting a survey takes its spots with it, unless an answer has come meanwhile" {
  play(() => {
    (admin, ann) = (signed_in("admin"), joined("ann"))
    _ = add_valley(admin, [spot_of("ann", 700)])
    id = add_valley(admin, [spot_of("ann", 400)])
    stale = Seen.of(admin.send(Server.surveys.line(id)).summary)
    ann.send(answering(ann, [400], all_april()))
    expect admin.send(Server.surveys.remove(stale)) fails e and e.code == "changed_elsewhere"
    admin.send(Server.surveys.remove(Seen.of(admin.send(Server.surveys.line(id)).summary)))
    expect own_spots(ann).map(spot => spot.distance) == [700]
  })
}

// ## Through the page

test "the newest survey is listed first" with test_tabs {
  play(() => {
    admin = signed_in("admin")
    _ = admin.send(Server.surveys.add(valley()))
    _ = admin.send(Server.surveys.add(Survey { ..valley(), name: "Maipo" }))
    expect admin.open_tab("/surveys").texts(css("li h2")) == ["Maipo", "Aconcagua crossing"]
  })
}

test "a researcher starts a survey, and is told of their mistakes" with test_tabs {
  play(() => {
    tab = signed_in("admin").open_tab("/")
    tab.click("New survey")
    tab.type("Name", "Maipo")
    tab.type("The line starts at", "Pirque")
    tab.type("The line ends at", "La Obra")
    tab.type("Length (m)", "2000")
    tab.type("Widest gap (m)", "2000")
    tab.type("First day", "2027-04-05")
    tab.type("Last day", "2027-04-04")
    tab.click("Create survey")
    expect tab.has_text(css("dialog"), "The last day can't be before the first.")
    tab.type("Last day", "2027-04-18")
    tab.click("Create survey")
    expect tab.has_text(css("dialog"), "The widest gap has to be shorter than the line.")
    tab.type("Widest gap (m)", "250")
    tab.click("Create survey")
    expect tab.is_visible("Apr 5 – Apr 18, 2027 · 2,000 m long · gaps of up to 250 m")
    expect tab.is_visible("Start by listing the possible spots")
  })
}

test "two researchers' edits to a survey are both kept" with test_tabs {
  play(() => {
    admin = signed_in("admin")
    id = add_valley(admin, [])
    tab = admin.open_tab("/surveys/{id}")
    tab.click("Edit survey")
    tab.type("Widest gap (m)", "400")
    _ = admin.send(Server.surveys.update(id, Edit.of(valley(), Survey {
      ..valley(),
      name: "Maipo",
    })))

    wait(15s)
    tab.click("Save")  // The first press points out the other change.
    tab.click("Save")
    expect admin.send(Server.surveys.line(id)).summary.survey
      == Survey { ..valley(), name: "Maipo", gap_limit: 400 }
  })
}

test "a researcher is told what deleting a survey would lose" with test_tabs {
  play(() => {
    (admin, ann) = (signed_in("admin"), joined("ann"))
    id = add_valley(admin, [spot_of("ann", 400), spot_of("ann", 800)])
    ann.send(answering(ann, [400], :refuse))
    tab = admin.open_tab("/surveys/{id}")
    tab.click("Delete survey")
    expect tab.is_visible("This also deletes 2 spots and 1 answer, and can't be undone.")
    tab.click("Delete")
    expect tab.address() == "/surveys" and tab.has_text(css("main"), "There are no surveys yet.")
  })
}
