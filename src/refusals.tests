// What a refusal outlasts, and who may be given a refused spot. field_work.tests has the line.
import calls { Seen }
import test_tabs { css }
import server/scenarios { becomes_true, checkpoint, kill, start, stored_rows, wait }
import ./account { joined, signed_in }
import ./field_work { Field, answer, field_sheet, under_gaps, verdict }
import ./main { play }
import ./races { Delays, race }
import ./samples { add_valley, all_april, answering, own_spots, spot_of, spots_in }
import ./spots
import ./surveys

with scenarios, test_tabs

test "a researcher can't clear a refusal by rewording its spot, and then changing it back" {
  play(() => {
    (admin, ann) = (signed_in("admin"), joined("ann"))
    id = add_valley(admin, [spot_of("ann", 400, "Orchard")])
    ann.send(answering(ann, [400], :refuse, "Please don't ask again"))
    refused = spots_in(admin, id)
    for place in ["Orchard ", "Orchard"] {
      admin.send(Server.spots.change(Seen.of(spots_in(admin, id)[0]), spot_of("ann", 400, place)))
      expect own_spots(ann)[0].place == place
    }

    expect spots_in(admin, id) == refused
  })
}

test "a refusal comes back whenever its owner has a spot there, until they answer differently" {
  play(() => {
    field = Field.unanswered()
    answer(field.bo, [600], :refuse, "Lambing")
    refused = field.spot(600)
    wait(1h)
    field.change(600, spot_of("Bo", 601))
    expect field.spot(601).answer is none
    field.change(601, spot_of("Bo", 600))
    expect field.spot(600) == refused and own_spots(field.bo)[0].answer == refused.answer
    expect field.email_owner(600) fails e and e.message == "That owner has nothing left to answer."

    field.remove(600)
    kill()
    start([])
    _ = field.paste(["600,By the well,,bo@example.com"])
    expect field.spot(600).answer == refused.answer

    answer(field.bo, [600], all_april())
    expect field.standing(600) is :usable
    field.change(600, spot_of("Bo", 601))
    field.change(601, spot_of("Bo", 600))
    expect field.spot(600).answer is none
  })
}

test "a refusal is just of its own survey and distance, and goes when the survey does" {
  play(() => {
    field = Field.unanswered()
    answer(field.bo, [600], :refuse)
    field.change(600, spot_of("Bo", 601))
    answer(field.bo, [601], all_april())
    expect spots_in(field.ines, add_valley(field.ines, [spot_of("Bo", 600)]))[0].answer is none
    answer(field.cy, [650], all_april())
    field.change(650, spot_of("Bo", 600))
    expect field.standings() == [:unanswered, :unanswered, :refused, :usable]

    expect stored_rows("refusals").size == 1
    summary = field.line().summary
    field.ines.send(Server.surveys.remove(Seen.of(summary)))
    expect stored_rows("refusals").is_empty()
  })
}

test "nobody can put a spot under their own name where someone else has refused" {
  play(() => {
    name = each("ines", "admin")
    field = Field { ..Field.unanswered(), ines: signed_in(name) }
    answer(field.ann, [300], all_april())
    answer(field.bo, [600], :refuse)
    answer(field.cy, [650], :refuse)
    reason = "Someone else has refused 600 m, so another researcher has to put it under your name."
    expect field.change(600, spot_of(name, 600)) fails e and e.message == reason
    field.remove(600)
    own_row: Text = "600,Barn,, {name.upper_ascii()}@example.com"
    expect field.paste(["800,Well,,ann@example.com", own_row[..]]) fails e and e.message == reason
    field.add(spot_of(name, 610))
    expect field.change(610, spot_of(name, 600)) fails e and e.message == reason
    expect spots_in(field.ines, field.id).map(spot => spot.distance) == [300, 350, 610, 650]
  })
}

test "the form says that another researcher has to do it" {
  play(() => {
    field = Field.unanswered()
    answer(field.bo, [600], :refuse)
    tab = field.open()
    tab.click("600 m · Bo · Refused")
    tab.click("Edit")
    tab.type("Owner's email", "ines@example.com")
    tab.click("Save")
    expect tab.has_text(css("dialog"), "refused 600 m, so another researcher has to put it")
    expect field.spot(600).owner_name == "Bo"
  })
}

test "another researcher can give someone a refused spot, which they can then describe anew" {
  play(() => {
    field = Field.unanswered()
    answer(field.bo, [600], :refuse)
    signed_in("admin").send(Server.spots.change(Seen.of(field.spot(600)), spot_of("ines", 600)))
    field.change(600, spot_of("ines", 600, "My barn"))
    answer(field.ines, [600], all_april())
    expect field.standing(600) is :usable
  })
}

test "a researcher's own refusal doesn't stop them listing their spot again" {
  play(() => {
    field = Field.unanswered()
    field.change(600, spot_of("ines", 600))
    answer(field.ines, [600], :refuse)
    field.remove(600)
    _ = field.paste(["600,Barn,,ines@example.com"])
    expect field.standing(600) is :refused
  })
}

test "a refused spot can go to another owner, and the researchers still see the refusal" {
  play(() => {
    (field, di) = (Field.unanswered(), joined("Di"))
    answer(field.ann, [300], all_april())
    answer(field.bo, [600], :refuse)
    answer(field.cy, [650], :refuse)
    wait(25h)
    since = checkpoint()
    field.change(600, spot_of("Di", 600))
    tab = field.open()
    expect under_gaps(tab) == ["600 m · Di"] and verdict(tab) == "Needs 1 more approval"
    tab.click("600 m · Di · Unanswered")
    refusal = tab.texts(css("dialog dd")).last() else ""
    expect refusal.starts_with("Bo, on Mar 1, 2027")
    tab.click("Close")

    answer(di, [600], all_april())
    expect becomes_true(15s, () => verdict(tab) == "Ready")
    expect field_sheet(tab).map(row => "{row[0]}: {row[6]}") == ["300: ", "600: {refusal}"]

    field.change(600, spot_of("Bo", 600))
    expect becomes_true(15s, () => tab.is_visible("600 m · Bo · Refused"))
    expect tab.has_text(css(".blocked"), "between 350 m and 1,000 m")
    expect field.spot(600).refused_by_others.is_empty()
    expect since.outgoing_calls("MAIL").is_empty()
  })
}

test "a spot's details name each owner who has refused it, with the oldest first" {
  play(() => {
    field = Field()
    answer(field.bo, [600], :refuse)
    field.change(600, spot_of("Ann", 600))
    wait(24h)
    answer(field.ann, [600], :refuse)
    field.change(600, spot_of("Cy", 600))
    tab = field.open()
    tab.click("600 m · Cy · Unanswered")
    expect tab.texts(css("dialog dt")).last() == "Refused earlier by"
    refusals = copy tab.texts(css("dialog dd")).last() else never
    [first, second] = refusals.split_text("; ").list() else never
    expect first.starts_with("Bo, on Apr 6, 2027") and second.starts_with("Ann, on Apr 7, 2027")
  })
}

test "a spot that's refused as a researcher takes it for themselves is never both" (
  delays: Delays,
) {
  play(() => {
    (admin, ann) = (signed_in("admin"), joined("ann"))
    id = add_valley(admin, [spot_of("ann", 400)])
    taking = Server.spots.change(Seen.of(spots_in(admin, id)[0]), spot_of("admin", 400))
    replies = race(delays, [ann.new_call(answering(ann, [400], :refuse)), admin.new_call(taking)])
    expect replies.count(reply => reply.status() == 200) == 1
    expect (spots_in(admin, id)[0].answer?.decision == :refuse) == (replies[0].status() == 200)
  })
}
