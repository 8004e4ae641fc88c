// Only the consent that owners still give counts. Each test starts from the same short line.
import calls { Edit, Seen }
import json
import test_tabs { BrowserTab, css }
import server/scenarios {
  Reply, TestClient, becomes_true, checkpoint, kill, start, stored_rows, wait,
}
import ../share/own_spot { OwnSpot }
import ../share/period { days }
import ../share/survey { Distance, Survey }
import ./account { joined, signed_in }
import ./field_work { Field, answer, field_sheet, under_gaps, verdict, west_to_east }
import ./main { play }
import ./samples { add_valley, all_april, answering, own_spots, spot_of, spots_in, valley }
import ./spots
import ./surveys

with scenarios, test_tabs

// ## Disabled owners

test "a disabled owner's permission doesn't count until they're enabled" {
  play(() => {
    field = Field.unanswered()
    answer(field.ann, [300], all_april())
    answer(field.bo, [600], all_april())
    tab = field.open()
    expect verdict(tab) == "Ready"

    field.set_owner_disabled(600, true)
    expect becomes_true(15s, () => verdict(tab) == "Needs 1 more approval")
    expect tab.texts(css(".gaps h3")) == ["300 m to 1,000 m"] and under_gaps(tab) == ["650 m · Cy"]
    expect tab.is_visible("600 m · Bo · Owner disabled")
    expect tab.texts(css(".legend b")) == ["1", "2", "0", "0", "1"]
    expect field_sheet(tab).map(row => row[0]) == ["300"]
    expect field.ines.open_tab("/surveys").is_visible("Needs 1 more approval")
    tab.click("Spots (4)")
    expect tab.texts(css("tbody td:nth-child(4)"))
      == ["Usable", "Unanswered", "Owner disabled", "Unanswered"]
    tab.click("Dates")
    expect tab.count(css(".bar")) == 1 and tab.has_text(css("main"), "No other 14 days")
    tab.type("What if we start on", "2027-04-10")
    expect verdict(tab) == "Needs 1 more approval"
    tab.click("End the trial")

    field.set_owner_disabled(600, false)
    expect becomes_true(15s, () => verdict(tab) == "Ready")
  })
}

test "a disabled owner's spot isn't suggested, and their refusal still shows" {
  play(() => {
    field = Field.unanswered()
    answer(field.ann, [300, 350], all_april())
    answer(field.bo, [600], :refuse)
    field.set_owner_disabled(650, true)
    field.set_owner_disabled(600, each(false, true))
    tab = field.open()
    expect verdict(tab) == "Blocked in 1 place"
    expect tab.has_text(css(".blocked"), "between 350 m and 1,000 m")
    expect tab.texts(css(".blocked .spot small")) == ["Refused", "Owner disabled"]
    tab.click("Dates")
    expect tab.has_text(css("main"), "No other 14 days")
    tab.click("Owners (3)")
    expect tab.texts(css("tbody td:nth-child(3)")) == ["0", "0", "0"]

    tab.click("Gaps to close (1)")
    field.set_owner_disabled(650, false)
    expect becomes_true(15s, () => under_gaps(tab) == ["650 m · Cy"])
    expect verdict(tab) == "Needs 1 more approval"
  })
}

// ## What a permission was given for

fn edit_survey(tab: BrowserTab, label: Str, text: Str) {
  tab.click("Edit survey")
  tab.type(label, text)
  tab.click("Save")
}

test "a new starting place or description ends the permissions, once that's confirmed" {
  set_time_limit(2m)
  (label, first_words) =
    each(("The line starts at", "West"), ("What owners should know", valley().purpose[..]))
  play(() => {
    field = Field.unanswered()
    answer(field.ann, [300], all_april())
    answer(field.bo, [600], all_april())
    answer(field.cy, [650], :refuse)
    (tab, since) = (field.open(), checkpoint())
    for other in ["Name", "Whom owners can ask", "The line ends at"] {
      edit_survey(tab, other, "Something else")
      expect tab.count(css("dialog")) == 0 and verdict(tab) == "Ready"
    }

    edit_survey(tab, label, "East")
    expect tab.is_visible("End 2 permissions?")
    tab.click(css("[role=alertdialog] button", text: "Cancel"))
    expect field.standings() == [:usable, :unanswered, :usable, :refused]
      and verdict(tab) == "Ready"

    wait(1s)
    tab.click("Save")
    tab.click("Save and end them")
    expect field.standings() == [:unanswered, :unanswered, :unanswered, :refused]
    expect under_gaps(tab) == ["350 m · Ann", "600 m · Bo"]

    edit_survey(tab, label, first_words)
    expect tab.count(css("dialog")) == 0
    expect field.standings() == [:unanswered, :unanswered, :unanswered, :refused]
    wait(1m)
    expect since.outgoing_calls("MAIL").is_empty()
  })
}

test "permissions only end if the researcher was told how many, whatever dates and accounts they have" {
  play(() => {
    field = Field.unanswered()
    answer(field.ann, [300], all_april())
    field.set_owner_disabled(300, true)
    elsewhere = add_valley(field.ines, [spot_of("Bo", 900)])
    answer(field.bo, [900], all_april())
    tab = field.open()
    edit_survey(tab, "The line starts at", "West ")
    expect tab.is_visible("End 1 permission?")

    answer(field.bo, [600], :allow([days("05-01", "05-02")]))
    wait(5s)
    tab.click("Save and end it")
    expect tab.has_text(css("dialog"), "The number of permissions that this would end has changed.")
    unconfirmed = Edit.of(west_to_east(), Survey { ..west_to_east(), purpose: "" })
    expect field.ines.send(Server.surveys.update(field.id, unconfirmed)) fails e
      and e.kind is :invalid
    expect field.standings() == [:owner_disabled, :owner_disabled, :other_dates, :unanswered]

    wait(1s)
    tab.click("Save")
    expect tab.is_visible("End 2 permissions?")
    tab.click("Save and end them")
    field.set_owner_disabled(300, false)
    expect field.standings() == [:unanswered, :unanswered, :unanswered, :unanswered]
    expect spots_in(field.ines, elsewhere)[0].answer is not none
  })
}

test "an answer from a page that showed the old words isn't saved, and the new ones are shown" {
  set_time_limit(2m)
  (changed, new_words) = each(
    (Survey { ..west_to_east(), purpose: "We will set off explosives" }, "set off explosives"),
    (Survey { ..west_to_east(), start_name: "East" }, "600 m from East"),
  )
  (has_heard, had_allowed) = (each(false, true), each(false, true))
  play(() => {
    field = Field.unanswered()
    if had_allowed { answer(field.bo, [600], all_april()) }
    tab = field.bo.open_tab("/land")
    tab.click(if had_allowed { "Change dates" } else { "Allow" })
    if not has_heard { tab.set_network(:offline) }
    _ = field.ines.send(Server.surveys.update(field.id, Edit.of(west_to_east(), changed), 1))
    wait(5s)
    tab.click("Give permission")
    tab.set_network(:ok)
    wait(15s)
    expect field.spot(600).answer is none
    expect tab.has_text(css("dialog"), "has changed since")
      and tab.has_text(css("dialog"), new_words)

    tab.click("Give permission")
    expect field.standing(600) is :usable
  })
}

test "no answer is saved if any of its spots has other terms than the page showed" {
  play(() => {
    field = Field.unanswered()
    _ = add_valley(field.ines, [spot_of("Ann", 900)])
    expect field.ann.send(answering(field.ann, [300, 900], each(all_april(), :refuse))) fails e
      and e.code == "changed_elsewhere"
    expect own_spots(field.ann).all(spot => spot.answer is none)
  })
}

// ## Refusals

test "a refusal comes back whenever its owner has a spot there, until they answer differently" {
  play(() => {
    field = Field.unanswered()
    answer(field.bo, [600], :refuse, "Lambing")
    refused = field.spot(600)
    wait(1h)
    field.change(600, spot_of("Bo", 601))
    expect field.spot(601).answer is none
    field.change(601, spot_of("Bo", 600))
    expect field.spot(600) == refused and own_spots(field.bo)[0].answer == refused.answer
    expect field.email_owner(600) fails e and e.message == "That owner has nothing left to answer."

    field.remove(600)
    kill()
    start([])
    _ = field.paste(["600,By the well,,bo@example.com"])
    expect field.spot(600).answer == refused.answer

    answer(field.bo, [600], all_april())
    expect field.standing(600) is :usable
    field.change(600, spot_of("Bo", 601))
    field.change(601, spot_of("Bo", 600))
    expect field.spot(600).answer is none
  })
}

test "a refusal is just of its own survey and distance, and goes when the survey does" {
  play(() => {
    field = Field.unanswered()
    answer(field.bo, [600], :refuse)
    field.change(600, spot_of("Bo", 601))
    answer(field.bo, [601], all_april())
    expect spots_in(field.ines, add_valley(field.ines, [spot_of("Bo", 600)]))[0].answer is none
    answer(field.cy, [650], all_april())
    field.change(650, spot_of("Bo", 600))
    expect field.standings() == [:unanswered, :unanswered, :refused, :usable]

    expect stored_rows("refusals").size == 1
    summary = field.line().summary
    field.ines.send(Server.surveys.remove(Seen.of(summary)))
    expect stored_rows("refusals").is_empty()
  })
}

test "nobody can put a spot under their own name where someone else has refused" {
  play(() => {
    name = each("ines", "admin")
    field = Field { ..Field.unanswered(), ines: signed_in(name) }
    answer(field.ann, [300], all_april())
    answer(field.bo, [600], :refuse)
    answer(field.cy, [650], :refuse)
    reason = "Someone else has refused 600 m, so another researcher has to put it under your name."
    expect field.change(600, spot_of(name, 600)) fails e and e.message == reason
    field.remove(600)
    own_row: Text = "600,Barn,, {name.upper_ascii()}@example.com"
    expect field.paste(["800,Well,,ann@example.com", own_row[..]]) fails e and e.message == reason
    field.add(spot_of(name, 610))
    expect field.change(610, spot_of(name, 600)) fails e and e.message == reason
    expect spots_in(field.ines, field.id).map(spot => spot.distance) == [300, 350, 610, 650]
  })
}

test "the form says that another researcher has to do it" {
  play(() => {
    field = Field.unanswered()
    answer(field.bo, [600], :refuse)
    tab = field.open()
    tab.click("600 m · Bo · Refused")
    tab.click("Edit")
    tab.type("Owner's email", "ines@example.com")
    tab.click("Save")
    expect tab.has_text(css("dialog"), "refused 600 m, so another researcher has to put it")
    expect field.spot(600).owner_name == "Bo"
  })
}

test "another researcher can give someone a refused spot, which they can then describe anew" {
  play(() => {
    field = Field.unanswered()
    answer(field.bo, [600], :refuse)
    signed_in("admin").send(Server.spots.change(Seen.of(field.spot(600)), spot_of("ines", 600)))
    field.change(600, spot_of("ines", 600, "My barn"))
    answer(field.ines, [600], all_april())
    expect field.standing(600) is :usable
  })
}

test "a researcher's own refusal doesn't stop them listing their spot again" {
  play(() => {
    field = Field.unanswered()
    field.change(600, spot_of("ines", 600))
    answer(field.ines, [600], :refuse)
    field.remove(600)
    _ = field.paste(["600,Barn,,ines@example.com"])
    expect field.standing(600) is :refused
  })
}

test "a refused spot can go to another owner, and the researchers still see the refusal" {
  play(() => {
    (field, di) = (Field.unanswered(), joined("Di"))
    answer(field.ann, [300], all_april())
    answer(field.bo, [600], :refuse)
    answer(field.cy, [650], :refuse)
    wait(25h)
    since = checkpoint()
    field.change(600, spot_of("Di", 600))
    tab = field.open()
    expect under_gaps(tab) == ["600 m · Di"] and verdict(tab) == "Needs 1 more approval"
    tab.click("600 m · Di · Unanswered")
    refusal = tab.texts(css("dialog dd")).last() else ""
    expect refusal.starts_with("Bo, on Mar 1, 2027")
    tab.click("Close")

    answer(di, [600], all_april())
    expect becomes_true(15s, () => verdict(tab) == "Ready")
    expect field_sheet(tab).map(row => "{row[0]}: {row[6]}") == ["300: ", "600: {refusal}"]

    field.change(600, spot_of("Bo", 600))
    expect becomes_true(15s, () => tab.is_visible("600 m · Bo · Refused"))
    expect tab.has_text(css(".blocked"), "between 350 m and 1,000 m")
    expect field.spot(600).refused_by_others.is_empty()
    expect since.outgoing_calls("MAIL").is_empty()
  })
}

// ## Naming a spot twice

// The page never names a spot twice, so this writes the call out. The spots are unanswered.
fn post_refusal(owner: TestClient, named: [OwnSpot]) -> Reply {
  seen =
    named.map(it => "\{\"id\":\"{it.id}\",\"distance\":{it.distance},\"place\":\"{it.place}\"}")
  terms = `{"start_name":"West","purpose":` + json.encode(valley().purpose) + "}"
  reply = `{"decision":"refuse","note":""}`
  owner.post(
    "/_calls/land/answer",
    "\{\"seen\":[{seen.join(",")}],\"terms\":{terms},\"reply\":{reply}}",
  )
}

test "an answer that names a spot twice is refused" {
  play(() => {
    field = Field.unanswered()
    reply = post_refusal(field.ann, own_spots(field.ann) + own_spots(field.ann))
    expect reply.status() == 400 and reply.contains("An answer can only name each spot once.")
    expect field.standings().all(it => it is :unanswered)
  })
}

type Pick = Int where 0 <= it <= 2
type Picks = List<Pick> where it.size <= 5

test "an answer is saved whole if it names no spot twice, and otherwise not at all" (picks: Picks) {
  set_time_limit(2m)
  play(() => {
    admin = signed_in("admin")
    id = admin.send(Server.surveys.add(west_to_east()))
    for distance in [100, 200, 300] {
      _ = admin.send(Server.spots.add(id, spot_of("admin", distance)))
    }

    listed = own_spots(admin)
    is_valid = Set.of(picks).size == picks.size
    expect post_refusal(admin, picks.map(i => listed[i])).status()
      == if is_valid { 200 } else { 400 }
    for i, spot in own_spots(admin) {
      expect (spot.answer is not none) == (is_valid and picks.any(it => it == i))
    }
  })
}
