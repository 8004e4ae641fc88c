// Only the consent that owners still give counts. Each test starts from the same short line.
import calls { Edit, Seen }
import csv
import json
import test_tabs { BrowserTab, css }
import server/scenarios {
  Reply, TestClient, becomes_true, checkpoint, kill, start, stored_rows, wait,
}
import ../share/own_spot { OwnSpot }
import ../share/period { days }
import ../share/permission { Standing }
import ../share/spot { LineSpot }
import ../share/survey { Distance, Survey }
import ./account { joined, signed_in }
import ./main { play }
import ./owners
import ./pasting
import ./people { invited }
import ./samples { add_valley, all_april, answering, own_spots, spot_of, spots_in, valley }
import ./spots
import ./surveys

with scenarios, test_tabs

fn west_to_east() -> Survey {
  Survey { ..valley(), start_name: "West", end_name: "East", length: 1_000, gap_limit: 400 }
}

// Ines is a researcher. Ann has a spot at 300 m, Bo at 600 m and Cy at 650 m.
data Scene { id: Text, ines: TestClient, ann: TestClient, bo: TestClient, cy: TestClient }

fn Scene.new() -> Scene {
  (ines, ann, bo, cy) = (invited("ines", :researcher).0, joined("Ann"), joined("Bo"), joined("Cy"))
  id = ines.send(Server.surveys.add(west_to_east()))
  for details in [spot_of("Ann", 300), spot_of("Bo", 600), spot_of("Cy", 650)] {
    _ = ines.send(Server.spots.add(id, details))
  }

  Scene { id, ines, ann, bo, cy }
}

fn allow(owner: TestClient, distance: Int) { owner.send(answering(owner, [distance], all_april())) }

fn refuse(owner: TestClient, distance: Int) { owner.send(answering(owner, [distance], :refuse)) }

fn Scene.spot(self, distance: Int) -> LineSpot {
  copy spots_in(@ines, @id).first_where(it => it.distance == distance) else panic("no spot there")
}

fn Scene.standings(self) -> List<Standing> {
  spots_in(@ines, @id).map(spot => spot.standing(west_to_east().period))
}

fn Scene.change(self, from: Int, owner: Str, to: Distance) {
  @ines.send(Server.spots.change(Seen.of(@spot(from)), spot_of(owner, to)))
}

fn Scene.remove(self, distance: Int) { @ines.send(Server.spots.remove(Seen.of(@spot(distance)))) }

fn Scene.paste(self, rows: Str) { _ = @ines.send(Server.pasting.add_spots(@id, rows)) }

fn Scene.set_disabled(self, distance: Int, is_disabled: Bool) {
  @ines.send(Server.people.set_disabled(@spot(distance).owner_id, is_disabled))
}

fn Scene.open(self) -> BrowserTab { @ines.open_tab("/surveys/{@id}") }

fn verdict(tab: BrowserTab) -> Text { tab.texts(css(".verdict h2")).join("") }

// The spots that are listed under the gaps. Unless a gap is blocked, they're the suggested ones.
fn under_gaps(tab: BrowserTab) -> List<Text> { tab.texts(css(".gaps .spot b")) }

fn field_sheet(tab: BrowserTab) -> List<List<Text>> {
  tab.click("Field sheet")
  csv.rows(tab.downloads().last()?.text() else "", ',')[1..]
}

// ## Disabled owners

test "a disabled owner's permission doesn't count until they're enabled" {
  play(() => {
    scene = Scene()
    allow(scene.ann, 300)
    allow(scene.bo, 600)
    tab = scene.open()
    expect verdict(tab) == "Ready"

    scene.set_disabled(600, true)
    expect becomes_true(15s, () => verdict(tab) == "Needs 1 more approval")
    expect tab.texts(css(".gaps h3")) == ["300 m to 1,000 m"] and under_gaps(tab) == ["650 m · Cy"]
    expect tab.is_visible("600 m · Bo · Owner disabled")
    expect tab.texts(css(".legend b")) == ["1", "1", "0", "0", "1"]
    expect field_sheet(tab).map(row => row[0]) == ["300"]
    expect scene.ines.open_tab("/surveys").is_visible("Needs 1 more approval")
    tab.click("Spots (3)")
    expect tab.texts(css("tbody td:nth-child(4)")) == ["Usable", "Owner disabled", "Unanswered"]
    tab.click("Dates")
    expect tab.count(css(".bar")) == 1 and tab.has_text(css("main"), "No other 14 days")
    tab.type("What if we start on", "2027-04-10")
    expect verdict(tab) == "Needs 1 more approval"
    tab.click("End the trial")

    scene.set_disabled(600, false)
    expect becomes_true(15s, () => verdict(tab) == "Ready")
  })
}

test "a disabled owner's spot isn't suggested, and their refusal still shows" {
  play(() => {
    scene = Scene()
    allow(scene.ann, 300)
    refuse(scene.bo, 600)
    scene.set_disabled(650, true)
    scene.set_disabled(600, each(false, true))
    tab = scene.open()
    expect verdict(tab) == "Blocked in 1 place"
    expect tab.has_text(css(".blocked"), "between 300 m and 1,000 m")
    expect tab.texts(css(".blocked .spot small")) == ["Refused", "Owner disabled"]
    tab.click("Dates")
    expect tab.has_text(css("main"), "No other 14 days")
    tab.click("Owners (3)")
    expect tab.texts(css("tbody td:nth-child(3)")) == ["0", "0", "0"]

    tab.click("Gaps to close (1)")
    scene.set_disabled(650, false)
    expect becomes_true(15s, () => under_gaps(tab) == ["650 m · Cy"])
    expect verdict(tab) == "Needs 1 more approval"
  })
}

// ## What a permission was given for

fn edit_survey(tab: BrowserTab, field: Str, text: Str) {
  tab.click("Edit survey")
  tab.type(field, text)
  tab.click("Save")
}

test "a new starting place or description ends the permissions, once that's confirmed" {
  set_time_limit(2m)
  (field, first_words) =
    each(("The line starts at", "West"), ("What owners should know", valley().purpose[..]))
  play(() => {
    scene = Scene()
    allow(scene.ann, 300)
    allow(scene.bo, 600)
    refuse(scene.cy, 650)
    (tab, since) = (scene.open(), checkpoint())
    for other in ["Name", "Whom owners can ask", "The line ends at"] {
      edit_survey(tab, other, "Something else")
      expect tab.count(css("dialog")) == 0 and verdict(tab) == "Ready"
    }

    edit_survey(tab, field, "East")
    expect tab.is_visible("End 2 permissions?")
    tab.click(css("[role=alertdialog] button", text: "Cancel"))
    expect scene.standings() == [:usable, :usable, :refused] and verdict(tab) == "Ready"

    wait(1s)
    tab.click("Save")
    tab.click("Save and end them")
    expect scene.standings() == [:unanswered, :unanswered, :refused]
    expect under_gaps(tab) == ["300 m · Ann", "600 m · Bo"]

    edit_survey(tab, field, first_words)
    expect tab.count(css("dialog")) == 0
    expect scene.standings() == [:unanswered, :unanswered, :refused]
    wait(1m)
    expect since.outgoing_calls("MAIL").is_empty()
  })
}

test "permissions only end if the researcher was told how many, whatever dates and accounts they have" {
  play(() => {
    scene = Scene()
    allow(scene.ann, 300)
    scene.set_disabled(300, true)
    elsewhere = add_valley(scene.ines, [spot_of("Bo", 900)])
    allow(scene.bo, 900)
    tab = scene.open()
    edit_survey(tab, "The line starts at", "West ")
    expect tab.is_visible("End 1 permission?")

    scene.bo.send(answering(scene.bo, [600], :allow([days("05-01", "05-02")])))
    wait(5s)
    tab.click("Save and end it")
    expect tab.has_text(css("dialog"), "The number of permissions that this would end has changed.")
    unconfirmed = Edit.of(west_to_east(), Survey { ..west_to_east(), purpose: "" })
    expect scene.ines.send(Server.surveys.update(scene.id, unconfirmed)) fails e
      and e.kind is :invalid
    expect scene.standings() == [:owner_disabled, :other_dates, :unanswered]

    wait(1s)
    tab.click("Save")
    expect tab.is_visible("End 2 permissions?")
    tab.click("Save and end them")
    scene.set_disabled(300, false)
    expect scene.standings() == [:unanswered, :unanswered, :unanswered]
    expect spots_in(scene.ines, elsewhere)[0].answer is not none
  })
}

test "an answer from a page that showed the old words isn't saved, and the new ones are shown" {
  set_time_limit(2m)
  (changed, new_words) = each(
    (Survey { ..west_to_east(), purpose: "We will set off explosives" }, "set off explosives"),
    (Survey { ..west_to_east(), start_name: "East" }, "300 m from East"),
  )
  (has_heard, had_allowed) = (each(false, true), each(false, true))
  play(() => {
    scene = Scene()
    if had_allowed { allow(scene.ann, 300) }
    tab = scene.ann.open_tab("/land")
    tab.click(if had_allowed { "Change dates" } else { "Allow" })
    if not has_heard { tab.set_network(:offline) }
    _ = scene.ines.send(Server.surveys.update(scene.id, Edit.of(west_to_east(), changed), 1))
    wait(5s)
    tab.click("Give permission")
    tab.set_network(:ok)
    wait(15s)
    expect scene.spot(300).answer is none
    expect tab.has_text(css("dialog"), "has changed since")
      and tab.has_text(css("dialog"), new_words)

    tab.click("Give permission")
    expect scene.standings()[0] is :usable
  })
}

test "no answer is saved if any of its spots has other terms than the page showed" {
  play(() => {
    scene = Scene()
    _ = add_valley(scene.ines, [spot_of("Ann", 900)])
    expect scene.ann.send(answering(scene.ann, [300, 900], each(all_april(), :refuse))) fails e
      and e.code == "changed_elsewhere"
    expect own_spots(scene.ann).all(spot => spot.answer is none)
  })
}

// ## Refusals

test "a refusal comes back whenever its owner has a spot there, until they answer differently" {
  play(() => {
    scene = Scene()
    scene.bo.send(answering(scene.bo, [600], :refuse, "Lambing"))
    refused = scene.spot(600)
    wait(1h)
    scene.change(600, "Bo", 601)
    expect scene.spot(601).answer is none
    scene.change(601, "Bo", 600)
    expect scene.spot(600) == refused and own_spots(scene.bo)[0].answer == refused.answer
    expect scene.ines.send(Server.owners.ask(scene.id, refused.owner_id)) fails e
      and e.message == "That owner has nothing left to answer."

    scene.remove(600)
    kill()
    start([])
    scene.paste("600,By the well,,bo@example.com")
    expect scene.spot(600).answer == refused.answer

    allow(scene.bo, 600)
    expect scene.standings()[1] is :usable
    scene.change(600, "Bo", 601)
    scene.change(601, "Bo", 600)
    expect scene.spot(600).answer is none
  })
}

test "a refusal is just of its own survey and distance, and goes when the survey does" {
  play(() => {
    scene = Scene()
    refuse(scene.bo, 600)
    scene.change(600, "Bo", 601)
    allow(scene.bo, 601)
    expect spots_in(scene.ines, add_valley(scene.ines, [spot_of("Bo", 600)]))[0].answer is none
    allow(scene.cy, 650)
    scene.change(650, "Bo", 600)
    expect scene.standings() == [:unanswered, :refused, :usable]

    expect stored_rows("refusals").size == 1
    summary = scene.ines.send(Server.surveys.line(scene.id)).summary
    scene.ines.send(Server.surveys.remove(Seen.of(summary)))
    expect stored_rows("refusals").is_empty()
  })
}

test "nobody can put a spot under their own name where someone else has refused" {
  play(() => {
    name = each("ines", "admin")
    scene = Scene { ..Scene(), ines: signed_in(name) }
    allow(scene.ann, 300)
    refuse(scene.bo, 600)
    refuse(scene.cy, 650)
    reason = "Someone else has refused 600 m, so another researcher has to put it under your name."
    expect scene.change(600, name, 600) fails e and e.message == reason
    scene.remove(600)
    expect scene.paste(
      "800,Well,,ann@example.com\n600,Barn,, {name.upper_ascii()}@example.com"
    ) fails e and e.message == reason
    _ = scene.ines.send(Server.spots.add(scene.id, spot_of(name, 610)))
    expect scene.change(610, name, 600) fails e and e.message == reason
    expect spots_in(scene.ines, scene.id).map(spot => spot.distance) == [300, 610, 650]
  })
}

test "the form says that another researcher has to do it" {
  play(() => {
    scene = Scene()
    refuse(scene.bo, 600)
    tab = scene.open()
    tab.click("600 m · Bo · Refused")
    tab.click("Edit")
    tab.type("Owner's email", "ines@example.com")
    tab.click("Save")
    expect tab.has_text(css("dialog"), "refused 600 m, so another researcher has to put it")
    expect scene.spot(600).owner_name == "Bo"
  })
}

test "another researcher can give someone a refused spot, which they can then describe anew" {
  play(() => {
    scene = Scene()
    refuse(scene.bo, 600)
    signed_in("admin").send(Server.spots.change(Seen.of(scene.spot(600)), spot_of("ines", 600)))
    scene.ines.send(Server.spots.change(Seen.of(scene.spot(600)), spot_of("ines", 600, "My barn")))
    allow(scene.ines, 600)
    expect scene.standings()[1] is :usable
  })
}

test "a researcher's own refusal doesn't stop them listing their spot again" {
  play(() => {
    scene = Scene()
    scene.change(600, "ines", 600)
    refuse(scene.ines, 600)
    scene.remove(600)
    scene.paste("600,Barn,,ines@example.com")
    expect scene.standings()[1] is :refused
  })
}

test "a refused spot can go to another owner, and the researchers still see the refusal" {
  play(() => {
    (scene, di) = (Scene(), joined("Di"))
    allow(scene.ann, 300)
    refuse(scene.bo, 600)
    refuse(scene.cy, 650)
    wait(25h)
    since = checkpoint()
    scene.change(600, "Di", 600)
    tab = scene.open()
    expect under_gaps(tab) == ["600 m · Di"] and verdict(tab) == "Needs 1 more approval"
    tab.click("600 m · Di · Unanswered")
    refusal = tab.texts(css("dialog dd")).last() else ""
    expect refusal.starts_with("Bo, on Mar 1, 2027")
    tab.click("Close")

    allow(di, 600)
    expect becomes_true(15s, () => verdict(tab) == "Ready")
    expect field_sheet(tab).map(row => "{row[0]}: {row[6]}") == ["300: ", "600: {refusal}"]

    scene.change(600, "Bo", 600)
    expect becomes_true(15s, () => tab.is_visible("600 m · Bo · Refused"))
    expect tab.has_text(css(".blocked"), "between 300 m and 1,000 m")
    expect scene.spot(600).refused_by_others.is_empty()
    expect since.outgoing_calls("MAIL").is_empty()
  })
}

// ## Naming a spot twice

// The page never names a spot twice, so this writes the call out. The spots are unanswered.
fn post_refusal(owner: TestClient, named: [OwnSpot]) -> Reply {
  seen =
    named.map(it => "\{\"id\":\"{it.id}\",\"distance\":{it.distance},\"place\":\"{it.place}\"}")
  terms = `{"start_name":"West","purpose":` + json.encode(valley().purpose) + "}"
  reply = `{"decision":"refuse","note":""}`
  owner.post(
    "/_calls/land/answer",
    "\{\"seen\":[{seen.join(",")}],\"terms\":{terms},\"reply\":{reply}}",
  )
}

test "an answer that names a spot twice is refused" {
  play(() => {
    scene = Scene()
    reply = post_refusal(scene.ann, own_spots(scene.ann) + own_spots(scene.ann))
    expect reply.status() == 400 and reply.contains("An answer can only name each spot once.")
    expect scene.standings()[0] is :unanswered
  })
}

type Pick = Int where 0 <= it <= 2
type Picks = List<Pick> where it.size <= 5

test "an answer is saved whole if it names no spot twice, and otherwise not at all" (picks: Picks) {
  set_time_limit(2m)
  play(() => {
    admin = signed_in("admin")
    id = admin.send(Server.surveys.add(west_to_east()))
    for distance in [100, 200, 300] {
      _ = admin.send(Server.spots.add(id, spot_of("admin", distance)))
    }

    listed = own_spots(admin)
    is_valid = Set.of(picks).size == picks.size
    expect post_refusal(admin, picks.map(i => listed[i])).status()
      == if is_valid { 200 } else { 400 }
    for i, spot in own_spots(admin) {
      expect (spot.answer is not none) == (is_valid and picks.any(it => it == i))
    }
  })
}
