// A permission is for the starting place and the description that its owner saw.
// field_work.tests has the line.
import calls { Edit }
import test_tabs { BrowserTab, css }
import server/scenarios { checkpoint, wait }
import ../share/period { days }
import ../share/survey { Survey }
import ./account { joined, signed_in }
import ./field_work { Field, answer, under_gaps, verdict, west_to_east }
import ./main { play }
import ./races { Delays, race }
import ./samples { add_valley, all_april, answering, own_spots, spot_of, spots_in, valley }
import ./surveys

with scenarios, test_tabs

fn edit_survey(tab: BrowserTab, label: Str, text: Str) {
  tab.click("Edit survey")
  tab.type(label, text)
  tab.click("Save")
}

test "a new starting place or description ends the permissions, once that's confirmed" {
  set_time_limit(2m)
  (label, first_words) =
    each(("The line starts at", "West"), ("What owners should know", valley().purpose[..]))
  play(() => {
    field = Field.unanswered()
    answer(field.ann, [300], all_april())
    answer(field.bo, [600], all_april())
    answer(field.cy, [650], :refuse)
    (tab, since) = (field.open(), checkpoint())
    for other in ["Name", "Whom owners can ask", "The line ends at"] {
      edit_survey(tab, other, "Something else")
      expect tab.count(css("dialog")) == 0 and verdict(tab) == "Ready"
    }

    edit_survey(tab, label, "East")
    expect tab.is_visible("End 2 permissions?")
    tab.click(css("[role=alertdialog] button", text: "Cancel"))
    expect field.standings() == [:usable, :unanswered, :usable, :refused]
      and verdict(tab) == "Ready"

    wait(1s)
    tab.click("Save")
    tab.click("Save and end them")
    expect field.standings() == [:unanswered, :unanswered, :unanswered, :refused]
    expect under_gaps(tab) == ["350 m · Ann", "600 m · Bo"]

    edit_survey(tab, label, first_words)
    expect tab.count(css("dialog")) == 0
    expect field.standings() == [:unanswered, :unanswered, :unanswered, :refused]
    wait(1m)
    expect since.outgoing_calls("MAIL").is_empty()
  })
}

test "permissions only end if the researcher was told how many, whatever dates and accounts they have" {
  play(() => {
    field = Field.unanswered()
    answer(field.ann, [300], all_april())
    field.set_owner_disabled(300, true)
    elsewhere = add_valley(field.ines, [spot_of("Bo", 900)])
    answer(field.bo, [900], all_april())
    tab = field.open()
    edit_survey(tab, "The line starts at", "West ")
    expect tab.is_visible("End 1 permission?")

    answer(field.bo, [600], :allow([days("05-01", "05-02")]))
    wait(5s)
    tab.click("Save and end it")
    expect tab.has_text(css("dialog"), "The number of permissions that this would end has changed.")
    unconfirmed = Edit.of(west_to_east(), Survey { ..west_to_east(), purpose: "" })
    expect field.ines.send(Server.surveys.update(field.id, unconfirmed)) fails e
      and e.kind is :invalid
    expect field.standings() == [:owner_disabled, :owner_disabled, :other_dates, :unanswered]

    wait(1s)
    tab.click("Save")
    expect tab.is_visible("End 2 permissions?")
    tab.click("Save and end them")
    field.set_owner_disabled(300, false)
    expect field.standings() == [:unanswered, :unanswered, :unanswered, :unanswered]
    expect spots_in(field.ines, elsewhere)[0].answer is not none
  })
}

test "an edit is saved if the last permission is refused while the researcher is being asked" {
  play(() => {
    field = Field()
    answer(field.ann, [300, 350], :refuse)
    answer(field.cy, [650], :refuse)
    tab = field.open()
    edit_survey(tab, "What owners should know", "We come by truck")
    expect tab.is_visible("End 1 permission?")

    answer(field.bo, [600], :refuse)
    wait(5s)
    tab.click("Save and end it")
    expect field.line().summary.survey.purpose == "We come by truck"
    expect tab.count(css("dialog")) == 0
    expect field.standings() == [:refused, :refused, :refused, :refused]
  })
}

test "an answer from a page that showed the old words isn't saved, and the new ones are shown" {
  set_time_limit(2m)
  (changed, new_words) = each(
    (Survey { ..west_to_east(), purpose: "We will set off explosives" }, "set off explosives"),
    (Survey { ..west_to_east(), start_name: "East" }, "600 m from East"),
  )
  (has_heard, had_allowed) = (each(false, true), each(false, true))
  play(() => {
    field = Field.unanswered()
    if had_allowed { answer(field.bo, [600], all_april()) }
    tab = field.bo.open_tab("/land")
    tab.click(if had_allowed { "Change dates" } else { "Allow" })
    if not has_heard { tab.set_network(:offline) }
    _ = field.ines.send(Server.surveys.update(field.id, Edit.of(west_to_east(), changed), 1))
    wait(5s)
    tab.click("Give permission")
    tab.set_network(:ok)
    wait(15s)
    expect field.spot(600).answer is none
    expect tab.has_text(css("dialog"), "has changed since")
      and tab.has_text(css("dialog"), new_words)

    tab.click("Give permission")
    expect field.standing(600) is :usable
  })
}

test "no answer is saved if any of its spots has other terms than the page showed" {
  play(() => {
    field = Field.unanswered()
    _ = add_valley(field.ines, [spot_of("Ann", 900)])
    expect field.ann.send(answering(field.ann, [300, 900], each(all_april(), :refuse))) fails e
      and e.code == "changed_elsewhere"
    expect own_spots(field.ann).all(spot => spot.answer is none)
  })
}

test "a spot that's allowed as its survey is reworded is never left allowed under the new words" (
  delays: Delays,
) {
  play(() => {
    (admin, ann) = (signed_in("admin"), joined("ann"))
    id = add_valley(admin, [spot_of("ann", 400)])
    rewording =
      Server.surveys.update(id, Edit.of(valley(), Survey { ..valley(), purpose: "Blasting" }))
    replies =
      race(delays, [ann.new_call(answering(ann, [400], all_april())), admin.new_call(rewording)])
    expect replies.map(reply => reply.status()).sorted() == [200, 400]
    saved = admin.send(Server.surveys.line(id))
    expect (saved.summary.survey == valley()) == (saved.spots[0].answer is not none)
  })
}
