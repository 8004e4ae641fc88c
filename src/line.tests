// What researchers are shown about the line. The answers are worked out by hand, from the picture
// of the busy valley in samples.tests.
import csv
import test_tabs { css }
import server/scenarios { becomes_true }
import ../share/period { days }
import ./account { signed_in }
import ./main { play }
import ./samples { add_valley, all_april, answering, open_busy_valley, spot_of }
import ./surveys
import ./land

with scenarios, test_tabs

test "the drawing has each spot, gap and hole in its place" {
  play(() => {
    tab = open_busy_valley()
    expect tab.texts(css(".verdict h2")) == ["Blocked in 1 place"]
    expect tab.texts(css(".legend b")) == ["4", "5", "1", "1"]
    expect tab.texts(css(".span.gap b")) == ["1,150 m", "600 m"]
    expect tab.texts(css(".span.hole b")) == ["700 m"]
    expect tab.attribute(css(".span.hole"), "style") == "left: 56.67%; width: 23.33%;"
    expect tab.attribute(css(".span.gap", text: "600 m"), "style") == "left: 80%; width: 20%;"
    expect tab.attribute("1,950 m · Pedro · Refused", "style") == "left: 65%; width: 9.09%;"
    expect tab.attribute("150 m · Rosa · Usable", "style") == "left: 5%; width: 9.09%;"
    expect tab.attribute(css(".axis span", text: "1,500 m"), "style") == "left: 50%;"
    expect tab.count(css(".pin .usable")) == 4 and tab.count(css(".pin .refused")) == 1
    expect tab.count(css(".pin.asked")) == 3
    for flagged in ["950 m", "1,400 m", "2,750 m"] {
      expect tab.count(css(".pin.asked[aria-label^='{flagged}']")) == 1
    }

    tab.click("2,150 m · Elena · Other dates")
    expect tab.has_text(css("dialog"), "Apr 12 – May 10, 2027")
  })
}

test "the list of surveys says the same as the survey's own screen" {
  play(() => {
    tab = open_busy_valley()
    tab.click("Surveys")
    expect tab.is_visible("Blocked in 1 place") and tab.is_visible("6 of 11 spots answered")
    hole = css("rect.hole")
    expect tab.attribute(hole, "x") == "1700" and tab.attribute(hole, "width") == "700"
  })
}

test "the verdict follows the owners as they answer, and as one changes their mind" {
  play(() => {
    tab = open_busy_valley()
    (pedro, hugo) = (signed_in("Pedro"), signed_in("Hugo"))
    pedro.send(answering(pedro, [1_950], all_april()))
    expect becomes_true(15s, () => tab.is_visible("Needs 3 more approvals"))
    hugo.send(answering(hugo, [950, 2_750], all_april()))
    expect becomes_true(15s, () => tab.is_visible("Needs 1 more approval"))

    tab.click("1,200 m · Marta · Unanswered")
    tab.click("Edit")
    tab.type("Owner's email", "hugo@example.com")
    tab.click("Save")
    tab.click("Close")
    hugo.send(answering(hugo, [1_200], all_april()))
    expect becomes_true(15s, () => tab.is_visible("Ready"))
    expect tab.count(css(".span")) == 0

    hugo.send(answering(hugo, [2_750], :refuse))
    expect becomes_true(15s, () => tab.is_visible("Blocked in 1 place"))
    expect tab.texts(css(".span.hole b")) == ["600 m"]
  })
}

test "each gap lists the fewest spots that would close it, or why none would" {
  play(() => {
    tab = open_busy_valley()
    expect tab.is_visible("Gaps to close (3)") and tab.is_visible("Spots (11)")
    expect tab.texts(css(".gaps h3"))
      == ["550 m to 1,700 m", "1,700 m to 2,400 m", "2,400 m to 3,000 m"]
    expect tab.texts(css(".gaps h3 + .badge"))
      == ["2 approvals close it", "Blocked", "1 approval closes it"]
    expect tab.is_visible("1,150 m wide, which is 650 m over the limit")
    expect tab.texts(css(".gaps > :nth-child(1) b")) == ["950 m · Hugo", "1,400 m · Marta"]
    expect tab.texts(css(".gaps > :nth-child(2) .spot small"))
      == ["Refused", "Only Apr 12 – May 10, 2027"]
    expect tab.texts(css(".gaps > :nth-child(3) b")) == ["2,750 m · Hugo"]
    expect tab.count(css(".spot .badge")) == 1
    expect tab.has_text(css(".gaps > :nth-child(3)"), "No stand-in")
  })
}

test "someone with only a keyboard can find out what No stand-in means" {
  play(() => {
    tab = open_busy_valley()
    tab.press_in("Add a spot at 2,050 m", "tab")
    expect tab.is_focused(css(".gaps > :nth-child(3) .spot"))
    expect becomes_true(2s, () => tab.is_visible("If this spot is refused, the line is blocked."))
  })
}

test "every tip is on a button, apart from the chart's, whose words are in the table of spots" {
  play(() => {
    tab = open_busy_valley()
    for panel in ["Gaps to close (3)", "Spots (11)", "Owners (6)", "Dates"] {
      tab.click(panel)
      expect tab.count(css("[data-tip]:not(button):not(.bar)")) == 0
    }
  })
}

test "a spot that's added where the app suggests unblocks the line" {
  play(() => {
    tab = open_busy_valley()
    expect tab.has_text(
      css(".blocked"),
      "between 1,700 m and 2,400 m. That takes at least 1 new spot,",
    )
    tab.click("Add a spot at 2,050 m")
    tab.type("Place, as its owner would know it", "Roadside")
    tab.type("Owner's email", "luis@example.com")
    tab.click("Add spot")
    expect tab.is_visible("Needs 4 more approvals") and tab.is_visible("2,050 m · Luis")
  })
}

test "the suggested spot can be added even if the middle of the hole has been refused" {
  play(() => {
    admin = signed_in("admin")
    id = add_valley(
      admin,
      [400, 800, 1_200, 1_600, 2_000, 2_400, 2_800].map(it => spot_of("admin", it)),
    )
    admin.send(answering(admin, [1_200], :refuse))
    tab = admin.open_tab("/surveys/{id}")
    tab.click(css(".blocked > .small"))
    tab.type("Place, as its owner would know it", "Roadside")
    tab.type("Owner's email", "admin@example.com")
    tab.click("Add spot")
    expect tab.texts(css(".verdict h2")) == ["Needs 7 more approvals"]
  })
}

test "supposing that an owner refuses shows the holes that they'd leave, and saves nothing" {
  play(() => {
    tab = open_busy_valley()
    tab.type("and these owners refuse", "hug")
    tab.click(css("[role=option]", text: "Hugo"))
    expect tab.is_visible("Blocked in 3 places") and tab.is_visible("Trial")
    expect tab.texts(css(".span.hole b")) == ["650 m", "700 m", "600 m"]
    expect signed_in("admin").send(Server.surveys.list())[0].plan.holes.size == 1
    tab.press("escape")
    tab.click("End the trial")
    expect tab.is_visible("Blocked in 1 place") and not tab.is_visible("Trial")
  })
}

test "other dates can be tried, and owners only see them once they're adopted" {
  play(() => {
    tab = open_busy_valley()
    rosa = signed_in("Rosa")
    tab.type("What if we start on", "2027-04-13")
    expect tab.value("and finish on") == "2027-04-26"
    expect tab.texts(css(".span.hole b")) == ["750 m", "600 m"]
    tab.type("and finish on", "2027-01-26")
    tab.click("Gaps to close (2)")
    expect tab.value("and finish on") == "2027-04-26"
    tab.type("and finish on", "2027-04-25")
    expect tab.is_visible("Needs 3 more approvals")
    expect rosa.send(Server.land.mine()).requests[0].period == days("04-05", "04-18")
    tab.click("Adopt these dates")
    expect rosa.send(Server.land.mine()).requests[0].period == days("04-13", "04-25")
    expect tab.is_visible("Needs 3 more approvals") and not tab.is_visible("Trial")
  })
}

test "dates that are over can't be adopted" {
  play(() => {
    tab = open_busy_valley()
    tab.type("What if we start on", "2027-02-01")
    expect tab.is_visible("The dates have passed")
    tab.click("Adopt these dates")
    expect tab.has_text(css("body"), "Those dates have already passed.")
  })
}

test "the chart has each permission's days, and the suggested dates unblock the line" {
  play(() => {
    tab = open_busy_valley()
    tab.click("Dates")

    // The chart has the 70 days from March 8 to May 16.
    expect tab.attribute(css(".band"), "style") == "top: 40%; height: 20%;"
    expect tab.attribute(css(".bar.other_dates"), "style")
      == "left: 71.67%; top: 50%; height: 41.43%;"
    expect tab.count(css(".bar.usable")) == 4
    expect tab.is_visible("Apr 12 – Apr 25, 2027 would do better")
    expect tab.texts(css(".suggestion .badge")) == ["Needs 3 more approvals"]

    tab.click("Try these dates")
    expect tab.texts(css(".verdict h2")) == ["Needs 3 more approvals"]
    expect tab.count(css(".bar.usable")) == 5 and tab.has_text(css("main"), "No other 14 days")
  })
}

test "the field sheet has just the usable spots, whatever is being tried" {
  play(() => {
    tab = open_busy_valley()
    tab.type("What if we start on", "2027-04-12")
    tab.click("Field sheet")
    sheet = tab.downloads()[0]
    rows = csv.rows(sheet.text(), ',')
    expect sheet.name == "Aconcagua crossing 2027-04-05 2027-04-18.csv"
    expect rows[1..].map(row => row[0]) == ["150", "550", "1700", "2400"]
    expect rows[2] == [
      "550",
      "Walnut grove, by the canal",
      "Rosa",
      "rosa@example.com",
      "Apr 1 – Apr 30, 2027",
      "Please shut the gate behind you.",
      "",
      "",
      "Lay",
    ]
  })
}

test "the table of spots gives each one's dates, and its standing for the dates on trial" {
  play(() => {
    tab = open_busy_valley()
    tab.click("Spots (11)")
    elenas_row = css("tbody tr:nth-child(9) td")
    expect tab.texts(elenas_row)
      == ["2,150 m", "Beside the beehives", "Elena", "Other dates", "Apr 12 – May 10, 2027"]
    tab.type("What if we start on", "2027-04-12")
    expect tab.texts(elenas_row)[3] == "Usable"
  })
}

test "new spots are spaced evenly across a hole that needs several" {
  play(() => {
    tab = open_busy_valley()
    tab.type("What if we start on", "2027-06-01")
    expect tab.has_text(
      css(".blocked"),
      "between 1,400 m and 2,750 m. That takes at least 2 new spots,",
    )
    expect tab.texts(css(".blocked > .small")) == ["Add a spot at 350 m", "Add a spot at 1,850 m"]
  })
}

test "two holes in one gap are counted and drawn as two places" {
  play(() => {
    tab = open_busy_valley()
    tab.type("What if we start on", "2027-06-01")
    expect tab.is_visible("Gaps to close (1)") and tab.is_visible("Blocked in 2 places")
    expect tab.texts(css(".span.hole b")) == ["700 m", "1,350 m"]
  })
}
