// What becomes of a disabled owner's spots. field_work.tests has the line.
import test_tabs { css }
import server/scenarios { becomes_true }
import ./field_work { Field, answer, field_sheet, under_gaps, verdict }
import ./main { play }
import ./samples { all_april }

with scenarios, test_tabs

test "a disabled owner's permission doesn't count until they're enabled" {
  play(() => {
    field = Field.unanswered()
    answer(field.ann, [300], all_april())
    answer(field.bo, [600], all_april())
    tab = field.open()
    expect verdict(tab) == "Ready"

    field.set_owner_disabled(600, true)
    expect becomes_true(15s, () => verdict(tab) == "Needs 1 more approval")
    expect tab.texts(css(".gaps h3")) == ["300 m to 1,000 m"] and under_gaps(tab) == ["650 m · Cy"]
    expect tab.is_visible("600 m · Bo · Owner disabled")
    expect tab.texts(css(".legend b")) == ["1", "2", "0", "0", "1"]
    expect field_sheet(tab).map(row => row[0]) == ["300"]
    expect field.ines.open_tab("/surveys").is_visible("Needs 1 more approval")
    tab.click("Spots (4)")
    expect tab.texts(css("tbody td:nth-child(4)"))
      == ["Usable", "Unanswered", "Owner disabled", "Unanswered"]
    tab.click("Dates")
    expect tab.count(css(".bar")) == 1 and tab.has_text(css("main"), "No other 14 days")
    tab.type("What if we start on", "2027-04-10")
    expect verdict(tab) == "Needs 1 more approval"
    tab.click("End the trial")

    field.set_owner_disabled(600, false)
    expect becomes_true(15s, () => verdict(tab) == "Ready")
  })
}

test "a disabled owner's spot isn't suggested, and their refusal still shows" {
  play(() => {
    field = Field.unanswered()
    answer(field.ann, [300, 350], all_april())
    answer(field.bo, [600], :refuse)
    field.set_owner_disabled(650, true)
    field.set_owner_disabled(600, each(false, true))
    tab = field.open()
    expect verdict(tab) == "Blocked in 1 place"
    expect tab.has_text(css(".blocked"), "between 350 m and 1,000 m")
    expect tab.texts(css(".blocked .spot small")) == ["Refused", "Owner disabled"]
    tab.click("Dates")
    expect tab.has_text(css("main"), "No other 14 days")
    tab.click("Owners (3)")
    expect tab.texts(css("tbody td:nth-child(3)")) == ["0", "0", "0"]

    tab.click("Gaps to close (1)")
    field.set_owner_disabled(650, false)
    expect becomes_true(15s, () => under_gaps(tab) == ["650 m · Cy"])
    expect verdict(tab) == "Needs 1 more approval"
  })
}
