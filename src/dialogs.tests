// What every form in a dialog has to do.
import test_tabs { BrowserTab, css }
import server/scenarios
import ./account { signed_in }
import ./main { play }
import ./samples { add_valley, spot_of }

with scenarios, test_tabs

fn click_beside_dialog(tab: BrowserTab) {
  tab.point_at(css("dialog"), -8.0, 8.0)
  tab.pointer_down()
  tab.pointer_up()
}

const crew_note = "Anything that the crew should know (optional)"

test "an owner's note survives a stray click beside the dialog" {
  play(() => {
    admin = signed_in("admin")
    _ = add_valley(admin, [spot_of("admin", 400)])
    tab = admin.open_tab("/land")
    tab.click("Allow")
    tab.type(crew_note, "Shut the gate")
    click_beside_dialog(tab)
    tab.click("Give permission")
    expect tab.texts(css("q")) == ["Shut the gate"]
  })
}

test "each form keeps its typing through a stray click, and closes at Escape" {
  set_time_limit(2m)
  place = "Place, as its owner would know it"
  (first_click, second_click, field) = each(
    ("Surveys", "New survey", "Name"),
    ("Spots (1)", "Edit survey", "What owners should know"),
    ("Spots (1)", "Paste spots", "Rows"),
    ("Spots (1)", "Add a spot", place),
    ("400 m · Admin · Unanswered", "Edit", place),
    ("People", "Invite someone", "Their name"),
    ("My land", "Allow", crew_note),
    ("My land", "Refuse", "A note, if you like. You don't have to give a reason."),
  )
  play(() => {
    admin = signed_in("admin")
    tab = admin.open_tab("/surveys/{add_valley(admin, [spot_of("admin", 400)])}")
    tab.click(first_click)
    tab.click(second_click)
    tab.type(field, "By the canal")
    click_beside_dialog(tab)
    expect tab.count(css("dialog")) == 1 and tab.value(field) == "By the canal"
    tab.press_in(field, "escape")
    expect tab.count(css("dialog")) == 0
  })
}
