// What every form in a dialog has to do.
import test_tabs { BrowserTab, css }
import server/scenarios
import ./account { signed_in }
import ./main { play }
import ./samples { add_valley, spot_of }

with scenarios, test_tabs

fn click_beside_dialog(tab: BrowserTab) {
  tab.point_at(css("dialog"), -8.0, 8.0)
  tab.pointer_down()
  tab.pointer_up()
}

const crew_note = "Anything that the crew should know (optional)"

test "an owner's note survives a stray click beside the dialog" {
  play(() => {
    admin = signed_in("admin")
    _ = add_valley(admin, [spot_of("admin", 400)])
    tab = admin.open_tab("/land")
    tab.click("Allow")
    tab.type(crew_note, "Shut the gate")
    click_beside_dialog(tab)
    tab.click("Give permission")
    expect tab.texts(css("q")) == ["Shut the gate"]
  })
}
