// Follows the steps under "Try it" in README.md. Change the two together.
import test_tabs { css, open_tab }
import server/scenarios { checkpoint, wait }
import ../share/period { day }
import ./account { mailed_code, sign_in_by_form }
import ./field_work { under_gaps, verdict }
import ./main { play }

const rows = """
  300, Walnut grove, Ann, ann@example.com
  600, Alfalfa field, Bo, bo@example.com
  750, Beehives, Cy, cy@example.com
  """

test "the README's example ends with a line that's ready, on any day" with scenarios, test_tabs {
  set_time_limit(2m)
  days_passed = each(0, 300)  // The second week runs into a new year.
  play(() => {
    wait(24h * days_passed)
    today = day("03-01").plus_days(days_passed) else never
    (tab, since) = (open_tab("/"), checkpoint())
    sign_in_by_form(tab, "admin", "a-password")
    tab.click("New survey")
    tab.type("Name", "First line")
    tab.type("The line starts at", "West")
    tab.type("The line ends at", "East")
    tab.type("Length (m)", "1000")
    tab.type("Widest gap (m)", "400")
    tab.type("First day", "{today}")
    tab.type("Last day", "{today.plus_days(7) else never}")
    tab.click("Create survey")
    tab.click("Paste spots")
    tab.type("Rows", rows)
    tab.click("Add spots")
    expect verdict(tab) == "Needs 2 more approvals"
    expect under_gaps(tab) == ["300 m · Ann", "600 m · Bo"]

    for (owner, expected) in [("ann", "Needs 1 more approval"), ("bo", "Ready")] {
      theirs = open_tab("/reset#{mailed_code(owner, since)}", browser: owner)
      theirs.type("Password", "just-trying-it-out")
      theirs.click("Set password")
      theirs.click("Sign in with it")
      sign_in_by_form(theirs, owner, "just-trying-it-out")
      theirs.click("Allow")
      theirs.click("Give permission")
      wait(15s)
      expect verdict(tab) == expected
    }

    tab.click("Sensors")
    expect tab.texts(css("tbody td:nth-child(5)")) == ["Lay", "Lay"]
  })
}
