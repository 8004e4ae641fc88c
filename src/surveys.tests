import test_tabs { css }
import server/scenarios
import ../share/period { days }
import ./account { signed_in }
import ./main { play }
import ./samples { valley }

with scenarios

test "a survey can't be given dates that are over" {
  play(() => {
    admin = signed_in("admin")
    too_late = Survey { ..valley(), period: days("02-20", "02-28") }
    expect admin.send(Server.surveys.add(too_late)) fails e
      and e.message == "Those dates have already passed."
    _ = admin.send(Server.surveys.add(Survey { ..valley(), period: days("02-20", "03-01") }))
  })
}

// ## Through the page

test "the newest survey is listed first" with test_tabs {
  play(() => {
    admin = signed_in("admin")
    _ = admin.send(Server.surveys.add(valley()))
    _ = admin.send(Server.surveys.add(Survey { ..valley(), name: "Maipo" }))
    expect admin.open_tab("/surveys").texts(css("li h2")) == ["Maipo", "Aconcagua crossing"]
  })
}
