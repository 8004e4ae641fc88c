// What the crew is shown, and what they record from the page. field_work.tests has the line.
import csv
import test_tabs { BrowserTab, css }
import server/scenarios { becomes_true, wait }
import ../share/period { days }
import ./account { signed_in, tab_in }
import ./field_work { Field, answer, download, field_sheet, verdict }
import ./main { play }
import ./samples { add_valley, all_april, spot_of }

with scenarios, test_tabs

// The rows of the Sensors tab, each as its distance and what to do.
fn listed(tab: BrowserTab) -> List<Text> {
  var rows = tab.texts(css("tbody td:nth-child(1)"))
  for i, to_do in tab.texts(css("tbody td:nth-child(5)")) { rows[i] += ": {to_do}" }
  rows
}

fn comes_to_list(tab: BrowserTab, rows: [Text]) {
  _ = becomes_true(15s, () => listed(tab) == rows)
  expect listed(tab) == rows
}

const by_18th = "Collect by Apr 18, 2027"

test "the spots to lay follow the sensors, and no trial changes them" {
  play(() => {
    field = Field()
    tab = field.open("sensors")
    expect listed(tab) == ["350 m: Lay", "650 m: Lay", "300 m: Spare", "600 m: Spare"]
    field.lay("S1", 300)
    comes_to_list(tab, ["300 m: {by_18th}", "650 m: Lay", "350 m: Spare", "600 m: Spare"])
    field.lay("S2", 600)
    all_laid: List<Text> = ["300 m: {by_18th}", "600 m: {by_18th}", "350 m: Spare", "650 m: Spare"]
    comes_to_list(tab, all_laid)
    expect tab.texts(css("tbody td:nth-child(4)")) == ["S1", "S2", "", ""]

    tab.type("What if we start on", "2027-04-20")
    tab.type("and these owners refuse", "bo")
    tab.click(css("[role=option]", text: "Bo"))
    expect tab.is_visible("Trial") and listed(tab) == all_laid
  })
}

test "on a blocked line, the spots to lay leave the gap no wider" {
  play(() => {
    field = Field()
    answer(field.bo, [600], :refuse)
    answer(field.cy, [650], :refuse)
    tab = field.open("sensors")
    expect listed(tab) == ["350 m: Lay", "300 m: Spare"]
    field.lay("S1", 300)
    comes_to_list(tab, ["300 m: {by_18th}", "350 m: Lay"])
    expect tab.texts(css(".span.hole b")) == ["650 m"]
  })
}

test "a sensor whose owner withdraws is listed first, until they allow it again" {
  play(() => {
    field = Field()
    field.lay("S1", 300)
    field.lay("S2", 600)
    answer(field.bo, [600], :refuse, "Lambing")
    tab = field.open("sensors")
    expect listed(tab) == [
      "600 m: Collect now The spot is refused.",
      "300 m: {by_18th}",
      "650 m: Lay",
      "350 m: Spare",
    ]
    expect verdict(tab) == "Ready"
    answer(field.bo, [600], all_april())
    comes_to_list(tab, ["300 m: {by_18th}", "600 m: {by_18th}", "350 m: Spare", "650 m: Spare"])
  })
}

test "an open page follows the days in Chile" {
  set_time_limit(2m)
  play(() => {
    field = Field()
    field.lay("S1", 300)
    field.lay("S2", 600)
    answer(field.bo, [600], :allow([
      days("04-01", "04-08"), days("04-09", "04-12"), days("04-14", "04-30"),
    ]))
    empty: List<Text> = ["650 m: Lay", "350 m: Spare"]

    wait(24h * 6 + 18h + 50m)  // It's ten to midnight on April 12.
    tab = field.open("sensors")
    expect listed(tab) == ["600 m: Collect by Apr 12, 2027", "300 m: {by_18th}"] + empty
    wait(10m)
    comes_to_list(
      tab,
      ["600 m: Collect now The owner hasn't allowed today.", "300 m: {by_18th}"] + empty,
    )
    tab.close()
    wait(24h)
    on_14th = field.open("sensors")
    expect listed(on_14th) == ["300 m: {by_18th}", "600 m: {by_18th}"] + empty
    on_14th.close()
    wait(24h * 5)
    over = "Collect now The survey is over."
    expect listed(field.open("sensors"))
      == ["300 m: {over}", "600 m: {over}", "350 m: Spare", "650 m: Spare"]
  })
}

test "a survey with no usable spots has nothing to lay" {
  play(() => {
    admin = signed_in("admin")
    tab = admin.open_tab("/surveys/{add_valley(admin, [])}")
    tab.click("Sensors")
    expect tab.has_text(css("main"), "No sensor is in the ground, and no spot is usable yet.")
  })
}

test "the drawing marks the sensors, and the list of surveys counts them" {
  play(() => {
    field = Field()
    _ = add_valley(field.ines, [spot_of("Di", 600)])
    field.lay("S1", 300)
    field.lay("S2", 600)
    answer(field.bo, [600], :refuse)
    answer(field.cy, [650], :refuse)
    tab = field.open("sensors")
    expect tab.is_visible("300 m · Ann · Usable · S1 · {by_18th}")
    expect tab.is_visible("600 m · Bo · Refused · S2 · Collect now. The spot is refused.")
    expect tab.texts(css(".legend li:has(.sensor) b")) == ["2", "1"]

    tab.type("What if we start on", "2027-06-01")
    expect tab.count(css(".pin .sensor")) == 2 and tab.count(css(".pin .urgent")) == 1
    expect tab.count(css(".pin[aria-label^='600 m'] .urgent")) == 1

    tab.click("Surveys")
    expect tab.texts(css(".sensors .badge")) == ["2 sensors in the ground", "1 to collect now"]
  })
}

test "a trial changes the verdict and the pins, but not the heading or a spot's details" {
  play(() => {
    field = Field()
    field.lay("S2", 600)
    tab = field.open()
    tab.type("What if we start on", "2027-06-01")
    expect verdict(tab) == "Blocked in 1 place"
    expect tab.is_visible("Apr 5 – Apr 18, 2027 · 1,000 m long · gaps of up to 400 m")
    tab.click("600 m · Bo · Other dates · S2 · {by_18th}")
    expect tab.texts(css("dialog dd"))[1..4] == ["Usable", "S2, since Apr 6, 2027", by_18th]
  })
}

// ## The count beside the verdict

fn counts(tab: BrowserTab) -> List<Text> { tab.texts(css(".verdict a")) }

// Whether all of it is between the bars at the top and the bottom of a phone.
fn is_in_view(tab: BrowserTab, target: Str) -> Bool {
  (top, bottom) =
    (tab.bounding_box(css(".shell > header")), tab.bounding_box(css(".shell > header nav")))
  box = tab.bounding_box(target)
  top.y + top.height <= box.y and box.y + box.height <= bottom.y
}

test "on a phone, the count beside the verdict leads to the sensor to collect now" {
  opened_at = each("gaps", "sensors")  // The email opens the second.
  play(() => {
    field = Field()
    field.lay("S1", 300)
    field.lay("S2", 600)
    answer(field.bo, [600], :refuse)
    tab = field.open(opened_at)
    tab.resize(390, 700)
    expect verdict(tab) == "Ready" and counts(tab) == ["1 sensor to collect now"]
    expect is_in_view(tab, css(".verdict a")) and not tab.overflows_horizontally(css("html"))

    row = css("tbody tr:first-child")
    tab.click("1 sensor to collect now")
    expect tab.has_text(row, "S2") and is_in_view(tab, row)

    // It works again, though the address no longer changes.
    wait(1s)
    tab.click("1 sensor to collect now")
    expect is_in_view(tab, row) and not is_in_view(tab, css(".verdict a"))

    wait(1s)
    tab.click("Record as collected at 600 m")
    tab.click("Record as collected")
    expect field.serials() == ["S1"] and counts(tab).is_empty()
  })
}

test "the count follows the answers and the days, and no trial changes it" {
  play(() => {
    field = Field()
    field.lay("S1", 300)
    field.lay("S2", 600)
    tab = field.open("sensors")
    expect tab.texts(css("tbody td:last-child button"))[..2]
      == List.filled(2, Text("Record as collected"))
    expect counts(tab).is_empty()
    tab.type("and these owners refuse", "ann")
    tab.click(css("[role=option]", text: "Ann"))
    expect tab.is_visible("Trial") and counts(tab).is_empty()

    answer(field.bo, [600], :refuse)
    expect becomes_true(15s, () => counts(tab) == ["1 sensor to collect now"])
    tab.type("What if we start on", "2027-06-01")
    tab.click("1 sensor to collect now")
    expect tab.is_visible("Trial") and counts(tab) == ["1 sensor to collect now"]

    tab.close()
    wait(24h * 13)
    expect counts(field.open("sensors")) == ["2 sensors to collect now"]
  })
}

test "the count's link undoes a search or a sort that would hide what's due" {
  play(() => {
    field = Field()
    field.lay("S1", 300)
    field.lay("S2", 600)
    answer(field.bo, [600], :refuse)
    tab = field.open("sensors")
    usual = listed(tab)
    tab.click("Distance")
    tab.type("Search", "Ann")
    comes_to_list(tab, ["300 m: {by_18th}", "350 m: Spare"])
    tab.click("1 sensor to collect now")
    comes_to_list(tab, usual)
  })
}

// ## Recording

fn lay_by_form(tab: BrowserTab, distance: Int, serial: Str) {
  tab.click("Lay a sensor at {distance} m")
  tab.type("Serial", serial)
  tab.click("Record as laid today")
}

test "a researcher lays a sensor and collects it, from a phone" {
  play(() => {
    field = Field()
    tab = field.open("sensors")
    tab.resize(390, 800)
    expect not tab.overflows_horizontally(css("[role=tablist]"))
    lay_by_form(tab, 300, "x".repeat(41))
    expect tab.is_visible("Enter a serial of 1 to 40 characters.")
    tab.type("Serial", " S1 ")
    tab.click("Record as laid today")
    expect tab.is_visible("S1 is recorded as laid.") and tab.count(css("dialog")) == 0
    expect field.serials() == ["S1"] and not tab.overflows_horizontally(css("html"))

    wait(10s)
    expect tab.texts(css("tbody tr:first-child td:last-child button")) == ["Record as collected"]
    tab.click("Record as collected at 300 m")
    tab.click("Cancel")
    expect field.serials() == ["S1"]
    wait(1s)
    tab.click("Record as collected at 300 m")
    tab.click("Record as collected")
    expect tab.is_visible("S1 is recorded as collected.") and field.serials().is_empty()
  })
}

test "if the owner refuses while the form is open, nothing is saved until that's confirmed" {
  play(() => {
    field = Field()
    tab = field.open("sensors")
    tab.click("Lay a sensor at 650 m")
    answer(field.cy, [650], :refuse)
    wait(5s)
    tab.type("Serial", "S3")
    tab.click("Record as laid today")
    expect tab.has_text(css("[role=alertdialog]"), "The spot is refused. Nothing has been saved.")
    tab.click(css("[role=alertdialog] button", text: "Cancel"))
    expect field.serials().is_empty() and tab.value("Serial") == "S3"

    wait(1s)
    tab.click("Record as laid today")
    tab.click("It's already in the ground")
    expect listed(tab)[0] == "650 m: Collect now The spot is refused."
  })
}

test "a sensor on a spot that isn't usable is recorded and collected from its details" {
  play(() => {
    field = Field()
    answer(field.cy, [650], :allow([days("04-01", "04-10")]))
    tab = field.open("sensors")
    tab.click("650 m · Cy · Other dates")
    lay_by_form(tab, 650, "S3")
    expect tab.has_text(css("[role=alertdialog]"), "hasn't allowed every day of the survey.")
    tab.click("It's already in the ground")

    wait(10s)
    tab.click("650 m")
    expect tab.texts(css("dialog dd"))[2..4] == ["S3, since Apr 6, 2027", "Collect by Apr 10, 2027"]
    tab.click(css("dialog button", text: "Record as collected"))
    tab.click("Record as collected")
    expect field.serials().is_empty()
  })
}

test "Record as collected doesn't collect a laying that came after it was pressed" {
  has_heard = each(false, true)
  play(() => {
    field = Field()
    field.lay("S2", 600)
    tab = field.raul.open_tab("/surveys/{field.id}?tab=sensors")
    tab.click("Record as collected at 600 m")
    if not has_heard { tab.set_network(:offline) }
    field.ines.send(field.collecting(600))
    field.lay("S2", 600)
    wait(5s)
    tab.click("Record as collected")
    tab.set_network(:ok)
    wait(15s)
    expect field.serials() == ["S2"] and not tab.is_visible("S2 is recorded as collected.")
  })
}

test "the survey's form names the sensors that hold up a new start, and asks nothing first" {
  play(() => {
    field = Field()
    field.lay("S2", 600)
    tab = field.open("sensors")
    tab.click("Edit survey")
    tab.type("The line starts at", "North")
    tab.click("Save")
    expect tab.has_text(css("dialog"), "First collect S2 (600 m).")

    tab.type("The line starts at", "West")
    tab.type("What owners should know", "We will set off explosives")
    wait(1s)
    tab.click("Save")
    expect tab.is_visible("End 4 permissions?")
    tab.click("Save and end them")
    expect listed(tab) == ["600 m: Collect now The spot is unanswered."]
  })
}

// ## Sheets

// The distance and the last two cells of each row of the field sheet.
fn to_do_on_sheet(tab: BrowserTab) -> List<Text> {
  field_sheet(tab).map(row => "{row[0]}|{row[7..].join("|")}")
}

test "the field sheet says what to do at each spot, and keeps a sensor's row when it's refused" {
  play(() => {
    field = Field()
    tab = field.open("sensors")
    expect download(tab, "Field sheet")[0][7..] == ["Serial", "What to do"]
    expect to_do_on_sheet(tab) == ["300||Spare", "350||Lay", "600||Spare", "650||Lay"]

    field.lay("007", 300)
    field.lay("S2", 600)
    answer(field.ann, [350], :refuse)
    answer(field.bo, [600], :refuse)
    wait(15s)
    tab.type("What if we start on", "2027-06-01")
    expect to_do_on_sheet(tab)
      == ["300|'007|{by_18th}", "600|S2|Collect now. The spot is refused.", "650||Lay"]
  })
}

test "the log has every laying, oldest first, as it was at the time" {
  play(() => {
    field = Field()
    field.lay("S2", 600)
    field.lay("S1", 350)
    wait(25h)
    field.ines.send(field.collecting(600))
    field.lay("S2", 600)
    field.lay("S3", 300)
    wait(1h)
    field.collect(600)
    field.remove(600)
    field.change(350, spot_of("Di", 350, "The well"))
    tab = field.open("sensors")
    expect download(tab, "Sensor log")[1..].map(row => row.join("|")) == [
      "S2|600|A field|Bo|Ines|2027-04-06 05:00|Ines|2027-04-07 06:00",
      "S1|350|A field|Ann|Ines|2027-04-06 05:00||",
      "S2|600|A field|Bo|Ines|2027-04-07 06:00|Raul|2027-04-07 07:00",
      "S3|300|A field|Ann|Ines|2027-04-07 06:00||",
    ]
    expect download(field.ines.open_tab("/surveys/{add_valley(field.ines, [])}"), "Sensor log").size
      == 1

    tab.click("Delete survey")
    expect tab.has_text(css("dialog"), "The sensor log goes too")
    tab.click("Delete")
    expect tab.has_text(css("body"), "First collect S3 (300 m), S1 (350 m).")
  })
}

test "in Chile, both sheets have semicolons, and keep a serial's zeros" {
  play(() => {
    field = Field()
    field.lay("007", 600)
    tab = tab_in("es-CL", "Ines")
    tab.visit("/surveys/{field.id}")
    tab.click("Registro de sensores")
    tab.click("Hoja de terreno")
    [log, sheet] = tab.downloads() else never
    expect log.name == "Aconcagua crossing Registro de sensores.csv"
    expect log.body.starts_with("\u{feff}") and sheet.body.starts_with("\u{feff}")
    expect csv.rows(log.text(), ';')[1..]
      == [["'007", "600", "A field", "Bo", "Ines", "2027-04-06 05:00", "", ""]]

    [headings, _, _, at_600, _] = csv.rows(sheet.text(), ';') else never
    expect at_600[headings.find("Número de serie") else never] == "'007"
    expect at_600[headings.find("Distancia (m)") else never] == "600"
  })
}

test "the crew's words are in Spanish too" {
  play(() => {
    field = Field()
    field.lay("S2", 600)
    answer(field.bo, [600], :refuse)
    tab = field.ines.open_tab("/surveys/{field.id}?tab=sensors&lang=es")
    expect listed(tab) == [
      "600 m: Retirar ahora El punto está rechazado.",
      "350 m: Instalar",
      "650 m: Instalar",
      "300 m: De reserva",
    ]
    expect tab.texts(css("tbody tr:first-child td:last-child button"))
      == ["Registrar como retirado"]
    tab.click("1 sensor por retirar ahora")
    tab.click("Instalar un sensor a 350 m")
    tab.type("Número de serie", "s2")
    tab.click("Registrar como instalado hoy")
    expect tab.has_text(css("dialog"), "S2 ya está instalado, a 600 m en Aconcagua crossing.")
  })
}
