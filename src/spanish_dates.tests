// How dates are written in each country's Spanish. field_work.tests has the line.
import test_tabs { css }
import server/scenarios { checkpoint, wait }
import ../share/period { days }
import ./account { tab_in }
import ./field_work { Field, answer }
import ./main { play }
import ./samples { spot_of }

with scenarios, test_tabs

test "in Chilean Spanish, both ends of a range have the month's name" {
  play(() => {
    field = Field()
    field.lay("S1", 300)
    wait(24h * 2)
    field.collect(300)
    tab = tab_in("es-CL", "Ann")
    expect tab.texts(css(".answer"))[0] == "Usted autorizó: 1 abr – 30 abr 2027."
    expect tab.texts(css(".past-sensor"))
      == ["Hubo un sensor aquí del 6 abr al 8 abr 2027, y ya fue retirado."]
  })
}

// Whether the text has a year, and each one follows a day and a month, as in "30 abr 2027".
fn names_its_months(text: Str) -> Bool {
  pieces = text.split_text("2027").list()
  pieces.size > 1 and pieces[..pieces.size - 1].all(piece => {
    piece.strip_suffix(" abr ")?.bytes.last()?.is_digit() == true
  })
}

// These countries' browsers each have another style, such as 30/04/2027 or 30 de abr.
test "in any Spanish, every screen and the request for answers name the month" {
  set_time_limit(5m)
  language = each("es", "es-CL", "es-CO", "es-PA", "es-PE")
  play(() => {
    field = Field()
    field.lay("S1", 300)
    field.collect(300)
    field.lay("S2", 300)
    answer(field.ann, [300], :allow([days("04-01", "04-10"), days("04-12", "04-12")]))
    answer(field.cy, [650], :refuse)
    field.change(650, spot_of("Bo", 650))
    since = checkpoint()
    field.email_owner(300)
    wait(1m)
    letter = since.outgoing_calls("MAIL ann@")[0]
    expect letter.contains("del 5 abr 2027 al 18 abr 2027.")
      and letter.contains("from 2027-04-05 to 2027-04-18.")

    land = tab_in(language, "Ann")
    expect names_its_months(land.texts(css("main"))[0])
    expect land.texts(css(".answer"))[0]
      .starts_with("Usted autorizó: 1 abr – 10 abr 2027 y 12 abr 2027.")

    tab = tab_in(language, "Ines")
    expect names_its_months(tab.texts(css("main"))[0])
    for name in ["gaps", "spots", "dates", "owners", "sensors"] {
      tab.visit("/surveys/{field.id}?tab={name}")
      expect names_its_months(tab.texts(css("main"))[0])
      if name == "dates" { expect tab.texts(css(".chart .rule")) == ["22 mar", "3 may"] }
      if name == "owners" {
        expect tab.attribute(css("span:has(> time)"), "title")?.starts_with("6 abr 2027, 5:0")
          == true
      }
    }

    tab.click("Hoja de terreno")
    expect names_its_months(tab.downloads()[0].text())
    tab.visit("/surveys/{field.id}?tab=spots")
    for distance in ["300 m", "650 m"] {
      tab.click(css("td button", text: distance))
      expect names_its_months(tab.texts(css("dialog"))[0])
      tab.click("Cerrar")
    }
  })
}
