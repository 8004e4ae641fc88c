// How dates are written in each country's Spanish. field_work.tests has the line.
import test_tabs { BrowserTab, css, open_blank_tab }
import server/scenarios { wait }
import ./account { email_of }
import ./field_work { Field }
import ./main { play }

with scenarios, test_tabs

// Signs in from a browser that's set to this language.
fn tab_in(language: Str, name: Str) -> BrowserTab {
  tab = open_blank_tab(browser: name)
  tab.set_language(language)
  tab.set_time_zone("America/Santiago")
  tab.visit("/")
  tab.type("Correo", email_of(name))
  tab.type("Contraseña", "a-password")
  tab.click("Ingresar")
  tab
}

test "in Chilean Spanish, both ends of a range have the month's name" {
  play(() => {
    field = Field()
    field.lay("S1", 300)
    wait(24h * 2)
    field.raul.send(field.collecting(300))
    tab = tab_in("es-CL", "Ann")
    expect tab.texts(css(".answer"))[0] == "Usted autorizó: 1 abr – 30 abr 2027."
    expect tab.texts(css(".past-sensor"))
      == ["Hubo un sensor aquí del 6 abr al 8 abr 2027, y ya fue retirado."]
  })
}
