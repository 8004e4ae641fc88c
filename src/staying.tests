// What an owner is told of a spot that's allowed for other dates. field_work.tests has the line.
import test_tabs { css }
import server/scenarios { wait }
import ../share/period { days }
import ./field_work { Field, answer }
import ./main { play }

with scenarios, test_tabs

fn Field.told_to_bo(self, language: Str = "en") -> Text {
  tab = @bo.open_tab("/land?lang={language}")
  told = tab.texts(css(".answer")).join(" ")
  tab.close()
  told
}

const not_covered = "That doesn't cover the whole survey."

const wont_be_used =
  "That doesn't cover the whole survey, so this spot won't be used unless the dates change."

test "an owner is told how long the sensor may stay, until it's collected" {
  set_time_limit(2m)
  play(() => {
    field = Field()
    field.lay("S2", 600)
    wait(24h * 2)
    answer(field.bo, [600], :allow([days("04-08", "04-30")]))
    expect field.told_to_bo()
      == "You allowed Apr 8 – Apr 30, 2027. {not_covered} The sensor may stay until Apr 18, 2027."

    answer(field.bo, [600], :allow([days("04-01", "04-10")]))
    allowed = "You allowed Apr 1 – Apr 10, 2027."
    in_spanish = "Usted autorizó: 1 abr – 10 abr 2027. Eso no cubre todo el estudio."
    expect field.told_to_bo() == "{allowed} {not_covered} The sensor may stay until Apr 10, 2027."
    expect field.told_to_bo("es") == "{in_spanish} El sensor puede quedarse hasta el 10 abr 2027."

    wait(24h * 3)
    expect field.told_to_bo() == "{allowed} {not_covered} The sensor is due to be collected now."
    expect field.told_to_bo("es") == "{in_spanish} Corresponde retirar el sensor ahora."

    field.raul.send(field.collecting(600))
    expect field.told_to_bo() == "{allowed} {wont_be_used}"
  })
}
