// What an owner is told of a spot that's allowed for other dates. field_work.tests has the line.
import test_tabs { css }
import server/scenarios { TestClient, wait }
import ../share/period { Period, days, in_april }
import ../share/permission { Dates }
import ../share/survey { Survey }
import ./field_work { Field, answer, west_to_east }
import ./main { play }

with scenarios, test_tabs

fn told_to(owner: TestClient, language: Str = "en") -> Text {
  tab = owner.open_tab("/land?lang={language}")
  told = tab.texts(css(".answer")).join(" ")
  tab.close()
  told
}

const not_covered = "That doesn't cover the whole survey."

const wont_be_used =
  "That doesn't cover the whole survey, so this spot won't be used unless the dates change."

test "an owner is told how long the sensor may stay, until it's collected" {
  set_time_limit(2m)
  play(() => {
    field = Field()
    field.lay("S2", 600)
    wait(24h * 2)
    answer(field.bo, [600], :allow([days("04-08", "04-30")]))
    expect told_to(field.bo)
      == "You allowed Apr 8 – Apr 30, 2027. {not_covered} The sensor may stay until Apr 18, 2027."

    answer(field.bo, [600], :allow([days("04-01", "04-10")]))
    allowed = "You allowed Apr 1 – Apr 10, 2027."
    in_spanish = "Usted autorizó: 1 abr – 10 abr 2027. Eso no cubre todo el estudio."
    expect told_to(field.bo) == "{allowed} {not_covered} The sensor may stay until Apr 10, 2027."
    expect told_to(field.bo, "es") == "{in_spanish} El sensor puede quedarse hasta el 10 abr 2027."

    wait(24h * 3)
    expect told_to(field.bo) == "{allowed} {not_covered} The sensor is due to be collected now."
    expect told_to(field.bo, "es") == "{in_spanish} Corresponde retirar el sensor ahora."

    field.collect(600)
    expect told_to(field.bo) == "{allowed} {wont_be_used}"
  })
}

type DayOfApril = Int where 1 <= it <= 25
type DayCount = Int where 0 <= it <= 20

// Ann's spots are given the same dates, and only the one at 300 m has a sensor.
test "whatever the dates, an owner is told of a sensor's stay as the crew is" (
  given: [(DayOfApril, DayOfApril); 2],
  survey_start: DayOfApril,
  days_passed: DayCount,
) {
  set_time_limit(3m)
  play(() => {
    field = Field()
    field.lay("S1", 300)
    periods =
      given.map(((a, b)) => Period { first: in_april(min(a, b)), last: in_april(max(a, b)) })
    allowed = Dates.of(periods + [days("05-01", "05-02")]) else never
    answer(field.ann, [300, 350], :allow(allowed))
    period = Period { first: in_april(survey_start), last: in_april(survey_start + 5) }
    field.update(Survey { ..west_to_east(), period })
    wait(24h * days_passed)

    [with_sensor, without] = field.ann.open_tab("/land").texts(css(".answer")) else never
    expect not with_sensor.contains("won't be used")
    if period.first.through(period.last)
        .all(date => periods.any(it => it.first <= date <= it.last)) {
      expect with_sensor == without and without.ends_with("May 2, 2027.")
    } else {
      dates = without.strip_suffix(wont_be_used) else never
      stay: Text = match field.due(300) {
        :by(last) => "The sensor may stay until Apr {last.day}, 2027."
        :now(_) => "The sensor is due to be collected now."
      }

      expect with_sensor == "{dates}{not_covered} {stay}"
    }
  })
}
