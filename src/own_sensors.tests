// What an owner is told of the sensors on their land. field_work.tests has the line.
import calls { Seen }
import test_tabs { css }
import server/scenarios {
  TestClient, anonymous, becomes_true, checkpoint, kill, power_loss, start, wait,
}
import ../share/period { Period, days, in_april }
import ../share/permission { Dates }
import ../share/survey { Survey }
import ./account { joined, mailed_code, signed_in }
import ./field_work { Field, answer, by_april, west_to_east }
import ./land
import ./main { play }
import ./races { Delays, race }
import ./reset
import ./samples { all_april, answering, spot_of }
import ./spots { SpotDetails }
import ./surveys

with scenarios, test_tabs

// ## A sensor in the ground

test "a spot's present owner is shown its sensor, and not the serial" {
  play(() => {
    (field, di) = (Field(), joined("Di"))
    field.lay("ZX-4821", 300)
    wait(24h)
    anns = field.ann.open_tab("/land")
    shown: List<Text> = ["A sensor has been here since Apr 6, 2027."]
    expect anns.texts(css("li:first-child .sensor")) == shown and anns.count(css(".sensor")) == 1
    expect not anns.received_text().contains("ZX-4821")

    field.change(300, spot_of("Di", 300))
    expect field.due(300) == :now(:unanswered)
    dis = di.open_tab("/land")
    expect dis.texts(css(".sensor")) == shown
    expect becomes_true(15s, () => anns.count(css(".sensor")) == 0)
    answer(di, [300], :allow([days("04-01", "04-10")]))
    expect field.due(300) == by_april(10)

    field.collect(300)
    expect becomes_true(15s, () => dis.count(css(".sensor")) == 0)
  })
}

test "an owner is sent the same, whatever their neighbors answer or have in the ground" {
  play(() => {
    field = Field()
    field.lay("S1", 300)
    first = field.ann.post_call(Server.land.mine()).body
    field.lay("S2", 600)
    expect field.ann.post_call(Server.land.mine()).body == first

    // This turns her spot at 350 m from Spare to Lay.
    answer(field.bo, [600], :refuse)
    answer(field.cy, [650], :refuse)
    expect field.ann.post_call(Server.land.mine()).body == first
  })
}

test "a sensor that's laid while an owner is refusing doesn't stop their answer" {
  play(() => {
    field = Field()
    tab = field.bo.open_tab("/land")
    tab.click("Refuse")
    if each(false, true) { tab.set_network(:offline) }
    field.lay("S2", 600)
    wait(5s)
    tab.click("Send refusal")
    tab.set_network(:ok)
    expect becomes_true(15s, () => field.due(600) == :now(:refused))
  })
}

// ## How long it may stay, on a spot that's allowed for other dates

fn told_to(owner: TestClient, language: Str = "en") -> Text {
  tab = owner.open_tab("/land?lang={language}")
  told = tab.texts(css(".answer")).join(" ")
  tab.close()
  told
}

const not_covered = "That doesn't cover the whole survey."

const wont_be_used =
  "That doesn't cover the whole survey, so this spot won't be used unless the dates change."

test "an owner is told how long the sensor may stay, until it's collected" {
  set_time_limit(2m)
  play(() => {
    field = Field()
    field.lay("S2", 600)
    wait(24h * 2)
    answer(field.bo, [600], :allow([days("04-08", "04-30")]))
    expect told_to(field.bo)
      == "You allowed Apr 8 – Apr 30, 2027. {not_covered} The sensor may stay until Apr 18, 2027."

    answer(field.bo, [600], :allow([days("04-01", "04-10")]))
    allowed = "You allowed Apr 1 – Apr 10, 2027."
    in_spanish = "Usted autorizó: 1 abr – 10 abr 2027. Eso no cubre todo el estudio."
    expect told_to(field.bo) == "{allowed} {not_covered} The sensor may stay until Apr 10, 2027."
    expect told_to(field.bo, "es") == "{in_spanish} El sensor puede quedarse hasta el 10 abr 2027."

    wait(24h * 3)
    expect told_to(field.bo) == "{allowed} {not_covered} The sensor is due to be collected now."
    expect told_to(field.bo, "es") == "{in_spanish} Corresponde retirar el sensor ahora."

    field.collect(600)
    expect told_to(field.bo) == "{allowed} {wont_be_used}"
  })
}

type DayOfApril = Int where 1 <= it <= 25
type DayCount = Int where 0 <= it <= 20

// Ann's spots are given the same dates, and only the one at 300 m has a sensor.
test "whatever the dates, an owner is told of a sensor's stay as the crew is" (
  given: [(DayOfApril, DayOfApril); 2],
  survey_start: DayOfApril,
  days_passed: DayCount,
) {
  set_time_limit(3m)
  play(() => {
    field = Field()
    field.lay("S1", 300)
    periods =
      given.map(((a, b)) => Period { first: in_april(min(a, b)), last: in_april(max(a, b)) })
    allowed = Dates.of(periods + [days("05-01", "05-02")]) else never
    answer(field.ann, [300, 350], :allow(allowed))
    period = Period { first: in_april(survey_start), last: in_april(survey_start + 5) }
    field.update(Survey { ..west_to_east(), period })
    wait(24h * days_passed)

    [with_sensor, without] = field.ann.open_tab("/land").texts(css(".answer")) else never
    expect not with_sensor.contains("won't be used")
    if period.first.through(period.last)
        .all(date => periods.any(it => it.first <= date <= it.last)) {
      expect with_sensor == without and without.ends_with("May 2, 2027.")
    } else {
      dates = without.strip_suffix(wont_be_used) else never
      stay: Text = match field.due(300) {
        :by(last) => "The sensor may stay until Apr {last.day}, 2027."
        :now(_) => "The sensor is due to be collected now."
      }

      expect with_sensor == "{dates}{not_covered} {stay}"
    }
  })
}

// ## Sensors that have been collected

// The lines about sensors on an owner's page, for each of their spots.
fn shown_to(owner: TestClient, address: Str = "/land") -> List<List<Text>> {
  tab = owner.open_tab(address)
  lines = List.filled_by(tab.count(css(".request li")), i => {
    tab.texts(css(".request li:nth-child({i + 1}) :is(.sensor, .past-sensor)"))
  })

  tab.close()
  lines
}

fn was_here(when: Str) -> Text { "A sensor was here {when}, and has been collected." }

test "an owner is shown that their sensor has been collected, even after the survey" {
  set_time_limit(2m)
  play(() => {
    (field, since) = (Field(), checkpoint())
    field.lay("S1", 300)
    expect shown_to(field.ann) == [["A sensor has been here since Apr 6, 2027."], []]

    wait(24h * 12)
    field.collect(300)
    gone: Text = "A sensor was here from Apr 6 to Apr 18, 2027, and has been collected."
    expect shown_to(field.ann) == [[gone], []] and shown_to(field.bo) == [[]]
    kill()
    start([])
    expect shown_to(field.ann) == [[gone], []]
    wait(24h * 13)
    expect shown_to(field.ann) == [[gone], []]
    expect since.outgoing_calls("MAIL").is_empty()
  })
}

test "each laying has a line, with the latest first, and only its days in Chile are sent" {
  play(() => {
    field = Field()
    field.lay("S1", 300)
    field.collect(300)
    wait(24h)
    field.lay("S1", 300)
    wait(24h * 3 + 18h + 30m)  // It's 23:30 on April 10, and April 11 in UTC.
    field.collect(300)
    wait(25h)
    field.lay("S2", 300)
    expect shown_to(field.ann)[0] == [
      "A sensor has been here since Apr 12, 2027.",
      was_here("from Apr 7 to Apr 10, 2027"),
      was_here("on Apr 6, 2027"),
    ]
    expect shown_to(field.ann, "/land?lang=es")[0][1..] == [
      "Hubo un sensor aquí del 7 abr al 10 abr 2027, y ya fue retirado.",
      "Hubo un sensor aquí el 6 abr 2027, y ya fue retirado.",
    ]

    (sent, id) = (field.ann.post_call(Server.land.mine()), field.spot(300).id)
    expect sent.contains(
      `"sensors":[{"spot_id":"`
        + id
        + `","since":"2027-04-12"}],"past_sensors":[`
        + `{"spot_id":"`
        + id
        + `","laid":"2027-04-07","collected":"2027-04-10"},`
        + `{"spot_id":"`
        + id
        + `","laid":"2027-04-06","collected":"2027-04-06"}]}`
    )
    for secret in ["S1", "S2", "Ines", "Raul", "23:30", "03:30"] {
      expect not sent.contains(secret)
    }
  })
}

test "two layings on one day have a line each, on a page that's already open" {
  play(() => {
    field = Field()
    tab = field.bo.open_tab("/land")
    for count in 1..=2 {
      field.lay("S2", 600)
      field.collect(600)
      lines = List.filled(count, was_here("on Apr 6, 2027"))
      expect becomes_true(15s, () => tab.texts(css(".sensor, .past-sensor")) == lines)
    }
  })
}

test "a sensor that stayed into another year is shown with both years" {
  set_time_limit(2m)
  play(() => {
    field = Field()
    field.lay("S2", 600)
    wait(24h * 272)
    Field { ..field, ines: signed_in("Ines"), raul: signed_in("Raul") }.collect(600)
    expect shown_to(signed_in("Bo")) == [[was_here("from Apr 6, 2027 to Jan 3, 2028")]]
  })
}

test "the line stays whatever the answer is, and through edits of the spot and the survey" {
  play(() => {
    field = Field()
    field.lay("S2", 600)
    answer(field.bo, [600], :refuse)
    wait(24h)
    field.collect(600)
    gone = was_here("from Apr 6 to Apr 7, 2027")
    expect field.bo.open_tab("/land").texts(css(".about p")) == ["You refused this spot.", gone]

    answer(field.bo, [600], all_april())
    expect shown_to(field.bo) == [[gone]]
    field.change(600, spot_of("Bo", 600, "The well"))
    expect shown_to(field.bo) == [[gone]]
    in_may = Survey { ..west_to_east(), period: days("05-05", "05-18") }
    field.update(in_may)
    expect shown_to(field.bo) == [[gone]]
    field.update(Survey { ..in_may, start_name: "North" }, 3)
    expect shown_to(field.bo) == [[gone]]
  })
}

test "the line stays on its ground, whichever of the owner's spots is listed there" {
  play(() => {
    field = Field()
    field.lay("S1", 300)
    wait(48h)
    field.collect(300)
    gone = was_here("from Apr 6 to Apr 8, 2027")
    field.change(300, spot_of("Ann", 310))
    expect shown_to(field.ann) == [[], []]
    field.change(310, spot_of("Ann", 300))
    expect shown_to(field.ann) == [[gone], []]

    field.remove(300)
    expect shown_to(field.ann) == [[]]
    field.add(spot_of("Ann", 300))
    expect shown_to(field.ann) == [[gone], []]

    second = field.ines.send(Server.surveys.add(Survey { ..west_to_east(), name: "Maipo" }))
    _ = field.ines.send(Server.spots.add(second, spot_of("Ann", 300)))
    tab = field.ann.open_tab("/land")
    expect tab.texts(css(".request h2")) == ["Aconcagua crossing", "Maipo"]
    expect tab.texts(css(".past-sensor")) == [gone]
    expect tab.count(css(".request + .request .past-sensor")) == 0
  })
}

test "a spot's next owner isn't shown what was collected before, even if they share a name" {
  play(() => {
    (field, since) = (Field(), checkpoint())
    field.lay("S1", 300)
    field.collect(300)
    field.change(300, SpotDetails { ..spot_of("Di", 300), owner_name: "Ann" })
    anonymous().send(Server.reset.set_password(mailed_code("Di", since), "a-password"))
    expect shown_to(signed_in("Di")) == [[]] and shown_to(field.ann) == [[]]
    field.change(300, spot_of("Ann", 300))
    expect shown_to(field.ann) == [[was_here("on Apr 6, 2027")], []]
  })
}

test "if a spot is given away with its sensor, only the new owner is told when that's collected" {
  play(() => {
    (field, di) = (Field(), joined("Di"))
    field.lay("S1", 300)
    wait(24h)
    field.change(300, spot_of("Di", 300))
    wait(24h)
    field.collect(300)
    expect shown_to(di) == [[was_here("from Apr 6 to Apr 8, 2027")]]
    field.change(300, spot_of("Ann", 300))
    expect shown_to(field.ann) == [[], []]
  })
}

test "a sensor that's collected while an owner is refusing doesn't stop their answer" {
  play(() => {
    field = Field()
    field.lay("S2", 600)
    from_old_page = answering(field.bo, [600], :refuse)
    field.collect(600)
    field.bo.send(from_old_page)
    expect field.spot(600).answer?.decision == :refuse
  })
}

// ## At the same time, and when things fail

fn count_past(owner: TestClient) -> Int {
  owner.send(Server.land.mine()).requests.sum(it => it.past_sensors.size)
}

test "a sensor that's collected twice at once, or as its spot is given away, is shown once" (
  delays: Delays,
  is_given_away: Bool,
) {
  set_time_limit(2m)
  play(() => {
    field = Field()
    field.lay("S2", 600)
    rival = if is_given_away {
      field.ines.new_call(Server.spots.change(Seen.of(field.spot(600)), spot_of("Cy", 600)))
    } else {
      field.ines.new_call(field.collecting(600))
    }

    replies = race(delays, [field.raul.new_call(field.collecting(600)), rival])
    expect replies.map(reply => reply.status()).sorted()
      == [200, if is_given_away { 200 } else { 404 }]
    to_cy = count_past(field.cy)
    field.change(600, spot_of("Bo", 600))
    expect to_cy + count_past(field.bo) == 1
  })
}

test "whatever fails, a sensor is shown as collected exactly if it has left the ground" {
  set_time_limit(2m)
  play(() => {
    field = Field()
    field.lay("S2", 600)
    collection = field.collecting(600)
    _ = simulate(() => field.raul.post_call(collection))
    power_loss()
    start([])
    expect count_past(field.bo) == 1 - field.serials().size
  })
}
