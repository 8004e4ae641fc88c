import server/scenarios { checkpoint, kill, power_loss, start, stored_rows, wait }
import ../share/period { day, days }
import ../share/survey { Survey }
import ./field_work { Field, answer, by_april, laying, west_to_east }
import ./main { play }
import ./races { Delays, race }
import ./samples { answering, spot_of }
import ./spots
import ./surveys

with scenarios

test "a sensor is on record from the day it's laid until it's collected, through a restart" {
  play(() => {
    field = Field()
    field.lay("S2", 600)
    wait(18h)  // It's April 7 in UTC, and not yet in Chile.
    field.lay(" s1\u{a0}", 300)
    kill()
    start([])
    expect field.line().sensors.map(it => (it.serial, Int(it.distance), it.since))
      == [("s1", 300, day("04-06")), ("S2", 600, day("04-06"))]
    expect field.due(300) == by_april(18) and field.due(600) == by_april(18)

    field.collect(300)
    expect field.serials() == ["S2"]
  })
}

test "with no permission, a sensor is only saved once the present reason has been confirmed" {
  play(() => {
    field = Field()
    shown = field.spot(650)
    answer(field.cy, [650], :allow([days("04-01", "04-10")]))
    expect field.ines.send(laying(shown, "S3")) == :not_whole_period
    answer(field.cy, [650], :refuse)
    expect field.ines.send(laying(shown, "S3", :not_whole_period)) == :refused
    expect field.serials().is_empty()

    expect field.ines.send(laying(shown, "S3", :refused)) is none
    expect field.due(650) == :now(:refused)
  })
}

test "a spot holds one sensor, and a serial is in the ground once across all surveys" {
  play(() => {
    field = Field()
    other = Field { ..field, id: field.ines.send(Server.surveys.add(samples.valley())) }
    other.add(spot_of("Ann", 900))
    answer(field.ann, [900], samples.all_april())
    field.lay("S3", 650)
    answer(field.cy, [650], :refuse)
    expect field.ines.send(laying(field.spot(650), "S4", :refused)) fails e
      and e.message == "That spot already has a sensor, S3."
    expect other.lay(" s3 ", 900) fails e
      and e.message.starts_with("S3 is already in the ground, at 650 m in Aconcagua crossing.")

    field.ines.send(field.collecting(650))
    other.lay(" s3 ", 900)
    expect field.serials().is_empty() and other.serials() == ["s3"]
  })
}

test "a serial has 1 to 40 characters, in any alphabet" {
  expect Serial.of(each("", " \u{a0} ")) is none and Serial.of("x".repeat(41)) is none
  play(() => {
    field = Field()
    field.lay(Serial.of(" {"Ñ".repeat(40)} ") else never, 300)
    expect field.lay(Serial.of("ñ".repeat(40)) else never, 350) fails e and e.field == "serial"

    // The key for this one is three times its size.
    field.lay(Serial.of("\u{1d160}".repeat(40)) else never, 350)
  })
}

test "a sensor isn't recorded at a spot that has moved since it was shown" {
  play(() => {
    field = Field()
    shown = field.spot(600)
    field.raul.send(Server.spots.change(Seen.of(shown), spot_of("Bo", 610)))
    expect field.ines.send(laying(shown, "S2", :unanswered)) fails e
      and e.message == "That spot has been moved to 610 m, so nothing was saved."
    expect field.serials().is_empty()
  })
}

test "collecting from an outdated page never collects a later laying" {
  play(() => {
    field = Field()
    field.lay("S2", 600)
    from_old_page = field.collecting(600)
    field.ines.send(field.collecting(600))
    expect field.raul.send(from_old_page) fails e and e.kind is :not_found
    field.lay("S2", 600)
    expect field.raul.send(from_old_page) fails e and e.kind is :not_found
    expect field.serials() == ["S2"] and stored_rows("past_layings").size == 1
  })
}

test "an owner can neither lay nor collect a sensor, even on their own land, nor read the log" {
  play(() => {
    field = Field()
    field.lay("S1", 300)
    expect field.ann.send(laying(field.spot(350), "S2")) fails e and e.kind is :forbidden
    expect field.ann.send(field.collecting(300)) fails e and e.kind is :forbidden
    expect field.ann.send(Server.sensors.log(field.id)) fails e and e.kind is :forbidden
    expect field.serials() == ["S1"]
  })
}

// ## While a sensor is in the ground

fn names(refusal: calls.CallError, listed: Str) -> Bool {
  refusal.message == "That can't be done while a sensor is in the ground. First collect {listed}."
}

test "its spot, its survey and the line's start stay, and each refusal names what to collect" {
  play(() => {
    field = Field()
    (spot, summary) = (Seen.of(field.spot(600)), Seen.of(field.line().summary))
    field.lay("S2", 600)
    field.lay("S1", 300)
    expect field.ines.send(Server.spots.change(spot, spot_of("Bo", 601))) fails e
      and names(e, "S2 (600 m)")
    expect field.ines.send(Server.spots.remove(spot)) fails e and names(e, "S2 (600 m)")
    both = "S1 (300 m), S2 (600 m)"
    expect field.ines.send(Server.surveys.remove(summary)) fails e and names(e, both)
    expect field.update(Survey { ..west_to_east(), start_name: "North" }, each(0, 4)) fails e
      and names(e, both)

    field.collect(600)
    field.ines.send(Server.spots.remove(spot))
    field.collect(300)
    field.update(Survey { ..west_to_east(), start_name: "North" }, 3)
    field.ines.send(Server.surveys.remove(Seen.of(field.line().summary)))
    expect stored_rows("past_layings").is_empty()
  })
}

test "every other change works, even one that ends its permission" {
  play(() => {
    field = Field()
    field.lay("S1", 300)
    field.lay("S2", 600)
    field.set_owner_disabled(600, true)
    expect field.due(600) == :now(:owner_disabled)
    field.set_owner_disabled(600, false)
    expect field.due(600) == by_april(18)

    field.change(300, spot_of("Ann", 300, "The well"))
    expect field.due(300) == :now(:unanswered)
    field.update(Survey { ..west_to_east(), period: days("04-07", "04-18") })
    expect field.due(600) == :now(:not_started)
    field.update(Survey { ..west_to_east(), purpose: "We will set off explosives" }, 3)
    expect field.due(600) == :now(:unanswered) and field.serials() == ["S1", "S2"]
  })
}

// ## At the same time, and when things fail

test "a sensor that's laid as its spot is refused is either questioned or mailed about" (
  delays: Delays,
) {
  set_time_limit(2m)
  play(() => {
    (field, since) = (Field(), checkpoint())
    replies = race(delays, [
      field.ines.new_call(laying(field.spot(600), "S2")),
      field.bo.new_call(answering(field.bo, [600], :refuse)),
    ])
    wait(1m)
    expect replies.all(reply => reply.status() == 200)
    is_laid = field.serials() == ["S2"]
    expect replies[0].contains("refused") != is_laid
    expect since.outgoing_calls("MAIL").size == if is_laid { 3 } else { 0 }
  })
}

type Rival = same_spot | same_serial | move | delete_survey

test "of a laying and a change that clashes with it, just one is saved" (
  delays: Delays,
  rival: Rival,
) {
  set_time_limit(2m)
  play(() => {
    field = Field()
    clashing = match rival {
      :same_spot => field.raul.new_call(laying(field.spot(600), "S3"))
      :same_serial => field.raul.new_call(laying(field.spot(650), "s2"))
      :move =>
        field.raul.new_call(Server.spots.change(Seen.of(field.spot(600)), spot_of("Bo", 610)))
      :delete_survey => field.raul.new_call(Server.surveys.remove(Seen.of(field.line().summary)))
    }

    replies = race(delays, [field.ines.new_call(laying(field.spot(600), "S2")), clashing])
    is_gone = rival is :delete_survey and replies[1].status() == 200
    expect replies.map(reply => reply.status()).sorted() == [200, if is_gone { 404 } else { 400 }]
    is_laid = replies[0].status() == 200 or rival is :same_spot | :same_serial
    expect stored_rows("sensors").size == if is_laid { 1 } else { 0 }
  })
}

test "whatever fails, a refusal under a sensor is mailed exactly if it's saved" {
  set_time_limit(2m)
  play(() => {
    field = Field()
    field.lay("S2", 600)
    (refusal, since) = (answering(field.bo, [600], :refuse), checkpoint())
    _ = simulate(() => field.bo.post_call(refusal))
    power_loss()
    start([])
    wait(30m)
    for reader in ["admin", "ines", "raul"] {
      expect since.outgoing_calls("MAIL {reader}@").is_empty() == (field.due(600) == by_april(18))
    }
  })
}
