import calls { Edit }
import server/scenarios { Checkpoint, checkpoint, kill, set_peer, start, wait }
import ../share/period { days }
import ../share/sensor { Serial }
import ../share/survey { Survey }
import ./account { joined, signed_in }
import ./field_work { Field, answer, by_april, west_to_east }
import ./main { play }
import ./people { invited }
import ./samples { all_april, spot_of }
import ./surveys

with scenarios

// Who has been mailed, once for each mail.
fn readers(since: Checkpoint) -> List<Text> {
  wait(30m)
  since.outgoing_calls("MAIL").map(it => Text(it.text["MAIL ".size..].cut('@').0)).sorted()
}

const the_team: List<Text> = ["admin", "ines", "raul"]

fn with_two_sensors() -> Field {
  field = Field()
  field.lay("S1", 300)
  field.lay("S2", 600)
  field
}

test "a refusal under a sensor is mailed to the team once, without its note" {
  play(() => {
    (field, since) = (with_two_sensors(), checkpoint())
    answer(field.bo, [600], :refuse, "Lambing")
    expect readers(since) == the_team
    for sent in since.outgoing_calls("MAIL") {
      expect sent.contains("Aconcagua crossing: 600 m\n") and not sent.contains("Lambing")
      expect sent.contains("https://app.example/surveys/{field.id}?tab=sensors")
    }

    answer(field.bo, [600], :refuse, "Calving")
    answer(field.bo, [600], all_april())
    expect readers(since) == the_team and field.due(600) == by_april(18)
  })
}

test "an earlier date is mailed, and the passing of days isn't" {
  play(() => {
    (field, since) = (with_two_sensors(), checkpoint())
    answer(field.bo, [600], :allow([
      days("04-01", "04-08"), days("04-09", "04-12"), days("04-14", "04-30"),
    ]))
    expect readers(since) == the_team and field.due(600) == by_april(12)
    wait(24h * 13)
    expect readers(since) == the_team and field.due(300) == :now(:over)
  })
}

fn postpone(field: Field) {
  field.update(Survey { ..west_to_east(), period: days("04-10", "04-23") })
}

test "a new refusal is mailed though its sensor is to be collected now already" {
  is_postponed = each(true, false)
  play(() => {
    field = Field()
    field.lay("S2", 600)
    if is_postponed { postpone(field) } else { wait(24h * 13) }
    expect field.due(600) == :now(if is_postponed { :not_started } else { :over })

    since = checkpoint()
    answer(field.bo, [600], :refuse)
    expect readers(since) == the_team
    expect since.outgoing_calls("MAIL").all(it => it.contains("Aconcagua crossing: 600 m\n"))
    answer(field.bo, [600], :refuse, "Lambing")
    answer(field.cy, [650], :refuse)
    expect readers(since) == the_team
  })
}

test "before the survey starts, an answer is mailed if it would be on the first day" {
  play(() => {
    (field, since) = (Field(), checkpoint())
    field.lay("S2", 600)
    postpone(field)
    answer(field.bo, [600], :allow([days("04-10", "04-30")]))
    expect readers(since).is_empty()
    answer(field.bo, [600], :allow([days("04-10", "04-12")]))
    expect readers(since) == the_team and field.due(600) == :now(:not_started)
    wait(24h * 3)
    expect field.due(600) == :now(:not_started)
    wait(24h)
    expect readers(since) == the_team and field.due(600) == by_april(12)
  })
}

test "nothing else sends that mail" {
  play(() => {
    field = with_two_sensors()
    (di, since) = (joined("Di"), checkpoint())
    answer(field.cy, [650], :refuse)
    answer(field.ann, [350], :refuse)
    answer(field.bo, [600], :allow([days("04-06", "04-18")]), "The same last day")
    for is_disabled in [true, false] { field.set_owner_disabled(600, is_disabled) }

    field.change(300, spot_of("Di", 300))
    answer(di, [300], :allow([days("04-01", "04-10")]))
    answer(di, [300], :allow([days("04-01", "04-11")]))
    changed = Survey { ..west_to_east(), period: days("04-05", "04-07"), purpose: "" }
    _ = field.ines.send(Server.surveys.update(field.id, Edit.of(west_to_east(), changed), 2))
    expect readers(since).is_empty()

    // A refusal is news even though the spot had no permission left.
    answer(di, [300], :refuse)
    expect readers(since) == the_team
  })
}

test "one answer for several spots and surveys is one mail, with just the sensors that it affects" {
  play(() => {
    field = with_two_sensors()
    other = Field {
      ..field,
      id: field.ines.send(Server.surveys.add(Survey { ..west_to_east(), name: "Maipo" })),
    }

    for distance in [100, 200, 900] { other.add(spot_of("Ann", distance)) }

    answer(field.ann, [100, 200, 900], all_april())
    for distance in [900, 100, 200] { other.lay(Serial.of("M{distance}") else never, distance) }
    answer(field.ann, [200], :allow([days("04-01", "04-07")]))
    wait(1m)

    since = checkpoint()
    answer(field.ann, [100, 200, 300, 350, 900], :allow([days("04-01", "04-10")]))
    expect readers(since) == the_team
    sent = since.outgoing_calls("MAIL")[0]
    expect sent.contains("Aconcagua crossing: 300 m\n") and sent.contains("Maipo: 100 m, 900 m\n")
  })
}

test "it outlasts an outage and a restart, and only goes to those who can still sign in" {
  play(() => {
    (field, admin) = (with_two_sensors(), signed_in("admin"))
    ids = ["left", "demoted", "leaving"].map(name => invited(name, :researcher).1)
    admin.send(Server.people.set_disabled(ids[0], true))
    admin.send(Server.people.invite("Newcomer", "newcomer@example.com", :researcher))
    wait(1m)

    set_peer("smtp", :down)
    since = checkpoint()
    answer(field.bo, [600], :refuse)
    expect field.due(600) == :now(:refused)
    admin.send(Server.people.set_role(ids[1], :landowner))
    admin.send(Server.people.set_disabled(ids[2], true))
    kill()
    start([])
    wait(24h * 4)
    set_peer("smtp", :ok)
    expect readers(since) == the_team
  })
}
