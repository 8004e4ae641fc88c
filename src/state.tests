// These tests break each rule on purpose. The mutations never do, so nothing else would notice if a
// rule were weakened or removed.
import ../share/period { day, days }
import ../share/permission { answered }
import ./samples { all_april, valley }

// Ann has refused her orchard and allowed her well, and Bo hasn't answered for his field. He
// refused his barn while it had another id. In another survey, Ann's gate has a sensor, and has
// had one before.
fn sample_state() -> State {
  var db = State {}
  for id in ["ann", "bo", "cy", "admin"] { db.names.insert(id, "Someone") }
  db.surveys.insert("valley", valley())
  db.spots.insert("orchard", orchard())
  db.spots.insert("field", Spot { ..orchard(), distance: 900, owner_id: "bo" })
  db.answers.insert("orchard", Private("ann", answered(:refuse)))
  db.spots.insert("well", well())
  db.answers.insert("well", Private("ann", answered(all_april())))
  db.spots.insert("barn", barn())
  db.refusals.insert(barn().ground(), Private("bo", answered(:refuse)))
  db.surveys.insert("coast", valley())
  db.spots.insert("gate", gate())
  db.sensors.insert(gate().position(), at_gate("second"))
  db.past_layings.insert(("coast", "first"), from_gate("first"))
  db
}

fn gate() -> Spot {
  Spot { ..orchard(), survey_id: "coast", distance: 100, place: "Gate" }
}

fn visit() -> Visit {
  Visit { name: "Someone", day: day("04-06"), time: time.time_of_day(Moment.epoch()) }
}

fn at_gate(id: Str) -> Laying {
  Laying { id, serial: id, distance: 100, place: "Gate", owner_name: "Someone", laid: visit() }
}

fn from_gate(id: Str) -> PastLaying {
  PastLaying { laying: at_gate(id), collected: visit(), owner_id: "ann" }
}

fn State.collect_at_gate(edit self) {
  @sensors.remove(gate().position())
  @past_layings.put(("coast", "second"), from_gate("second"))
}

fn barn() -> Spot {
  Spot { ..orchard(), distance: 800, place: "Barn", owner_id: "bo" }
}

fn orchard() -> Spot {
  Spot { survey_id: "valley", distance: 400, place: "Orchard", owner_id: "ann" }
}

fn well() -> Spot { Spot { ..orchard(), distance: 600, place: "Well" } }

fn is_allowed(user_id: Str, make_edit: fn(edit State)) -> Bool {
  before = sample_state()
  role: Role = if user_id == "admin" { :admin } else { :landowner }
  var after = copy before, tx = saved_state.fake_tx(user_id, Moment.epoch(), role.rank())
  make_edit(edit after)
  saved_state.run_rules(before, after, edit tx)
  tx.broken_rule is none
}

test "only researchers can set someone else's name" {
  expect is_allowed(each("ann", "admin"), db => db.names.put("ann", "Ann"))
  expect not is_allowed("bo", db => db.names.put("ann", "Ann"))
}

test "only researchers change surveys" {
  renamed = Survey { ..valley(), name: "Another" }
  id = each("valley", "new")
  expect is_allowed("admin", db => db.surveys.put(id, renamed))
  expect not is_allowed("ann", db => db.surveys.put(id, renamed))
}

test "only researchers change spots" {
  expect is_allowed("admin", db => db.spots.remove("field"))
  expect not is_allowed("bo", db => db.spots.remove("field"))
  expect not is_allowed("ann", db => db.spots.put(each("field", "new"), Spot {
    ..orchard(),
    distance: 7,
  }))
}

test "nobody but a spot's owner can allow or refuse it" {
  yes = answered(:allow([days("04-01", "04-30")]))
  expect is_allowed("ann", db => db.answers.put("orchard", Private("ann", yes)))
  expect not is_allowed("ann", db => db.answers.put("orchard", Private("bo", yes)))

  other = each("bo", "admin")
  expect not is_allowed(other, db => db.answers.put("orchard", Private("ann", yes)))
  expect not is_allowed(other, db => db.answers.put("orchard", Private(other, yes)))
}

test "a spot that changes is unanswered again, unless it's refused and only reworded" {
  (id, changed) = each(
    ("orchard", Spot { ..orchard(), distance: 401 }),
    ("orchard", Spot { ..orchard(), owner_id: "bo" }),
    ("well", Spot { ..well(), distance: 601 }),
    ("well", Spot { ..well(), place: "Kitchen garden" }),
    ("well", Spot { ..well(), owner_id: "bo" }),
  )
  expect not is_allowed("admin", db => db.spots.put(id, changed))
  expect is_allowed("admin", db => {
    db.spots.put(id, changed)
    db.answers.remove(id)
    if id == "orchard" {
      db.refusals.put(orchard().ground(), Private("ann", answered(:refuse)))
    }
  })
}

test "no permission outlasts its survey's start or description" {
  reworded = each(Survey { ..valley(), start_name: "East" }, Survey { ..valley(), purpose: "" })
  expect not is_allowed("admin", db => db.surveys.put("valley", reworded))
  expect is_allowed("admin", db => {
    db.surveys.put("valley", reworded)
    db.answers.remove("well")
  })

  expect not is_allowed("admin", db => {
    db.surveys.put("valley", reworded)
    db.answers.remove("well")
    db.answers.remove("orchard")
  })
}

test "an answer is only erased if its spot or its terms change" {
  expect not is_allowed("admin", db => {
    db.surveys.put("valley", Survey { ..valley(), name: "Maipo", end_name: "East", contact: "" })
    db.answers.remove("well")
  })

  expect not is_allowed(each("admin", "bo"), db => db.answers.remove("orchard"))
}

test "a refusal stays while its spot's distance and owner do" {
  reworded = Spot { ..orchard(), place: "Kitchen garden" }
  expect is_allowed("admin", db => db.spots.put("orchard", reworded))
  expect not is_allowed("admin", db => {
    db.spots.put("orchard", reworded)
    db.answers.remove("orchard")
  })
}

test "a refusal is remembered when its spot goes" {
  moved: Spot? =
    each(none, Spot { ..orchard(), distance: 401 }, Spot { ..orchard(), owner_id: "bo" })
  is_remembered = each(false, true)
  expect is_remembered == is_allowed("admin", db => {
    if moved is some(spot) { db.spots.put("orchard", spot) } else { db.spots.remove("orchard") }
    db.answers.remove("orchard")
    if is_remembered {
      db.refusals.put(orchard().ground(), Private("ann", answered(:refuse)))
    }
  })
}

test "only a refusal that was given there is remembered" {
  (spot, answer) = each(
    (well(), answered(all_april())),
    (well(), answered(:refuse)),
    (orchard(), Answer { ..answered(:refuse), note: "Ask me again" }),
    (Spot { ..orchard(), distance: 401 }, answered(:refuse)),
    (Spot { ..orchard(), owner_id: "bo" }, answered(:refuse)),
  )
  expect not is_allowed("admin", db => db.refusals.put(spot.ground(), Private("ann", answer)))
}

test "a remembered refusal only ends with its owner's answer or its survey" {
  expect not is_allowed(each("admin", "bo"), db => db.refusals.remove(barn().ground()))
  expect is_allowed("admin", db => db.remove_survey("valley"))
  expect is_allowed("bo", db => {
    db.answers.put("barn", Private("bo", answered(all_april())))
    db.refusals.remove(barn().ground())
  })
}

test "nobody gives themselves a spot where someone else has refused" {
  expect is_allowed("admin", db => db.spots.put("barn", Spot { ..barn(), owner_id: "cy" }))
  expect is_allowed("admin", db => db.spots.put("barn", Spot {
    ..barn(),
    distance: 801,
    owner_id: "admin",
  }))

  expect not is_allowed("admin", db => {
    db.spots.remove("barn")
    db.spots.put(each("barn", "field", "new"), Spot { ..barn(), owner_id: "admin" })
  })
}

test "only researchers lay and collect sensors" {
  user_id = each("admin", "ann")
  at_well = Laying { ..at_gate("third"), distance: 600 }
  expect is_allowed(user_id, db => db.sensors.put(well().position(), at_well))
    == (user_id == "admin")
  expect is_allowed(user_id, db => db.collect_at_gate()) == (user_id == "admin")
}

test "a sensor's record only changes by being logged as collected" {
  expect not is_allowed("admin", db => db.sensors.remove(gate().position()))
  expect not is_allowed("admin", db => db.sensors.put(gate().position(), at_gate("third")))
}

test "the log has only real layings, and lasts as long as its survey" {
  expect not is_allowed("admin", db => db.past_layings.remove(("coast", "first")))
  (id, row) = each(("first", from_gate("second")), ("third", from_gate("third")))
  expect not is_allowed("admin", db => db.past_layings.put(("coast", id), row))
}

test "a laying is logged once, for its spot's present owner" {
  owner_id: Text? = each("ann", "bo", none)
  expect (owner_id == "ann") == is_allowed("admin", db => {
    db.sensors.remove(gate().position())
    db.past_layings.put(("coast", "second"), PastLaying { ..from_gate("second"), owner_id })
  })

  expect not is_allowed("admin", db => {
    db.collect_at_gate()
    db.past_layings.put(("coast", "again"), from_gate("second"))
  })
}

test "a laying that's logged isn't in the ground" {
  expect not is_allowed(
    "admin",
    db => db.past_layings.put(("coast", "second"), from_gate("second")),
  )

  id = each("first", "third")
  expect (id == "third") == is_allowed("admin", db => {
    db.spots.put("stile", Spot { ..gate(), distance: 200 })
    db.sensors.put(("coast", 200), Laying { ..at_gate(id), distance: 200 })
  })
}

test "a spot isn't moved or removed from under a sensor" {
  expect not is_allowed("admin", db => db.spots.remove("gate"))
  expect not is_allowed("admin", db => db.spots.put("gate", Spot { ..gate(), distance: 101 }))
  expect is_allowed("admin", db => db.spots.put("gate", Spot {
    ..gate(),
    place: "Stile",
    owner_id: "bo",
  }))
}

test "a survey with a sensor isn't deleted, and keeps its start" {
  expect not is_allowed("admin", db => db.remove_survey("coast"))
  expect not is_allowed("admin", db => db.surveys.put("coast", Survey {
    ..valley(),
    start_name: "East",
  }))

  expect is_allowed("admin", db => db.surveys.put("coast", Survey { ..valley(), purpose: "" }))
}

test "a sensor is at a spot" {
  (key, distance) = each((601, Distance(601)), (600, Distance(601)))
  expect not is_allowed("admin", db => db.sensors.put(("valley", key), Laying {
    ..at_gate("third"),
    distance,
  }))
}

test "every spot is on the line of a survey that exists" {
  expect is_allowed("admin", db => db.spots.put("new", Spot { ..orchard(), distance: 3_000 }))
  expect not is_allowed("admin", db => db.spots.put("new", Spot { ..orchard(), distance: 3_001 }))
  expect not is_allowed("admin", db => db.spots.put("new", Spot { ..orchard(), survey_id: "gone" }))
  expect is_allowed("admin", db => db.surveys.put("valley", Survey { ..valley(), length: 900 }))
  expect not is_allowed("admin", db => db.surveys.put("valley", Survey { ..valley(), length: 899 }))
  expect not is_allowed("admin", db => db.surveys.remove("valley"))
}

test "a spot's owner has an account" {
  ownerless = Spot { ..orchard(), distance: 7, owner_id: "nobody" }
  expect not is_allowed("admin", db => db.spots.put("new", ownerless))
  expect not is_allowed("admin", db => db.names.remove("bo"))
  expect is_allowed("admin", db => db.names.remove("cy"))
}
