// Researchers record the sensors that they lay and collect.
import calls { Seen }
import unicode
import server/backend { Staff, Tx }
import ../share/sensor { Obstacle, Sensor, Serial, obstacle_to_laying }
import ../share/survey { Distance }
import ./access
import ./account
import ./calendar
import ./state { Laying, PastLaying, Position, Spot, State, Visit }

// If there's no permission, this saves nothing and returns why. The researcher can then send that
// back in `confirmed`, to say that the sensor is in the ground all the same.
export mutation lay(
  staff: Staff,
  edit db: State,
  edit tx: Tx,
  spot_id: Text,
  distance: Distance,
  serial: Serial,
  confirmed: Obstacle? = none,
) -> Obstacle? {
  // Unless it saves a sensor at that spot, which was empty, it changes nothing.
  claim if succeeds and result is none {
    (old db).spots.row(spot_id) is some(at)
      and at.distance == distance
      and (old db).sensors.row(at.position()) is none
      and db.sensors.row(at.position())?.laid.day == calendar.today((old tx).now)
      and db.sensors.differs_only_at((old db).sensors, at.position())
  } else {
    identical(db, old db)
  }

  // It's saved exactly if there's permission, or the reason that there's none has been confirmed.
  claim if succeeds {
    access.line_spot(old db, (old tx).members, staff, spot_id) returns shown
      and (old db).spots.row(spot_id) is some(at)
      and (old db).surveys.row(at.survey_id) is some(survey)
      and match obstacle_to_laying(shown, survey.period, calendar.today((old tx).now)) {
        some(reason) if reason != confirmed => result == reason
        else => result is none
      }
  }

  spot = access.spot(db, staff, spot_id)
  if spot.distance != distance {
    fail calls.invalid(`That spot has been moved to {distance} m, so nothing was saved.`)
      .with_value("distance", "{spot.distance}")
  }

  check_free(db, staff, spot.position(), serial)

  laid = visit(db, tx)
  listed = access.line_spot(db, tx.members, staff, spot_id)
  obstacle = obstacle_to_laying(listed, access.survey(db, staff, spot.survey_id).period, laid.day)
  if obstacle is not none and obstacle != confirmed { return obstacle }

  id = tx.new_id()
  if db.past_layings.has((spot.survey_id, id)) { panic("a new id isn't in the log") }
  db.sensors.insert(spot.position(), Laying {
    id,
    serial: unicode.trim(serial),
    distance,
    place: spot.place,
    owner_name: listed.owner_name,
    laid,
  })

  none
}

fn check_free(db: State, staff: Staff, position: Position, serial: Str) {
  if db.sensors.get(position) is some(there) {
    fail calls.invalid(`That spot already has a sensor, {serial}.`)
      .with_value("serial", there.serial)
  }

  if db.sensors.find(it => it.serial, unicode.name_key(serial)) is some(((survey_id, _), other)) {
    fail calls.invalid(
      `{serial} is already in the ground, at {distance} m in {survey}. Record it as collected first.`,
      field: "serial",
    )
      .with_value("serial", other.serial)
      .with_value("distance", "{other.distance}")
      .with_value("survey", access.survey(db, staff, survey_id).name)
  }
}

// This goes by the laying's id, since the same sensor may have been laid there again.
export mutation collect(
  _: Staff,
  edit db: State,
  edit tx: Tx,
  survey_id: Text,
  seen: Seen<Sensor>,
) {
  // It collects the laying that was shown, if that's still in the ground, and never another.
  spec shown = (Text(survey_id), Int(seen.value.distance))
  claim succeeds == ((old db).sensors.row(shown)?.id == seen.value.id)
  claim db.sensors.differs_only_at((old db).sensors, shown)
  claim if fails { identical(db, old db) } else { db.sensors.row(shown) is none }

  position: Position = (survey_id, seen.value.distance)
  laying = db.sensors.get(position) else fail already_collected()
  if laying.id != seen.value.id { fail already_collected() }
  if laying.distance != seen.value.distance { panic("a sensor is saved under its own distance") }
  (_, spot) = db.spots.find(it => it.position, position) else panic("a sensor is at a spot")
  logged = PastLaying { laying, collected: visit(db, tx), owner_id: spot.owner_id }
  db.past_layings.insert((survey_id, laying.id), logged)
  db.sensors.remove(position)
}

fn already_collected() -> calls.CallError {
  calls.not_found("That was already recorded as collected, so nothing was changed.")
}

fn visit(db: State, tx: Tx) -> Visit {
  local = calendar.local_time(tx.now)
  Visit { name: account.name_of(db, tx.user_id), day: local.date, time: local.time }
}

pub data LogRow {
  serial: Text,
  distance: Int,
  place: Text,
  owner_name: Text,
  laid_by: Text,
  laid_at: Text,
  collected_by: Text,
  collected_at: Text,
}

export query log(staff: Staff, db: State, survey_id: Text) -> List<LogRow> {
  _ = access.survey(db, staff, survey_id)
  access.layings(db, staff, survey_id).map(((laying, collected)) => LogRow {
    serial: laying.serial,
    distance: laying.distance,
    place: laying.place,
    owner_name: laying.owner_name,
    laid_by: laying.laid.name,
    laid_at: timestamp(laying.laid),
    collected_by: collected?.name else "",
    collected_at: collected.map(it => timestamp(it)) else "",
  })
}

// A spreadsheet reads this as a time, whatever its language.
fn timestamp(made: Visit) -> Text {
  "{made.day} {made.time.hour.zero_pad(2)}:{made.time.minute.zero_pad(2)}"
}

// ## Changes that have to wait for a sensor to be collected

pub fn check_none_at(db: State, spot: Spot) {
  if db.sensors.get(spot.position()) is some(laying) { fail collect_first([laying]) }
}

pub fn check_none_in(db: State, survey_id: Str) {
  claim if succeeds {
    every distance: Int { db.sensors.row((survey_id, distance)) is none }
  }

  if db.sensors.count_under(survey_id) > 0 {
    fail collect_first(db.sensors.all().under(survey_id).values())
  }
}

fn collect_first(layings: [Laying]) -> calls.CallError {
  calls.invalid(`That can't be done while a sensor is in the ground. First collect {sensors}.`)
    .with_value("sensors", layings.map(it => "{it.serial} ({it.distance} m)").join(", "))
}
