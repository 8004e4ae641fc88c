// What a landowner is asked, and their answers. Nothing here depends on anyone else's land.
part privacy

import calls { Seen }
import time { Date }
import server/backend { Now, Tx, User }
import server/private_rows { Private }
import ../share/own_spot { ChosenSpots, OwnSpot }
import ../share/period { Period }
import ../share/permission { Answer, Decision }
import ../share/survey { Note, Terms }
import ./access { Holding, is_held_by }
import ./alerts
import ./calendar
import ./state { Ground, State }

// What an owner is told about a survey, with their own spots in it.
pub data Request {
  key survey_id: Text,
  name: Text,
  start_name: Text,
  purpose: Text,
  contact: Text,
  period: Period,
  spots: List<OwnSpot>,
  sensors: List<OwnSensor>,
  past_sensors: List<PastSensor>,  // Each spot's latest comes first.
}

// These aren't part of an OwnSpot, since an answer is refused if that has changed, and a sensor
// must never stop one.
pub data OwnSensor { spot_id: Text, since: Date }
pub data PastSensor { spot_id: Text, laid: Date, collected: Date }

pub data Land { requests: List<Request>, today: Date }

// The next survey comes first, and those that are over come last. In a tie, the older is first.
export query mine(user: User, db: State, now: Now) -> Land {
  // They're sent all of their own spots, as those are saved, and no others.
  claim succeeds and every request in result.requests { is_own_request(request, db, user) }
  claim succeeds and every id: Text {
    if db.spots.row(id)?.owner_id == user.id {
      any request in result.requests {
        any spot in request.spots { spot.id == id }
      }
    }
  }

  today = calendar.today(now)
  requests = access.holdings(db, user).map(holding => request_for(db, user, holding))
  in_order = requests.sorted_by(it => (it.period.is_over(today), it.period.first, it.survey_id[..]))
  Land { requests: in_order, today }
}

fn request_for(db: State, user: User, holding: Holding) -> Request {
  claim if is_held_by(holding, db, user.id) {
    succeeds and is_own_request(result, db, user) and every id in holding.spot_ids {
      any spot in result.spots { spot.id == id }
    }
  }

  // Each laying is sent once, and in order, which privacy.stet relies on.
  claim if is_held_by(holding, db, user.id) {
    succeeds
      and identical(result.past_sensors, holding.spot_ids.flat_map(id => logged_past(db, id)))
  }

  Request {
    survey_id: holding.survey_id,
    name: holding.survey.name,
    start_name: holding.survey.start_name,
    purpose: holding.survey.purpose,
    contact: holding.survey.contact,
    period: holding.survey.period,
    spots: holding.spot_ids.map(id => own_spot(db, user, id)).sorted_by(spot => spot.distance),
    sensors: holding.spot_ids.filter_map(id => own_sensor(db, user, id)),
    past_sensors: holding.spot_ids.flat_map(id => past_sensors_at(db, user, id)),
  }
}

fn own_sensor(db: State, user: User, spot_id: Str) -> OwnSensor? {
  OwnSensor { spot_id, since: try access.own_sensor_day(db, user.id, spot_id) }
}

fn past_sensors_at(db: State, user: User, spot_id: Str) -> List<PastSensor> {
  claim if db.spots.row(spot_id)?.owner_id == user.id {
    succeeds and identical(result, logged_past(db, spot_id))
  }

  access.own_past_days(db, user.id, spot_id)
    .map(((laid, collected)) => PastSensor { spot_id, laid, collected })
}

fn own_spot(db: State, user: User, id: Str) -> OwnSpot {
  claim succeeds == (db.spots.row(id)?.owner_id == user.id)
  claim if succeeds { result.id == id and is_own_spot(result, db, user) }

  spot = access.own_spot(db, user.id, id)
  OwnSpot { id, distance: spot.distance, place: spot.place, answer: access.answer(db, user, id) }
}

pub data Reply { decision: Decision, note: Note = "" }

// Gives one answer for each of the spots in `seen`, provided that they're all still as they were
// shown, and under the same `terms`. That includes their answers, so a late "yes" can't undo a
// newer "no".
// allow(mass-assignment): the answers in `seen` are only compared.
export mutation answer(
  user: User,
  edit db: State,
  edit tx: Tx,
  seen: Seen<ChosenSpots>,
  terms: Seen<Terms>,
  reply: Reply,
) {
  // It's accepted exactly when the spots are theirs, those and the terms are as they saw them, and
  // it's a refusal or has a day that hasn't passed. The server always passes the same person in
  // `user` and `tx`.
  spec is_theirs = every spot in seen.value {
    is_own_spot(spot, old db, user) and has_terms(old db, spot.id, terms.value)
  }

  claim if user.id == tx.user_id {
    succeeds == (is_theirs and is_in_time(reply.decision, calendar.today(tx.now)))
  }

  // Nothing else refuses it, which privacy.stet relies on.
  claim if user.id == tx.user_id {
    match reason_to_refuse(old db, user, seen, terms, reply, calendar.today(tx.now)) {
      some(reason) => fails calls.CallError(failure) and identical(failure, reason)
      none => succeeds
    }
  }

  // Each of those spots then reads back just what was given, and nothing else changes.
  claim if succeeds and user.id == tx.user_id {
    every spot in seen.value {
      db.answers.row(spot.id) is some(stored)
        and access.open_answer(user, stored)
          == Answer { decision: reply.decision, note: reply.note, given_at: tx.now }
    }
  }

  claim identical(db, State { ..old db, answers: db.answers, refusals: db.refusals })
  claim every id: Text {
    seen.value.any(spot => spot.id == id) or identical(db.answers.row(id), (old db).answers.row(id))
  }

  // It ends the refusals that were remembered for those spots, and no others.
  claim every ground: Ground {
    if seen.value.any(spot => db.spots.row(spot.id)?.ground() == ground) {
      fails or db.refusals.row(ground) is none
    } else {
      identical(db.refusals.row(ground), (old db).refusals.row(ground))
    }
  }

  today = calendar.today(tx.now)
  if reason_to_refuse(db, user, seen, terms, reply, today) is some(reason) { fail reason }

  given = Answer { decision: reply.decision, note: reply.note, given_at: tx.now }
  for done, shown in seen.value {
    invariant every i in 0..done {
      identical(db.answers.row(seen.value[i].id), some(Private(tx.user_id, given)))
    }

    spot = access.own_spot(db, tx.user_id, shown.id)
    db.answers.put(shown.id, Private(spot.owner_id, given))
    db.refusals.remove(spot.ground())
  }

  alerts.queue_if_needed(db, edit tx, seen.value, given, today)
}

fn reason_to_refuse(
  db: State,
  user: User,
  seen: Seen<ChosenSpots>,
  terms: Seen<Terms>,
  reply: Reply,
  today: Date,
) -> calls.CallError? {
  seen.check_unchanged(seen.value.map(spot => own_spot(db, user, spot.id))) catch changed {
    return changed
  }

  // The privacy proof can follow `map` over a table's rows, and not `any`.
  are_current = seen.value.map(spot => access.own_terms(db, user.id, spot.id) == terms.value)
  if are_current.has(false) {
    return calls.invalid(
      "What you're being asked has changed since you saw it. Please read it, and answer again."
    ).with_code("changed_elsewhere")
  }

  if reply.decision is :allow(dates) and dates.all(period => period.is_over(today)) {
    return calls.invalid("Those dates have already passed.")
  }

  none
}

// ## For the claims

spec fn is_in_time(decision: Decision, today: Date) -> Bool {
  match decision {
    :refuse => true
    :allow(dates) => any period in dates { today <= period.last }
  }
}

spec fn has_terms(db: State, spot_id: Str, terms: Terms) -> Bool {
  db.spots.row(spot_id) is some(spot)
    and db.surveys.row(spot.survey_id) is some(saved)
    and terms.start_name == saved.start_name
    and terms.purpose == saved.purpose
}

// These take a record apart, so a new field doesn't compile until they mention it.
spec fn is_own_request(request: Request, db: State, user: User) -> Bool {
  Request { survey_id, name, start_name, purpose, contact, period, spots, sensors, past_sensors } =
    request
  db.surveys.row(survey_id) is some(saved)
    and name == saved.name
    and start_name == saved.start_name
    and purpose == saved.purpose
    and contact == saved.contact
    and period == saved.period
    and spots.size > 0
    and every spot in spots {
      is_own_spot(spot, db, user) and db.spots.row(spot.id)?.survey_id == survey_id
    }
    and every sensor in sensors { is_own_sensor(sensor, db, user) }
    and is_whole_past(past_sensors, spots, db)
}

spec fn is_whole_past(sent: [PastSensor], spots: [OwnSpot], db: State) -> Bool {
  has_no_others = every sensor in sent {
    any spot in spots { logged_past(db, spot.id).has(sensor) }
  }

  has_no_others and every spot in spots {
    every sensor in logged_past(db, spot.id) { sent.has(sensor) }
  }
}

spec fn is_own_sensor(sensor: OwnSensor, db: State, user: User) -> Bool {
  OwnSensor { spot_id, since } = sensor
  db.spots.row(spot_id) is some(saved)
    and saved.owner_id == user.id
    and db.sensors.row((saved.survey_id, saved.distance))?.laid.day == since
}

// One for each laying that's logged for the spot's ground, with the latest first.
spec fn logged_past(db: State, spot_id: Str) -> List<PastSensor> {
  saved = db.spots.row(spot_id) else return []
  access.logged_days(db, saved)
    .reversed()
    .map(((laid, collected)) => PastSensor { spot_id, laid, collected })
}

spec fn is_own_spot(spot: OwnSpot, db: State, user: User) -> Bool {
  OwnSpot { id, distance, place, answer: shown } = spot
  db.spots.row(id) is some(saved)
    and saved.owner_id == user.id
    and distance == saved.distance
    and place == saved.place
    and shown == access.answer(db, user, id)
}
