// The mail that tells researchers when an owner refuses a spot that has a sensor, or leaves the
// sensor less time. It's queued in the change that saves the answer, which therefore never waits
// for the relay.
import json { Json }
import time { Date }
import server/jobs
import server/members { Member }
import server/saved_state { Tx }
import ../share/own_spot { OwnSpot }
import ../share/period { Period }
import ../share/permission { Answer }
import ../share/sensor { due_ignoring_account, is_allowed }
import ./mail_settings { Mailer }
import ./roles { Role }
import ./state { database, Position, State }

// The sensors in one survey that an answer has refused or made due sooner. It has no room for the
// owner's note.
data Notice { survey_id: Text, survey_name: Text, distances: List<Int> }

Notice is Json { is_saved = true }

data Alert { reader_id: Text, notices: List<Notice> }

Alert is Json { is_saved = true }

data Alerts {}

Alerts is jobs.Queue {
  name = "alerts"
  Value = Alert
}

// `answered` has the spots as they were before `given` replaced their answers.
pub fn queue_if_needed(db: State, edit tx: Tx, answered: [OwnSpot], given: Answer, today: Date) {
  positions = answered.filter_map(spot => position_to_report(db, spot, given, today))
  if positions.is_empty() { return }
  by_survey = positions.sorted().group_by(((survey_id, _)) => survey_id)
  notices = by_survey.map((survey_id, group) => Notice {
    survey_id,
    survey_name: db.surveys.get(survey_id)?.name else panic("a spot's survey exists"),
    distances: group.map(((_, distance)) => distance),
  })

  for reader in tx.members.list().items.filter(should_hear) {
    Alerts {}.add(edit tx, reader.id, Alert { reader_id: reader.id, notices: copy notices })
  }
}

// Where the spot is, if it has a sensor that the new answer makes due sooner, or newly refuses. A
// refusal is reported even if it shortens nothing, since the sensor is due now already.
fn position_to_report(db: State, spot: OwnSpot, given: Answer, today: Date) -> Position? {
  // No new refusal under a sensor goes unheard, whatever the dates.
  spec is_new_refusal = given.decision is :refuse and spot.answer?.decision is not some(:refuse)
  claim if is_new_refusal and site_of_sensor(db, spot.id) is some((position, _)) {
    result == position
  }

  // Any other answer is heard exactly when it takes a day off the sensor's stay.
  claim match site_of_sensor(db, spot.id) {
    some((position, period)) => if not is_new_refusal {
      result == if shortens_stay(spot.answer, given, period, today) { some(position) } else { none }
    }
    none => result is none
  }

  listed = try db.spots.get(spot.id)
  position = listed.position()
  if not db.sensors.has(position) { return none }
  period = (try db.surveys.get(listed.survey_id)).period
  if given.decision is :refuse and spot.answer?.decision is not some(:refuse) { return position }

  // Until the survey starts, every sensor is due now, whatever the answer.
  day = max(today, period.first)
  is_sooner = due_ignoring_account(given, period, day)
    .is_sooner_than(due_ignoring_account(spot.answer, period, day))
  proof sooner_is_shorter(spot.answer, given, period, today)
  if is_sooner { position } else { none }
}

// Someone who is still invited has no password, so they can't sign in.
fn should_hear(member: Member) -> Bool {
  member.role >= Role.researcher.rank() and not member.disabled and not member.invited
}

// Runs until the server stops.
pub fn send_queued(mailer: Mailer) {
  Alerts {}.run_calls(
    database,
    :one_peer,
    job => send(mailer, job.value, job.idempotency_key),
    options: jobs.Options { give_up: :not_ever },
  )
}

fn send(mailer: Mailer, alert: Alert, key: Str) {
  // They may have been demoted while this waited, and a landowner mustn't hear of a neighbor.
  reader = database.members().get(alert.reader_id) else return
  if not should_hear(reader) { return }

  subject = "Hay que retirar sensores antes / Sensors have to be collected sooner"
  mailer.send_from_job(reader.name, subject, text_for(alert.notices, mailer.site_url), key: key)
}

// The server doesn't know which language someone reads, so the mail has both.
fn text_for(notices: [Notice], site_url: Href) -> Text {
  listed = notices.map(notice => {
    link: Href = "{site_url}/surveys/{notice.survey_id}?tab=sensors"
    "{notice.survey_name}: {notice.distances.map(it => "{it} m").join(", ")}\n{link}"
  })

  """
    Un propietario cambió su respuesta, así que hay que retirar antes los sensores de estos puntos, quizás de inmediato. El enlace indica cuándo.

    An owner has changed their answer, so the sensors at these spots have to be collected sooner, perhaps now. The link says when.

    {listed.join("\n\n")}
    """
}

// ## For the claims

// Where the spot is, and its survey's period, if it has a sensor.
spec fn site_of_sensor(db: State, spot_id: Str) -> (Position, Period)? {
  saved = try db.spots.row(spot_id)
  if db.sensors.row((saved.survey_id, saved.distance)) is none { return none }
  ((saved.survey_id, saved.distance), (try db.surveys.row(saved.survey_id)).period)
}

spec fn shortens_stay(before: Answer?, after: Answer, period: Period, today: Date) -> Bool {
  any last: Int {
    may_stay_until(last, before, period, today) and not may_stay_until(last, after, period, today)
  }
}

// Whether the answer allows all that's left of the survey, up to the day with this number.
spec fn may_stay_until(last: Int, answer: Answer?, period: Period, today: Date) -> Bool {
  first = max(today.day_number(), period.first.day_number())
  first <= last <= period.last.day_number()
    and every day in first..=last { is_allowed(answer, day) }
}

proof fn sooner_is_shorter(before: Answer?, after: Answer, period: Period, today: Date) {
  spec day = max(today, period.first)
  claim due_ignoring_account(after, period, day)
      .is_sooner_than(due_ignoring_account(before, period, day))
    == shortens_stay(before, after, period, today)

  // Each stay runs up to its due day, so the old one's last day is lost if any is.
  stay_ends_when_due(before, period, today)
  stay_ends_when_due(after, period, today)
  prove if due_ignoring_account(before, period, day) is :by(last) {
    may_stay_until(last.day_number(), before, period, today)
  }
}

proof fn stay_ends_when_due(answer: Answer?, period: Period, today: Date) {
  spec first = max(today, period.first)
  claim if due_ignoring_account(answer, period, first) is :by(end) { first <= end }
  claim every last: Int {
    may_stay_until(last, answer, period, today)
      == (due_ignoring_account(answer, period, first) is :by(end)
        and first.day_number() <= last <= end.day_number())
  }
}
