// What a landowner is asked, and their answers. Nothing here depends on anyone else's land.
import calls { Seen }
import time { Date }
import server/backend { Now, Tx, User }
import server/private_rows { Private }
import ../share/period { Period }
import ../share/permission { Answer, Decision }
import ../share/survey { Note }
import ./access
import ./calendar
import ./state { State }

pub data OwnSpot { key id: Text, distance: Int, place: Text, answer: Answer? }

// What an owner is told about a survey, with their own spots in it.
pub data Request {
  key survey_id: Text,
  name: Text,
  start_name: Text,
  purpose: Text,
  contact: Text,
  period: Period,
  spots: List<OwnSpot>,
}

pub data Land { requests: List<Request>, today: Date }

// The next survey comes first, and those that are over come last.
export query mine(user: User, db: State, now: Now) -> Land {
  today = calendar.today(now)
  requests = access.holdings(db, user).map(holding => Request {
    survey_id: holding.survey_id,
    name: holding.survey.name,
    start_name: holding.survey.start_name,
    purpose: holding.survey.purpose,
    contact: holding.survey.contact,
    period: holding.survey.period,
    spots: holding.spot_ids.map(id => own_spot(db, user, id)).sorted_by(spot => spot.distance),
  })

  Land { requests: requests.sorted_by(it => (it.period.is_over(today), it.period.first)), today }
}

fn own_spot(db: State, user: User, id: Str) -> OwnSpot {
  spot = access.own_spot(db, user.id, id)
  OwnSpot { id, distance: spot.distance, place: spot.place, answer: access.answer(db, user, id) }
}

pub data Reply { decision: Decision, note: Note = "" }

// Gives one answer for each of the spots in `seen`, provided that they're all still as they were
// shown. That includes their answers, so a late "yes" can't undo a newer "no".
// allow(mass-assignment): the answers in `seen` are only compared.
export mutation answer(
  user: User,
  edit db: State,
  edit tx: Tx,
  seen: Seen<List<OwnSpot>>,
  reply: Reply,
) {
  seen.check_unchanged(seen.value.map(spot => own_spot(db, user, spot.id)))
  today = calendar.today(tx.now)
  if reply.decision is :allow(dates) and dates.all(period => period.is_over(today)) {
    fail calls.invalid("Those dates have already passed.")
  }

  given = Answer { decision: reply.decision, note: reply.note, given_at: tx.now }
  for shown in seen.value {
    owner_id = access.own_spot(db, tx.user_id, shown.id).owner_id
    db.answers.put(shown.id, Private(owner_id, given))
  }
}
