// Who may see and do what. Queries and mutations get their rows from these functions, and don't
// test the user themselves. Only a researcher's call has a `Staff` to pass.
import calls
import time { Date }
import server/backend { Staff, User }
import server/members { Member, Members }
import server/private_rows { Private }
import ../share/permission { Answer }
import ../share/sensor { Sensor }
import ../share/spot { LineSpot, Refusal }
import ../share/survey { Survey, Terms }
import ./account
import ./roles { Role }
import ./state { Laying, LogKey, PastLaying, Spot, State, Visit }

// This is the only way for a call to look inside a saved answer, as main.stet claims.
pub fn open_answer(user: User, stored: Private<Answer>) -> Answer? {
  claim (result is not none) == (stored.owner == user.id or user.role >= Role.researcher.rank())
  claim if result is some(opened) { stored == Private(stored.owner, opened) }

  if stored.owner != user.id and user.role < Role.researcher.rank() { return none }
  copy try stored.read(private_rows.read_as(stored.owner))
}

pub fn answer(db: State, user: User, spot_id: Str) -> Answer? {
  claim result
    == if saved_answer(db, spot_id) is some(stored) { open_answer(user, stored) } else { none }

  open_answer(user, try db.answer_for(spot_id))
}

// A spot with no answer of its own has its owner's refusal of that distance, if there's been one.
spec fn saved_answer(db: State, spot_id: Str) -> Private<Answer>? {
  match (db.answers.row(spot_id), db.spots.row(spot_id)) {
    (none, some(spot)) => db.refusals.row((spot.survey_id, spot.distance, spot.owner_id))
    (own, _) => own
  }
}

// ## For landowners

// Someone else's spot is refused in the same words as one that doesn't exist.
pub fn own_spot(db: State, user_id: Str, id: Str) -> Spot {
  claim succeeds == (db.spots.row(id)?.owner_id == user_id)
  claim if succeeds { db.spots.row(id) == result }

  if db.spots.get(id) is some(found) and found.owner_id == user_id { return found }
  fail calls.not_found("That spot is no longer listed on your land.")
}

// The present terms of the survey that a spot is in, or none if the spot isn't theirs.
pub fn own_terms(db: State, user_id: Str, spot_id: Str) -> Terms? {
  found = try db.spots.get(spot_id)
  if found.owner_id == user_id { db.surveys.get(found.survey_id)?.terms() } else { none }
}

// The day that the sensor on their spot was laid, which is all that they're told of it.
pub fn own_sensor_day(db: State, user_id: Str, spot_id: Str) -> Date? {
  found = try db.spots.get(spot_id)
  if found.owner_id == user_id { db.sensors.get(found.position())?.laid.day } else { none }
}

// The days of laying and collecting, for each sensor that was collected there while the ground was
// theirs, with the latest first.
pub fn own_past_days(db: State, user_id: Str, spot_id: Str) -> List<(Date, Date)> {
  claim succeeds
    and if db.spots.row(spot_id) is some(saved) and saved.owner_id == user_id {
      identical(result, logged_days(db, saved).reversed())
    } else {
      result.is_empty()
    }

  found = db.spots.get(spot_id) else return []
  if found.owner_id != user_id { return [] }
  rows = rows_logged_at(db, found)

  // Both lists are in order of key, so the index gives just what a search of the whole log would.
  spec wanted = db.past_layings.entries().filter(((key, row)) => is_logged_at(found, key, row))
  prove every (key, _) in wanted { rows.map(it => it.0).has(key) }
  prove every (key, _) in rows { wanted.map(it => it.0).has(key) }
  proof same_members_sorted(rows.map(it => it.0), wanted.map(it => it.0), (a, b) => a < b)
  prove identical(rows, wanted)

  rows.map(((_, row)) => (row.laying.laid.day, row.collected.day)).reversed()
}

fn rows_logged_at(db: State, spot: Spot) -> List<(LogKey, PastLaying)> {
  claim every (key, row) in result {
    identical(db.past_layings.row(key), some(row)) and is_logged_at(spot, key, row)
  }

  claim every key: LogKey {
    result.map(it => it.0).has(key)
      == (db.past_layings.row(key) is some(row) and is_logged_at(spot, key, row))
  }

  claim result.map(it => it.0).strictly_sorted((a, b) => a < b)

  db.past_layings.all_with_key(it => it.ground, spot.ground()).to_list()
}

// The days of each laying that's logged for this spot's ground, in the order that they were laid.
pub spec fn logged_days(db: State, spot: Spot) -> List<(Date, Date)> {
  db.past_layings.entries()
    .filter(((key, row)) => is_logged_at(spot, key, row))
    .map(((_, row)) => (row.laying.laid.day, row.collected.day))
}

spec fn is_logged_at(spot: Spot, key: LogKey, row: PastLaying) -> Bool {
  (survey_id, _) = key
  survey_id == spot.survey_id
    and row.laying.distance == spot.distance
    and row.owner_id == spot.owner_id
}

// A survey, and the spots in it that one person owns.
pub data Holding { survey_id: Text, survey: Survey, spot_ids: List<Text> }

pub fn holdings(db: State, user: User) -> List<Holding> {
  // They hold all of their own spots, and no others.
  claim every holding in result { is_held_by(holding, db, user.id) }
  claim every id: Text {
    if db.spots.row(id)?.owner_id == user.id {
      any holding in result { holding.spot_ids.has(id) }
    }
  }

  by_survey(own_rows(db, user.id)).map(((survey_id, spot_ids)) => Holding {
    survey_id,
    survey: db.surveys.get(survey_id) else panic("a spot's survey exists"),
    spot_ids,
  })
}

pub spec fn is_held_by(holding: Holding, db: State, user_id: Str) -> Bool {
  db.surveys.row(holding.survey_id) == holding.survey
    and holding.spot_ids.size > 0
    and every id in holding.spot_ids {
      db.spots.row(id) is some(spot)
        and spot.owner_id == user_id
        and spot.survey_id == holding.survey_id
    }
}

// Their spots, in order of id.
fn own_rows(db: State, user_id: Str) -> List<(Text, Spot)> {
  claim every (id, spot) in result { db.spots.row(id) == spot and spot.owner_id == user_id }
  claim every id: Text {
    result.map(row => row.0).has(id) == (db.spots.row(id)?.owner_id == user_id)
  }

  claim result.map(row => row.0).strictly_sorted((a, b) => a < b)

  db.spots.all_with_key(it => it.owner, user_id).to_list()
}

// Each survey's id, with the ids of its spots.
fn by_survey(rows: [(Text, Spot)]) -> List<(Text, List<Text>)> {
  claim every (survey_id, ids) in result {
    ids.size > 0 and every id in ids {
      any row in rows { row.0 == id and row.1.survey_id == survey_id }
    }
  }

  claim every row in rows {
    any (_, ids) in result { ids.has(row.0) }
  }

  rows
    .group_by(row => row.1.survey_id)
    .map((survey_id, group) => (survey_id, group.map(row => row.0)))
}

// For privacy.stet. Both walks are in order of id, so the same rows make the same list.
pub proof fn same_spots_make_same_holdings(one: State, other: State, user: User) {
  require every id: Text {
    if one.spots.row(id)?.owner_id == user.id or other.spots.row(id)?.owner_id == user.id {
      one.spots.row(id) is some(spot)
        and other.spots.row(id) == spot
        and one.surveys.row(spot.survey_id) == other.surveys.row(spot.survey_id)
    }
  }

  require holdings(one, user) returns _ and holdings(other, user) returns _
  claim identical(holdings(one, user), holdings(other, user))

  (rows, other_rows) = (own_rows(one, user.id), own_rows(other, user.id))
  same_members_sorted(rows.map(row => row.0), other_rows.map(row => row.0), (a, b) => a < b)
  prove identical(rows, other_rows)
}

// ## For researchers

// Whether server/members would let them change this account, or send its invitation again.
pub fn may_manage(staff: Staff, member: Member) -> Bool {
  member.role < staff.role
    or (member.role == staff.role and staff.role >= Role.admin.rank() and member.id != staff.id)
}

// Whoever puts a spot under their own name can allow it, so that takes a second person if it would
// override someone's refusal.
pub fn check_may_place(db: State, user_id: Str, spot: Spot) {
  if spot.owner_id == user_id and not db.refusals_by_others(spot).is_empty() {
    fail calls.forbidden(
      `Someone else has refused {distance} m, so another researcher has to put it under your name.`
    ).with_value("distance", "{spot.distance}")
  }
}

// Every survey and its id, with the newest first.
pub fn surveys(db: State, _: Staff) -> List<(Text, Survey)> {
  db.surveys.all().reversed().to_list()
}

pub fn survey(db: State, _: Staff, id: Str) -> Survey {
  db.surveys.get(id) else fail calls.not_found("That survey has been deleted, or never existed.")
}

pub fn spot(db: State, _: Staff, id: Str) -> Spot {
  db.spots.get(id) else fail calls.not_found("That spot has been removed.")
}

// The sensors that a survey has in the ground, in order along the line.
pub fn sensors(db: State, _: Staff, survey_id: Str) -> List<Sensor> {
  claim every distance: Int {
    if db.sensors.row((survey_id, distance)) is some(saved) {
      any listed in result { listed.id == saved.id and listed.distance == saved.distance }
    }
  }

  db.sensors.all().under(survey_id).values().map(laying => Sensor {
    id: laying.id,
    serial: laying.serial,
    distance: laying.distance,
    since: laying.laid.day,
  })
}

// Every laying in a survey, with the oldest first, and its collection if there's been one.
pub fn layings(db: State, _: Staff, survey_id: Str) -> List<(Laying, Visit?)> {
  past = db.past_layings.all().under(survey_id).values().map(it => (it.laying, some(it.collected)))
  present: List<(Laying, Visit?)> = db.sensors.all().under(survey_id).values().map(it => (it, none))
  (past + present).sorted_by(row => row.0.id[..])
}

pub fn is_refused(db: State, staff: Staff, spot_id: Str) -> Bool {
  claim result == (answer(db, User.of_staff(staff), spot_id)?.decision is some(:refuse))

  opened = answer(db, User.of_staff(staff), spot_id)
  if opened is none and db.answers.has(spot_id) { panic("researchers can open every answer") }
  opened?.decision is some(:refuse)
}

// The ids of a survey's spots that are allowed, whatever the dates.
pub fn allowed_spots(db: State, staff: Staff, survey_id: Str) -> List<Text> {
  claim succeeds and every id: Text {
    result.has(id)
      == (db.spots.row(id)?.survey_id == survey_id
        and db.answers.row(id) is not none
        and answer(db, User.of_staff(staff), id)?.decision is not some(:refuse))
  }

  ids = db.spots.all_with_key(it => it.survey, survey_id).keys()
  ids.filter(id => db.answers.has(id) and not is_refused(db, staff, id))
}

pub fn line_spot(db: State, accounts: Members, staff: Staff, id: Str) -> LineSpot {
  claim succeeds == (db.spots.row(id) is not none)
  claim if succeeds { result.id == id and is_as_saved(result, db, accounts, staff) }

  saved = spot(db, staff, id)
  Spot { distance, place, owner_id, .. } = saved
  owner_name = account.name_of(db, owner_id)
  LineSpot {
    id,
    distance,
    place,
    owner_id,
    owner_name,
    is_owner_disabled: accounts.get(owner_id)?.disabled != false,
    answer: answer(db, User.of_staff(staff), id),
    refused_by_others: refused_by_others(db, staff, saved),
  }
}

fn refused_by_others(db: State, staff: Staff, saved: Spot) -> List<Refusal> {
  db.refusals_by_others(saved)
    .filter_map(stored => open_answer(User.of_staff(staff), stored).map(refusal => Refusal {
      owner_name: account.name_of(db, stored.owner),
      given_at: refusal.given_at,
    }))
    .sorted_by(refusal => refusal.given_at)
}

// A survey's spots, in order along the line.
pub fn line_spots(db: State, accounts: Members, staff: Staff, survey_id: Str) -> List<LineSpot> {
  claim succeeds and is_whole_line(result, db, accounts, staff, survey_id)

  ids = db.spots.all_with_key(it => it.survey, survey_id).keys()
  ids.map(id => line_spot(db, accounts, staff, id)).sorted_by(it => it.distance)
}

// Whether these are all of the survey's spots and no others, each with its own answer.
pub spec fn is_whole_line(
  spots: [LineSpot],
  db: State,
  accounts: Members,
  staff: Staff,
  survey_id: Str,
) -> Bool {
  has_no_others = every listed in spots {
    db.spots.row(listed.id)?.survey_id == survey_id and is_as_saved(listed, db, accounts, staff)
  }

  has_no_others and every id: Text {
    if db.spots.row(id)?.survey_id == survey_id {
      any listed in spots { listed.id == id }
    }
  }
}

spec fn is_as_saved(listed: LineSpot, db: State, accounts: Members, staff: Staff) -> Bool {
  has_its_answer = match saved_answer(db, listed.id) {
    some(stored) => listed.answer is some(given) and stored == Private(stored.owner, given)
    none => listed.answer is none
  }

  // The server only makes a Staff for a researcher or an admin, but a proof doesn't know that.
  db.spots.row(listed.id) is some(saved)
    and listed.distance == saved.distance
    and listed.place == saved.place
    and listed.owner_id == saved.owner_id
    and listed.is_owner_disabled
      != (accounts.get(saved.owner_id) is some(owner) and not owner.disabled)
    and (has_its_answer or staff.role < Role.researcher.rank())
}
