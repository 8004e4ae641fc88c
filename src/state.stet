// What the server saves, and the rules that it follows. Rows are held in memory, and each change is
// synced to a log on disk before the reply is sent.
import time { Date, TimeOfDay }
import unicode
import server/members
import server/private_rows { Private }
import server/saved_state
import server/store
import ../share/permission { Answer }
import ../share/spot { Place }
import ../share/survey { Distance, Name, Survey }
import ./roles { Role }

pub data Spot { survey_id: Text, distance: Distance, place: Place, owner_id: Text }

// A survey's id, a distance and an owner's id. It's what an owner refuses, however it's described.
pub type Ground = (Text, Int, Text)

pub fn Spot.ground(self) -> Ground { (@survey_id, @distance, @owner_id) }

pub data SpotIndexes {
  survey: store.Index<Text>,
  owner: store.Index<Text>,
  position: store.Index<(Text, Int)>,
}

pub SpotIndexes is store.Indexes<Text, Spot> {
  fn add_keys(edit self, _id: Text, spot: Spot) {
    @survey.add(spot.survey_id)
    @owner.add(spot.owner_id)
    @position.add_unique((spot.survey_id, spot.distance))
  }
}

// A survey's id and a distance.
pub type Position = (Text, Int)

pub fn Spot.position(self) -> Position { (@survey_id, @distance) }

// Who recorded something, and when that was in Chile.
pub data Visit { name: Text, day: Date, time: TimeOfDay }

// The place and the names are copies, since the log outlasts spots and invitations.
pub data Laying {
  id: Text,
  serial: Text,
  distance: Distance,
  place: Text,
  owner_name: Text,
  laid: Visit,
}

// `owner_id` is the spot's owner when the sensor was collected, which needn't be the one that it
// was laid for. Rows that were saved before this field was added have none.
pub data PastLaying { laying: Laying, collected: Visit, owner_id: Text? = none }

pub data LogIndexes { ground: store.Index<Ground> }

pub LogIndexes is store.Indexes<(Text, Text), PastLaying> {
  fn add_keys(edit self, key: (Text, Text), row: PastLaying) {
    if row.owner_id is some(owner_id) { @ground.add((key.0, row.laying.distance, owner_id)) }
  }
}

pub data SensorIndexes { serial: store.Index<Text> }

pub SensorIndexes is store.Indexes<Position, Laying> {
  fn add_keys(edit self, _position: Position, laying: Laying) {
    @serial.add_unique(unicode.name_key(laying.serial))
  }
}

// One try at handing an email to the relay.
pub data MailTry { began: Moment, has_failed: Bool }

pub type State {
  // By user id. Show these to others, and not email addresses.
  pub names: store.Table<Text, Name> = store.Table(),
  pub surveys: store.Table<Text, Survey> = store.Table(),                           // by id
  pub spots: store.Table<Text, Spot, store.InMemory, SpotIndexes> = store.Table(),  // by id

  // By spot id. These are private, since a note may say how to get through a locked gate.
  pub answers: store.Table<Text, Private<Answer>> = store.Table(),

  // A refusal moves here when its spot is moved, removed or given away. It's then the answer for
  // any spot on that ground, until its owner gives another.
  pub refusals: store.Table<Ground, Private<Answer>> = store.Table(),

  // When each owner was last asked by mail, by survey id and then user id.
  pub asked: store.Table<(Text, Text), Moment> = store.Table(),

  // The latest try at mailing each person an invitation or a request for answers, by user id.
  pub mail_tries: store.Table<Text, MailTry> = store.Table(),

  // The sensors that are in the ground.
  pub sensors: store.Table<Position, Laying, store.InMemory, SensorIndexes> = store.Table(),

  // A sensor moves here when it's collected. These are by survey id and then the laying's id.
  pub past_layings: store.Table<(Text, Text), PastLaying, store.InMemory, LogIndexes> =
    store.Table(),
}

pub State is store.Tables

pub const database = saved_state.Database<State>.new()

// Users sign in with an email address that they've shown is theirs. Their session is in a cookie.
pub const store_options: saved_state.Options = saved_state.Options {
  members: members.Options {
    token_transport: :cookie,
    names: :confirmed_emails,
    // So that an admin who leaves can be removed by another. Any admin can then demote or disable
    // the rest, so say that in your README.
    top_role: Role.admin.rank(),
  },
}

pub State is saved_state.Stored {
  keeps_members = true
  keeps_jobs = true
  staff_role = Role.researcher.rank()  // The lowest rank for an export that takes `Staff`.

  // This runs after every change, whichever mutation, job or sign-up made it. If a rule is broken,
  // nothing is saved. state.tests breaks each one on purpose.
  fn rules(before: State, after: State, edit tx: saved_state.Tx) {
    State {
      names,
      surveys,
      spots,
      answers,
      refusals,
      asked: _,
      mail_tries: _,
      sensors,
      past_layings,
    } = after

    is_researcher = tx.role >= Role.researcher.rank()

    only_own_name = names.all_changes(before.names, (member_id, _, _) => member_id == tx.user_id)
    tx.guard_rule("only researchers can set someone else's name", only_own_name or is_researcher)

    lines_stay = surveys.all_changes(before.surveys, (_, _, _) => false)
      and spots.all_changes(before.spots, (_, _, _) => false)
    kept_lines =
      tx.keeps_rule("only researchers change surveys and spots", is_researcher or lines_stay)
    proved require kept_lines

    by_owner = answers.all_changes(before.answers, (id, _, answer) => {
      answer is none or (answer?.owner == tx.user_id and spots.get(id)?.owner_id == tx.user_id)
    })

    kept_by_owner = tx.keeps_rule("nobody but a spot's owner can allow or refuse it", by_owner)
    proved require kept_by_owner

    starts_over = spots.all_changes(before.spots, (id, old_spot, new_spot) => {
      old_spot == new_spot
        or not answers.has(id)
        or (is_refusal(answers.get(id)) and is_same_ground(old_spot, new_spot))
    })

    kept_starts_over = tx.keeps_rule(
      "a spot that changes is unanswered again, unless it's refused and only reworded",
      starts_over,
    )
    proved require kept_starts_over

    permissions_end = surveys.all_changes(before.surveys, (id, old_survey, survey) => {
      not has_new_terms(old_survey, survey) or has_only_refusals(after, id)
    })

    kept_permissions_end =
      tx.keeps_rule("no permission outlasts its survey's start or description", permissions_end)
    proved require kept_permissions_end

    answers_stay = answers.all_changes(before.answers, (id, old_answer, answer) => {
      old_answer is none
        or answer is not none
        or spots.get(id) != before.spots.get(id)
        or (spots.get(id) is some(spot)
          and has_new_terms(before.surveys.get(spot.survey_id), surveys.get(spot.survey_id)))
    })

    kept_answers =
      tx.keeps_rule("an answer is only erased if its spot or its terms change", answers_stay)
    proved require kept_answers

    refusals_stay = answers.all_changes(before.answers, (id, old_answer, answer) => {
      answer is not none
        or not is_refusal(old_answer)
        or not is_same_ground(before.spots.get(id), spots.get(id))
    })

    kept_refusals =
      tx.keeps_rule("a refusal stays while its spot's distance and owner do", refusals_stay)
    proved require kept_refusals

    is_remembered = spots.all_changes(before.spots, (id, old_spot, new_spot) => {
      not is_refusal(before.answers.get(id))
        or is_same_ground(old_spot, new_spot)
        or match old_spot {
          some(left) =>
            not surveys.has(left.survey_id) or refusals.get(left.ground()) == before.answers.get(id)
          none => true
        }
    })

    kept_remembered = tx.keeps_rule("a refusal is remembered when its spot goes", is_remembered)
    proved require kept_remembered

    were_given = refusals.all_changes(before.refusals, (ground, _, refusal) => {
      refusal is none or (is_refusal(refusal) and refusal == before.answer_on(ground))
    })

    kept_given = tx.keeps_rule("only a refusal that was given there is remembered", were_given)
    proved require kept_given

    ended_by_owner = refusals.all_changes(before.refusals, (ground, _, refusal) => {
      (survey_id, _, owner_id) = ground
      refusal is not none
        or not surveys.has(survey_id)
        or (owner_id == tx.user_id and after.answer_on(ground) is not none)
    })

    kept_ended_by_owner = tx.keeps_rule(
      "a remembered refusal only ends with its owner's answer or its survey",
      ended_by_owner,
    )
    proved require kept_ended_by_owner

    not_taken_over = spots.all_changes(before.spots, (_, old_spot, new_spot) => match new_spot {
      some(spot) if spot.owner_id == tx.user_id and not is_same_ground(old_spot, new_spot) =>
        after.refusals_by_others(spot).is_empty()
      else => true
    })

    kept_not_taken_over =
      tx.keeps_rule("nobody gives themselves a spot where someone else has refused", not_taken_over)
    proved require kept_not_taken_over

    sensors_stay = sensors.all_changes(before.sensors, (_, _, _) => false)
      and past_layings.all_changes(before.past_layings, (_, _, _) => false)
    kept_sensors =
      tx.keeps_rule("only researchers lay and collect sensors", is_researcher or sensors_stay)
    proved require kept_sensors

    is_collected = sensors.all_changes(before.sensors, (position, old_laying, laying) => {
      match old_laying {
        some(left) => laying is none and past_layings.get((position.0, left.id))?.laying == left
        none => true
      }
    })

    kept_collected =
      tx.keeps_rule("a sensor's record only changes by being logged as collected", is_collected)
    proved require kept_collected

    log_lasts = past_layings.all_changes(before.past_layings, (key, old_row, new_row) => {
      match new_row {
        some(row) =>
          old_row is none and before.sensors.get((key.0, row.laying.distance)) == row.laying
        none => not surveys.has(key.0)
      }
    })

    kept_log =
      tx.keeps_rule("the log has only real layings, and lasts as long as its survey", log_lasts)
    proved require kept_log

    names_owner = past_layings.all_changes(before.past_layings, (key, _, new_row) => match new_row {
      some(row) => key.1 == row.laying.id
        and before.spots.find(it => it.position, (key.0, row.laying.distance)) is some((_, spot))
        and row.owner_id == spot.owner_id
      none => true
    })

    kept_owner = tx.keeps_rule("a laying is logged once, for its spot's present owner", names_owner)
    proved require kept_owner

    spots_stay = spots.all_changes(before.spots, (_, old_spot, new_spot) => match old_spot {
      some(left) => new_spot?.position() == left.position() or not sensors.has(left.position())
      none => true
    })

    kept_spots = tx.keeps_rule("a spot isn't moved or removed from under a sensor", spots_stay)
    proved require kept_spots

    starts_stay = surveys.all_changes(before.surveys, (id, old_survey, survey) => {
      old_survey is none
        or old_survey?.start_name == survey?.start_name
        or sensors.count_under(id) == 0
    })

    kept_starts =
      tx.keeps_rule("a survey with a sensor isn't deleted, and keeps its start", starts_stay)
    proved require kept_starts
  }

  fn invariants(before: State, after: State, edit checks: saved_state.Checks) {
    State { names, surveys, spots, sensors, past_layings, .. } = after

    is_on_line = spots.all_new_values(
      before.spots,
      spot => (spot.survey_id, spot.distance),
      ((id, distance)) => surveys.get(id) is some(survey) and distance <= survey.length,
    )
    kept_on_line = checks.keeps_rule("a spot is on the line of a survey", is_on_line)
    proved require kept_on_line

    keeps_spots = surveys.all_changes(before.surveys, (id, _, changed) => match changed {
      some(survey) => after.spots_fit(id, survey.length)
      none => spots.count_by(it => it.survey, id) == 0
    })

    checks.guard_rule("a survey isn't removed or shortened from under its spots", keeps_spots)

    has_owner = spots.all_new_values(before.spots, spot => spot.owner_id, id => names.has(id))
      and names.all_changes(before.names, (id, _, _) => names.has(id) or not after.owns_land(id))
    checks.guard_rule("a spot's owner has an account", has_owner)

    is_at_spot = sensors.all_changes(before.sensors, (position, _, laying) => {
      laying is none
        or (laying?.distance == position.1 and spots.find(it => it.position, position) is not none)
    })

    checks.guard_rule("a sensor is at a spot", is_at_spot)

    has_left = past_layings.all_changes(before.past_layings, (key, _, new_row) => match new_row {
      some(row) => sensors.get((key.0, row.laying.distance))?.id != row.laying.id
      none => true
    })

    stays_out = sensors.all_changes(before.sensors, (position, _, new_laying) => match new_laying {
      some(laying) => not past_layings.has((position.0, laying.id))
      none => true
    })

    kept_apart =
      checks.keeps_rule("a laying that's logged isn't in the ground", has_left and stays_out)
    proved require kept_apart
  }
}

// Only the rules may call this, as main.stet claims.
fn is_refusal(answer: Private<Answer>?) -> Bool {
  stored = answer else return false
  stored.read(private_rows.read_as(stored.owner))?.decision is some(:refuse)
}

// As with is_refusal, only the rules and claims may call this.
pub fn has_only_refusals(db: State, survey_id: Str) -> Bool {
  claim result == every id: Text {
    if db.spots.row(id)?.survey_id == survey_id {
      db.answers.row(id) is none or is_refusal(db.answers.row(id))
    }
  }

  ids = db.spots.all_with_key(it => it.survey, survey_id).keys()
  ids.all(id => not db.answers.has(id) or is_refusal(db.answers.get(id)))
}

fn has_new_terms(old_survey: Survey?, survey: Survey?) -> Bool {
  old_survey is some(a)
    and survey is some(b)
    and (a.start_name != b.start_name or a.purpose != b.purpose)
}

// Whether both are the same point of the same person's land, however they're described.
fn is_same_ground(one: Spot?, other: Spot?) -> Bool {
  one is some(a)
    and other is some(b)
    and a.survey_id == b.survey_id
    and a.distance == b.distance
    and a.owner_id == b.owner_id
}

// What's in `answers` for the spot on this ground, if there is one.
fn State.answer_on(self, ground: Ground) -> Private<Answer>? {
  (id, spot) = try @spots.find(it => it.position, (ground.0, ground.1))
  if spot.ground() == ground { @answers.get(id) } else { none }
}

// The answer that counts for a spot.
pub fn State.answer_for(self, id: Str) -> Private<Answer>? {
  if @answers.get(id) is some(own) { return own }
  @refusals.get((try @spots.get(id)).ground())
}

// The refusals of this spot's distance by anyone but its present owner.
pub fn State.refusals_by_others(self, spot: Spot) -> List<Private<Answer>> {
  claim result.is_empty() == every other: Text {
    other == spot.owner_id or @refusals.row((spot.survey_id, spot.distance, other)) is none
  }

  rows = @refusals.all().under((spot.survey_id, spot.distance)).to_list()
  others = rows.filter(row => row.0.2 != spot.owner_id)
  prove if others.size > 0 {
    @refusals.row((spot.survey_id, spot.distance, others[0].0.2)) is not none
  }

  others.map(row => row.1)
}

pub fn State.owns_land(self, user_id: Str) -> Bool { @spots.count_by(it => it.owner, user_id) > 0 }

// Whether all of a survey's spots would be on a line of this length.
pub fn State.spots_fit(self, survey_id: Str, length: Int) -> Bool {
  @spots.all_with_key(it => it.survey, survey_id).values().all(spot => spot.distance <= length)
}

pub fn State.add_spot(edit self, id: Str, take spot: Spot) {
  if @answers.has(id) { panic("a new id has no answer") }
  @spots.insert(id, spot)
}

// Any change ends a permission. A refusal stays on its ground, even if the spot leaves that.
pub fn State.change_spot(edit self, id: Str, take spot: Spot, is_refused: Bool) {
  if @spots.get(id) == spot { return }
  if not (is_refused and is_same_ground(@spots.get(id), spot)) { @detach_answer(id, is_refused) }
  @spots.put(id, spot)
}

pub fn State.remove_spot(edit self, id: Str, is_refused: Bool) {
  if not @spots.has(id) { return }
  @detach_answer(id, is_refused)
  @spots.remove(id)
}

fn State.detach_answer(edit self, id: Str, is_refused: Bool) {
  if is_refused and @spots.get(id) is some(spot) and @answers.get(id) is some(refusal) {
    @refusals.put(spot.ground(), refusal)
  }

  @answers.remove(id)
}

pub fn State.remove_survey(edit self, id: Str) {
  for spot_id in @spots.all_with_key(it => it.survey, id).keys() {
    @spots.remove(spot_id)
    @answers.remove(spot_id)
  }

  for ground in @refusals.all().under(id).keys() { @refusals.remove(ground) }
  for key in @asked.all().under(id).keys() { @asked.remove(key) }
  @remove_log(id)
  @surveys.remove(id)
}

fn State.remove_log(edit self, survey_id: Str) {
  claim identical(self, State { ..old self, past_layings: @past_layings })
  claim every key: (Text, Text) {
    if key.0 == survey_id {
      @past_layings.row(key) is none
    } else {
      identical(@past_layings.row(key), (old @past_layings).row(key))
    }
  }

  _ = @past_layings.remove_range(:under(survey_id))
}
