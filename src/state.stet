// What the server saves. Rows are held in memory, and each change is synced to a log on disk before
// the reply is sent. state_rules.stet has the rules that a change has to keep.
part state_rules

import time { Date, TimeOfDay }
import unicode
import server/members
import server/private_rows { Private }
import server/saved_state
import server/store
import ../share/permission { Answer }
import ../share/spot { Place }
import ../share/survey { Distance, Name, Survey }
import ./roles { Role }

pub data Spot { survey_id: Text, distance: Distance, place: Place, owner_id: Text }

// A survey's id and a distance.
pub type Position = (Text, Int)

pub fn Spot.position(self) -> Position { (@survey_id, @distance) }

// A survey's id, a distance and an owner's id. It's what an owner refuses, however it's described.
pub type Ground = (Text, Int, Text)

pub fn Spot.ground(self) -> Ground { (@survey_id, @distance, @owner_id) }

pub data SpotIndexes {
  survey: store.Index<Text>,
  owner: store.Index<Text>,
  position: store.Index<Position>,
}

pub SpotIndexes is store.Indexes<Text, Spot> {
  fn add_keys(edit self, _id: Text, spot: Spot) {
    @survey.add(spot.survey_id)
    @owner.add(spot.owner_id)
    @position.add_unique(spot.position())
  }
}

// Who recorded something, and when that was in Chile.
pub data Visit { name: Text, day: Date, time: TimeOfDay }

// The place and the names are copies, since the log outlasts spots and invitations.
pub data Laying {
  id: Text,
  serial: Text,
  distance: Distance,
  place: Text,
  owner_name: Text,
  laid: Visit,
}

// `owner_id` is the spot's owner when the sensor was collected, which needn't be the one that it
// was laid for. Rows that were saved before this field was added have none.
pub data PastLaying { laying: Laying, collected: Visit, owner_id: Text? = none }

// A survey's id and a laying's id.
pub type LogKey = (Text, Text)

pub data LogIndexes { ground: store.Index<Ground> }

pub LogIndexes is store.Indexes<LogKey, PastLaying> {
  fn add_keys(edit self, key: LogKey, row: PastLaying) {
    (survey_id, _) = key
    if row.owner_id is some(owner_id) { @ground.add((survey_id, row.laying.distance, owner_id)) }
  }
}

pub data SensorIndexes { serial: store.Index<Text> }

pub SensorIndexes is store.Indexes<Position, Laying> {
  fn add_keys(edit self, _position: Position, laying: Laying) {
    @serial.add_unique(unicode.name_key(laying.serial))
  }
}

// One try at handing an email to the relay.
pub data MailTry { began: Moment, has_failed: Bool }

pub type State {
  // By user id. Show these to others, and not email addresses.
  pub names: store.Table<Text, Name> = store.Table(),
  pub surveys: store.Table<Text, Survey> = store.Table(),                           // by id
  pub spots: store.Table<Text, Spot, store.InMemory, SpotIndexes> = store.Table(),  // by id

  // By spot id. These are private, since a note may say how to get through a locked gate.
  pub answers: store.Table<Text, Private<Answer>> = store.Table(),

  // A refusal moves here when its spot is moved, removed or given away. It's then the answer for
  // any spot on that ground, until its owner gives another.
  pub refusals: store.Table<Ground, Private<Answer>> = store.Table(),

  // When each owner was last asked by mail, by survey id and then user id.
  pub asked: store.Table<(Text, Text), Moment> = store.Table(),

  // The latest try at mailing each person an invitation or a request for answers, by user id.
  pub mail_tries: store.Table<Text, MailTry> = store.Table(),

  // The sensors that are in the ground.
  pub sensors: store.Table<Position, Laying, store.InMemory, SensorIndexes> = store.Table(),

  // A sensor moves here when it's collected.
  pub past_layings: store.Table<LogKey, PastLaying, store.InMemory, LogIndexes> = store.Table(),
}

pub State is store.Tables

pub const database = saved_state.Database<State>.new()

// Users sign in with an email address that they've shown is theirs. Their session is in a cookie.
pub const store_options: saved_state.Options = saved_state.Options {
  members: members.Options {
    token_transport: :cookie,
    names: :confirmed_emails,
    // So that an admin who leaves can be removed by another. Any admin can then demote or disable
    // the rest.
    top_role: Role.admin.rank(),
  },
}

// The answer that counts for a spot.
pub fn State.answer_for(self, id: Str) -> Private<Answer>? {
  if @answers.get(id) is some(own) { return own }
  @refusals.get((try @spots.get(id)).ground())
}

// The refusals of this spot's distance by anyone but its present owner.
pub fn State.refusals_by_others(self, spot: Spot) -> List<Private<Answer>> {
  claim result.is_empty() == every other: Text {
    other == spot.owner_id or @refusals.row((spot.survey_id, spot.distance, other)) is none
  }

  rows = @refusals.all().under(spot.position()).to_list()
  others = rows.filter((((_, _, owner_id), _)) => owner_id != spot.owner_id)
  prove if others.first() is some(((_, _, owner_id), _)) {
    @refusals.row((spot.survey_id, spot.distance, owner_id)) is not none
  }

  others.map(((_, refusal)) => refusal)
}

pub fn State.owns_land(self, user_id: Str) -> Bool { @spots.count_by(it => it.owner, user_id) > 0 }

// Whether all of a survey's spots would be on a line of this length.
pub fn State.spots_fit(self, survey_id: Str, length: Int) -> Bool {
  @spots.all_with_key(it => it.survey, survey_id).values().all(spot => spot.distance <= length)
}

pub fn State.add_spot(edit self, id: Str, take spot: Spot) {
  if @answers.has(id) { panic("a new id has no answer") }
  @spots.insert(id, spot)
}

// Any change ends a permission. A refusal stays on its ground, even if the spot leaves that.
pub fn State.change_spot(edit self, id: Str, take spot: Spot, is_refused: Bool) {
  if @spots.get(id) == spot { return }
  if not (is_refused and is_same_ground(@spots.get(id), spot)) { @detach_answer(id, is_refused) }
  @spots.put(id, spot)
}

pub fn State.remove_spot(edit self, id: Str, is_refused: Bool) {
  if not @spots.has(id) { return }
  @detach_answer(id, is_refused)
  @spots.remove(id)
}

fn State.detach_answer(edit self, id: Str, is_refused: Bool) {
  if is_refused and @spots.get(id) is some(spot) and @answers.get(id) is some(refusal) {
    @refusals.put(spot.ground(), refusal)
  }

  @answers.remove(id)
}

pub fn State.remove_survey(edit self, id: Str) {
  for spot_id in @spots.all_with_key(it => it.survey, id).keys() {
    @spots.remove(spot_id)
    @answers.remove(spot_id)
  }

  for ground in @refusals.all().under(id).keys() { @refusals.remove(ground) }
  for key in @asked.all().under(id).keys() { @asked.remove(key) }
  @remove_log(id)
  @surveys.remove(id)
}

fn State.remove_log(edit self, survey_id: Str) {
  claim identical(self, State { ..old self, past_layings: @past_layings })
  claim every key: LogKey {
    (logged_in, _) = key
    if logged_in == survey_id {
      @past_layings.row(key) is none
    } else {
      identical(@past_layings.row(key), (old @past_layings).row(key))
    }
  }

  _ = @past_layings.remove_range(:under(survey_id))
}
