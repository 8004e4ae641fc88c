// Runs generated actions on both the real server and a plain list of spots, and compares what
// everyone is sent after each one. The model follows NOTES.md, and calls none of the app's code.
import calls { Edit, Seen }
import server/scenarios { Checkpoint, TestClient, checkpoint, kill, start, wait }
import ../share/laying { tasks_for }
import ../share/own_spot { OwnSpot }
import ../share/period { days }
import ../share/permission { Decision }
import ../share/plan { Verdict }
import ../share/sensor { Serial }
import ../share/spot { LineSpot }
import ../share/survey { Distance, Name, Survey }
import ./account { joined, signed_in }
import ./land { Reply }
import ./main { play }
import ./people
import ./samples { own_spots, spot_of, spots_in, valley }
import ./sensors
import ./spots
import ./surveys

type Person = ann | bo | admin

// The line is 1,000 m long, and its gaps may be up to 500 m. Today is April 6.
table Site | distance: Distance {
  start    | 0
  west     | 300
  middle   | 500
  east     | 750
}

type Choice = april | may | until_tenth | refuse

fn Choice.decision(self) -> Decision {
  match self {
    :april => :allow([days("04-01", "04-30")])
    :may => :allow([days("05-01", "05-31")])
    :until_tenth => :allow([days("04-01", "04-10")])
    :refuse => :refuse
  }
}

type Wording = start_name | purpose | others

// The first two are the same sensor.
table Tag | serial: Serial | number: Int {
  upper   | "S1"           | 1
  lower   | " s1 "         | 1
  other   | "S2"           | 2
}

type Action =
  | add(Site, owner: Person)
  | change(Site, to: Site, owner: Person)
  | remove(Site)
  | answer(Site, Choice)
  | answer_for_another(Site, Choice)
  | switch_month
  | reword(Wording)
  | switch_account(Site)  // Disables the spot's owner, or enables them.
  | lay(Site, Tag, is_confirmed: Bool)
  | collect(Site)
  | restart

type Actions = List<Action> where it.size <= 12

data ModelSpot { site: Site, owner: Person, choice: Choice? = none, sensor: Tag? = none }

data Model {
  spots: List<ModelSpot> = [],
  month: Choice = :april,
  disabled: List<Person> = [],
  refusals: List<(Site, Person)> = [],  // Only an owner's answer changes these.
  laid: List<Site> = [],
  collected: List<(Site, Person)> = [],
  mails: Int = 0,
}

// The day in April by which to collect a sensor there, or 0 for now.
fn Model.last_day(self, spot: ModelSpot) -> Int {
  if @month is :may or @disabled.has(spot.owner) { return 0 }
  match spot.choice {
    some(:april) => 18
    some(:until_tenth) => 10
    else => 0
  }
}

// The day of the survey's month until which an answer lets a sensor stay, or 0 for none. May's
// survey hasn't started, so that's judged as on its first day.
fn Model.stay_under(self, choice: Choice?) -> Int {
  if choice == @month { return 18 }
  if choice == :until_tenth and @month is :april { 10 } else { 0 }
}

// Each usable spot is needed, apart from the one at the start, unless another can stand in.
fn Model.to_lay(self) -> List<Site> {
  usable = @spots.filter(it => it.choice == @month and not @disabled.has(it.owner))
  (sites, held) =
    (usable.map(it => it.site), usable.filter(it => it.sensor is not none).map(it => it.site))
  needed: List<Site> = if not sites.has(:middle) {
    sites.filter(it => it is not :start)
  } else if held.has(:west) and sites.has(:east) and not held.has(:middle) {
    [:east]
  } else {
    [:middle]
  }

  needed.filter(it => not held.has(it))
}

// A spot that has just been put there, or none if it may not be. The admin makes every change.
fn Model.new_spot(self, site: Site, owner: Person) -> ModelSpot? {
  if owner is :admin and not @others_refusing(site, owner).is_empty() { return none }
  ModelSpot { site, owner, choice: if @refusals.has((site, owner)) { :refuse } else { none } }
}

fn Model.others_refusing(self, site: Site, owner: Person) -> List<Person> {
  @refusals.filter(it => it.0 == site and it.1 != owner).map(it => it.1)
}

// Returns whether the server should accept the action.
fn Model.apply(edit self, action: Action) -> Bool {
  match action {
    :add(site, owner) => {
      if @spots.any(it => it.site == site) { return false }
      @spots.push(@new_spot(site, owner) else return false)
    }
    :change(site, to, owner) => {
      at = @spots.find_where(it => it.site == site) else return false
      if to != site and @spots.any(it => it.site == to) { return false }
      sensor = copy @spots[at].sensor
      if to != site and sensor is not none { return false }
      if to != site or owner != @spots[at].owner {
        @spots[at] = @new_spot(to, owner) else return false
        @spots[at].sensor = sensor
      }
    }
    :remove(site) => {
      _ = @spots.remove(
        @spots.find_where(it => it.site == site and it.sensor is none) else return false
      )
    }
    :answer(site, choice) => {
      at = @spots.find_where(it => it.site == site) else return false
      if @disabled.has(@spots[at].owner) { return false }
      earlier = replace(edit @spots[at].choice, choice)
      is_news =
        (choice is :refuse and earlier != :refuse) or @stay_under(choice) < @stay_under(earlier)
      if @spots[at].sensor is not none and is_news { @mails += 1 }
      ground = (site, @spots[at].owner)
      @refusals.retain(it => it != ground)
      if choice is :refuse { @refusals.push(ground) }
    }
    :answer_for_another(_, _) => return false
    :switch_month => @month = if @month is :april { :may } else { :april }
    :reword(:others) => {}
    :reword(:start_name) if @spots.any(it => it.sensor is not none) => return false
    :reword(_) => for edit spot in @spots {
      if spot.choice != :refuse { spot.choice = none }
    }
    :switch_account(site) => {
      owner = @spots.first_where(it => it.site == site)?.owner else return false
      if owner is :admin { return false }
      if @disabled.has(owner) { @disabled.retain(it => it != owner) } else { @disabled.push(owner) }
    }
    :lay(site, tag, is_confirmed) => {
      at = @spots.find_where(it => it.site == site and it.sensor is none) else return false
      if @spots.any(it => it.sensor?.number == tag.number) { return false }
      if not is_confirmed and @last_day(@spots[at]) != 18 { return false }
      @spots[at].sensor = tag
      @laid.push(site)
    }
    :collect(site) => {
      at = @spots.find_where(it => it.site == site and it.sensor is not none) else return false
      @spots[at].sensor = none
      @collected.push((site, @spots[at].owner))
    }
    :restart => {}
  }

  @spots.sort_by(it => it.site.distance)
  true
}

fn Model.verdict(self) -> Verdict {
  reachable = @spots.filter(it => not @disabled.has(it.owner))
  if spans_line(reachable.filter(it => it.choice == @month)) { return :ready }
  hopeful = reachable.filter(it => it.choice == @month or it.choice is none)
  if spans_line(hopeful) { :waiting } else { :blocked }
}

fn spans_line(sensors: [ModelSpot]) -> Bool {
  sites = sensors.map(it => it.site)
  sites.has(:middle) or (sites.has(:west) and sites.has(:east))
}

data App { survey_id: Text, clients: List<TestClient>, since: Checkpoint }

fn App.client(self, person: Person) -> TestClient { @clients[Int(person)] }

fn App.is_disabled(self, person: Person) -> Bool {
  @client(:admin).send(Server.people.list()).any(it => it.name == person.name and it.is_disabled)
}

// Words that are changed often enough come back to what they were.
fn other_than(words: Str) -> Name {
  if words == "West" { "west" } else { "West" }
}

fn is_free(listed: [LineSpot], site: Site) -> Bool {
  listed.all(it => it.distance != site.distance)
}

fn owner_of(spot: LineSpot) -> Person {
  Person.from_name(spot.owner_name.lower_ascii()) else panic("an unknown owner")
}

// Returns whether the server accepted the action. One on a spot that isn't there can't be sent.
fn App.apply(edit self, action: Action) -> Bool {
  admin = @client(:admin)
  line = admin.send(Server.surveys.line(@survey_id))
  var refused_with = 400
  reply = match action {
    :add(site, owner) => {
      if owner is :admin and is_free(line.spots, site) { refused_with = 403 }
      admin.post_call(Server.spots.add(@survey_id, spot_of(owner.name, site.distance)))
    }
    :change(site, to, owner) => {
      spot = line.spots.first_where(it => it.distance == site.distance) else return false
      may_move = is_free(line.spots, to) and line.sensors.all(it => it.distance != site.distance)
      if owner is :admin and (to == site or may_move) { refused_with = 403 }
      admin.post_call(Server.spots.change(Seen.of(spot), spot_of(owner.name, to.distance)))
    }
    :remove(site) => {
      spot = line.spots.first_where(it => it.distance == site.distance) else return false
      admin.post_call(Server.spots.remove(Seen.of(spot)))
    }
    :answer(site, choice) | :answer_for_another(site, choice) => {
      spot = line.spots.first_where(it => it.distance == site.distance) else return false
      owner = owner_of(spot)
      sender = if action is :answer(_, _) { owner } else { Person.all[(Int(owner) + 1) % 3] }
      if sender != owner { refused_with = 404 }
      if @is_disabled(sender) { refused_with = 401 }
      shown: List<OwnSpot> = [
        OwnSpot { id: spot.id, distance: spot.distance, place: spot.place, answer: spot.answer },
      ]
      (terms, decision) = (Seen.of(line.summary.survey.terms()), choice.decision())
      @client(sender).post_call(Server.land.answer(Seen.of(shown), terms, Reply { decision }))
    }
    :switch_month => {
      saved = line.summary.survey
      period = if saved.period == valley().period {
        days("05-05", "05-18")
      } else {
        valley().period
      }

      admin.post_call(Server.surveys.update(@survey_id, Edit.of(saved, Survey { ..saved, period })))
    }
    :reword(wording) => {
      saved = line.summary.survey
      reworded = match wording {
        :start_name => Survey { ..saved, start_name: other_than(saved.start_name) }
        :purpose => Survey { ..saved, purpose: other_than(saved.purpose) }
        :others => Survey {
          ..saved,
          name: other_than(saved.name),
          end_name: other_than(saved.end_name),
          contact: other_than(saved.contact),
        }
      }

      allowed = line.spots.count(it => it.answer?.decision is some(:allow(_)))
      admin.post_call(Server.surveys.update(@survey_id, Edit.of(saved, reworded), allowed))
    }
    :switch_account(site) => {
      spot = line.spots.first_where(it => it.distance == site.distance) else return false
      owner = owner_of(spot)
      if owner is :admin { return false }
      admin.send(Server.people.set_disabled(spot.owner_id, not @is_disabled(owner)))
      if not @is_disabled(owner) { @clients[Int(owner)] = signed_in(owner.name) }
      return true
    }
    :lay(site, tag, is_confirmed) => {
      spot = line.spots.first_where(it => it.distance == site.distance) else return false
      obstacle = admin.send(Server.sensors.lay(spot.id, spot.distance, tag.serial)) catch e {
        expect e.kind is :invalid
        return false
      }

      if obstacle is none or not is_confirmed { return obstacle is none }
      admin.post_call(Server.sensors.lay(spot.id, spot.distance, tag.serial, obstacle))
    }
    :collect(site) => {
      sensor = line.sensors.first_where(it => it.distance == site.distance) else return false
      admin.post_call(Server.sensors.collect(@survey_id, Seen.of(sensor)))
    }
    :restart => {
      kill()
      start([])
      return true
    }
  }

  expect reply.status() == 200 or reply.status() == refused_with
  reply.status() == 200
}

fn App.compare_with(self, model: Model) {
  for person in Person.all.filter(it => not model.disabled.has(it)) {
    theirs = model.spots.filter(it => it.owner == person)
    expect own_spots(@client(person)).map(it => (it.distance, it.answer?.decision))
      == theirs.map(outline)
  }

  admin = @client(:admin)
  expect spots_in(admin, @survey_id).map(it => (Int(it.distance), it.answer?.decision))
    == model.spots.map(outline)
  expect spots_in(admin, @survey_id)
      .map(it => it.refused_by_others.map(other => other.owner_name.lower_ascii()))
    == model.spots.map(
      it => model.others_refusing(it.site, it.owner).map(other => Text(other.name))
    )
  expect admin.send(Server.surveys.list())[0].plan.verdict() == model.verdict()
}

fn App.compare_sensors_with(self, model: Model) {
  held = model.spots.filter(it => it.sensor is not none)
  for person in Person.all.filter(it => not model.disabled.has(it)) {
    requests = @client(person).send(Server.land.mine()).requests
    expect requests.sum(it => it.sensors.size) == held.count(it => it.owner == person)

    past = requests.flat_map(it => it.past_sensors)
    theirs = model.spots.filter(it => it.owner == person)
    expect requests.flat_map(it => it.spots).map(spot => past.count(it => it.spot_id == spot.id))
      == theirs.map(spot => model.collected.count(it => it == (spot.site, person)))
  }

  admin = @client(:admin)
  line = admin.send(Server.surveys.line(@survey_id))
  var last_days = List<(Distance, Int)>(), to_lay = List<Distance>()
  for distance, task in tasks_for(line.summary.survey, line.spots, line.sensors, line.today) {
    match task {
      :collect(_, :now(_)) => last_days.push((distance, 0))
      :collect(_, :by(last)) => last_days.push((distance, last.day))
      :lay => to_lay.push(distance)
      :spare => {}
    }
  }

  expect last_days == held.map(it => (it.site.distance, model.last_day(it)))
  expect to_lay == model.to_lay().map(it => it.distance)
  listed = admin.send(Server.surveys.list())[0]
  expect listed.in_ground == held.size
    and listed.due_now == held.count(it => model.last_day(it) == 0)
  expect admin.send(Server.sensors.log(@survey_id)).map(it => it.distance)
    == model.laid.map(it => Int(it.distance))
  wait(1s)
  expect @since.outgoing_calls("MAIL").size == model.mails
}

fn outline(spot: ModelSpot) -> (Int, Decision?) {
  (spot.site.distance, spot.choice.map(choice => choice.decision()))
}

// Few generated lists would get as far as a refusal whose spot has gone.
const two_refusals: List<Action> = [
  :add(:middle, :bo), :answer(:middle, :refuse), :change(:middle, :middle, :ann),
  :answer(:middle, :refuse),
]

test "the server agrees with a plain list of spots" (
  has_refusals: Bool,
  has_sensor: Bool,
  has_collected: Bool,
  later_answers: [Choice; 2]?,
  actions: Actions,
) with scenarios {
  set_time_limit(5m)
  play(() => {
    wait(24h * 36)
    admin = signed_in("admin")
    survey_id = admin.send(Server.surveys.add(Survey { ..valley(), length: 1_000 }))
    var app = App { survey_id, clients: [joined("ann"), joined("bo"), admin], since: checkpoint() }
    var model = Model {}
    first: List<Action> = [
      :add(:west, :ann), :add(:east, :bo), :answer(:west, :april), :answer(:east, :april),
    ]
    laying: List<Action> = if has_sensor { [:lay(:west, :upper, false)] } else { [] }
    visit: List<Action> = if has_collected {
      [:lay(:east, :other, false), :collect(:east)]
    } else {
      []
    }

    // Few would get as far as answers under a sensor that's waiting for the survey, either.
    postponing: List<Action> = match later_answers {
      some([one, other]) => [:switch_month, :answer(:west, one), :answer(:west, other)]
      none => []
    }

    for action in first
        + (if has_refusals { two_refusals } else { [] })
        + laying
        + visit
        + postponing
        + actions {
      expect app.apply(action) == model.apply(action)
      app.compare_with(model)
      app.compare_sensors_with(model)
    }
  })
}
