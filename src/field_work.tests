// The line that the tests of sensors share. It's 1,000 m long, with gaps of up to 400 m, for April
// 5 to 18. Ann has spots at 300 and 350 m, Bo at 600 m and Cy at 650 m, all allowed for April.
import calls { Edit, ExportCall, Seen }
import server/scenarios { TestClient, wait }
import ../share/period { in_april }
import ../share/permission { Decision }
import ../share/sensor { Due, Obstacle, Sensor, Serial, due_at }
import ../share/spot { LineSpot }
import ../share/survey { Note, Survey }
import ./account { joined }
import ./people { invited }
import ./samples { all_april, answering, spot_of, spots_in, valley }
import ./sensors
import ./spots
import ./surveys { Line }

pub fn west_to_east() -> Survey {
  Survey { ..valley(), start_name: "West", end_name: "East", length: 1_000, gap_limit: 400 }
}

// Ines and Raul are researchers.
pub data Field {
  id: Text,
  ines: TestClient,
  raul: TestClient,
  ann: TestClient,
  bo: TestClient,
  cy: TestClient,
}

// It starts on April 6, just after 05:00 in Chile.
pub fn Field.new() -> Field {
  wait(24h * 36)
  (ines, raul) = (invited("Ines", :researcher).0, invited("Raul", :researcher).0)
  (ann, bo, cy) = (joined("Ann"), joined("Bo"), joined("Cy"))
  id = ines.send(Server.surveys.add(west_to_east()))
  for (owner, distance) in [("Ann", 300), ("Ann", 350), ("Bo", 600), ("Cy", 650)] {
    _ = ines.send(Server.spots.add(id, spot_of(owner, distance)))
  }

  answer(ann, [300, 350], all_april())
  answer(bo, [600], all_april())
  answer(cy, [650], all_april())
  Field { id, ines, raul, ann, bo, cy }
}

pub fn answer(owner: TestClient, distances: [Int], decision: Decision, note: Note = "") {
  owner.send(answering(owner, distances, decision, note))
}

pub fn Field.line(self) -> Line { @ines.send(Server.surveys.line(@id)) }

pub fn Field.update(self, survey: Survey, confirmed: Int = 0) {
  _ = @ines.send(Server.surveys.update(@id, Edit.of(@line().summary.survey, survey), confirmed))
}

pub fn Field.spot(self, distance: Int) -> LineSpot {
  copy spots_in(@ines, @id).first_where(it => it.distance == distance) else panic("no spot there")
}

pub fn Field.sensor(self, distance: Int) -> Sensor {
  copy @line().sensors.first_where(it => it.distance == distance) else panic("no sensor there")
}

pub fn Field.serials(self) -> List<Text> { @line().sensors.map(it => it.serial) }

pub fn Field.due(self, distance: Int) -> Due {
  line = @line()
  due_at(@spot(@sensor(distance).distance), line.summary.survey.period, line.today)
}

pub fn by_april(day_of_month: Int) -> Due { :by(in_april(day_of_month)) }

pub fn laying(
  spot: LineSpot,
  serial: Serial,
  confirmed: Obstacle? = none,
) -> ExportCall<Obstacle?> {
  Server.sensors.lay(spot.id, spot.distance, serial, confirmed)
}

pub fn Field.lay(self, serial: Serial, distance: Int) {
  obstacle = @ines.send(laying(@spot(distance), serial))
  expect obstacle is none
}

pub fn Field.collecting(self, distance: Int) -> ExportCall<()> {
  Server.sensors.collect(@id, Seen.of(@sensor(distance)))
}
