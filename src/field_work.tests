// The short line that most tests of answers and sensors share, and the steps that they take on it.
// It's 1,000 m long, with gaps of up to 400 m, for April 5 to 18. Ann has spots at 300 and 350 m,
// Bo at 600 m and Cy at 650 m.
import calls { Edit, ExportCall, Seen }
import csv
import test_tabs { BrowserTab, css }
import server/scenarios { TestClient, wait }
import ../share/period { in_april }
import ../share/permission { Decision, Standing }
import ../share/sensor { Due, Obstacle, Sensor, Serial, due_at }
import ../share/spot { LineSpot }
import ../share/survey { Note, Survey }
import ./account { joined }
import ./owners
import ./pasting
import ./people { invited }
import ./samples { all_april, answering, spot_of, spots_in, valley }
import ./sensors
import ./spots { SpotDetails }
import ./surveys { Line }

pub fn west_to_east() -> Survey {
  Survey { ..valley(), start_name: "West", end_name: "East", length: 1_000, gap_limit: 400 }
}

// Ines and Raul are researchers. Raul collects the sensors, and Ines takes the other steps.
pub data Field {
  id: Text,
  ines: TestClient,
  raul: TestClient,
  ann: TestClient,
  bo: TestClient,
  cy: TestClient,
}

// It's April 6, just after 05:00 in Chile, and every spot is allowed for the whole of April.
pub fn Field.new() -> Field {
  wait(24h * 36)
  field = Field.unanswered()
  answer(field.ann, [300, 350], all_april())
  answer(field.bo, [600], all_april())
  answer(field.cy, [650], all_april())
  field
}

// The spots have just been listed. No time is skipped, so in a new scene it's March 1.
pub fn Field.unanswered() -> Field {
  (ines, raul) = (invited("Ines", :researcher).0, invited("Raul", :researcher).0)
  (ann, bo, cy) = (joined("Ann"), joined("Bo"), joined("Cy"))
  field = Field { id: ines.send(Server.surveys.add(west_to_east())), ines, raul, ann, bo, cy }
  for (owner, distance) in [("Ann", 300), ("Ann", 350), ("Bo", 600), ("Cy", 650)] {
    field.add(spot_of(owner, distance))
  }

  field
}

// ## The survey and its spots

pub fn Field.line(self) -> Line { @ines.send(Server.surveys.line(@id)) }

pub fn Field.update(self, survey: Survey, confirmed: Int = 0) {
  _ = @ines.send(Server.surveys.update(@id, Edit.of(@line().summary.survey, survey), confirmed))
}

pub fn Field.spot(self, distance: Int) -> LineSpot {
  copy spots_in(@ines, @id).first_where(it => it.distance == distance) else panic("no spot there")
}

pub fn Field.add(self, details: SpotDetails) { _ = @ines.send(Server.spots.add(@id, details)) }

pub fn Field.paste(self, rows: [Str]) -> Int {
  @ines.send(Server.pasting.add_spots(@id, rows.join("\n")))
}

pub fn Field.change(self, distance: Int, details: SpotDetails) {
  @ines.send(Server.spots.change(Seen.of(@spot(distance)), details))
}

pub fn Field.remove(self, distance: Int) {
  @ines.send(Server.spots.remove(Seen.of(@spot(distance))))
}

// ## Owners and their answers

pub fn answer(owner: TestClient, distances: [Int], decision: Decision, note: Note = "") {
  owner.send(answering(owner, distances, decision, note))
}

pub fn Field.standing(self, distance: Int) -> Standing {
  @spot(distance).standing(@line().summary.survey.period)
}

// In order along the line.
pub fn Field.standings(self) -> List<Standing> {
  line = @line()
  line.spots.map(spot => spot.standing(line.summary.survey.period))
}

pub fn Field.email_owner(self, distance: Int) {
  @ines.send(Server.owners.ask(@id, @spot(distance).owner_id))
}

pub fn Field.set_owner_disabled(self, distance: Int, is_disabled: Bool) {
  @ines.send(Server.people.set_disabled(@spot(distance).owner_id, is_disabled))
}

// ## Sensors

pub fn Field.sensor(self, distance: Int) -> Sensor {
  copy @line().sensors.first_where(it => it.distance == distance) else panic("no sensor there")
}

pub fn Field.serials(self) -> List<Text> { @line().sensors.map(it => it.serial) }

pub fn Field.due(self, distance: Int) -> Due {
  line = @line()
  due_at(@spot(@sensor(distance).distance), line.summary.survey.period, line.today)
}

pub fn by_april(day_of_month: Int) -> Due { :by(in_april(day_of_month)) }

pub fn laying(
  spot: LineSpot,
  serial: Serial,
  confirmed: Obstacle? = none,
) -> ExportCall<Obstacle?> {
  Server.sensors.lay(spot.id, spot.distance, serial, confirmed)
}

pub fn Field.lay(self, serial: Serial, distance: Int) {
  obstacle = @ines.send(laying(@spot(distance), serial))
  expect obstacle is none
}

pub fn Field.collecting(self, distance: Int) -> ExportCall<()> {
  Server.sensors.collect(@id, Seen.of(@sensor(distance)))
}

pub fn Field.collect(self, distance: Int) { @raul.send(@collecting(distance)) }

// ## The survey's screen

pub fn Field.open(self, tab_name: Str = "gaps") -> BrowserTab {
  @ines.open_tab("/surveys/{@id}?tab={tab_name}")
}

pub fn verdict(tab: BrowserTab) -> Text { tab.texts(css(".verdict h2")).join("") }

// The spots that are listed under the gaps. Unless a gap is blocked, they're the suggested ones.
pub fn under_gaps(tab: BrowserTab) -> List<Text> { tab.texts(css(".gaps .spot b")) }

pub fn download(tab: BrowserTab, button: Str) -> List<List<Text>> {
  tab.click(button)
  csv.rows(tab.downloads().last()?.text() else "", ',')
}

// Its rows, without the headings.
pub fn field_sheet(tab: BrowserTab) -> List<List<Text>> { download(tab, "Field sheet")[1..] }
