// The survey that most tests share.
import calls { ExportCall, Seen }
import server/scenarios { TestClient }
import ../share/period { days }
import ../share/permission { Decision }
import ../share/spot { LineSpot, Place }
import ../share/survey { Distance, Note, Survey }
import ./land { OwnSpot, Reply }
import ./spots { SpotDetails }
import ./surveys

pub fn valley() -> Survey {
  Survey {
    name: "Aconcagua crossing",
    start_name: "Cerro Orolonco",
    end_name: "Cuesta de Chacabuco",
    length: 3_000,
    gap_limit: 500,
    period: days("04-05", "04-18"),
    purpose: "Each sensor is the size of a jam jar, and only listens. We come on foot to bury it, and again to take it away.",
    contact: "Inés Araya, +56 9 5550 0142",
  }
}

pub fn spot_of(owner: Str, distance: Distance, place: Place = "A field") -> SpotDetails {
  SpotDetails { distance, place, owner_email: "{owner}@example.com", owner_name: owner }
}

// Returns the survey's id.
pub fn add_valley(researcher: TestClient, listed: [SpotDetails]) -> Text {
  id = researcher.send(Server.surveys.add(valley()))
  for details in listed { researcher.send(Server.spots.add(id, details)) }
  id
}

pub fn spots_in(researcher: TestClient, survey_id: Str) -> List<LineSpot> {
  researcher.send(Server.surveys.line(survey_id)).spots
}

pub fn all_april() -> Decision { :allow([days("04-01", "04-30")]) }

pub fn own_spots(owner: TestClient) -> List<OwnSpot> {
  owner.send(Server.land.mine()).requests.flat_map(request => request.spots)
}

// The call with which an owner answers for their spots at these distances.
pub fn answering(
  owner: TestClient,
  distances: [Int],
  decision: Decision,
  note: Note = "",
) -> ExportCall<()> {
  chosen = own_spots(owner).filter(spot => distances.has(spot.distance))
  Server.land.answer(Seen.of(chosen), Reply { decision, note })
}
