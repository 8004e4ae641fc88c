// The survey that most tests share.
import server/scenarios { TestClient }
import ../share/period { days }
import ../share/spot { LineSpot, Place }
import ../share/survey { Distance, Survey }
import ./spots { SpotDetails }
import ./surveys

pub fn valley() -> Survey {
  Survey {
    name: "Aconcagua crossing",
    start_name: "Cerro Orolonco",
    end_name: "Cuesta de Chacabuco",
    length: 3_000,
    gap_limit: 500,
    period: days("04-05", "04-18"),
    purpose: "Each sensor is the size of a jam jar, and only listens. We come on foot to bury it, and again to take it away.",
    contact: "Inés Araya, +56 9 5550 0142",
  }
}

pub fn spot_of(owner: Str, distance: Distance, place: Place = "A field") -> SpotDetails {
  SpotDetails { distance, place, owner_email: "{owner}@example.com", owner_name: owner }
}

// Returns the survey's id.
pub fn add_valley(researcher: TestClient, listed: [SpotDetails]) -> Text {
  id = researcher.send(Server.surveys.add(valley()))
  for details in listed { researcher.send(Server.spots.add(id, details)) }
  id
}

pub fn spots_in(researcher: TestClient, survey_id: Str) -> List<LineSpot> {
  researcher.send(Server.surveys.line(survey_id)).spots
}
